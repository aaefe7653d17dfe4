// The order in which the glasses stand, which has no bearing on their notes.
import ./cupboard { Piece, are_different }
import ./pitch { Note, highest_note }
import ./plan { Plan }

pub fn place_of(pieces: [Piece], piece: Piece) -> Int {
  pieces.find(piece) else panic("the glass isn't on the table")
}

pub table Side | step: Int {
  left         | -1
  right        | 1
}

// It's none if the glass is already at that end.
pub fn moved(pieces: [Piece], place: Int, side: Side) -> List<Piece>? {
  claim if result is some(after) { is_permutation(after, pieces) }
  claim if result is some(after) { after[place + side.step] == pieces[place] }

  neighbor = place + side.step
  if not 0 <= neighbor < pieces.size { return none }
  var after: List<Piece> = pieces
  after.swap(place, neighbor)
  after
}

// The lowest note is on the left, and the spare glasses come last, in the order that they had.
pub fn lined_up(pieces: [Piece], plan: Plan) -> List<Piece> {
  claim never panics
  claim is_permutation(result, pieces)
  claim every i, right in result {
    every left in result[..i] {
      match (note_of(pieces, plan, left), note_of(pieces, plan, right)) {
        (some(lower), some(higher)) => lower <= higher
        (some(_), none) => true
        (none, some(_)) => false
        (none, none) => not are_different(pieces) or stands_before(pieces, left, right)
      }
    }
  }

  pieces.sorted_by(piece => rank(pieces, plan, piece))
}

spec fn stands_before(pieces: [Piece], left: Piece, right: Piece) -> Bool {
  pieces.find(left) is some(first) and pieces.find(right) is some(second) and first < second
}

spec fn note_of(pieces: [Piece], plan: Plan, piece: Piece) -> Note? {
  plan.part_at(try pieces.find(piece))?.note
}

fn rank(pieces: [Piece], plan: Plan, piece: Piece) -> Int {
  if plan.part_at(place_of(pieces, piece)) is some(part) { part.note } else { highest_note + 1 }
}
