// The order in which the glasses stand, which has no bearing on their notes.
import ./cupboard { Piece, glasses_of }
import ./pitch { highest_note }
import ./plan { Plan }
import ./tune { Tune }

// Two glasses may need the same water for a note, and then the earlier one gets it. So the plan is
// made in the cupboard's order, and no move can hand a note to another glass.
pub fn plan_for(pieces: [Piece], tune: Tune) -> Plan {
  shelved = cupboard.shelved(pieces)
  Plan.for_tune(glasses_of(shelved), tune).moved(shelved.map(piece => place_of(pieces, piece)))
}

fn place_of(pieces: [Piece], piece: Piece) -> Int {
  pieces.find(piece) else panic("the glass isn't on the table")
}

pub table Side | step: Int {
  left         | -1
  right        | 1
}

// It's none if the glass is already at that end.
pub fn moved(pieces: [Piece], place: Int, side: Side) -> List<Piece>? {
  neighbor = place + side.step
  if not 0 <= neighbor < pieces.size { return none }
  var after: List<Piece> = pieces
  after.swap(place, neighbor)
  after
}

// The lowest note is on the left, and the spare glasses come last, in the order that they had.
pub fn lined_up(pieces: [Piece], plan: Plan) -> List<Piece> {
  pieces.sorted_by(piece => rank(pieces, plan, piece))
}

fn rank(pieces: [Piece], plan: Plan, piece: Piece) -> Int {
  if plan.part_at(place_of(pieces, piece)) is some(part) { part.note } else { highest_note + 1 }
}
