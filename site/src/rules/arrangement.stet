// The order in which the glasses stand, which has no bearing on their notes.
import ./assignment { drops_needed, is_assignment }
import ./cupboard { Piece, are_different, glasses_of, glassware }
import ./glass { Glass }
import ./pitch { Note, highest_note }
import ./plan { Plan, accounts_for, are_sound, is_fair, is_playable, takes_least_water }
import ./serving { served }
import ./tune { Tune }

part proofs/arrangement

// Two glasses may need the same water for a note, and then the earlier one gets it. So the plan is
// made in the cupboard's order, and no move can hand a note to another glass.
pub fn plan_for(pieces: [Piece], tune: Tune) -> Plan {
  claim terminates
  claim never panics
  claim accounts_for(result, tune)
  claim result.notes() == served(glassware(cupboard.in_order(pieces)), tune.notes())
  claim if are_different(pieces) { is_best(glassware(pieces), result, tune.notes()) }
  claim if are_different(pieces) { is_fair(glassware(pieces), result, tune) }
  claim agree(
    pieces,
    result,
    cupboard.in_order(pieces),
    Plan.for_tune(glasses_of(cupboard.in_order(pieces)), tune),
  )

  ordered = cupboard.in_order(pieces)
  plan = Plan.for_tune(glasses_of(ordered), tune)
  placed = plan.moved(ordered.map(piece => place_of(pieces, piece)))
  proof if are_different(pieces) {
    is_best_in_any_order(pieces, placed, ordered, plan, tune.notes())
    is_fair_in_any_order(pieces, placed, ordered, plan, tune)
  }

  placed
}

// The lines are right and take the least water, and every note has one if that can be done.
pub spec fn is_best(glasses: [Glass], plan: Plan, notes: [Note]) -> Bool {
  are_sound(glasses, plan.parts)
    and takes_least_water(glasses, plan)
    and plan.left_out.is_empty() == (plan.notes() == notes)
    and every other: List<Int> {
      if is_assignment(glasses, notes, other) { plan.notes() == notes }
    }
}

// The two plans give the same notes and lines to the same glasses, wherever those stand.
pub spec fn agree(pieces: [Piece], plan: Plan, others: [Piece], other: Plan) -> Bool {
  plan.parts.size == other.parts.size
    and plan.drops == other.drops
    and plan.left_out == other.left_out
    and every i, part in plan.parts {
      part.note == other.parts[i].note
        and part.line == other.parts[i].line
        and 0 <= part.place < pieces.size
        and 0 <= other.parts[i].place < others.size
        and pieces[part.place] == others[other.parts[i].place]
    }
}

pub proof fn moving_changes_no_note_or_line(before: List<Piece>, after: List<Piece>, tune: Tune) {
  require is_permutation(before, after)
  claim agree(before, plan_for(before, tune), after, plan_for(after, tune))

  filter_same(Piece.all, piece => before.has(piece), piece => after.has(piece))
  prove cupboard.in_order(before) == cupboard.in_order(after)
}

pub proof fn warns_just_when_the_tune_does_not_fit(pieces: List<Piece>, tune: Tune) {
  require are_different(pieces)
  claim (plan_for(pieces, tune).trouble(glasses_of(pieces)) is none)
    == is_playable(glassware(pieces), tune.notes())

  plan = plan_for(pieces, tune)
  places = plan.parts.map(part => part.place)
  if plan.left_out.is_empty() { prove is_assignment(glassware(pieces), tune.notes(), places) }
}

pub fn place_of(pieces: [Piece], piece: Piece) -> Int {
  pieces.find(piece) else panic("the glass isn't on the table")
}

pub table Side | step: Int {
  left         | -1
  right        | 1
}

// It's none if the glass is already at that end.
pub fn moved(pieces: [Piece], place: Int, side: Side) -> List<Piece>? {
  claim if result is some(after) { is_permutation(after, pieces) }
  claim if result is some(after) { after[place + side.step] == pieces[place] }

  neighbor = place + side.step
  if not 0 <= neighbor < pieces.size { return none }
  var after: List<Piece> = pieces
  after.swap(place, neighbor)
  after
}

// The lowest note is on the left, and the spare glasses come last, in the order that they had.
pub fn lined_up(pieces: [Piece], plan: Plan) -> List<Piece> {
  claim never panics
  claim is_permutation(result, pieces)
  claim every i, right in result {
    every left in result[..i] {
      match (note_of(pieces, plan, left), note_of(pieces, plan, right)) {
        (some(lower), some(higher)) => lower <= higher
        (some(_), none) => true
        (none, some(_)) => false
        (none, none) => not are_different(pieces) or stands_before(pieces, left, right)
      }
    }
  }

  pieces.sorted_by(piece => rank(pieces, plan, piece))
}

spec fn stands_before(pieces: [Piece], left: Piece, right: Piece) -> Bool {
  pieces.find(left) is some(first) and pieces.find(right) is some(second) and first < second
}

spec fn note_of(pieces: [Piece], plan: Plan, piece: Piece) -> Note? {
  plan.part_at(try pieces.find(piece))?.note
}

fn rank(pieces: [Piece], plan: Plan, piece: Piece) -> Int {
  if plan.part_at(place_of(pieces, piece)) is some(part) { part.note } else { highest_note + 1 }
}
