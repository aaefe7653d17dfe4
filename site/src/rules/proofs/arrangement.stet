part of arrangement

// Where the glasses that are at `places` in `from` stand in `to`.
pub spec fn carried(from: [Piece], to: [Piece], places: [Int]) -> [Int] {
  places.map(place => to.find(from[place]) else -1)
}

// An assignment is as good on any table that has the glasses that it uses.
pub proof fn carries_over(from: [Piece], to: [Piece], notes: [Note], places: [Int]) {
  require max(max(from.size, to.size), notes.size) <= Size.max_items()
  require are_different(from) and is_assignment(glassware(from), notes, places)
  require every place in places { to.has(from[place]) }
  claim is_assignment(glassware(to), notes, carried(from, to, places))
  claim drops_needed(glassware(to), notes, carried(from, to, places))
    == drops_needed(glassware(from), notes, places)
}

proof fn is_best_in_any_order(
  pieces: [Piece],
  placed: Plan,
  ordered: [Piece],
  plan: Plan,
  notes: [Note],
) {
  require max(max(pieces.size, ordered.size), notes.size) <= Size.max_items()
  require every piece: Piece { pieces.has(piece) == ordered.has(piece) }
  require are_different(pieces) and are_different(ordered) and agree(pieces, placed, ordered, plan)
  require is_best(glassware(ordered), plan, notes)
  claim is_best(glassware(pieces), placed, notes)

  prove placed.notes() == plan.notes()
  prove are_sound(glassware(pieces), placed.parts)
  prove every other: List<Int> {
    if is_assignment(glassware(pieces), plan.notes(), other) {
      plan.drops <= drops_needed(glassware(pieces), plan.notes(), other)
    }
  } by {
    carries_over(pieces, ordered, plan.notes(), other)
  }

  prove every other: List<Int> {
    if is_assignment(glassware(pieces), notes, other) { plan.notes() == notes }
  } by {
    carries_over(pieces, ordered, notes, other)
  }
}

proof fn is_fair_in_any_order(
  pieces: [Piece],
  placed: Plan,
  ordered: [Piece],
  plan: Plan,
  tune: Tune,
) {
  require every piece: Piece { pieces.has(piece) == ordered.has(piece) }
  require are_different(pieces) and agree(pieces, placed, ordered, plan)
  require is_fair(glassware(ordered), plan, tune)
  claim is_fair(glassware(pieces), placed, tune)
}
