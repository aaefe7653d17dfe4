part of lines

spec fn places_of(pieces: [Piece], holders: [Piece?]) -> [Int] {
  holders.map(holder => if holder is some(piece) { pieces.find(piece) else -1 } else { -1 })
}

proof fn holders_make_an_assignment(pieces: [Piece], notes: [Note], holders: [Piece?]) {
  require max(pieces.size, notes.size) <= Size.max_items() and is_whole(pieces, notes, holders)
  claim is_assignment(glassware(pieces), notes, places_of(pieces, holders))
  claim drops_needed(glassware(pieces), notes, places_of(pieces, holders))
    == water_in(notes, holders)
}

spec fn holders_at(pieces: [Piece], places: [Int]) -> [Piece?] {
  places.map(place => some(pieces[place]))
}

proof fn an_assignment_makes_holders(pieces: [Piece], notes: [Note], places: [Int]) {
  require max(pieces.size, notes.size) <= Size.max_items()
  require are_different(pieces) and is_assignment(glassware(pieces), notes, places)
  claim is_whole(pieces, notes, holders_at(pieces, places))
  claim drops_needed(glassware(pieces), notes, places)
    == water_in(notes, holders_at(pieces, places))
}

proof fn a_fresh_plan_makes_lines(
  pieces: [Piece],
  plan: Plan,
  tune: Tune,
  notes: [Note],
  holders: [Piece?],
) {
  require max(pieces.size, notes.size) <= Size.max_items() and are_different(pieces)
  require arrangement.is_best(glassware(pieces), plan, notes)
    and is_fair(glassware(pieces), plan, tune)
  require accounts_for(plan, tune) and are_ranked(tune, notes)
  require holders.size == notes.size and every i, note in notes {
    holders[i] == plan.part_for(note).map(part => pieces[part.place])
  }

  claim are_held(pieces, notes, holders)
  claim wastes_no_glass(pieces, notes, holders)
  claim spoils_nothing(pieces, notes, holders)

  prove every note in notes { plan.notes().has(note) or plan.left_out.has(note) }
  prove every note: Note { plan.notes().count(other => other == note) <= 1 }
  prove every i in 0..plan.parts.size {
    every earlier in 0..i { plan.notes()[earlier] != plan.notes()[i] }
  }

  prove every note in plan.notes() { notes.has(note) }
  prove every part in plan.parts { holders.has(pieces[part.place]) }
  prove if plan.notes() == notes {
    every i, part in plan.parts { line_of(holders[i], notes[i]) == part.line }
  }

  prove if plan.notes() == notes { water_in(notes, holders) == plan.drops }
  prove every other: List<Piece?> {
    if is_whole(pieces, notes, other) {
      plan.notes() == notes and plan.drops <= water_in(notes, other)
    }
  } by {
    holders_make_an_assignment(pieces, notes, other)
  }
}

proof fn the_search_finds_the_gentlest(
  pieces: [Piece],
  ordered: [Piece],
  notes: [Note],
  before: [Piece?],
  homes: [Int?],
  places: [Int],
  holders: [Piece?],
) {
  spec glasses = glassware(ordered)

  require max(ordered.size, notes.size) <= Size.max_items() and are_different(ordered)
  require every piece: Piece { pieces.has(piece) == ordered.has(piece) }
  require before.size == notes.size and homes == before.map(holder => ordered.find(try holder))
  require is_assignment(glasses, notes, places) and holders == holders_at(ordered, places)
  require every other: List<Int> {
    if is_assignment(glasses, notes, other) {
      is_as_gentle(
        drops_needed(glasses, notes, places),
        at_home(homes, places),
        drops_needed(glasses, notes, other),
        at_home(homes, other),
      )
    }
  }

  claim is_gentlest(pieces, notes, before, holders)

  an_assignment_makes_holders(ordered, notes, places)
  prove at_home(homes, places) == lines_kept(before, holders)
  prove every other: List<Piece?> {
    if is_whole(pieces, notes, other) {
      is_as_gentle(
        water_in(notes, holders),
        lines_kept(before, holders),
        water_in(notes, other),
        lines_kept(before, other),
      )
    }
  } by {
    holders_make_an_assignment(ordered, notes, other)
    prove at_home(homes, places_of(ordered, other)) == lines_kept(before, other)
  }
}
