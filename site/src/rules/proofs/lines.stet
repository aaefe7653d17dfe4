part of lines

spec fn places_of(pieces: [Piece], holders: [Piece?]) -> [Int] {
  holders.map(holder => if holder is some(piece) { pieces.find(piece) else -1 } else { -1 })
}

proof fn holders_make_an_assignment(pieces: [Piece], notes: [Note], holders: [Piece?]) {
  require max(pieces.size, notes.size) <= Size.max_items() and is_whole(pieces, notes, holders)
  claim is_assignment(glassware(pieces), notes, places_of(pieces, holders))
  claim drops_needed(glassware(pieces), notes, places_of(pieces, holders))
    == water_in(notes, holders)
}

spec fn holders_at(pieces: [Piece], places: [Int]) -> [Piece?] {
  places.map(place => some(pieces[place]))
}

proof fn an_assignment_makes_holders(pieces: [Piece], notes: [Note], places: [Int]) {
  require max(pieces.size, notes.size) <= Size.max_items()
  require are_different(pieces) and is_assignment(glassware(pieces), notes, places)
  claim is_whole(pieces, notes, holders_at(pieces, places))
  claim drops_needed(glassware(pieces), notes, places)
    == water_in(notes, holders_at(pieces, places))
}

proof fn every_note_is_accounted_for(tune: Tune, notes: [Note], listed: [Note]) {
  require are_ranked(tune, notes) and is_permutation(listed, notes)
  claim every note: Note {
    listed.count(other => other == note) == min(tune.times_played(note), 1)
  }
}

proof fn the_search_finds_the_gentlest(
  pieces: [Piece],
  ordered: [Piece],
  notes: [Note],
  before: [Piece?],
  homes: [Int?],
  places: [Int],
  holders: [Piece?],
) {
  spec glasses = glassware(ordered)

  require max(ordered.size, notes.size) <= Size.max_items() and are_different(ordered)
  require every piece: Piece { pieces.has(piece) == ordered.has(piece) }
  require before.size == notes.size and homes == before.map(holder => ordered.find(try holder))
  require is_assignment(glasses, notes, places) and holders == holders_at(ordered, places)
  require every other: List<Int> {
    if is_assignment(glasses, notes, other) {
      is_as_gentle(
        drops_needed(glasses, notes, places),
        at_home(homes, places),
        drops_needed(glasses, notes, other),
        at_home(homes, other),
      )
    }
  }

  claim is_gentlest(pieces, notes, before, holders)

  an_assignment_makes_holders(ordered, notes, places)
  prove at_home(homes, places) == lines_kept(before, holders)
  prove every other: List<Piece?> {
    if is_whole(pieces, notes, other) {
      is_as_gentle(
        water_in(notes, holders),
        lines_kept(before, holders),
        water_in(notes, other),
        lines_kept(before, other),
      )
    }
  } by {
    holders_make_an_assignment(ordered, notes, other)
    prove at_home(homes, places_of(ordered, other)) == lines_kept(before, other)
  }
}
