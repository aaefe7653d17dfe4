// The notes that `serve` picks, on the glasses that it gives them, make sound lines.
part of lines

// The holders of just the notes that are `chosen`.
spec fn holders_of(chosen: [Note], notes: [Note], holders: [Piece?]) -> [Piece?] {
  chosen.map(note => holder_of(note, notes, holders))
}

spec fn holder_of(note: Note, notes: [Note], holders: [Piece?]) -> Piece? {
  if notes.find(note) is some(i) { holders[i] } else { none }
}

proof fn only_served_notes_take_water(ordered: [Piece], notes: [Note], holders: [Piece?]) {
  spec chosen = served(glassware(ordered), notes)

  require max(ordered.size, notes.size) <= Size.max_items() and notes.all_distinct(note => note)
  require are_held(ordered, notes, holders)
  require every i, note in notes { (holders[i] is not none) == chosen.has(note) }

  claim is_whole(ordered, chosen, holders_of(chosen, notes, holders))
  claim water_in(chosen, holders_of(chosen, notes, holders)) == water_in(notes, holders)

  serving.none_is_served_twice(glassware(ordered), notes)
  serving.keeps_their_order(glassware(ordered), notes)
  filter_sum(
    notes,
    note => chosen.has(note),
    note => line_of(holder_of(note, notes, holders), note),
  )
  prove water_in(notes, holders)
    == notes.sum(note => line_of(holder_of(note, notes, holders), note))
  prove water_in(chosen, holders_of(chosen, notes, holders))
    == chosen.sum(note => line_of(holder_of(note, notes, holders), note))
}

proof fn serving_makes_lines(
  pieces: [Piece],
  ordered: [Piece],
  tune: Tune,
  notes: [Note],
  places: [Int],
  holders: [Piece?],
) {
  spec glasses = glassware(ordered)
  spec chosen = served(glasses, notes)

  require max(ordered.size, notes.size) <= Size.max_items() and are_different(ordered)
  require every piece: Piece { pieces.has(piece) == ordered.has(piece) }
  require are_ranked(tune, notes) and serving.is_thriftiest(glasses, chosen, places)
  require if serving.can_be_assigned(glasses, notes) { chosen == notes }
  require holders.size == notes.size and every i, note in notes {
    holders[i] == chosen.find(note).map(at => ordered[places[at]])
  }

  claim are_held(pieces, notes, holders) and is_fair(pieces, tune, notes, holders)
  claim takes_least_water(pieces, notes, holders) and spoils_nothing(pieces, notes, holders)

  serving.none_is_served_twice(glasses, notes)
  prove every i, note in chosen { chosen.find(note) == i }
  prove holders_of(chosen, notes, holders) == holders_at(ordered, places)

  // A glass that reaches an unserved note went to an earlier one, which is played no less.
  prove every at, note in notes {
    every place, piece in ordered {
      if holders[at] is none and piece.glass().reaches(note) {
        any earlier in 0..at { holders[earlier] == piece }
      }
    }
  } by {
    serving.lost_to_an_earlier_note(glasses, notes, places, at, place)
  }

  // Any other way to hold the same notes is an assignment of them, so it takes no less water.
  only_served_notes_take_water(ordered, notes, holders)
  an_assignment_makes_holders(ordered, chosen, places)
  prove every other: List<Piece?> {
    if are_held(pieces, notes, other) and hold_the_same_notes(holders, other) {
      water_in(notes, holders) <= water_in(notes, other)
    }
  } by {
    only_served_notes_take_water(ordered, notes, other)
    holders_make_an_assignment(ordered, chosen, holders_of(chosen, notes, other))
  }

  // If every note can have a glass, then every note is served.
  prove every other: List<Piece?> {
    if is_whole(pieces, notes, other) {
      not holders.has(none) and hold_the_same_notes(holders, other)
    }
  } by {
    holders_make_an_assignment(ordered, notes, other)
  }
}
