part of assignment

// The water that goes into the glasses before `end`.
spec fn drops_before(glasses: [Glass], notes: [Note], places: [Int], end: Int) -> Int {
  range_list(0, notes.size).sum(i => line_before(glasses, notes[i], places[i], end))
}

spec fn line_before(glasses: [Glass], note: Note, place: Int, end: Int) -> Int {
  if 0 <= place < end { glasses[place].fill_line(note) } else { 0 }
}

// How many notes are at home on the glasses before `end`.
spec fn at_home_before(homes: [Int?], places: [Int], end: Int) -> Int {
  range_list(0, homes.size).sum(i => one_if_home(homes[i], places[i], end))
}

spec fn one_if_home(home: Int?, place: Int, end: Int) -> Int {
  if 0 <= place < end and home is some(it) and it == place { 1 } else { 0 }
}

// It's an assignment of some of the notes to the glasses before `end`, and its counts are right.
spec fn is_draft(glasses: [Glass], notes: [Note], homes: [Int?], draft: Draft, end: Int) -> Bool {
  draft.places.size == notes.size
    and 0 <= draft.drops <= 500 * end
    and draft.drops == drops_before(glasses, notes, draft.places, end)
    and 0 <= draft.at_home <= end
    and draft.at_home == at_home_before(homes, draft.places, end)
    and every i, place in draft.places {
      if place != no_glass {
        0 <= place < end
          and glasses[place].reaches(notes[i])
          and every earlier in 0..i { draft.places[earlier] != place }
      }
    }
}

// The draft serves the notes that `other` gives to the glasses before `end`, with no more water,
// and as many at home.
spec fn keeps_up(
  glasses: [Glass],
  notes: [Note],
  homes: [Int?],
  draft: Draft,
  other: [Int],
  end: Int,
) -> Bool {
  draft.places.size == notes.size
    and draft.drops <= drops_before(glasses, notes, other, end)
    and draft.at_home == at_home_before(homes, other, end)
    and every i, place in draft.places { (place != no_glass) == (other[i] < end) }
}

spec fn misses_nothing(
  glasses: [Glass],
  notes: [Note],
  homes: [Int?],
  drafts: [Draft],
  end: Int,
) -> Bool {
  every other: List<Int> {
    if is_assignment(glasses, notes, other) {
      any draft in drafts { keeps_up(glasses, notes, homes, draft, other, end) }
    }
  }
}

proof fn giving_makes_a_draft(
  glasses: [Glass],
  notes: [Note],
  homes: [Int?],
  draft: Draft,
  way: Draft,
  place: Int,
  i: Int,
) {
  require 0 <= place < glasses.size and 0 <= i < notes.size and glasses[place].reaches(notes[i])
  require is_draft(glasses, notes, homes, draft, place) and draft.places[i] == no_glass
  require way.places == draft.places.with_item_at(i, place)
  require way.drops == draft.drops + glasses[place].fill_line(notes[i])
  require homes.size == notes.size
  require way.at_home == draft.at_home + one_if_home(homes[i], place, place + 1)
  claim is_draft(glasses, notes, homes, way, place + 1)

  sum_differs_at(
    range_list(0, notes.size),
    i,
    j => line_before(glasses, notes[j], way.places[j], place + 1),
    j => line_before(glasses, notes[j], draft.places[j], place),
  )
  sum_differs_at(
    range_list(0, homes.size),
    i,
    j => one_if_home(homes[j], way.places[j], place + 1),
    j => one_if_home(homes[j], draft.places[j], place),
  )
}

proof fn a_used_glass_adds_its_line(glasses: [Glass], notes: [Note], other: [Int], i: Int) {
  require is_assignment(glasses, notes, other) and 0 <= i < notes.size
  claim drops_before(glasses, notes, other, other[i] + 1)
    == drops_before(glasses, notes, other, other[i]) + glasses[other[i]].fill_line(notes[i])

  sum_differs_at(
    range_list(0, notes.size),
    i,
    j => line_before(glasses, notes[j], other[j], other[i] + 1),
    j => line_before(glasses, notes[j], other[j], other[i]),
  )
}

proof fn a_note_at_home_adds_one(
  glasses: [Glass],
  notes: [Note],
  homes: [Int?],
  other: [Int],
  i: Int,
) {
  require is_assignment(glasses, notes, other) and 0 <= i < notes.size and homes.size == notes.size
  claim at_home_before(homes, other, other[i] + 1)
    == at_home_before(homes, other, other[i]) + one_if_home(homes[i], other[i], other[i] + 1)

  sum_differs_at(
    range_list(0, homes.size),
    i,
    j => one_if_home(homes[j], other[j], other[i] + 1),
    j => one_if_home(homes[j], other[j], other[i]),
  )
}

proof fn all_the_drops_are_counted(glasses: [Glass], notes: [Note], places: List<Int>) {
  require glasses.size <= Size.max_items() and notes.size <= Size.max_items()
  require is_assignment(glasses, notes, places)
  claim drops_before(glasses, notes, places, glasses.size) == drops_needed(glasses, notes, places)
}
