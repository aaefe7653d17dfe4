part of assignment

// The water that goes into the glasses before `end`.
spec fn drops_before(glasses: [Glass], notes: [Note], places: [Int], end: Int) -> Int {
  range_list(0, notes.size).sum(i => line_before(glasses, notes[i], places[i], end))
}

spec fn line_before(glasses: [Glass], note: Note, place: Int, end: Int) -> Int {
  if 0 <= place < end { glasses[place].fill_line(note) } else { 0 }
}

// It's an assignment of some of the notes to the glasses before `end`, and counts their water.
spec fn is_draft(glasses: [Glass], notes: [Note], draft: Draft, end: Int) -> Bool {
  draft.places.size == notes.size
    and 0 <= draft.drops <= 500 * end
    and draft.drops == drops_before(glasses, notes, draft.places, end)
    and every i, place in draft.places {
      if place != no_glass {
        0 <= place < end
          and glasses[place].reaches(notes[i])
          and every earlier in 0..i { draft.places[earlier] != place }
      }
    }
}

// The draft serves the notes that `other` gives to the glasses before `end`, with no more water.
spec fn keeps_up(glasses: [Glass], notes: [Note], draft: Draft, other: [Int], end: Int) -> Bool {
  draft.places.size == notes.size
    and draft.drops <= drops_before(glasses, notes, other, end)
    and every i, place in draft.places { (place != no_glass) == (other[i] < end) }
}

spec fn misses_nothing(glasses: [Glass], notes: [Note], drafts: [Draft], end: Int) -> Bool {
  every other: List<Int> {
    if is_assignment(glasses, notes, other) {
      any draft in drafts { keeps_up(glasses, notes, draft, other, end) }
    }
  }
}

proof fn giving_makes_a_draft(
  glasses: [Glass],
  notes: [Note],
  draft: Draft,
  way: Draft,
  place: Int,
  i: Int,
) {
  require 0 <= place < glasses.size and 0 <= i < notes.size and glasses[place].reaches(notes[i])
  require is_draft(glasses, notes, draft, place) and draft.places[i] == no_glass
  require way.places == draft.places.with_item_at(i, place)
  require way.drops == draft.drops + glasses[place].fill_line(notes[i])
  claim is_draft(glasses, notes, way, place + 1)

  sum_differs_at(
    range_list(0, notes.size),
    i,
    j => line_before(glasses, notes[j], way.places[j], place + 1),
    j => line_before(glasses, notes[j], draft.places[j], place),
  )
}

proof fn a_used_glass_adds_its_line(glasses: [Glass], notes: [Note], other: [Int], i: Int) {
  require is_assignment(glasses, notes, other) and 0 <= i < notes.size
  claim drops_before(glasses, notes, other, other[i] + 1)
    == drops_before(glasses, notes, other, other[i]) + glasses[other[i]].fill_line(notes[i])

  sum_differs_at(
    range_list(0, notes.size),
    i,
    j => line_before(glasses, notes[j], other[j], other[i] + 1),
    j => line_before(glasses, notes[j], other[j], other[i]),
  )
}

proof fn all_the_drops_are_counted(glasses: [Glass], notes: [Note], places: List<Int>) {
  require glasses.size <= Size.max_items() and notes.size <= Size.max_items()
  require is_assignment(glasses, notes, places)
  claim drops_before(glasses, notes, places, glasses.size) == drops_needed(glasses, notes, places)
}
