part of serving

proof fn all_are_served(glasses: [Glass], notes: [Note], places: [Int]) {
  require glasses.size <= Size.max_items() and notes.size <= Size.max_items()
  require is_assignment(glasses, notes, places)
  claim served(glasses, notes) == notes

  if notes.size > 0 {
    all_are_served(glasses, notes[..notes.size - 1], places[..notes.size - 1])
  }
}

proof fn later_notes_change_nothing(glasses: [Glass], notes: [Note], at: Int) {
  require 0 <= at <= notes.size

  spec first = served(glasses, notes[..at])
  claim first.size <= served(glasses, notes).size
  claim every i, note in first { served(glasses, notes)[i] == note }

  if at < notes.size {
    later_notes_change_nothing(glasses, notes[..notes.size - 1], at)
  }
}

// A note goes without only if it can't be assigned along with those that were served before it.
pub proof fn had_its_turn(glasses: [Glass], notes: [Note], at: Int) {
  require 0 <= at < notes.size and not served(glasses, notes).has(notes[at])
  claim not can_be_assigned(glasses, served(glasses, notes[..at]) + [notes[at]])
  claim every note in served(glasses, notes[..at]) { served(glasses, notes).has(note) }
}

pub proof fn none_is_served_twice(glasses: [Glass], notes: [Note]) {
  require notes.all_distinct(note => note)
  claim served(glasses, notes).all_distinct(note => note)

  if notes.size > 0 { none_is_served_twice(glasses, notes[..notes.size - 1]) }
}

pub proof fn keeps_their_order(glasses: [Glass], notes: [Note]) {
  require notes.all_distinct(note => note)
  claim served(glasses, notes) == notes.filter(note => served(glasses, notes).has(note))

  last = notes.last() else return
  earlier = notes[..notes.size - 1]
  keeps_their_order(glasses, earlier)
  prove not earlier.has(last) and notes == earlier + [last]
  filter_same(
    earlier,
    note => served(glasses, notes).has(note),
    note => served(glasses, earlier).has(note),
  )
}

// However the served notes are assigned, a glass that reaches an unserved one has gone to a note
// that came before it.
pub proof fn lost_to_an_earlier_note(
  glasses: [Glass],
  notes: [Note],
  places: [Int],
  at: Int,
  place: Int,
) {
  require glasses.size <= Size.max_items() and notes.size <= Size.max_items()
  require is_assignment(glasses, served(glasses, notes), places)
  require 0 <= at < notes.size and not served(glasses, notes).has(notes[at])
  require 0 <= place < glasses.size and glasses[place].reaches(notes[at])
  claim any i in 0..places.size {
    places[i] == place and notes[..at].has(served(glasses, notes)[i])
  }

  later_notes_change_nothing(glasses, notes, at + 1)
  earlier = served(glasses, notes[..at])
  taken = places[..earlier.size]

  // If the earlier notes had left that glass free, this one could have had it.
  prove if not taken.has(place) {
    is_assignment(glasses, earlier + [notes[at]], taken + [place])
  }

  // But then it would have been served.
  prove not can_be_assigned(glasses, earlier + [notes[at]])
}
