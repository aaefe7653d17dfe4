// Which notes get a glass when they can't all have one. Nothing here runs: it's the rule that a
// plan is proved to follow.
import ./assignment { is_assignment }
import ./glass { Glass }
import ./pitch { Note }

pub spec fn can_be_assigned(glasses: [Glass], notes: [Note]) -> Bool {
  any places: List<Int> { is_assignment(glasses, notes, places) }
}

// Each note in turn is served if there's any way to give glasses to it and to those that were
// served before it.
pub spec fn served(glasses: [Glass], notes: [Note]) -> [Note] {
  claim result.size <= notes.size
  claim every note in result { notes.has(note) }

  last = notes.last() else return []
  earlier = served(glasses, notes[..notes.size - 1])
  if can_be_assigned(glasses, earlier + [last]) { earlier + [last] } else { earlier }
}

pub proof fn all_are_served(glasses: [Glass], notes: [Note], places: [Int]) {
  require is_assignment(glasses, notes, places)
  claim served(glasses, notes) == notes

  if notes.size > 0 {
    all_are_served(glasses, notes[..notes.size - 1], places[..notes.size - 1])
  }
}
