// Which notes get a glass when they can't all have one.
import ./assignment { assign, drops_needed, is_assignment }
import ./glass { Glass }
import ./pitch { Note }

part proofs/serving

// Gives the notes that are served, and the assignment of them that takes the least water.
pub fn serve(glasses: [Glass], notes: [Note]) -> (List<Note>, List<Int>) {
  claim terminates
  claim never panics
  claim result.0 == served(glasses, notes) and is_thriftiest(glasses, result.0, result.1)
  claim if can_be_assigned(glasses, notes) { result.0 == notes }

  if assign(glasses, notes) is some(places) {
    proof all_are_served(glasses, notes, places)
    return (notes, places)
  }

  var chosen = List<Note>(), places = List<Int>()
  for at, note in notes {
    invariant chosen == served(glasses, notes[..at]) and is_thriftiest(glasses, chosen, places)

    chosen.push(note)
    if assign(glasses, chosen) is some(found) { places = found } else { _ = chosen.pop() }
  }

  (chosen, places)
}

pub spec fn is_thriftiest(glasses: [Glass], notes: [Note], places: [Int]) -> Bool {
  is_assignment(glasses, notes, places) and every other: List<Int> {
    if is_assignment(glasses, notes, other) {
      drops_needed(glasses, notes, places) <= drops_needed(glasses, notes, other)
    }
  }
}

pub spec fn can_be_assigned(glasses: [Glass], notes: [Note]) -> Bool {
  any places: List<Int> { is_assignment(glasses, notes, places) }
}

// Each note in turn is served if there's any way to give glasses to it and to those that were
// served before it.
pub spec fn served(glasses: [Glass], notes: [Note]) -> [Note] {
  claim result.size < notes.size or result == notes
  claim every note in result { notes.has(note) }

  last = notes.last() else return []
  earlier = served(glasses, notes[..notes.size - 1])
  if can_be_assigned(glasses, earlier + [last]) { earlier + [last] } else { earlier }
}
