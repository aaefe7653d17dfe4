// Gives each note a glass. An assignment is a list that has, for each note in turn, the place of
// its glass on the table.
import ./glass { Glass }
import ./pitch { Note }

// Every note has a glass that can reach it, and no two notes share one.
pub spec fn is_assignment(glasses: [Glass], notes: [Note], places: [Int]) -> Bool {
  places.size == notes.size and is_beginning(glasses, notes, places)
}

// The same, for as many of the notes as have been given a glass so far.
spec fn is_beginning(glasses: [Glass], notes: [Note], places: [Int]) -> Bool {
  places.size <= notes.size and every i in 0..places.size {
    0 <= places[i] < glasses.size
      and glasses[places[i]].reaches(notes[i])
      and every earlier in 0..i { places[earlier] != places[i] }
  }
}

spec fn begins_with(places: [Int], chosen: [Int]) -> Bool {
  chosen.size <= places.size and every i in 0..chosen.size { places[i] == chosen[i] }
}

pub fn fill_lines(glasses: [Glass], notes: [Note], places: [Int]) -> List<Int> {
  proved require is_assignment(glasses, notes, places)
  claim result.size == places.size
  claim every i, line in result { line == glasses[places[i]].fill_line(notes[i]) }

  List.filled_by(places.size, i => glasses[places[i]].fill_line(notes[i]))
}

pub fn drops_needed(glasses: [Glass], notes: [Note], places: [Int]) -> Int {
  proved require is_assignment(glasses, notes, places)
  claim never panics
  claim terminates
  claim result == range_list(0, notes.size).sum(i => glasses[places[i]].fill_line(notes[i]))

  fill_lines(glasses, notes, places).sum()
}

// Finds an assignment if there is one. There's only one jug, so it picks one that takes the least
// water.
pub fn assign(glasses: [Glass], notes: [Note]) -> List<Int>? {
  claim terminates
  claim if result is some(places) { is_assignment(glasses, notes, places) }
  claim every other: List<Int> {
    if is_assignment(glasses, notes, other) { is_as_good(glasses, notes, result, other) }
  }

  best_completion(glasses, notes, [])
}

pub spec fn is_as_good(glasses: [Glass], notes: [Note], found: List<Int>?, other: [Int]) -> Bool {
  found is some(places)
    and drops_needed(glasses, notes, places) <= drops_needed(glasses, notes, other)
}

// Tries every way to go on from the glasses that are already chosen. Only a few glasses reach any
// one note, so there are never many.
fn best_completion(glasses: [Glass], notes: [Note], chosen: [Int]) -> List<Int>? {
  proved require is_beginning(glasses, notes, chosen)
  claim if result is some(places) { is_assignment(glasses, notes, places) }
  claim every other: List<Int> {
    if is_assignment(glasses, notes, other) and begins_with(other, chosen) {
      is_as_good(glasses, notes, result, other)
    }
  }

  decreases notes.size - chosen.size

  next = chosen.size
  if next == notes.size { return chosen }

  var best: List<Int>? = none
  for place, glass in glasses {
    // No assignment that gives the next note an earlier glass is better than `best`.
    invariant every other: List<Int> {
      if is_assignment(glasses, notes, other)
          and begins_with(other, chosen)
          and other[next] < place {
        is_as_good(glasses, notes, best, other)
      }
    }

    if chosen.has(place) or not glass.reaches(notes[next]) { continue }
    best = thriftier(glasses, notes, best, best_completion(glasses, notes, chosen + [place]))
  }

  best
}

fn thriftier(
  glasses: [Glass],
  notes: [Note],
  take a: List<Int>?,
  take b: List<Int>?,
) -> List<Int>? {
  proved require if a is some(places) { is_assignment(glasses, notes, places) }
  proved require if b is some(places) { is_assignment(glasses, notes, places) }

  first = a else return b
  second = b else return first
  if drops_needed(glasses, notes, second) < drops_needed(glasses, notes, first) {
    second
  } else {
    first
  }
}
