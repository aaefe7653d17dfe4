// Gives each note a glass. An assignment is a list that has, for each note in turn, the place of
// its glass on the table.
import ./glass { Glass }
import ./pitch { Note }

// Every note has a glass that can reach it, and no two notes share one.
pub spec fn is_assignment(glasses: [Glass], notes: [Note], places: [Int]) -> Bool {
  places.size == notes.size and every i in 0..places.size {
    0 <= places[i] < glasses.size
      and glasses[places[i]].reaches(notes[i])
      and every earlier in 0..i { places[earlier] != places[i] }
  }
}

pub fn fill_lines(glasses: [Glass], notes: [Note], places: [Int]) -> List<Int> {
  proved require is_assignment(glasses, notes, places)
  claim result.size == places.size
  claim every i, line in result { line == glasses[places[i]].fill_line(notes[i]) }

  List.filled_by(places.size, i => glasses[places[i]].fill_line(notes[i]))
}

pub fn drops_needed(glasses: [Glass], notes: [Note], places: [Int]) -> Int {
  proved require is_assignment(glasses, notes, places)
  claim never panics
  claim terminates
  claim result == range_list(0, notes.size).sum(i => glasses[places[i]].fill_line(notes[i]))

  fill_lines(glasses, notes, places).sum()
}

// Finds an assignment if there is one. There's only one jug, so it picks one that takes the least
// water. In a tie, the earlier notes get the earlier glasses.
//
// It goes along the glasses, and keeps one draft for each set of notes that they could have served.
// If the glasses go from low to high, only a few notes are in doubt at once, so the drafts are few.
pub fn assign(glasses: [Glass], notes: [Note]) -> List<Int>? {
  claim terminates
  claim if result is some(places) { is_assignment(glasses, notes, places) }
  claim every other: List<Int> {
    if is_assignment(glasses, notes, other) { is_as_good(glasses, notes, result, other) }
  }

  var drafts: List<Draft> = [Draft { drops: 0, places: List.filled(notes.size, no_glass) }]
  for place in 0..glasses.size {
    drafts = thriftiest(ways_on(glasses, notes, drafts, place))
    if drafts.is_empty() { return none }
  }

  drafts.filter(draft => not draft.places.has(no_glass)).min_by(draft => draft.drops)?.places
}

pub spec fn is_as_good(glasses: [Glass], notes: [Note], found: List<Int>?, other: [Int]) -> Bool {
  found is some(places)
    and drops_needed(glasses, notes, places) <= drops_needed(glasses, notes, other)
}

// An assignment in the making, in which a note's place may still be `no_glass`.
data Draft { drops: Int, places: List<Int> }
Draft is Ordered

const no_glass = -1

fn Draft.served(self) -> List<Bool> { @places.map(place => place != no_glass) }

// The glass at `place` is either left spare, or takes a note that has none. A draft is dropped if
// it leaves a note that no later glass reaches.
fn ways_on(glasses: [Glass], notes: [Note], drafts: [Draft], place: Int) -> List<Draft> {
  var ways: List<Draft> = drafts
  for i, note in notes {
    if not glasses[place].reaches(note) { continue }
    line = glasses[place].fill_line(note)
    ways += drafts
      .filter(draft => draft.places[i] == no_glass)
      .map(draft => draft.giving(i, place, line))
  }

  can_wait = notes.map(note => glasses[place + 1..].any(glass => glass.reaches(note)))
  ways.filter(way => way.leaves_only(can_wait))
}

fn Draft.giving(take self, i: Int, place: Int, line: Int) -> Draft {
  @places[i] = place
  @drops += line
  self
}

fn Draft.leaves_only(self, can_wait: [Bool]) -> Bool {
  for i, place in @places {
    if place == no_glass and not can_wait[i] { return false }
  }

  true
}

// Drafts that serve the same notes can be finished in the same ways, so only the best is kept.
fn thriftiest(drafts: [Draft]) -> List<Draft> {
  var best = Map<List<Bool>, Draft>()
  for draft in drafts {
    served = draft.served()
    if best.get(served) is some(rival) and rival <= draft { continue }
    best[served] = draft
  }

  best.values()
}
