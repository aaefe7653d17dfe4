// Gives each note a glass. An assignment is a list that has, for each note in turn, the place of
// its glass on the table.
import ./glass { Glass }
import ./pitch { Note }
import ./water { total_drops }

part proofs/assignment

// Every note has a glass that can reach it, and no two notes share one.
pub spec fn is_assignment(glasses: [Glass], notes: [Note], places: [Int]) -> Bool {
  places.size == notes.size and every i in 0..places.size {
    0 <= places[i] < glasses.size
      and glasses[places[i]].reaches(notes[i])
      and every earlier in 0..i { places[earlier] != places[i] }
  }
}

pub fn fill_lines(glasses: [Glass], notes: [Note], places: [Int]) -> List<Int> {
  proved require is_assignment(glasses, notes, places)
  claim result.size == places.size
  claim every i, line in result { line == glasses[places[i]].fill_line(notes[i]) }

  List.filled_by(places.size, i => glasses[places[i]].fill_line(notes[i]))
}

pub fn drops_needed(glasses: [Glass], notes: [Note], places: [Int]) -> Int {
  proved require is_assignment(glasses, notes, places)
  claim never panics
  claim terminates
  claim result == range_list(0, notes.size).sum(i => glasses[places[i]].fill_line(notes[i]))

  // This builds no list, so that a proof knows that it returns.
  var drops = 0
  for at, place in places { drops += glasses[place].fill_line(notes[at]) }
  drops
}

// Finds an assignment if there is one. There's only one jug, so it picks one that takes the least
// water. In a tie, the earlier notes get the earlier glasses.
pub fn assign(glasses: [Glass], notes: [Note]) -> List<Int>? {
  claim terminates
  claim never panics
  claim if result is some(places) { is_assignment(glasses, notes, places) }
  claim every other: List<Int> {
    if is_assignment(glasses, notes, other) { is_as_good(glasses, notes, result, other) }
  }

  search(glasses, notes, List.filled(notes.size, none)).min_by(draft => draft.drops)?.places
}

// The same, for notes that may have lines already, on the glasses at `homes`. It stays within the
// water if it can. After that it leaves the most notes at home, and then takes the least water.
pub fn reassign(glasses: [Glass], notes: [Note], homes: [Int?]) -> List<Int>? {
  proved require homes.size == notes.size
  claim terminates
  claim never panics
  claim if result is some(places) { is_assignment(glasses, notes, places) }
  claim every other: List<Int> {
    if is_assignment(glasses, notes, other) {
      result is some(places)
        and is_as_gentle(
          drops_needed(glasses, notes, places),
          at_home(homes, places),
          drops_needed(glasses, notes, other),
          at_home(homes, other),
        )
    }
  }

  drafts = search(glasses, notes, homes)
  drafts.min_by(draft => (draft.drops > total_drops, -draft.at_home, draft.drops))?.places
}

pub spec fn at_home(homes: [Int?], places: [Int]) -> Int {
  range_list(0, homes.size)
    .sum(i => if homes[i] is some(home) and home == places[i] { 1 } else { 0 })
}

pub spec fn is_as_gentle(drops: Int, kept: Int, other_drops: Int, other_kept: Int) -> Bool {
  if (drops <= 750) != (other_drops <= 750) { return drops <= 750 }
  kept > other_kept or (kept == other_kept and drops <= other_drops)
}

// For each number of notes that can be left at home, finds the assignment with the least water.
//
// It goes along the glasses, and keeps such drafts for each set of notes that they could have
// served. If the glasses go from low to high, only a few notes are in doubt at once, so the drafts
// are few.
fn search(glasses: [Glass], notes: [Note], homes: [Int?]) -> List<Draft> {
  proved require homes.size == notes.size
  claim every draft in result {
    is_assignment(glasses, notes, draft.places)
      and draft.drops == drops_needed(glasses, notes, draft.places)
      and draft.at_home == at_home(homes, draft.places)
  }

  claim every other: List<Int> {
    if is_assignment(glasses, notes, other) {
      any draft in result {
        draft.drops <= drops_needed(glasses, notes, other)
          and draft.at_home == at_home(homes, other)
      }
    }
  }

  var drafts: List<Draft> = [Draft { drops: 0, places: List.filled(notes.size, no_glass) }]
  for place in 0..glasses.size {
    invariant every draft in drafts { is_draft(glasses, notes, homes, draft, place) }
    invariant misses_nothing(glasses, notes, homes, drafts, place)

    drafts = thriftiest(ways_on(glasses, notes, homes, drafts, place))
    if drafts.is_empty() { return [] }
  }

  prove every places: List<Int> {
    if is_assignment(glasses, notes, places) {
      drops_before(glasses, notes, places, glasses.size) == drops_needed(glasses, notes, places)
        and at_home_before(homes, places, glasses.size) == at_home(homes, places)
    }
  } by {
    all_the_drops_are_counted(glasses, notes, places)
  }

  drafts.filter(draft => not draft.places.has(no_glass))
}

pub spec fn is_as_good(glasses: [Glass], notes: [Note], found: List<Int>?, other: [Int]) -> Bool {
  found is some(places)
    and drops_needed(glasses, notes, places) <= drops_needed(glasses, notes, other)
}

// An assignment in the making, in which a note's place may still be `no_glass`.
data Draft { drops: Int, places: List<Int>, at_home: Int = 0 }
Draft is Ordered

const no_glass = -1

// Which notes it serves, and how many of them are at home.
fn Draft.kind(self) -> (List<Bool>, Int) { (@places.map(place => place != no_glass), @at_home) }

// The glass at `place` is either left spare, or takes a note that has none. A draft is dropped if
// it leaves a note that no later glass reaches.
fn ways_on(
  glasses: [Glass],
  notes: [Note],
  homes: [Int?],
  drafts: [Draft],
  place: Int,
) -> List<Draft> {
  proved require 0 <= place < glasses.size and homes.size == notes.size
  proved require every draft in drafts { is_draft(glasses, notes, homes, draft, place) }
  proved require misses_nothing(glasses, notes, homes, drafts, place)
  claim every way in result { is_draft(glasses, notes, homes, way, place + 1) }
  claim misses_nothing(glasses, notes, homes, result, place + 1)

  var ways: List<Draft> = drafts
  for i, note in notes {
    invariant every way in ways { is_draft(glasses, notes, homes, way, place + 1) }
    invariant every other: List<Int> {
      if is_assignment(glasses, notes, other) and not other[i..].has(place) {
        any way in ways { keeps_up(glasses, notes, homes, way, other, place + 1) }
      }
    }

    if not glasses[place].reaches(note) { continue }
    ways += giving(glasses, notes, homes, drafts, place, i)
  }

  can_wait = notes.map(note => glasses[place + 1..].any(glass => glass.reaches(note)))
  prove every other: List<Int> {
    every way in ways {
      if is_assignment(glasses, notes, other)
          and keeps_up(glasses, notes, homes, way, other, place + 1) {
        way.leaves_only(can_wait)
      }
    }
  } by {
    prove every i in 0..notes.size {
      if other[i] > place {
        glasses[place + 1..][other[i] - place - 1].reaches(notes[i]) and can_wait[i]
      }
    }
  }

  var kept = List<Draft>()
  for at, way in ways {
    invariant every it in kept { ways.has(it) }
    invariant every it in ways[..at] {
      if it.leaves_only(can_wait) { kept.has(it) }
    }

    if way.leaves_only(can_wait) { kept.push(way) }
  }

  kept
}

// Gives note `i` the glass at `place`, in each draft where it has none.
fn giving(
  glasses: [Glass],
  notes: [Note],
  homes: [Int?],
  drafts: [Draft],
  place: Int,
  i: Int,
) -> List<Draft> {
  proved require 0 <= place < glasses.size
    and 0 <= i < notes.size
    and homes.size == notes.size
    and glasses[place].reaches(notes[i])
  proved require every draft in drafts { is_draft(glasses, notes, homes, draft, place) }
  proved require misses_nothing(glasses, notes, homes, drafts, place)
  claim every way in result { is_draft(glasses, notes, homes, way, place + 1) }
  claim every other: List<Int> {
    if is_assignment(glasses, notes, other) and other[i] == place {
      any way in result { keeps_up(glasses, notes, homes, way, other, place + 1) }
    }
  }

  line = glasses[place].fill_line(notes[i])
  var ways = List<Draft>()
  for at, draft in drafts {
    invariant every way in ways { is_draft(glasses, notes, homes, way, place + 1) }
    invariant every seen in drafts[..at] {
      if seen.places[i] == no_glass {
        any way in ways {
          way.places == seen.places.with_item_at(i, place)
            and way.drops == seen.drops + line
            and way.at_home == seen.at_home + one_if_home(homes[i], place, place + 1)
        }
      }
    }

    if draft.places[i] != no_glass { continue }
    var way = Draft { ..draft, drops: draft.drops + line }
    way.places[i] = place
    if homes[i] == place { way.at_home += 1 }
    proof giving_makes_a_draft(glasses, notes, homes, draft, way, place, i)
    ways.push(way)
  }

  prove every other: List<Int> {
    if is_assignment(glasses, notes, other) and other[i] == place {
      any way in ways { keeps_up(glasses, notes, homes, way, other, place + 1) }
    }
  } by {
    a_used_glass_adds_its_line(glasses, notes, other, i)
    a_note_at_home_adds_one(glasses, notes, homes, other, i)
  }

  ways
}

fn Draft.leaves_only(self, can_wait: [Bool]) -> Bool {
  proved require can_wait.size == @places.size
  claim result == every i, place in @places { place != no_glass or can_wait[i] }

  for i, place in @places {
    if place == no_glass and not can_wait[i] { return false }
  }

  true
}

// Drafts of one kind can be finished in the same ways, so only the best is kept.
fn thriftiest(drafts: [Draft]) -> List<Draft> {
  claim every kept in result { drafts.has(kept) }
  claim every draft in drafts {
    any kept in result { kept.kind() == draft.kind() and kept.drops <= draft.drops }
  }

  var best = Map<(List<Bool>, Int), Draft>()
  for at, draft in drafts {
    invariant every key, kept in best { drafts.has(kept) and kept.kind() == key }
    invariant every seen in drafts[..at] {
      best.get(seen.kind()) is some(kept) and kept.drops <= seen.drops
    }

    kind = draft.kind()
    if best.get(kind) is some(rival) and rival <= draft { continue }
    best[kind] = draft
  }

  best.values()
}
