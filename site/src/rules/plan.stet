// A plan says which glass plays each note of a tune, and how far to fill it.
import ./assignment { assign, drops_needed, is_assignment }
import ./glass { Glass }
import ./pitch { Note }
import ./serving { served }
import ./tune { Shift, Tune, Written, max_shift }
import ./water { total_drops }

part proofs/plan

pub data Part { note: Note, place: Int, line: Int }

// `drops` is the water that all the lines take, and `left_out` has the notes that got no glass.
pub type Plan {
  pub readonly parts: List<Part> = [],
  pub readonly drops: Int = 0,
  pub readonly left_out: List<Note> = [],
}
  claim @drops == @parts.sum(part => part.line)

// A note is crowded out if some glasses reach it, and they all have other notes.
pub data Trouble {
  out_of_reach: List<Note> = [],
  crowded_out: List<Note> = [],
  lacks_water: Bool = false,
}

pub fn Plan.from_parts(take parts: List<Part>, take left_out: List<Note>) -> Plan {
  Plan { drops: parts.sum(part => part.line), parts, left_out }
}

pub fn Plan.part_at(self, place: Int) -> Part? {
  claim (result is none) == every part in @parts { part.place != place }
  claim if result is some(part) { part.place == place and @parts.has(part) }

  @parts.first_where(part => part.place == place)
}

pub fn Plan.part_for(self, note: Note) -> Part? {
  claim (result is none) == every part in @parts { part.note != note }
  claim if result is some(part) { part.note == note and @parts.has(part) }

  @parts.first_where(part => part.note == note)
}

// The same plan, once the glass that was at each place has gone to `places[place]`.
pub fn Plan.moved(self, places: [Int]) -> Plan {
  proved require every part in @parts { 0 <= part.place < places.size }
  claim result.drops == @drops and result.left_out == @left_out and result.notes() == @notes()
  claim result.parts.size == @parts.size
  claim every i, part in @parts {
    result.parts[i] == Part { ..part, place: places[part.place] }
  }

  Plan { ..self, parts: @parts.map(part => Part { ..part, place: places[part.place] }) }
}

pub fn Plan.for_tune(glasses: [Glass], tune: Tune) -> Plan {
  claim terminates
  claim never panics
  claim result == Plan(glasses, tune.notes())
  claim accounts_for(result, tune)
  claim is_fair(glasses, result, tune)

  notes = tune.notes()
  plan = Plan(glasses, notes)
  proof every_note_is_accounted_for(plan, tune, notes)
  proof serving_in_order_is_fair(glasses, plan, tune, notes)
  plan
}

// Each of the tune's notes either has one glass or is left out, and no other note is in the plan.
pub spec fn accounts_for(plan: Plan, tune: Tune) -> Bool {
  every note: Note {
    (plan.notes() + plan.left_out).count(other => other == note) == min(tune.times_played(note), 1)
  }
}

// A note never goes without while a glass that reaches it is spare, or has a note that's played
// less.
pub spec fn is_fair(glasses: [Glass], plan: Plan, tune: Tune) -> Bool {
  every note in plan.left_out {
    every place, glass in glasses {
      if glass.reaches(note) {
        any part in plan.parts {
          part.place == place and tune.times_played(part.note) >= tune.times_played(note)
        }
      }
    }
  }
}

// If the notes can't all have a glass, the earlier ones are served first.
pub fn Plan.new(glasses: [Glass], notes: [Note]) -> Plan {
  claim are_sound(glasses, result.parts)
  claim every other: List<Int> {
    if is_assignment(glasses, notes, other) {
      result.parts.map(part => part.note) == notes
        and result.left_out.is_empty()
        and result.drops <= drops_needed(glasses, notes, other)
    }
  }

  // These hold whether or not the whole tune fits.
  claim result.notes() == served(glasses, notes)
  claim is_permutation(result.notes() + result.left_out, notes)
  claim takes_least_water(glasses, result)

  if assign(glasses, notes) is some(places) {
    proof serving.all_are_served(glasses, notes, places)
    return plan_of(glasses, notes, places)
  }

  partial_plan(glasses, notes)
}

pub spec fn Plan.notes(self) -> [Note] { @parts.map(part => part.note) }

pub spec fn takes_least_water(glasses: [Glass], plan: Plan) -> Bool {
  every other: List<Int> {
    if is_assignment(glasses, plan.notes(), other) {
      plan.drops <= drops_needed(glasses, plan.notes(), other)
    }
  }
}

// No glass has two lines, and a glass that's filled to its line sounds its note.
pub spec fn are_sound(glasses: [Glass], parts: [Part]) -> Bool {
  every i, part in parts {
    0 <= part.place < glasses.size
      and glasses[part.place].reaches(part.note)
      and 0 <= part.line <= glasses[part.place].capacity
      and part.line == glasses[part.place].fill_line(part.note)
      and pitch.is_in_tune(glasses[part.place].pitch_with(part.line), part.note)
      and every earlier in 0..i { parts[earlier].place != part.place }
  }
}

fn plan_of(glasses: [Glass], notes: [Note], places: [Int]) -> Plan {
  proved require is_assignment(glasses, notes, places)
  claim are_sound(glasses, result.parts)
  claim result.parts.map(part => part.note) == notes and result.left_out.is_empty()
  claim result.drops == drops_needed(glasses, notes, places)

  lines = assignment.fill_lines(glasses, notes, places)
  parts = List.filled_by(notes.size, i => Part { note: notes[i], place: places[i], line: lines[i] })
  Plan { parts, drops: drops_needed(glasses, notes, places) }
}

fn partial_plan(glasses: [Glass], notes: [Note]) -> Plan {
  claim are_sound(glasses, result.parts)
  claim result.notes() == served(glasses, notes)
  claim is_permutation(result.notes() + result.left_out, notes)
  claim takes_least_water(glasses, result)

  var plan = Plan {}, left_out = List<Note>()
  for at, note in notes {
    invariant plan.notes() == served(glasses, notes[..at])
    invariant is_permutation(plan.notes() + left_out, notes[..at])
    invariant takes_least_water(glasses, plan)

    wanted = plan.parts.map(part => part.note) + [note]
    if assign(glasses, wanted) is some(places) {
      plan = plan_of(glasses, wanted, places)
    } else {
      left_out.push(note)
    }
  }

  Plan { ..plan, left_out }
}

// Every reason why the whole tune can't be played by this plan, or none if it can.
pub fn Plan.trouble(self, glasses: [Glass]) -> Trouble? {
  claim never panics
  claim (result is none) == (@left_out.is_empty() and @drops <= total_drops)
  claim if result is some(trouble) { trouble.lacks_water == (@drops > total_drops) }
  claim if result is some(trouble) {
    every note: Note {
      trouble.out_of_reach.has(note) == (@left_out.has(note) and not is_in_reach(glasses, note))
        and trouble.crowded_out.has(note) == (@left_out.has(note) and is_in_reach(glasses, note))
    }
  }

  // No note is skipped without a word.
  claim every note in @left_out {
    result is some(trouble) and (trouble.out_of_reach + trouble.crowded_out).has(note)
  }

  lacks_water = @drops > total_drops
  if @left_out.is_empty() and not lacks_water { return none }
  notes = @left_out.sorted()
  Trouble {
    out_of_reach: notes.filter(note => not glasses.any(glass => glass.reaches(note))),
    crowded_out: notes.filter(note => glasses.any(glass => glass.reaches(note))),
    lacks_water,
  }
}

pub spec fn is_in_reach(glasses: [Glass], note: Note) -> Bool {
  any glass in glasses { glass.reaches(note) }
}

// The shift that's closest to `from` at which the whole tune can be played, and the lower in a tie.
pub fn nearest_shift(glasses: [Glass], tune: Written, from: Shift) -> Shift? {
  claim terminates
  claim never panics
  claim if result is some(shift) { is_playable(glasses, tune.transposed(shift).notes()) }
  claim every other: Shift {
    if is_playable(glasses, tune.transposed(other).notes()) {
      result is some(shift) and is_preferred(shift, other, from)
    }
  }

  nearest_first(from).first_where(shift => fits(glasses, tune.transposed(shift).notes()))
}

pub spec fn is_preferred(shift: Int, other: Int, from: Int) -> Bool {
  (shift - from).abs() < (other - from).abs()
    or ((shift - from).abs() == (other - from).abs() and shift <= other)
}

fn nearest_first(from: Shift) -> List<Shift> {
  claim every shift: Shift { result.has(shift) }
  claim every i, shift in result {
    every earlier in 0..i { is_preferred(result[earlier], shift, from) }
  }

  shifts: List<Shift> = List.filled_by(2 * max_shift + 1, i => i - max_shift)
  prove every shift: Shift { shifts[shift + max_shift] == shift }
  shifts.sorted_by(shift => ((shift - from).abs(), shift))
}

// There are glasses for all the notes, and water for all their lines.
pub spec fn is_playable(glasses: [Glass], notes: [Note]) -> Bool {
  any places: List<Int> {
    is_assignment(glasses, notes, places) and drops_needed(glasses, notes, places) <= total_drops
  }
}

fn fits(glasses: [Glass], notes: [Note]) -> Bool {
  claim result == is_playable(glasses, notes)

  places = assign(glasses, notes) else return false
  drops_needed(glasses, notes, places) <= total_drops
}

// So a key that the page offers never brings another warning.
pub proof fn warns_just_when_unplayable(glasses: List<Glass>, notes: List<Note>) {
  claim (Plan(glasses, notes).trouble(glasses) is none) == is_playable(glasses, notes)

  plan = Plan(glasses, notes)
  places = plan.parts.map(part => part.place)
  if plan.left_out.is_empty() { prove is_assignment(glasses, notes, places) }
}
