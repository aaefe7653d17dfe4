// A plan says which glass plays each note of a tune, and how far to fill it.
import ./assignment { assign, drops_needed, is_assignment }
import ./glass { Glass }
import ./pitch { Note }
import ./serving { served }
import ./tune { Shift, Tune, Written, max_shift }
import ./water { total_drops }

part proofs/plan

pub data Part { note: Note, place: Int, line: Int }

// `drops` is the water that all the lines take, and `left_out` has the notes that got no glass.
pub type Plan {
  pub readonly parts: List<Part> = [],
  pub readonly drops: Int = 0,
  pub readonly left_out: List<Note> = [],
}
  claim @drops == @parts.sum(part => part.line)

pub type Trouble = out_of_reach(List<Note>) | too_few_glasses(List<Note>) | too_little_water

pub fn Plan.part_at(self, place: Int) -> Part? { @parts.first_where(part => part.place == place) }
pub fn Plan.part_for(self, note: Note) -> Part? { @parts.first_where(part => part.note == note) }

pub fn Plan.for_tune(glasses: [Glass], tune: Tune) -> Plan {
  claim result == Plan(glasses, tune.notes())
  claim accounts_for(result, tune)
  claim is_fair(glasses, result, tune)

  notes = tune.notes()
  plan = Plan(glasses, notes)
  proof every_note_is_accounted_for(plan, tune, notes)
  proof serving_in_order_is_fair(glasses, plan, tune, notes)
  plan
}

// Each of the tune's notes either has one glass or is left out, and no other note is in the plan.
pub spec fn accounts_for(plan: Plan, tune: Tune) -> Bool {
  every note: Note {
    (plan.notes() + plan.left_out).count(other => other == note) == min(tune.times_played(note), 1)
  }
}

// A note never goes without while a glass that reaches it is spare, or has a note that's played
// less.
pub spec fn is_fair(glasses: [Glass], plan: Plan, tune: Tune) -> Bool {
  every note in plan.left_out {
    every place, glass in glasses {
      if glass.reaches(note) {
        any part in plan.parts {
          part.place == place and tune.times_played(part.note) >= tune.times_played(note)
        }
      }
    }
  }
}

// If the notes can't all have a glass, the earlier ones are served first.
pub fn Plan.new(glasses: [Glass], notes: [Note]) -> Plan {
  claim are_sound(glasses, result.parts)
  claim every other: List<Int> {
    if is_assignment(glasses, notes, other) {
      result.parts.map(part => part.note) == notes
        and result.left_out.is_empty()
        and result.drops <= drops_needed(glasses, notes, other)
    }
  }

  // These hold whether or not the whole tune fits.
  claim result.notes() == served(glasses, notes)
  claim is_permutation(result.notes() + result.left_out, notes)
  claim takes_least_water(glasses, result)

  if assign(glasses, notes) is some(places) {
    proof serving.all_are_served(glasses, notes, places)
    return plan_of(glasses, notes, places)
  }

  partial_plan(glasses, notes)
}

pub spec fn Plan.notes(self) -> [Note] { @parts.map(part => part.note) }

pub spec fn takes_least_water(glasses: [Glass], plan: Plan) -> Bool {
  every other: List<Int> {
    if is_assignment(glasses, plan.notes(), other) {
      plan.drops <= drops_needed(glasses, plan.notes(), other)
    }
  }
}

// No glass has two lines, and a glass that's filled to its line sounds its note.
pub spec fn are_sound(glasses: [Glass], parts: [Part]) -> Bool {
  every i, part in parts {
    0 <= part.place < glasses.size
      and glasses[part.place].reaches(part.note)
      and 0 <= part.line <= glasses[part.place].capacity
      and part.line == glasses[part.place].fill_line(part.note)
      and pitch.is_in_tune(glasses[part.place].pitch_with(part.line), part.note)
      and every earlier in 0..i { parts[earlier].place != part.place }
  }
}

fn plan_of(glasses: [Glass], notes: [Note], places: [Int]) -> Plan {
  proved require is_assignment(glasses, notes, places)
  claim are_sound(glasses, result.parts)
  claim result.parts.map(part => part.note) == notes and result.left_out.is_empty()
  claim result.drops == drops_needed(glasses, notes, places)

  lines = assignment.fill_lines(glasses, notes, places)
  parts = List.filled_by(notes.size, i => Part { note: notes[i], place: places[i], line: lines[i] })
  Plan { parts, drops: drops_needed(glasses, notes, places) }
}

fn partial_plan(glasses: [Glass], notes: [Note]) -> Plan {
  claim are_sound(glasses, result.parts)
  claim result.notes() == served(glasses, notes)
  claim is_permutation(result.notes() + result.left_out, notes)
  claim takes_least_water(glasses, result)

  var plan = Plan {}, left_out = List<Note>()
  for at, note in notes {
    invariant plan.notes() == served(glasses, notes[..at])
    invariant is_permutation(plan.notes() + left_out, notes[..at])
    invariant takes_least_water(glasses, plan)

    wanted = plan.parts.map(part => part.note) + [note]
    if assign(glasses, wanted) is some(places) {
      plan = plan_of(glasses, wanted, places)
    } else {
      left_out.push(note)
    }
  }

  Plan { ..plan, left_out }
}

// Why the whole tune can't be played by this plan, or none if it can.
pub fn Plan.trouble(self, glasses: [Glass]) -> Trouble? {
  unreachable = @left_out.filter(note => not glasses.any(glass => glass.reaches(note)))
  if not unreachable.is_empty() { return :out_of_reach(unreachable.sorted()) }
  if not @left_out.is_empty() { return :too_few_glasses(@left_out.sorted()) }
  if @drops > total_drops { :too_little_water } else { none }
}

// The shift that's closest to `from` at which the whole tune can be played.
pub fn nearest_shift(glasses: [Glass], tune: Written, from: Shift) -> Shift? {
  shifts = List.filled_by(2 * max_shift + 1, i => i - max_shift)
  shifts.sorted_by(shift => (shift - from).abs()).first_where(shift => fits(glasses, tune, shift))
}

fn fits(glasses: [Glass], tune: Written, shift: Shift) -> Bool {
  notes = tune.transposed(shift).notes()
  places = assign(glasses, notes) else return false
  drops_needed(glasses, notes, places) <= total_drops
}
