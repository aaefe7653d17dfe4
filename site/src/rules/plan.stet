// A plan lists each note's place and line, for the page to draw and pour to. It's made from the
// Lines, and lines.stet says why there are both.
import ./assignment { assign, drops_needed, is_assignment }
import ./glass { Glass }
import ./pitch { Note }
import ./tune { Shift, Written, max_shift }
import ./water { total_drops }

pub data Part { note: Note, place: Int, line: Int }

// `drops` is the water that all the lines take, and `left_out` has the notes that got no glass.
pub type Plan {
  pub readonly parts: List<Part> = [],
  pub readonly drops: Int = 0,
  pub readonly left_out: List<Note> = [],
}
  claim @drops == @parts.sum(part => part.line)

// A note is crowded out if some glasses reach it, and they all have other notes.
pub data Trouble {
  out_of_reach: List<Note> = [],
  crowded_out: List<Note> = [],
  lacks_water: Bool = false,
}

pub fn Plan.new(take parts: List<Part>, take left_out: List<Note>) -> Plan {
  Plan { drops: parts.sum(part => part.line), parts, left_out }
}

pub fn Plan.part_at(self, place: Int) -> Part? {
  claim (result is none) == every part in @parts { part.place != place }
  claim if result is some(part) { part.place == place and @parts.has(part) }

  @parts.first_where(part => part.place == place)
}

pub fn Plan.part_for(self, note: Note) -> Part? {
  claim (result is none) == every part in @parts { part.note != note }
  claim if result is some(part) { part.note == note and @parts.has(part) }

  @parts.first_where(part => part.note == note)
}

pub spec fn Plan.notes(self) -> [Note] { @parts.map(part => part.note) }

// No glass has two lines, and a glass that's filled to its line sounds its note.
pub spec fn are_sound(glasses: [Glass], parts: [Part]) -> Bool {
  every i, part in parts {
    0 <= part.place < glasses.size
      and glasses[part.place].reaches(part.note)
      and 0 <= part.line <= glasses[part.place].capacity
      and part.line == glasses[part.place].fill_line(part.note)
      and pitch.is_in_tune(glasses[part.place].pitch_with(part.line), part.note)
      and every earlier in 0..i { parts[earlier].place != part.place }
  }
}

// Every reason why the whole tune can't be played by this plan, or none if it can.
pub fn Plan.trouble(self, glasses: [Glass]) -> Trouble? {
  claim never panics
  claim (result is none) == (@left_out.is_empty() and @drops <= 750)
  claim if result is some(trouble) { trouble.lacks_water == (@drops > 750) }
  claim if result is some(trouble) {
    every note: Note {
      trouble.out_of_reach.has(note) == (@left_out.has(note) and not is_in_reach(glasses, note))
        and trouble.crowded_out.has(note) == (@left_out.has(note) and is_in_reach(glasses, note))
    }
  }

  // No note is skipped without a word.
  claim every note in @left_out {
    result is some(trouble) and (trouble.out_of_reach + trouble.crowded_out).has(note)
  }

  lacks_water = @drops > total_drops
  if @left_out.is_empty() and not lacks_water { return none }
  notes = @left_out.sorted()
  Trouble {
    out_of_reach: notes.filter(note => not glasses.any(glass => glass.reaches(note))),
    crowded_out: notes.filter(note => glasses.any(glass => glass.reaches(note))),
    lacks_water,
  }
}

pub spec fn is_in_reach(glasses: [Glass], note: Note) -> Bool {
  any glass in glasses { glass.reaches(note) }
}

// The shift that's closest to `from` at which the whole tune can be played, and the lower in a tie.
pub fn nearest_shift(glasses: [Glass], tune: Written, from: Shift) -> Shift? {
  claim terminates
  claim never panics
  claim if result is some(shift) { is_playable(glasses, tune.transposed(shift).notes()) }
  claim every other: Shift {
    if is_playable(glasses, tune.transposed(other).notes()) {
      result is some(shift) and is_preferred(shift, other, from)
    }
  }

  nearest_first(from).first_where(shift => fits(glasses, tune.transposed(shift).notes()))
}

pub spec fn is_preferred(shift: Int, other: Int, from: Int) -> Bool {
  (shift - from).abs() < (other - from).abs()
    or ((shift - from).abs() == (other - from).abs() and shift <= other)
}

fn nearest_first(from: Shift) -> List<Shift> {
  claim every shift: Shift { result.has(shift) }
  claim every i, shift in result {
    every earlier in 0..i { is_preferred(result[earlier], shift, from) }
  }

  shifts: List<Shift> = List.filled_by(2 * max_shift + 1, i => i - max_shift)
  prove every shift: Shift { shifts[shift + max_shift] == shift }
  shifts.sorted_by(shift => ((shift - from).abs(), shift))
}

// There are glasses for all the notes, and water for all their lines.
pub spec fn is_playable(glasses: [Glass], notes: [Note]) -> Bool {
  any places: List<Int> {
    is_assignment(glasses, notes, places) and drops_needed(glasses, notes, places) <= 750
  }
}

fn fits(glasses: [Glass], notes: [Note]) -> Bool {
  claim result == is_playable(glasses, notes)

  places = assign(glasses, notes) else return false
  drops_needed(glasses, notes, places) <= total_drops
}
