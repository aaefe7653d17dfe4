// How a glass's note depends on the water in it.
import ./pitch { Note }

// `highest` is the pitch of the empty glass, and filling it with `capacity` drops lowers that by
// `span` cents. The span is limited so that every drop counts, and no drop jumps over a note.
pub data Glass { highest: Int, span: Int, capacity: Int }
  where 6000 <= highest <= 10000 and 1 <= capacity <= 500 and capacity <= span <= 6 * capacity

pub fn Glass.lowest(self) -> Int { @highest - @span }

// As in a real glass, water near the rim lowers the note more than water at the bottom does.
pub fn Glass.pitch_with(self, drops: Int) -> Int {
  require 0 <= drops <= @capacity
  claim @lowest() <= result <= @highest
  claim if drops == 0 { result == @highest }
  claim if drops == @capacity { result == @lowest() }

  @highest - drops - (@span - @capacity) * drops * drops / (@capacity * @capacity)
}

pub proof fn water_lowers_the_note(glass: Glass, less: Int, more: Int) {
  require 0 <= less < more <= glass.capacity
  claim glass.pitch_with(more) < glass.pitch_with(less)
}

proof fn one_drop_is_a_small_step(glass: Glass, drops: Int) {
  require 0 <= drops < glass.capacity
  claim glass.pitch_with(drops) - glass.pitch_with(drops + 1) <= 12

  bend = glass.span - glass.capacity
  square = glass.capacity * glass.capacity

  // The curve is steepest at the rim, where the limit on the span keeps it to ten cents a drop.
  prove bend * (2 * drops + 1) <= 5 * glass.capacity * (2 * drops + 1) <= 10 * square
  quotients_are_close(bend * drops * drops, bend * (drops + 1) * (drops + 1), square)
}

proof fn quotients_are_close(less: Int, more: Int, divisor: Int) {
  require divisor > 0 and 0 <= less and 0 <= more <= less + 10 * divisor
  claim more / divisor <= less / divisor + 10
}

pub fn Glass.reaches(self, note: Note) -> Bool {
  claim result == (@pitch_with(@capacity) <= note * 100 <= @pitch_with(0))

  @lowest() <= pitch.of(note) <= @highest
}

// A glass isn't ruled out for a note that some amount of water would give it.
pub proof fn reaches_what_it_sounds(glass: Glass, drops: Int, note: Note) {
  require 0 <= drops <= glass.capacity
  claim if glass.pitch_with(drops) == note * 100 { glass.reaches(note) }
}

// The number of drops that brings the glass closest to a note.
pub fn Glass.fill_line(self, note: Note) -> Int {
  claim never panics
  claim terminates
  claim 0 <= result <= @capacity
  claim every drops in 0..=@capacity {
    (@pitch_with(result) - note * 100).abs() <= (@pitch_with(drops) - note * 100).abs()
  }

  claim if @reaches(note) { (@pitch_with(result) - note * 100).abs() <= 6 }

  wanted = pitch.of(note)
  var under = 0, over = @capacity
  while over - under > 1 {
    invariant under == 0 or wanted <= @pitch_with(under)
    invariant over == @capacity or @pitch_with(over) < wanted

    middle = (under + over) / 2
    if @pitch_with(middle) >= wanted { under = middle } else { over = middle }
  }

  proof one_drop_is_a_small_step(self, under)
  prove every drops in 0..under { @pitch_with(under) < @pitch_with(drops) } by {
    water_lowers_the_note(self, drops, under)
  }

  prove every drops in over + 1..=@capacity { @pitch_with(drops) < @pitch_with(over) } by {
    water_lowers_the_note(self, over, drops)
  }

  if @pitch_with(under) - wanted <= wanted - @pitch_with(over) { under } else { over }
}
