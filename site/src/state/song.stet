// The tune that's chosen, and the plan for playing it on these glasses.
import ../rules/pitch
import ../rules/plan { Part, Plan, max_shift, nearest_shift }
import ../rules/songbook { songs }
import ./dinner

pub var choice = 0
pub var shift = 0

live written = songs[@choice]

// The notation leaves more than `max_shift` free at each end of the scale.
pub live tune = @written.transposed(@shift) else panic("the tune is off the scale")
pub live plan = Plan(dinner.glasses, @tune.notes())
pub live trouble = @plan.trouble(dinner.glasses)
pub live better_shift = nearest_shift(dinner.glasses, @written, @shift)

pub fn choose(number: Int) {
  @choice = number
  transpose_to(0)
}

pub fn transpose_to(semitones: Int) { @shift = semitones.clamp(-max_shift, max_shift) }

pub fn is_tuned(part: Part) -> Bool {
  pitch.is_in_tune(dinner.water.pitch_at(part.place), part.note)
}
