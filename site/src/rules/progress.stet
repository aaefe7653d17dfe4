// How far through a tune the player has got. The tune waits for her, and a wrong note costs
// nothing.
import ./pitch
import ./plan { Plan }
import ./tune { Tune }

const seconds_a_half_beat = 0.16

// `share` is how much of the next step has been played, from 0 to 1.
pub data Progress { steps_done: Int = 0, share: F64 = 0.0 }

// A note that has no glass is passed over.
pub fn Progress.next_step(self, tune: Tune, plan: Plan) -> Int? {
  for index in @steps_done..tune.steps.size {
    if plan.part_for(tune.steps[index].note) is not none { return index }
  }

  none
}

// `pitches` are those that she has been making the glasses sing, for `seconds`.
pub fn Progress.hear(edit self, tune: Tune, plan: Plan, pitches: [Int], seconds: F64) {
  index = @next_step(tune, plan) else return
  step = tune.steps[index]
  if not pitches.any(cents => pitch.is_in_tune(cents, step.note)) { return }
  @share += seconds / (F64(step.halves) * seconds_a_half_beat)
  if @share >= 1.0 { self = Progress { steps_done: index + 1 } }
}
