// The player's way through the tune.
import ../rules/progress { Progress }
import ./dinner
import ./planning
import ./playing
import ./song

pub var progress = Progress {}

pub live step = @progress.next_step(song.tune, planning.plan)

pub live part = if @step is some(index) {
  planning.plan.part_for(song.tune.steps[index].note)
} else {
  none
}

pub live has_begun = @progress.steps_done > 0
pub live is_finished = @has_begun and @step is none

pub fn hear(pitches: [Int], seconds: F64) {
  if @is_finished { return }
  @progress.hear(song.tune, planning.plan, pitches, seconds)
  if @is_finished { raise_a_toast() }
}

pub fn start_over() { @progress = Progress {} }

pub fn stop_toast() { raise_a_toast.stop() }

// She keeps her place if the glasses only change places.
task follow_the_tune {
  restart on song.tune, dinner.selection

  start_over()
}

action raise_a_toast() {
  restart if running

  await sleep(900ms)
  for next in planning.plan.parts.sorted_by(it => it.note) {
    playing.clink(next.place)
    await sleep(110ms)
  }
}
