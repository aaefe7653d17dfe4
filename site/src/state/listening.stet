// The page plays the tune itself, on the glasses as they're tuned now.
import ./planning
import ./playing
import ./song

const half_beat = 360ms

pub var step: Int? = none

pub fn stop() {
  start.stop()
  rest()
}

fn rest() {
  @step = none
  playing.lift(:ghost)
}

pub action start() {
  skip if running

  for index, next in copy song.tune.steps {
    @step = index
    playing.lift(:ghost)
    if planning.plan.part_for(next.note) is some(part) { playing.circle(:ghost, part.place) }
    await sleep(half_beat * next.halves)
  }

  rest()
}

task stop_for_another_tune {
  restart on song.tune, planning.plan

  stop()
}
