// The jug in the player's hand.
import ../rules/tuning { next_errand }
import ../sound/speaker { Speaker }
import ./dinner
import ./planning
import ./playing

pub table Direction | sign: Int {
  to_glass          | 1
  to_jug            | -1
}

pub data Pour { place: Int, direction: Direction }

// Where the jug is, if it's off the table. It stays there for a moment after the water stops.
pub var pour: Pour? = none
pub var is_flowing = false

pub live errand = next_errand(dinner.water, planning.plan)

// A quick press moves one drop, and a long one a stream of them.
pub action start(place: Int, direction: Direction) {
  restart if running

  put_down.stop()
  pour_to_lines.stop()
  if not move(place, direction, 1) { return }
  await sleep(max(300ms, pause_at(place)))
  while move(place, direction, 1) {
    if distance_to_line(place) == 0 {
      @is_flowing = false
      playing.clink(place)
    }

    await sleep(pause_at(place))
  }
}

// Letting go of one button doesn't end a pour that another has begun since.
pub fn finish(place: Int, direction: Direction) {
  if not pour_to_lines.running and @pour == Pour { place, direction } { put_down() }
}

// The errand is worked out again after every few drops, so the tune may change meanwhile.
pub action pour_to_lines() {
  skip if running

  start.stop()
  put_down.stop()
  while @errand is some(next) {
    (place, drops) = (next.place, next.drops)
    _ = move(place, if drops > 0 { :to_glass } else { :to_jug }, min(drops.abs(), 2))
    if distance_to_line(place) == 0 { playing.clink(place) }
    await sleep(25ms)
  }

  put_down()
}

// The jug goes straight back to its place, since the glass that it was over may be about to go.
pub fn stop() {
  start.stop()
  pour_to_lines.stop()
  put_down.stop()
  @is_flowing = false
  @pour = none
}

action put_down() {
  skip if running

  start.stop()
  @is_flowing = false
  await sleep(500ms)
  @pour = none
}

// The stream slows near a fill line and hesitates on it, which leaves time to let go.
fn pause_at(place: Int) -> Duration {
  match distance_to_line(place) {
    some(0) => 900ms
    some(1..=6) => 70ms
    else => 20ms
  }
}

fn distance_to_line(place: Int) -> Int? {
  planning.plan.part_at(place).map(part => (part.line - dinner.water.levels[place]).abs())
}

// Returns false if no water could be moved.
fn move(place: Int, direction: Direction, drops: Int) -> Bool {
  @pour = Pour { place, direction }
  @is_flowing = dinner.pour(place, direction.sign * drops) != 0
  if @is_flowing {
    Speaker.drip(F64(dinner.water.levels[place]) / F64(dinner.glasses[place].capacity))
  }

  @is_flowing
}

// A button that's let go in another window is never reported.
task let_go {
  loop {
    await Window.wait_for(["blur"])
    if not pour_to_lines.running { put_down() }
  }
}
