// One finger's way round a rim, and how well it makes the glass sing. Angles are in turns,
// clockwise from the right, and speeds are in turns a second.
import math { tau }

pub const easy_speed = 1.1

// So close to the middle of the rim, the smallest tremor would count as a large angle.
const dead_radius = 5.0

pub type Pace = still | too_slow | too_fast | uneven | steady

pub type Stroke {
  pub readonly angle: F64 = 0.25,
  distance: F64 = 0.0,
  // How far it has gone since the last frame.
  unspent: F64 = 0.0,
  // A pointer reports in fits and starts, so its speed is smoothed twice. `usual_speed` trails much
  // further behind, and a stroke is steady when it agrees with `speed`.
  rough_speed: F64 = 0.0,
  pub readonly speed: F64 = 0.0,
  usual_speed: F64 = 0.0,
}

// `x` and `y` are measured from the middle of the rim.
pub fn Stroke.from(x: F64, y: F64) -> Stroke { Stroke { angle: angle_of(x, y) } }

pub fn Stroke.under_way() -> Stroke {
  Stroke { rough_speed: easy_speed, speed: easy_speed, usual_speed: easy_speed }
}

// Some people trace the flat ellipse that they see, and others draw a true circle. Stretching y
// part of the way makes both of them fairly even.
fn angle_of(x: F64, y: F64) -> F64 { (y * 1.5).atan2(x) / tau }

pub fn Stroke.move_to(edit self, x: F64, y: F64) {
  if x * x + y * y < dead_radius * dead_radius { return }
  change = angle_of(x, y) - @angle
  @turn(change - change.round())
}

pub fn Stroke.turn(edit self, turns: F64) {
  @angle += turns
  @unspent += turns
  @distance += turns.abs()
}

pub fn Stroke.has_moved(self) -> Bool { @distance > 0.05 }

pub fn Stroke.advance(edit self, seconds: F64) {
  if seconds <= 0.0 { return }
  @rough_speed = ease(@rough_speed, @unspent / seconds, seconds / 0.12)
  @speed = ease(@speed, @rough_speed, seconds / 0.12)
  @usual_speed = ease(@usual_speed, @speed, seconds / 0.3)
  @unspent = 0.0
}

// How well the finger drives the glass, from 0 to 1.
pub fn Stroke.grip(self) -> F64 { @fast_enough() * @slow_enough() * @evenness() }

pub fn Stroke.pace(self) -> Pace {
  if @speed.abs() < 0.08 { return :still }
  if @slow_enough() < 0.6 { return :too_fast }
  if @evenness() < 0.4 { return :uneven }
  if @fast_enough() < 0.6 { :too_slow } else { :steady }
}

fn Stroke.fast_enough(self) -> F64 { ramp(@speed.abs(), 0.25, 0.55) }
fn Stroke.slow_enough(self) -> F64 { ramp(@speed.abs(), 3.6, 2.5) }

fn Stroke.evenness(self) -> F64 {
  ramp((@speed - @usual_speed).abs() / max(@speed.abs(), 0.01), 0.55, 0.25)
}

// Goes from 0 at `from` to 1 at `to`, and is level beyond them.
pub fn ramp(value: F64, from: F64, to: F64) -> F64 {
  ((value - from) / (to - from)).clamp(0.0, 1.0)
}

// Moves toward `target` in the same way at any frame rate. Each unit of `time` closes about two
// thirds of the gap.
pub fn ease(value: F64, target: F64, time: F64) -> F64 { target + (value - target) * (-time).exp() }
