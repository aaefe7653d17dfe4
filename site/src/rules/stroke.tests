// Follows a path for four seconds, and gives the mean grip over the last two, and the final pace.
fn follow(
  path: fn(F64) -> (F64, F64),
  frame_rate: Int = 60,
  frames_a_move: Int = 1,
) -> (F64, Pace) {
  start = path(0.0)
  var stroke = Stroke.from(start.0, start.1), grip = 0.0
  for frame in 1..=4 * frame_rate {
    (x, y) = path(F64(frame) / F64(frame_rate))
    if frame % frames_a_move == 0 { stroke.move_to(x, y) }
    stroke.advance(1.0 / F64(frame_rate))
    if frame > 2 * frame_rate { grip += stroke.grip() }
  }

  (grip / F64(2 * frame_rate), stroke.pace())
}

fn oval(turns: F64, height: F64 = 45.0) -> (F64, F64) {
  (45.0 * (turns * tau).cos(), height * (turns * tau).sin())
}

test "steady circles grip, round or flat, in either direction and at any frame rate" {
  speed = each(0.9, -0.9, 1.5, -2.0)
  height = each(45.0, 18.0)
  (grip, pace) = follow(time => oval(time * speed, height: height), frame_rate: each(30, 60, 144))
  expect grip > 0.9 and pace == :steady
}

test "a lopsided circle from a pointer that seldom reports still grips" {
  (grip, _) = follow(time => (oval(time).0 + 15.0, oval(time).1 + 15.0), frames_a_move: 4)
  expect grip > 0.85
}

test "crawling, racing and resting don't grip" {
  expect follow(time => oval(time * 0.15)) == (0.0, Pace.too_slow)
  expect follow(time => oval(time * 4.5)) == (0.0, Pace.too_fast)
  expect follow(_ => oval(0.0)) == (0.0, Pace.still)
}

test "scrubbing back and forth hardly grips" {
  (grip, _) = follow(time => oval(0.2 * (time * tau).sin()))
  expect grip < 0.15
}

test "stopping and starting grips badly, though its mean speed is right" {
  (grip, _) = follow(time => oval(time.floor() + min((time - time.floor()) * 3.0, 1.0)))
  expect grip < 0.4
}

test "a tremor in the middle of the rim isn't circling" {
  expect follow(time => (oval(time).0 / 20.0, oval(time).1 / 20.0)) == (0.0, Pace.still)
}

test "a frame that takes no time changes nothing" {
  var stroke = Stroke.under_way()
  stroke.advance(0.0)
  expect stroke.grip() == 1.0
}
