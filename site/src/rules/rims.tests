fn hold(edit rims: Rims, place: Int) {
  rims.touch(Finger { owner: :keyboard("{place}"), place, stroke: Stroke.under_way() })
}

fn pass(edit rims: Rims, time: Duration) {
  for _ in 0..time.ms() / 20 { rims.advance(0.02) }
}

test "a tone builds slowly, and only in the glass that's circled" {
  var rims = Rims(2)
  hold(edit rims, 0)
  pass(edit rims, 200ms)
  expect 0.1 < rims.voices[0].tone < 0.3
  pass(edit rims, 3s)
  expect rims.voices[0].tone > 0.95 and rims.voices[0].squeak == 0.0
  expect rims.voices[1].is_silent()
}

test "a tone lingers while another is started, and both die away in the end" {
  var rims = Rims(2)
  hold(edit rims, 0)
  pass(edit rims, 3s)
  rims.lift(:keyboard("0"))
  hold(edit rims, 1)
  pass(edit rims, 1500ms)
  expect rims.voices.all(voice => voice.is_singing())
  rims.lift_all()
  expect not rims.is_at_rest()
  pass(edit rims, 10s)
  expect rims.is_at_rest()
}

test "a drying finger squeaks more and sings less, until it's dipped" {
  var rims = Rims(1)
  hold(edit rims, 0)
  pass(edit rims, 24s)
  expect rims.voices[0].squeak == 0.0 and not rims.is_drying()
  pass(edit rims, 3s)
  expect 0.1 < rims.voices[0].squeak < 0.5 and rims.voices[0].is_singing() and rims.is_drying()
  pass(edit rims, 12s)
  expect rims.voices[0].squeak > 0.99 and not rims.voices[0].is_singing()
  rims.dip()
  pass(edit rims, 1s)
  expect rims.voices[0].squeak == 0.0 and rims.voices[0].is_singing()
}

test "a finger that rests on a rim neither sounds nor dries" {
  var rims = Rims(1)
  rims.touch(Finger { owner: :pointer(1), place: 0, stroke: Stroke.from(40.0, 0.0) })
  pass(edit rims, 5s)
  expect rims.voices[0].is_silent() and rims.wetness == 1.0
}

test "a second finger takes over a rim, and stays when the first is lifted" {
  var rims = Rims(1)
  rims.touch(Finger { owner: :pointer(1), place: 0, stroke: Stroke.from(40.0, 0.0) })
  hold(edit rims, 0)
  expect rims.fingers.size == 1
  rims.lift(:pointer(1))
  expect rims.fingers.size == 1
}
