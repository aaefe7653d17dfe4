fn hold(edit rims: Rims, place: Int) {
  rims.touch(Finger { owner: :keyboard("{place}"), place, stroke: Stroke.under_way() })
}

fn pass(edit rims: Rims, time: Duration) {
  for _ in 0..time.ms() / 20 { rims.advance(0.02) }
}

test "a tone builds slowly, and only in the glass that's circled" {
  var rims = Rims(2)
  hold(edit rims, 0)
  pass(edit rims, 200ms)
  expect 0.1 < rims.voices[0].tone < 0.3
  pass(edit rims, 3s)
  expect rims.voices[0].tone > 0.95 and rims.voices[0].squeak == 0.0
  expect rims.voices[1].is_silent()
}

test "a tone lingers while another is started, and both die away in the end" {
  var rims = Rims(2)
  hold(edit rims, 0)
  pass(edit rims, 3s)
  rims.lift(:keyboard("0"))
  hold(edit rims, 1)
  pass(edit rims, 1500ms)
  expect rims.voices.all(voice => voice.is_singing())
  rims.lift_all()
  expect not rims.is_at_rest()
  pass(edit rims, 10s)
  expect rims.is_at_rest()
}

test "a drying finger squeaks more and sings less, until it's dipped" {
  var rims = Rims(1)
  hold(edit rims, 0)
  pass(edit rims, 24s)
  expect rims.voices[0].squeak == 0.0 and not rims.is_drying()
  pass(edit rims, 3s)
  expect 0.1 < rims.voices[0].squeak < 0.5 and rims.voices[0].is_singing() and rims.is_drying()
  pass(edit rims, 12s)
  expect rims.voices[0].squeak > 0.99 and not rims.voices[0].is_singing()
  rims.dip()
  pass(edit rims, 1s)
  expect rims.voices[0].squeak == 0.0 and rims.voices[0].is_singing()
}

test "a finger that rests on a rim neither sounds nor dries" {
  var rims = Rims(1)
  rims.touch(Finger { owner: :pointer(1), place: 0, stroke: Stroke.from(40.0, 0.0) })
  pass(edit rims, 5s)
  expect rims.voices[0].is_silent() and rims.wetness == 1.0
}

test "a second finger takes over a rim, and stays when the first is lifted" {
  var rims = Rims(1)
  rims.touch(Finger { owner: :pointer(1), place: 0, stroke: Stroke.from(40.0, 0.0) })
  hold(edit rims, 0)
  expect rims.fingers.size == 1
  rims.lift(:pointer(1))
  expect rims.fingers.size == 1
}

test "all the fingers dry together, no faster than one, and a fresh one is as dry as the rest" {
  var one = Rims(3), two = Rims(3)
  hold(edit one, 0)
  hold(edit two, 0)
  hold(edit two, 1)
  pass(edit one, 30s)
  pass(edit two, 30s)
  expect 0.0 < one.wetness and two.wetness == one.wetness
  hold(edit two, 2)
  pass(edit two, 1s)
  expect two.voices.all(voice => voice.squeak > 0.5)
  two.dip()
  pass(edit two, 1s)
  expect two.voices.all(voice => voice.squeak == 0.0)
}

test "a tone builds and lingers alike at any frame rate" {
  frame_rate = each(10, 60, 240)
  var rims = Rims(1)
  hold(edit rims, 0)
  for _ in 0..frame_rate { rims.advance(1.0 / F64(frame_rate)) }
  expect rims.voices[0].tone.to_fixed(3) == "0.713" and rims.wetness.to_fixed(3) == "0.969"
  rims.lift_all()
  for _ in 0..frame_rate { rims.advance(1.0 / F64(frame_rate)) }
  expect rims.voices[0].tone.to_fixed(3) == "0.382"
}

test "a tone goes where its glass goes, a new glass is silent, and every finger is lifted" {
  var rims = Rims(3)
  hold(edit rims, 0)
  pass(edit rims, 1s)
  hold(edit rims, 1)
  pass(edit rims, 1s)
  before = copy rims
  rims.rearrange([2, 0, none])
  expect rims.voices == [Voice {}, before.voices[0], Voice {}]
  expect rims.fingers.is_empty() and rims.wetness == before.wetness
}

type Place = Int where 0 <= it < 3
type Offset = Int where -100 <= it <= 100
type FrameMs = Int where 0 <= it <= 100
type Hand = mouse | thumb | key | ghost

type Gesture =
  | touch(Hand, Place, Offset, Offset)
  | slide(Hand, Place, Offset, Offset)
  | lift(Hand)
  | dip
  | frames(count: u8, length: FrameMs)

table owner_of(hand: Hand) -> Owner {
  :mouse => :pointer(1)
  :thumb => :pointer(2)
  :key   => :keyboard("Digit1")
  :ghost => :ghost
}

test "whatever the fingers do, only a rim with one on it gets louder, and never past full" (
  gestures: List<Gesture>,
) {
  var rims = Rims(3), hands = Map<Int, Hand>()
  for gesture in gestures {
    before = copy rims
    match gesture {
      :touch(hand, place, x, y) => {
        rims.touch(Finger { owner: owner_of(hand), place, stroke: Stroke.from(F64(x), F64(y)) })
        hands.retain((_, other) => other != hand)
        hands[place] = hand
      }
      :slide(hand, place, x, y) => rims.slide(owner_of(hand), place, F64(x), F64(y))
      :lift(hand) => {
        rims.lift(owner_of(hand))
        hands.retain((_, other) => other != hand)
      }
      :dip => rims.dip()
      :frames(count, length) => for _ in 0..count { rims.advance(F64(length) / 1000.0) }
    }

    expect rims.fingers.size == hands.size
    expect gesture == :dip or 0.0 <= rims.wetness <= before.wetness
    for place, voice in rims.voices {
      expect rims.finger_at(place)?.owner == hands.get(place).map(owner_of)
      expect 0.0 <= voice.tone <= 1.0 and 0.0 <= voice.squeak <= 1.0
      if not hands.has(place) {
        expect voice.tone <= before.voices[place].tone
        expect voice.squeak <= before.voices[place].squeak
      }
    }
  }
}
