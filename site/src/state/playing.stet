// The player's fingers, and the glasses ringing under them.
import ../rules/cupboard { Piece }
import ../rules/pitch
import ../rules/rims { Finger, Owner, Rims }
import ../rules/stroke { Stroke }
import ../sound/speaker { Speaker }
import ./dinner
import ./recital

pub var rims = Rims(dinner.pieces.size)
pub var has_made_a_tone = false

pub fn touch(pointer: Int, place: Int, x: F64, y: F64) {
  @rims.touch(Finger { owner: :pointer(pointer), place, stroke: Stroke.from(x, y) })
}

pub fn slide(pointer: Int, place: Int, x: F64, y: F64) {
  @rims.slide(:pointer(pointer), place, x, y)
}

pub fn circle(take owner: Owner, place: Int) {
  @rims.touch(Finger { owner, place, stroke: Stroke.under_way() })
}

// A finger that's lifted without having gone anywhere has tapped the glass.
pub fn lift(owner: Owner) {
  finger = @rims.fingers.first_where(it => it.owner == owner) else return
  if owner is :pointer(_) and not finger.stroke.has_moved() { clink(finger.place) }
  @rims.lift(owner)
}

pub fn lift_keys() { @rims.lift_keys() }

// `before` has the glasses as they stood until the table was changed.
pub fn follow_glasses(before: [Piece]) {
  @rims.rearrange(dinner.pieces.map(piece => before.find(piece)))
  for piece in before {
    if not dinner.pieces.has(piece) { Speaker.hush(piece) }
  }
}

pub fn clink(place: Int) { Speaker.clink(dinner.pieces[place], hertz_at(place)) }

fn hertz_at(place: Int) -> F64 { pitch.hertz(dinner.water.pitch_at(place)) }

// The glasses are spread evenly from half left to half right, and a lone one is in the middle.
fn pan_at(place: Int) -> F64 {
  gaps = dinner.pieces.size - 1
  if gaps == 0 { 0.0 } else { F64(place) / F64(gaps) - 0.5 }
}

pub fn dip() { @rims.dip() }

task ring {
  run while not @rims.is_at_rest()

  var last_frame = await Window.next_frame()
  loop {
    now = await Window.next_frame()

    // A hidden tab gets no frames, so a long gap counts as a short one.
    advance(min(now - last_frame, 100.0) / 1000.0)
    last_frame = now
  }
}

fn advance(seconds: F64) {
  @rims.advance(seconds)
  for place, voice in @rims.voices {
    if not voice.is_silent() {
      Speaker.sing(dinner.pieces[place], pan_at(place), hertz_at(place), voice.tone, voice.squeak)
    }
  }

  played = @rims.places_played()
  if not played.is_empty() { @has_made_a_tone = true }
  recital.hear(played.map(place => dinner.water.pitch_at(place)), seconds)
}

// A key or a button that's let go in another window is never reported.
task let_go {
  loop {
    await Window.wait_for(["blur"])
    @rims.lift_all()
  }
}
