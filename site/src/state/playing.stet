// The player's fingers, and the glasses ringing under them.
import ../rules/cupboard
import ../rules/rims { Finger, Owner, Rims }
import ../rules/stroke { Stroke }

pub var rims = Rims(cupboard.places)
pub var has_made_a_tone = false

pub fn touch(pointer: Int, place: Int, x: F64, y: F64) {
  @rims.touch(Finger { owner: :pointer(pointer), place, stroke: Stroke.from(x, y) })
}

pub fn slide(pointer: Int, place: Int, x: F64, y: F64) {
  @rims.slide(:pointer(pointer), place, x, y)
}

pub fn circle(take owner: Owner, place: Int) {
  @rims.touch(Finger { owner, place, stroke: Stroke.under_way() })
}

pub fn lift(owner: Owner) { @rims.lift(owner) }

pub fn dip() { @rims.dip() }

task ring {
  run while not @rims.is_at_rest()

  var last_frame = await Window.next_frame()
  loop {
    now = await Window.next_frame()

    // A hidden tab gets no frames, so a long gap counts as a short one.
    advance(min(now - last_frame, 100.0) / 1000.0)
    last_frame = now
  }
}

fn advance(seconds: F64) {
  @rims.advance(seconds)
  if @rims.voices.any(voice => voice.is_singing()) { @has_made_a_tone = true }
}

// A key or a button that's let go in another window is never reported.
task let_go {
  loop {
    await Window.wait_for(["blur"])
    @rims.lift_all()
  }
}
