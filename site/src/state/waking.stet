// Turning the sound on, and muting it. A browser allows sound only from a press: a mouse or a key
// as it goes down, but a finger or a pen only as it's lifted. So the page asks at each of those.
import ../sound/speaker { Speaker }

// This goes by her latest press, since a laptop may have a touch screen and a tablet may have keys.
var is_by_touch = Window.matches_media("(pointer: coarse)")

pub var is_muted = false
pub var is_held_back = false

pub live needs_a_tap = @is_held_back and @is_by_touch

pub fn press(is_touch: Bool = false) {
  @is_by_touch = is_touch
  ask_for_sound()
}

// The page hears a press only after the button that it was on, so a button that needs the speaker
// at once has to ask for itself.
pub fn ask_for_sound() { Speaker.wake() }

pub fn toggle_mute() {
  @is_muted = not @is_muted
  ask_for_sound()
  Speaker.set_muted(@is_muted)
}

// Only asking for the sound shows whether she has to tap first.
task ask_before_her_first_touch {
  if @is_by_touch { ask_for_sound() }
}

// A browser may also take the sound away again, as for a phone call.
task follow_the_speaker {
  while await Speaker.wait_until(not @is_held_back) is :it_is { @is_held_back = not @is_held_back }
}
