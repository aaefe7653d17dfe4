// Getting the browser to allow sound. A mouse or a key does that as it's pressed, but a finger or a
// pen only as it's lifted.
import ../sound/speaker { Speaker }
import ../sound/web_speaker

// This goes by her latest press, since a laptop may have a touch screen and a tablet may have keys.
var is_by_touch = Window.matches_media("(pointer: coarse)")

pub live is_held_back = web_speaker.is_held_back
pub live needs_a_tap = @is_held_back and @is_by_touch

pub fn press(is_touch: Bool = false) {
  @is_by_touch = is_touch
  Speaker.wake()
}

// Only asking for the sound shows whether she has to tap first.
task ask_before_her_first_touch {
  if @is_by_touch { Speaker.wake() }
}
