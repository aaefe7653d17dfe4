// Everything that the page can be heard to do. Tests listen here in place of a real speaker.
import ../rules/cupboard { Piece }

pub port Speaker {
  // A browser allows sound only once this is called from a press or a key.
  wake()

  // Waits until the sound is held back, or until it isn't. It's held back while it has been asked
  // for, and the browser isn't playing it. A speaker that knows that it never will be says so.
  wait_until(is_held_back: Bool) within forever -> it_is | never_will_be

  // Sets how a glass sounds now. It fades by itself unless this is called again soon. `pan` goes
  // from -1 at the left to 1 at the right.
  sing(piece: Piece, pan: F64, hertz: F64, tone: F64, squeak: F64)
  clink(piece: Piece, hertz: F64)

  // Cuts short any sound that a glass is making.
  hush(piece: Piece)

  // `fullness` goes from 0 for an empty glass to 1 for a full one.
  drip(fullness: F64)
  set_muted(is_muted: Bool)
}
