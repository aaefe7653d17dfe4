// Everything that the page can be heard to do. Tests listen here in place of a real speaker.

pub port Speaker {
  // A browser allows sound only once this is called from a press or a key.
  wake()

  // Sets how a glass sounds now. It fades by itself unless this is called again soon.
  sing(place: Int, hertz: F64, tone: F64, squeak: F64)
  clink(hertz: F64)

  // `fullness` goes from 0 for an empty glass to 1 for a full one.
  drip(fullness: F64)
  set_muted(is_muted: Bool)
}
