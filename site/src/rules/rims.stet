// The fingers that are on the rims, and the sound that each glass makes because of them.
import ./stroke { Stroke, ease, easy_speed, ramp }

// A tone builds slowly, and dies away more slowly still.
const build_seconds = 0.8
const linger_seconds = 1.6

// The ghost has a practiced touch, so that short notes can be heard.
const ghost_build_seconds = 0.2

const turns_until_dry = 36.0
const squeaks_below = 0.25

// What's moving a finger. One that's held down by a key circles by itself, and so does the ghost's,
// which is the page's own and never dries.
pub type Owner = pointer(id: Int) | keyboard(code: Text) | ghost

pub data Finger { owner: Owner, place: Int, stroke: Stroke }

// Both of these go from 0 to 1.
pub data Voice { tone: F64 = 0.0, squeak: F64 = 0.0 }

pub fn Voice.is_silent(self) -> Bool { @tone == 0.0 and @squeak == 0.0 }
pub fn Voice.is_singing(self) -> Bool { @tone >= 0.3 }

pub type Rims {
  pub readonly voices: List<Voice>,
  pub readonly fingers: List<Finger> = [],
  // The whole hand is dipped at once, so its fingers share this. It goes from 0 to 1.
  pub readonly wetness: F64 = 1.0,
}

pub fn Rims.new(glasses: Size) -> Rims { Rims { voices: List.filled(glasses, Voice {}) } }

pub fn Rims.is_at_rest(self) -> Bool {
  @fingers.is_empty() and @voices.all(voice => voice.is_silent())
}

pub fn Rims.is_drying(self) -> Bool { @wetness < squeaks_below }

pub fn Rims.finger_at(self, place: Int) -> Finger? {
  @fingers.first_where(finger => finger.place == place)
}

// The glasses that the player is making sing, as opposed to those that are only ringing on.
pub fn Rims.places_played(self) -> List<Int> {
  @fingers
    .filter(finger => finger.owner != :ghost)
    .filter(finger => finger.stroke.grip() > 0.0 and @voices[finger.place].is_singing())
    .map(finger => finger.place)
}

// A rim has room for one finger, so a new one takes over from any that's there.
pub fn Rims.touch(edit self, take finger: Finger) {
  @fingers.retain(other => other.owner != finger.owner and other.place != finger.place)

  // The ghost damps the glasses between notes, to keep the melody clear.
  if finger.owner == :ghost {
    for edit voice in @voices { voice.tone *= 0.55 }
  }

  @fingers.push(finger)
}

// `x` and `y` are measured from the middle of the rim at `place`.
pub fn Rims.slide(edit self, owner: Owner, place: Int, x: F64, y: F64) {
  for edit finger in @fingers {
    if finger.owner == owner and finger.place == place { finger.stroke.move_to(x, y) }
  }
}

pub fn Rims.lift(edit self, owner: Owner) { @fingers.retain(finger => finger.owner != owner) }
pub fn Rims.lift_keys(edit self) { @fingers.retain(finger => finger.owner is not :keyboard(_)) }
pub fn Rims.lift_all(edit self) { @fingers.clear() }
pub fn Rims.dip(edit self) { @wetness = 1.0 }

// `origins` has, for each glass that's now on the table, the place where it stood before, if any.
pub fn Rims.rearrange(edit self, origins: [Int?]) {
  @fingers.clear()
  @voices = origins.map(origin => if origin is some(place) { @voices[place] } else { Voice {} })
}

pub fn Rims.advance(edit self, seconds: F64) {
  var fastest = 0.0
  for edit finger in @fingers {
    if finger.owner is not :pointer(_) { finger.stroke.turn(easy_speed * seconds) }
    finger.stroke.advance(seconds)
    if finger.owner != :ghost { fastest = max(fastest, finger.stroke.speed.abs()) }
  }

  @wetness = max(0.0, @wetness - fastest * seconds / turns_until_dry)
  for place in 0..@voices.size {
    drive = @drive_at(place)
    build = if @finger_at(place)?.owner is some(:ghost) {
      ghost_build_seconds
    } else {
      build_seconds
    }

    @voices[place].follow(drive, build, seconds)
  }
}

// The sound that a glass would settle at, if its finger went on as it's going now.
fn Rims.drive_at(self, place: Int) -> Voice {
  finger = @finger_at(place) else return Voice {}
  if finger.owner == :ghost { return Voice { tone: 1.0 } }
  dryness = ramp(@wetness, squeaks_below, 0.0)
  Voice {
    tone: finger.stroke.grip() * (1.0 - 0.85 * dryness),
    squeak: dryness * ramp(finger.stroke.speed.abs(), 0.1, 0.5),
  }
}

fn Voice.follow(edit self, drive: Voice, build: F64, seconds: F64) {
  lag = if drive.tone > @tone { build } else { linger_seconds }
  @tone = settle(@tone, drive.tone, seconds / lag)
  @squeak = settle(@squeak, drive.squeak, seconds / 0.04)
}

// A sound that's dying away ends once it's too faint to hear.
fn settle(level: F64, target: F64, time: F64) -> F64 {
  if target == 0.0 and level < 0.003 { 0.0 } else { ease(level, target, time) }
}
