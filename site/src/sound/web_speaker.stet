// Plays the page's sounds through Web Audio. In a browser without it, the page is silent.
import browser
import ../rules/cupboard
import ./speaker { Speaker }
import ./synth { Room, Singer }

var room: Room? = none
var singers = Map<Int, Singer>()

pub data WebSpeaker {}

pub WebSpeaker is Speaker {
  fn wake(self) { start() }

  fn sing(self, place: Int, hertz: F64, tone: F64, squeak: F64) {
    if singer_at(place, hertz) is some(singer) { singer.sing(hertz, tone, squeak) }
  }

  fn clink(self, hertz: F64) {
    if web_speaker.room is some(it) { it.clink(hertz) }
  }

  fn drip(self, fullness: F64) {
    if web_speaker.room is some(it) { it.drip(fullness) }
  }

  fn set_muted(self, is_muted: Bool) {
    if web_speaker.room is some(it) {
      it.set_volume(if is_muted { 0.0 } else { 1.0 })
    }
  }
}

// A browser may leave one request to resume waiting, and grant the one that a later press makes.
action start() {
  restart if running

  if @room is none and window.supports("AudioContext") { @room = Room() }
  context = @room?.context else return
  await context.resume() catch e { Log.line("The sound couldn't be started: {e}") }
}

fn singer_at(place: Int, hertz: F64) -> Singer? {
  if not @singers.has(place) {
    @singers[place] = Singer(try @room, hertz, F64(place) / F64(cupboard.places - 1) - 0.5)
  }

  @singers[place]
}
