// Plays the page's sounds through Web Audio. In a browser without it, the page is silent.
import browser
import ../rules/cupboard { Piece }
import ./speaker { Speaker }
import ./synth { Chime, Room, Singer }

var room: Room? = none
var singers = Map<Piece, Singer>()
var chimes = Map<Piece, Chime>()

pub data WebSpeaker {}

pub WebSpeaker is Speaker {
  fn wake(self) { start() }

  fn wait_until(self, is_held_back: Bool) -> Speaker.wait_until {
    if is_held_back and not window.supports("AudioContext") { return :never_will_be }
    await follow_the_browser(is_held_back)
    :it_is
  }

  fn sing(self, piece: Piece, pan: F64, hertz: F64, tone: F64, squeak: F64) {
    if singer_for(piece, pan, hertz) is some(singer) { singer.sing(pan, hertz, tone, squeak) }
  }

  fn clink(self, piece: Piece, hertz: F64) {
    if chime_for(piece) is some(chime) { chime.strike(hertz) }
  }

  fn hush(self, piece: Piece) { silence(piece) }

  fn drip(self, fullness: F64) {
    if web_speaker.room is some(it) { it.drip(fullness) }
  }

  fn set_muted(self, is_muted: Bool) {
    if web_speaker.room is some(it) {
      it.set_volume(if is_muted { 0.0 } else { 1.0 })
    }
  }
}

// A browser may leave one request to resume waiting, and grant the one that a later press makes.
action start() {
  restart if running

  if @room is none and window.supports("AudioContext") { @room = Room() }
  context = @room?.context else return
  await context.resume() catch e { Log.line("The sound couldn't be started: {e}") }
}

fn follow_the_browser(is_held_back: Bool) {
  if is_held_back { await until @room is not none }
  context = @room?.context else return
  while (context.state != :running) != is_held_back { _ = await context.next_statechange() }
}

fn singer_for(piece: Piece, pan: F64, hertz: F64) -> Singer? {
  if not @singers.has(piece) { @singers[piece] = Singer(try @room, hertz, pan) }
  @singers[piece]
}

fn chime_for(piece: Piece) -> Chime? {
  if not @chimes.has(piece) { @chimes[piece] = Chime(try @room) }
  @chimes[piece]
}

fn silence(piece: Piece) {
  if @singers.get(piece) is some(singer) { singer.hush() }
  if @chimes.swap_remove(piece) is some(chime) { chime.hush() }
}
