// The jug, at its place on the table or tipped over a glass, and the buttons that pour from it.
import icons { Icon }
import ../rules/cupboard { Piece }
import ../rules/water { total_drops }
import ../state/dinner
import ../state/pouring { Direction }
import ../state/waking
import ./glassware { Jug, Shadow, StillWater, jug_shape }
import ./outline

// A tipped jug is held high enough to clear the tallest glass.
const spout_height = 256.0

pub view JugPlace() {
  <div class="place jug" id="jug" role="group" aria-label="The jug">
    <svg viewBox="-65 -260 130 284" aria-hidden="true" class.lifted={pouring.pour is not none}>
      <Shadow/>
      <Jug><StillWater shape={jug_shape} drops={dinner.water.jug} capacity={total_drops}/></Jug>
    </svg>
    <p class="tally">
      <strong>"{dinner.water.jug}"</strong>
      <span>" in the jug "</span>
      <small>"{dinner.water.levels.sum()} in the glasses "</small>
      <small>"{total_drops} drops in all"</small>
    </p>
  </div>
}

// This is drawn from the tip of the spout.
pub view TippedJug(piece: Piece, drops: Int, direction: Direction) {
  live surface = piece.shape.ring(piece.shape.surface_at(drops, piece.capacity)).height

  // The emptier the jug is, the further it's tipped, and its water stays level with the spout.
  live tilt = 104.0 - 34.0 * F64(dinner.water.jug) / F64(total_drops)
  live pose = "scale(0.7) rotate({-@tilt}) translate(44 175)"

  <g class="tipped-jug" transform="translate(0 {-spout_height})">
    if pouring.is_flowing {
      <path
        class="stream"
        class.rising={direction == :to_jug}
        d="M 4 -5 Q -7 0 -7 30 V {spout_height - @surface}"
      />
    }
    <clipPath id="inside-jug"><path transform={@pose} d={outline.bowl(jug_shape, 1.0)}/></clipPath>
    if dinner.water.jug > 0 {
      <rect y="-17" width="160" height="140" fill="url(#water)" clip-path="url(#inside-jug)"/>
    }
    <g transform={@pose}><Jug/></g>
  </g>
}

// It pours for as long as it's held. A screen reader sends only a click, which pours one drop.
pub view PourButton(place: Int, direction: Direction) {
  fn start() {
    waking.ask_for_sound()
    pouring.start(place, direction)
  }

  fn finish() { pouring.finish(place, direction) }

  <button
    class="plain pour"
    aria-label={match direction {
      :to_glass => "Pour into glass {place + 1}"
      :to_jug => "Take water from glass {place + 1}"
    }}
    on.pointerdown={if event.button == 0 { start() }}
    // With this handler, the button hears the release even if the pointer has slid off it.
    on.pointermove={}
    on.pointerup={finish()}
    on.pointercancel={finish()}
    on.contextmenu={event.prevent_default()}
    on.keydown={
      if not presses_button(event) { return }
      event.prevent_default()
      if not event.repeat { start() }
    }
    on.keyup={
      if not presses_button(event) { return }
      event.prevent_default()
      finish()
    }
    on.blur={finish()}
    on.click={
      if event.click_count > 0 { return }
      start()
      finish()
    }
  >
    <Icon name={if direction == :to_glass { icons.plus } else { icons.minus }}/>
  </button>
}

fn presses_button(event: KeyEvent) -> Bool { event.key is " " | "Enter" }
