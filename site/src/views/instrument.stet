// A glass that can be played, with the finger on it and the light that it gives off as it sings.
import math { tau }
import ../rules/cupboard { Piece }
import ../rules/keys
import ../rules/pitch
import ../rules/plan { Part }
import ../rules/rims { Finger }
import ../rules/shape { Ring }
import ../state/dinner
import ../state/listening
import ../state/planning
import ../state/playing
import ../state/pouring
import ../state/recital
import ./glassware { Circle, Shadow, StillWater, Wineglass }
import ./jug { TippedJug }
import ./outline { flattening }

// These are the viewBox's.
const width = 130.0
const headroom = 260.0

pub view Instrument(place: Int, piece: Piece) {
  live drops = dinner.water.levels[place]
  live tone = playing.rims.voices[place].tone
  live rim = piece.shape.top()
  live is_next = recital.part is some(part)
    and part.place == place
    and (planning.is_tuned(part) or not playing.has_made_a_tone)

  fn touch(event: PointerEvent) {
    (x, y) = from_middle(@rim, event)
    if event.button == 0 { playing.touch(event.id, place, x, y) }
  }

  fn slide(event: PointerEvent) {
    (x, y) = from_middle(@rim, event)
    playing.slide(event.id, place, x, y)
  }

  <svg
    class="instrument"
    viewBox="-65 -260 130 284"
    role="img"
    aria-label="Circle the rim, or hold the {keys.name_at(place)} key"
    on.pointerdown={touch(event)}
    on.pointermove={slide(event)}
    on.pointerup={playing.lift(:pointer(event.id))}
    on.pointercancel={playing.lift(:pointer(event.id))}
    on.contextmenu={event.prevent_default()}
  >
    <Shadow/>
    <Wineglass shape={piece.shape}>
      <StillWater shape={piece.shape} drops={@drops} capacity={piece.capacity}/>
    </Wineglass>
    if planning.plan.part_at(place) is some(part) { <FillLine piece={piece} part={part}/> }
    if @tone > 0.0 {
      <g class="ringing" opacity={@tone.to_fixed(2)}><Ringing piece={piece} drops={@drops}/></g>
    }
    if playing.rims.finger_at(place) is some(finger) {
      <Fingertip rim={@rim} finger={finger} squeak={playing.rims.voices[place].squeak}/>
    } else if @is_next and listening.step is none {
      <Cue rim={@rim}/>
    }
    if pouring.pour is some(pour) and pour.place == place {
      <TippedJug piece={piece} drops={@drops} direction={pour.direction}/>
    }
  </svg>
}

// Where the pointer is, in the picture's units, measured from the middle of the rim.
fn from_middle(rim: Ring, event: PointerEvent) -> (F64, F64) {
  scale = width / event.width
  (event.x * scale - width / 2.0, event.y * scale - headroom + rim.height)
}

view FillLine(piece: Piece, part: Part) {
  live ring = piece.shape.ring(piece.shape.surface_at(part.line, piece.capacity))

  <g class="fill-line" class.tuned={planning.is_tuned(part)}>
    <Circle ring={@ring}/>
    <path d={outline.near_side(@ring)}/>
    <text y={@ring.radius * flattening - @ring.height - 6.0}>{pitch.name(part.note)}</text>
  </g>
}

view Ringing(piece: Piece, drops: Int) {
  <path class="glow" d={outline.bowl(piece.shape, 1.0)}/>
  <Circle class="bright-rim" ring={piece.shape.top()}/>
  <g class="waves">
    for _ in 0..3 { <Circle ring={piece.shape.top()}/> }
  </g>
  if drops > 0 {
    surface = piece.shape.ring(piece.shape.surface_at(drops, piece.capacity))
    <g class="ripples">
      for _ in 0..3 { <Circle ring={surface}/> }
    </g>
  }
}

view Cue(rim: Ring) {
  live x = rim.radius + 11.0
  live y = rim.radius * flattening + 9.0

  <path
    class="cue"
    transform="translate(0 {-rim.height})"
    d="M {-0.6 * @x} {0.8 * @y} A {@x} {@y} 0 1 1 0 {@y} m 8 -6 l -8 6 l 9 5"
  />
}

view Fingertip(rim: Ring, finger: Finger, squeak: F64) {
  live x = rim.radius * (finger.stroke.angle * tau).cos()
  live y = rim.radius * flattening * (finger.stroke.angle * tau).sin() - rim.height

  <g
    class="finger"
    class.ghostly={finger.owner == :ghost}
    transform="translate({@x.to_fixed(1)} {@y.to_fixed(1)})"
  >
    <g transform="rotate(24)">
      <path fill="url(#skin)" d="M -11 -70 L -9 -8 C -9 6 9 6 9 -8 L 12 -70 Z"/>
      <path class="nail" d="M -5.5 -18 Q 0 -23 5.5 -18 V -7 C 5.5 1 -5.5 1 -5.5 -7 Z"/>
    </g>
    if squeak > 0.0 {
      <path
        class="squeak"
        opacity={squeak.sqrt()}
        d="M -14 -6 l -7 -1 l 1 -6 l -8 -1 l 1 -6 M 16 0 l 6 -4 l 3 5 l 6 -5 l 3 4"
      />
    }
  </g>
}
