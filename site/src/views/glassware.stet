// Drawings of the glasses and the jug, each standing at the origin.
import ../rules/shape { Ring, Shape }
import ./outline { flattening }

pub const jug_shape = Shape { stem: 2, depth: 168, base: 34, belly: 78, waist: 12, rim: 32 }

// The page draws this once, and every drawing refers to it.
pub view Gradients() {
  <svg class="gradients" aria-hidden="true">
    <linearGradient id="sheen">
      <stop offset="0" stop-color="#fff4e0" stop-opacity="0.3"/>
      <stop offset="0.22" stop-color="#fff4e0" stop-opacity="0.05"/>
      <stop offset="0.7" stop-color="#fff4e0" stop-opacity="0"/>
      <stop offset="1" stop-color="#ffd9a0" stop-opacity="0.22"/>
    </linearGradient>
    <linearGradient id="water">
      <stop offset="0" stop-color="#b5e4ff" stop-opacity="0.62"/>
      <stop offset="0.5" stop-color="#5aa9dc" stop-opacity="0.42"/>
      <stop offset="1" stop-color="#a5dcfa" stop-opacity="0.58"/>
    </linearGradient>
    <linearGradient id="skin" x2="0" y2="1">
      <stop offset="0" stop-color="#c58c68" stop-opacity="0"/>
      <stop offset="0.55" stop-color="#d39c78"/>
      <stop offset="1" stop-color="#e2a888"/>
    </linearGradient>
  </svg>
}

pub view Circle(ring: Ring, ...ellipse) {
  <ellipse cy={-ring.height} rx={ring.radius} ry={ring.radius * flattening} .../>
}

// The children of these two are whatever is in the bowl.
pub view Wineglass(shape: Shape, children: view()) {
  <Circle class="crystal" ring={Ring { radius: 16.0 + shape.rim * 0.36, height: 0 }}/>
  <path class="crystal solid" d={outline.stem(shape.stem)}/>
  <Bowl shape={shape}>children()</Bowl>
}

pub view Jug(children: view()) {
  <g class="jug">
    <path
      class="crystal solid"
      d="M 29 -152 C 78 -168 72 -82 46 -62 L 44 -71 C 64 -90 68 -155 29 -143 Z"
    />
    <path class="crystal" d="M -27 -175 L -44 -175 Q -32 -162 -29 -146 Z"/>
    <Bowl shape={jug_shape}>children()</Bowl>
  </g>
}

view Bowl(shape: Shape, children: view()) {
  live path = outline.bowl(shape, 1.0)

  <path class="crystal" d={@path}/>
  children()
  <path fill="url(#sheen)" d={@path}/>
  <path class="glint" d={outline.glint(shape, -0.76, 0.42, 0.92)}/>
  <path class="glint faint" d={outline.glint(shape, 0.82, 0.3, 0.62)}/>
  <Circle class="rim" ring={shape.top()}/>
}

pub view StillWater(shape: Shape, drops: Int, capacity: Int) {
  live along = shape.surface_at(drops, capacity)

  if drops > 0 {
    <path fill="url(#water)" d={outline.bowl(shape, @along)}/>
    <Circle class="surface" ring={shape.ring(@along)}/>
  }
}

// The shadow on the table, with a spot of the glass's own color in it.
pub view Shadow() {
  <ellipse class="shadow" cx="8" cy="6" rx="46" ry="12"/>
  <ellipse class="caustic" cx="16" cy="9" rx="22" ry="5"/>
}
