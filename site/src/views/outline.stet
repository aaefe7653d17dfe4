// SVG paths for round things that are seen from a little above. The origin is where the thing
// stands on the table, so everything above it has a negative y.
import ../rules/shape { Ring, Shape }

// A level circle is drawn as an ellipse that's this much less high than it's wide.
pub const flattening = 0.3

const samples = 28

// A point where a ring touches the bowl's right-hand outline. `sine` says how far round toward the
// viewer that is.
type Edge { ring: Ring, sine: F64 }

fn Edge.x(self) -> F64 { @ring.radius * (1.0 - @sine * @sine).sqrt() }
fn Edge.y(self) -> F64 { @ring.radius * flattening * @sine - @ring.height }

// The outline of the bowl from its bottom up to `along`, which is 1 for all of it.
pub fn bowl(shape: Shape, along: F64) -> Text {
  edges = List.filled_by(samples + 1, i => edge_at(shape, along * F64(i) / F64(samples)))
  (bottom, top) = (edges[0], edges[samples])
  var path = "M {point(-bottom.x(), bottom.y())} {arc(bottom.ring, bottom.sine < 0.0)}"
  for edge in edges { path.add(" {point(edge.x(), edge.y())} L") }
  path.add(" {point(top.x(), top.y())} {arc(top.ring, top.sine > 0.0)}")
  for edge in reverse edges { path.add(" {point(-edge.x(), edge.y())} L") }
  path + " {point(-bottom.x(), bottom.y())} Z"
}

// Where the side flares out, the outline runs in front of each ring's widest point.
fn edge_at(shape: Shape, along: F64) -> Edge {
  (ring, next) = (shape.ring(along), shape.ring(along + 0.001))
  flare = (next.radius - ring.radius) / (next.height - ring.height)
  Edge { ring, sine: (flare * flattening).clamp(-0.999, 0.999) }
}

// The half of a ring that's nearer to the viewer.
pub fn near_side(ring: Ring) -> Text {
  "M {point(-ring.radius, -ring.height)} {arc(ring, false)} {point(ring.radius, -ring.height)}"
}

// A streak of light up the side. `across` goes from -1 at the left edge to 1 at the right.
pub fn glint(shape: Shape, across: F64, from: F64, to: F64) -> Text {
  toward_viewer = (1.0 - across * across).sqrt()
  points = List.filled_by(9, i => {
    ring = shape.ring(from + (to - from) * F64(i) / 8.0)
    point(ring.radius * across, ring.radius * flattening * toward_viewer - ring.height)
  })

  "M " + points.join(" L ")
}

pub fn stem(height: F64) -> Text {
  "M -11 0 Q -2.4 -3 -2.4 -16 V {12.0 - height} Q -2.4 {3.0 - height} -8 {1.0 - height}"
    + " H 8 Q 2.4 {3.0 - height} 2.4 {12.0 - height} V -16 Q 2.4 -3 11 0 Q 0 4 -11 0 Z"
}

// An arc that goes anticlockwise round a ring, to the point that's written after it.
fn arc(ring: Ring, is_over_half: Bool) -> Text {
  "A {point(ring.radius, ring.radius * flattening)} 0 {Int(is_over_half)} 0"
}

fn point(x: F64, y: F64) -> Text { "{x.to_fixed(2)} {y.to_fixed(2)}" }
