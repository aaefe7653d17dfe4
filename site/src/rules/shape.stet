// The shape of a glass or a jug, and how high water stands in it. Lengths are in the picture's
// units, and heights are measured up from the table.

const slices = 32

// A full vessel's water stops at this ring, a little short of the rim.
const full_ring = 29

// The bowl's side is a Bézier curve that's turned about the stem. `base`, `belly`, `waist` and
// `rim` are the radii of its four control points, from the bottom up.
pub data Shape { stem: F64, depth: F64, base: F64 = 3.0, belly: F64, waist: F64, rim: F64 }

// A level circle round the bowl.
pub data Ring { radius: F64, height: F64 }

// `along` goes from 0 at the bottom of the bowl to 1 at its rim.
pub fn Shape.ring(self, along: F64) -> Ring {
  Ring {
    radius: bezier(@base, @belly, @waist, @rim, along),
    height: @stem + @depth * bezier(0.0, 0.12, 0.6, 1.0, along),
  }
}

pub fn Shape.top(self) -> Ring { @ring(1.0) }

// Where the surface is when the bowl holds `drops`. It goes by volume, so water rises quickly
// where the bowl is narrow.
pub fn Shape.surface_at(self, drops: Int, capacity: Int) -> F64 {
  volumes = List.filled_by(full_ring, slice => @volume_of(slice))
  var rest = volumes.sum() * F64(drops) / F64(capacity)
  for slice, volume in volumes {
    if rest < volume { return (F64(slice) + rest / volume) / F64(slices) }
    rest -= volume
  }

  F64(full_ring) / F64(slices)
}

// Only the ratios of volumes matter, so π is left out.
fn Shape.volume_of(self, slice: Int) -> F64 {
  below = @ring(F64(slice) / F64(slices))
  above = @ring(F64(slice + 1) / F64(slices))
  below.radius * above.radius * (above.height - below.height)
}

fn bezier(a: F64, b: F64, c: F64, d: F64, t: F64) -> F64 {
  s = 1.0 - t
  s * s * s * a + 3.0 * s * s * t * b + 3.0 * s * t * t * c + t * t * t * d
}
