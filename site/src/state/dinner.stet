// What's on the table: the glasses, and the water in them.
import ../rules/cupboard { Setting }
import ../rules/water { Water }

var setting: Setting = 0
pub var water = after_dinner(0)

pub live pieces = cupboard.lay(@setting)
pub live glasses = cupboard.glasses_of(@setting)

// The plan is made for `glasses` and the water is poured into its own, so the proofs about pouring
// to a plan's lines need them to be the same.
tested claim @glasses == @water.glasses

// Each glass begins a quarter full, from the same jug.
fn after_dinner(laid: Setting) -> Water {
  var leftovers = Water(cupboard.glasses_of(laid))
  for place, piece in cupboard.lay(laid) { _ = leftovers.pour(place, piece.capacity / 4) }
  leftovers
}

pub fn pour(place: Int, drops: Int) -> Int { @water.pour(place, drops) }

// This always picks a different setting. The old glasses' water goes back through the jug.
pub fn change_glasses() {
  @setting = (@setting + 1 + Random.below(cupboard.settings - 1)) % cupboard.settings
  @water = after_dinner(@setting)
}
