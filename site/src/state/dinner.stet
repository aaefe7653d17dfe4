// What's on the table: the glasses, and the water in them.
import ../rules/cupboard { Setting }
import ../rules/water { Water }

var setting: Setting = 0
pub var water = after_dinner(0)

pub live pieces = cupboard.lay(@setting)

// Each glass begins a quarter full, from the same jug.
fn after_dinner(laid: Setting) -> Water {
  glasses = cupboard.glasses_of(laid)
  var leftovers = Water(glasses)
  for place, glass in glasses { _ = leftovers.pour(place, glass.capacity / 4) }
  leftovers
}
