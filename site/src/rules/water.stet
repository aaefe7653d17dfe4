// The water on the table, which only ever moves between the jug and the glasses.
import ./glass { Glass }

// The code uses this name, and the claims all say 750, so that a slip here can't change both.
pub const total_drops = 750

// Other files can't write these fields, so the claims hold whatever the page does.
pub type Water {
  pub readonly glasses: List<Glass>,
  pub readonly levels: List<Int>,
  pub readonly jug: Int,
}
  claim @jug + @levels.sum() == 750
  claim @jug >= 0
  claim @levels.size == @glasses.size
  claim every place in 0..@levels.size { 0 <= @levels[place] <= @glasses[place].capacity }

pub fn Water.new(take glasses: List<Glass>) -> Water {
  claim result.jug == 750
  claim result.glasses == old glasses

  Water { levels: List.filled(glasses.size, 0), glasses, jug: total_drops }
}

pub fn Water.pitch_at(self, place: Int) -> Int { @glasses[place].pitch_with(@levels[place]) }

// Pours into a glass, or back into the jug if `drops` is negative. Returns the change in the
// glass's level.
pub fn Water.pour(edit self, place: Int, drops: Int) -> Int {
  require 0 <= place < @levels.size
  claim never panics
  claim @levels == (old @levels).with_item_at(place, old @levels[place] + result)
  claim @glasses == old @glasses
  claim min(drops, 0) <= result <= max(drops, 0)

  // It stops short only when there's no more water, or no more room.
  claim if result < drops { @jug == 0 or @levels[place] == @glasses[place].capacity }
  claim if result > drops { @levels[place] == 0 }

  room = @glasses[place].capacity - @levels[place]
  moved = drops.clamp(-@levels[place], min(room, @jug))
  @levels[place] += moved
  @jug -= moved
  moved
}
