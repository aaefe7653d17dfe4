import ./cupboard { Setting }
import ./lines { Lines }
import ./songbook { songs }

type SmallShift = Int where -6 <= it <= 6

test "wherever the water is, the errands bring every glass to its line if there's enough" (
  setting: Setting,
  shift: SmallShift,
  song: u8,
  pours: [u8; 9],
) {
  pieces = cupboard.ready_made(setting)
  tune = songs[Int(song) % songs.size].transposed(shift)
  plan = Lines(pieces, tune).plan()
  var water = Water(cupboard.glasses_of(pieces))
  for place, drops in pours { _ = water.pour(place, drops) }
  before = copy water

  var errands = 0
  while next_errand(water, plan) is some(errand) {
    errands += 1
    expect water.pour(errand.place, errand.drops) != 0 and errands <= 9
  }

  expect plan.parts.all(part => water.levels[part.place] == part.line) == (plan.drops <= 750)
  for place, level in water.levels {
    if plan.part_at(place) is none and water.jug > 0 { expect level == before.levels[place] }
  }
}
