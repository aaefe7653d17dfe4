// The order in which to pour, so that one jug brings every glass to its line.
import ./plan { Plan }
import ./water { Water }

// `drops` is negative for water that goes back to the jug.
pub data Errand { place: Int, drops: Int }

// It's none when every glass is at its line, or there's no more water to be had.
pub fn next_errand(water: Water, plan: Plan) -> Errand? {
  errands = plan.parts
    .sorted_by(part => part.place)
    .map(part => Errand { place: part.place, drops: part.line - water.levels[part.place] })
  if errands.first_where(errand => errand.drops < 0) is some(excess) { return excess }

  // A spare glass is left as it is, unless the jug can't do without its water.
  shortfall = errands.sum(errand => errand.drops) - water.jug
  for place, level in water.levels {
    if shortfall > 0 and level > 0 and plan.part_at(place) is none {
      return Errand { place, drops: -min(level, shortfall) }
    }
  }

  if water.jug == 0 { none } else { errands.first_where(errand => errand.drops > 0) }
}
