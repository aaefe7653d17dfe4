// The order in which to pour, so that one jug brings every glass to its line.
import ./plan { Part, Plan, are_sound }
import ./water { Water }

part proofs/tuning

// `drops` is negative for water that goes back to the jug.
pub data Errand { place: Int, drops: Int }

// It's none when every glass is at its line, or there's no more water to be had.
pub fn next_errand(water: Water, plan: Plan) -> Errand? {
  spec is_sound = are_sound(water.glasses, plan.parts)
  claim if is_sound and result is some(errand) { is_useful(water, plan, errand) }
  claim if is_sound and plan.drops <= 750 {
    (result is none) == every part in plan.parts { water.levels[part.place] == part.line }
  }

  errands = plan.parts
    .sorted_by(part => part.place)
    .map(part => Errand { place: part.place, drops: part.line - water.levels[part.place] })
  if errands.first_where(errand => errand.drops < 0) is some(excess) { return excess }

  // A spare glass is left as it is, unless the jug can't do without its water.
  shortfall = errands.sum(errand => errand.drops) - water.jug
  for place, level in water.levels {
    if shortfall > 0 and level > 0 and plan.part_at(place) is none {
      return Errand { place, drops: -min(level, shortfall) }
    }
  }

  prove every part in plan.parts { water.levels[part.place] <= part.line }
  proof if is_sound and water.jug == 0 and shortfall > 0 { there_is_too_little_water(water, plan) }
  if water.jug == 0 { none } else { errands.first_where(errand => errand.drops > 0) }
}

// Where a glass's water is headed, if it moves at all. A spare glass is only ever emptied.
pub spec fn goal_at(plan: Plan, place: Int) -> Int { plan.part_at(place)?.line else 0 }

// There's water for the errand to begin with, and it goes toward the glass's goal and not past it.
pub spec fn is_useful(water: Water, plan: Plan, errand: Errand) -> Bool {
  level = water.levels.get(errand.place) else return false
  gap = goal_at(plan, errand.place) - level
  gap <= errand.drops < 0 or (0 < errand.drops <= gap and water.jug > 0)
}
