part of tuning

// The jug and the spare glasses are empty, and the rest are still short of their lines.
proof fn there_is_too_little_water(water: Water, plan: Plan) {
  require are_sound(water.glasses, plan.parts) and water.jug == 0
  require every place, level in water.levels {
    level == 0 or any part in plan.parts { part.place == place }
  }

  require every part in plan.parts { water.levels[part.place] <= part.line }
  require any part in plan.parts { water.levels[part.place] < part.line }
  claim plan.drops > 750

  lines_hold_more(water.levels, plan.parts)
}

proof fn lines_hold_more(levels: [Int], parts: [Part]) {
  require every i, part in parts {
    0 <= part.place < levels.size
      and levels[part.place] <= part.line
      and every earlier in 0..i { parts[earlier].place != part.place }
  }

  require every place, level in levels {
    level == 0 or any part in parts { part.place == place }
  }

  claim levels.sum() <= parts.sum(part => part.line)
  claim if any part in parts { levels[part.place] < part.line } {
    levels.sum() < parts.sum(part => part.line)
  }

  if parts.last() is some(last) {
    lines_hold_more(levels.with_item_at(last.place, 0), parts[..parts.size - 1])
  }
}

spec fn drops_astray(levels: [Int], plan: Plan) -> Int {
  claim result >= 0

  range_list(0, levels.size).sum(place => (levels[place] - goal_at(plan, place)).abs())
}

// However few of an errand's drops are poured at a time, fewer are left astray. So pouring ends.
pub proof fn errands_run_out(water: Water, plan: Plan, errand: Errand, drops: Int) {
  require are_sound(water.glasses, plan.parts) and is_useful(water, plan, errand)
  require errand.drops <= drops < 0 or 0 < drops <= errand.drops
  claim drops_astray(poured(water, errand.place, drops).levels, plan)
    < drops_astray(water.levels, plan)

  after = poured(water, errand.place, drops).levels
  sum_differs_at(
    range_list(0, after.size),
    errand.place,
    place => (after[place] - goal_at(plan, place)).abs(),
    place => (water.levels[place] - goal_at(plan, place)).abs(),
  )
}

// A claim can't call `pour` itself, since that edits the water.
fn poured(take water: Water, place: Int, drops: Int) -> Water {
  require 0 <= place < water.levels.size
  claim never panics

  _ = water.pour(place, drops)
  water
}
