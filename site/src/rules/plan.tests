import ./helpers { plain_glass }
import ./serving

fn two_glasses() -> List<Glass> { [plain_glass(68, 72), plain_glass(75, 79)] }

// The plan for what `serve` gives. Lines take only the cupboard's glasses, and these are plainer.
fn plan_for(glasses: [Glass], notes: [Note]) -> Plan {
  (chosen, places) = serving.serve(glasses, notes)
  parts = List.filled_by(chosen.size, i => {
    Part { note: chosen[i], place: places[i], line: glasses[places[i]].fill_line(chosen[i]) }
  })

  Plan(parts, notes.filter(note => not chosen.has(note)))
}

test "each note gets a glass and a line" {
  plan = plan_for(two_glasses(), [77, 71])
  expect plan.part_for(77) == Part { note: 77, place: 1, line: 200 }
  expect plan.part_at(0) == Part { note: 71, place: 0, line: 100 }
  expect plan.drops == 300 and plan.trouble(two_glasses()) is none
}

test "a note that's out of reach is left out, and the rest are still planned" {
  plan = plan_for(two_glasses(), [73, 71, 77])
  expect plan.parts.map(part => part.place) == [0, 1]
  expect plan.trouble(two_glasses()) == Trouble { out_of_reach: [73] }
}

test "when two notes need one glass, the earlier one gets it" {
  plan = plan_for(two_glasses(), [70, 71])
  expect plan.parts == [Part { note: 70, place: 0, line: 200 }]
  expect plan.trouble(two_glasses()) == Trouble { crowded_out: [71] }
}

test "in a tune that doesn't fit, a note still moves over for a later one" {
  glasses = [plain_glass(68, 72), plain_glass(71, 75)]
  plan = plan_for(glasses, [72, 60, 69, 71])
  expect plan.parts
    == [Part { note: 72, place: 1, line: 300 }, Part { note: 69, place: 0, line: 300 }]
  expect plan.drops == 600 and plan.left_out == [60, 71]
}

test "the most played note gets a glass that two need, and in a tie the first to be played" {
  (notes, left_out) = each(("Bb4 B4 B4", 70), ("B4--- Bb4 Bb4", 71), ("Bb4 B4", 71), ("B4 Bb4", 70))
  expect plan_for(two_glasses(), tune.parse("", notes).notes()).left_out == [left_out]
}

test "a plan may take every drop, but no more" {
  glasses = [plain_glass(67, 72), Glass { highest: 7950, span: 400, capacity: 400 }]
  expect plan_for(glasses, [67, 77]).drops == 750
  expect plan_for(glasses, [67, 77]).trouble(glasses) is none
  expect plan_for(glasses, [67, 76]).trouble(glasses) == Trouble { lacks_water: true }
}

test "the nearest key needs both the glasses and the water" {
  fifth = tune.parse("", "G4 D")

  // One semitone up, the glasses reach both notes, but that takes 800 drops.
  expect nearest_shift(two_glasses(), fifth, 0) == 2
  expect nearest_shift(two_glasses(), fifth, 9) == 5
  expect nearest_shift(two_glasses(), tune.parse("", "C D E"), 0) is none
}
