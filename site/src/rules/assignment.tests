import ./helpers { plain_glass }

test "a note gives up its cheapest glass to one that has no other" {
  glasses = [plain_glass(68, 72), plain_glass(71, 75)]
  expect assign(glasses, [72]) == [0]
  expect assign(glasses, [72, 69]) == [1, 0]
  expect drops_needed(glasses, [72, 69], [1, 0]) == 600
}

test "the glass that takes the least water is chosen, wherever it stands" {
  expect assign([plain_glass(70, 75), plain_glass(70, 73), plain_glass(70, 74)], [72]) == [1]
}

test "there's no assignment if a note is out of reach, or two need the same glass" {
  glasses = [plain_glass(68, 72), plain_glass(75, 79)]
  expect assign(glasses, [73]) is none
  expect assign(glasses, [69, 70]) is none
  expect assign([], [69]) is none
}

test "no notes need no glasses" { expect assign([], []) == [] }
