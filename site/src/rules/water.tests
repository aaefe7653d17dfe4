fn two_tankards() -> Water {
  Water(List.filled(2, Glass { highest: 7200, span: 600, capacity: 500 }))
}

test "a glass stops taking water when it's full" {
  var water = two_tankards()
  expect water.pour(0, 600) == 500
  expect water.pour(0, 1) == 0
  expect water.jug == 250 and water.pitch_at(0) == 6600 and water.pitch_at(1) == 7200
}

test "the jug runs dry, until some water is poured back" {
  var water = two_tankards()
  expect water.pour(0, 500) == 500
  expect water.pour(1, 500) == 250
  expect water.pour(0, -999) == -500
  expect water.pour(1, 10) == 10
  expect water.levels == [0, 260] and water.jug == 490
}
