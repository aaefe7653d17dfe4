fn depth_with(shape: Shape, drops: Int) -> F64 {
  shape.ring(shape.surface_at(drops, 100)).height - shape.stem
}

test "water rises evenly in a cylinder, and stops below the rim" {
  cylinder = Shape { stem: 20, depth: 100, base: 30, belly: 30, waist: 30, rim: 30 }
  full = depth_with(cylinder, 100)
  expect 85.0 < full < 95.0
  drops = each(0, 25, 50, 99)
  expect (depth_with(cylinder, drops) - full * F64(drops) / 100.0).abs() < 0.1
}

test "half the water comes well over halfway up a cone" {
  cone = Shape { stem: 20, depth: 100, belly: 9, waist: 33, rim: 53 }
  expect 0.75 < depth_with(cone, 50) / depth_with(cone, 100) < 0.8
}
