const legs: List<Length> = [100, 300, 100]

test "each leg takes a share by its length" {
  expect compass_rule(Limits {}, Vector { north: 0.02, east: -0.01, up: 0.05 }, legs) == [
    Shift { north: -0.004, east: 0.002, up: -0.01 },
    Shift { north: -0.012, east: 0.006, up: -0.03 },
    Shift { north: -0.004, east: 0.002, up: -0.01 },
  ]
}

test "an error on the limit is allowed, and one just past it isn't" {
  expect compass_rule(Limits {}, Vector { north: 0.03, east: 0.04, up: -0.1 }, legs) is not none
  expect compass_rule(Limits {}, Vector { north: 0.03, east: 0.040001 }, legs) is none
  expect compass_rule(Limits {}, Vector { north: 0, east: 0, up: -0.100001 }, legs) is none
}

test "an enormous error is refused without overflow" {
  error = Vector { north: 2_000_000_000, east: -2_000_000_000, up: 2_000_000_000 }
  expect compass_rule(Limits { ratio: 1_000_000_000 }, error, legs) is none
}

test "the allowed error in angle grows with the root of the number of angles" {
  expect balance_angles(Limits {}, -40, 4) == [10, 10, 10, 10]
  expect balance_angles(Limits {}, each(40.000001, -40.000001), 4) is none
}
