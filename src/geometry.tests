test "azimuths run clockwise from north" {
  expect polar(angles.parse("0"), 10, 1) == Vector { north: 10, east: 0, up: 1 }
  expect polar(angles.parse("90"), 10, none) == Vector { north: 0, east: 10 }
  expect polar(angles.parse("210"), 10, none) == Vector { north: -8.660254, east: -5 }
}

test "an offset gives back its azimuth and its length" (azimuth: Angle) {
  offset = polar(azimuth, 1000, none)
  found = offset.azimuth() else panic("the offset isn't vertical")
  expect angles.turn_between(azimuth, found).abs() <= 0.001
  expect (offset.horizontal_length() - 1000).abs() <= 0.000001
}

expect Vector { north: 0, east: 0, up: 5 }.azimuth() is none

test "a height is known only if both of its parts are" {
  high = Vector { north: 1, east: 2, up: 3 }
  flat = Vector { north: 10, east: 20 }
  expect high.plus(high) == Vector { north: 2, east: 4, up: 6 }
  expect high.minus(flat) == Vector { north: -9, east: -18 }
  expect flat.minus(high) == Vector { north: 9, east: 18 }
}

test "lengths print to four decimals, with no negative zero" {
  expect length_text(12.34565) == "12.3457"
  expect length_text(-12.34565) == "-12.3457"
  expect length_text(-0.00004) == "0.0000"
}
