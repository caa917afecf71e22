fn dms(degrees: Int, minutes: Int, seconds: Seconds) -> Seconds {
  Seconds(3600 * degrees + 60 * minutes) + seconds
}

test "an angle packs degrees, minutes and seconds" {
  expect parse("123.4556") == dms(123, 45, 56)
  expect parse("0.000059") == dms(0, 0, 0.59)
  expect parse("359.5959999999") == dms(359, 59, 59.999999)
  expect parse("360.0000") == 0

  // In floating point these fall just short, and unpack as 99 seconds.
  expect parse("10.1000") == dms(10, 10, 0)
  expect parse("0.2900") == dms(0, 29, 0)
}

test "an angle's missing digits are zeros" {
  expect parse("90") == dms(90, 0, 0)
  expect parse("90.3") == dms(90, 30, 0)
  expect parse("90.304") == dms(90, 30, 40)
  expect parse("90.304000000000000000") == dms(90, 30, 40)
}

test "sixty minutes or seconds is refused" {
  expect parse(each("12.6000", "12.6", "12.9959")) fails :sixty_minutes
  expect parse(each("12.0060", "12.596", "12.5999")) fails :sixty_seconds
}

test "text that's malformed, too precise or too large for an angle is refused" {
  expect parse(each("", ".30", "-1.0000", "+1", "1e2", "1.2.3", "12 30")) fails :malformed
  expect parse(each("360.0001", "361", "99999999999999999999")) fails :too_large
  expect parse("1.00000000001") fails :too_precise
}

test "readings on both sides of north average to north" {
  readings: List<Angle> = [parse("359.5958"), parse("0.0004"), parse("359.5958")]
  expect mean(readings) == 0
  expect mean(readings[1..]) == 1
  expect spread(readings) == 6
}

test "turning the circle turns the mean with it" (start: Angle, turns: List<i16>) {
  readings = ([i16(0)] + turns).map(turn => wrap(Seconds(turn)))
  turned = readings.map(reading => wrap(reading + start))
  expect mean(turned) == wrap(mean(readings) + start)
  expect spread(turned) == spread(readings)
}

test "a printed angle never shows sixty" {
  expect dms_text(parse("123.040556")) == "123-04-05.6"
  expect dms_text(parse("12.595996")) == "13-00-00.0"
  expect dms_text(parse("359.595996")) == "0-00-00.0"
}
