// Angles, held as exact seconds of arc.

// An amount of turning, which is positive to the right.
pub type Seconds = Decimal(6)

// A circle reading, or an azimuth clockwise from north.
pub type Angle = Seconds where 0 <= it < full_turn

pub const full_turn: Seconds = 1_296_000
pub const half_turn: Seconds = 648_000

pub table Refusal | message: Str {
  malformed       | "an angle is written DDD.MMSS, with digits only"
  sixty_minutes   | "the minutes must be below 60"
  sixty_seconds   | "the seconds must be below 60"
  too_precise     | "the seconds can't have more than six decimals"
  too_large       | "an angle can't be above 360 degrees"
}

// Two digits of minutes, two of seconds and six for the fraction of a second.
const packed_digits = 10

// Reads DDD.MMSSsss. Missing digits are zeros, as in a decimal, so 90.3 is 90 degrees 30 minutes.
pub fn parse(text: Str) -> Angle {
  spec before_point = text.cut('.').0
  spec after_point = text.cut('.').1 else ""
  claim succeeds == is_well_formed(before_point, after_point)
  claim if succeeds {
    result.units == written(before_point, after_point) % full_turn.units
  }

  (degrees, decimals) = text.cut('.')
  unpack(degrees, decimals else "")
}

spec fn is_well_formed(degrees: [u8], decimals: [u8]) -> Bool {
  1 <= degrees.size <= 3
    and (every digit in degrees { '0' <= digit <= '9' })
    and (every digit in decimals { '0' <= digit <= '9' })
    and written_pair(decimals, 0) < 60
    and written_pair(decimals, 2) < 60
    and (every place in 10..decimals.size { decimals[place] == '0' })
    and written(degrees, decimals) <= 1_296_000_000_000
}

// The angle as it's written, in millionths of a second.
spec fn written(degrees: [u8], decimals: [u8]) -> Int {
  last = degrees.size - 1
  whole_degrees = 100 * written_digit(degrees, last - 2) + written_pair(degrees, last - 1)
  seconds = 3600 * whole_degrees + 60 * written_pair(decimals, 0) + written_pair(decimals, 2)
  1_000_000 * seconds
    + 10_000 * written_pair(decimals, 4)
    + 100 * written_pair(decimals, 6)
    + written_pair(decimals, 8)
}

spec fn written_pair(digits: [u8], at: Int) -> Int {
  10 * written_digit(digits, at) + written_digit(digits, at + 1)
}

spec fn written_digit(digits: [u8], at: Int) -> Int {
  if 0 <= at < digits.size { Int(digits[at]) - 48 } else { 0 }
}

fn unpack(degrees: [u8], decimals: [u8]) -> Angle {
  claim succeeds == is_well_formed(degrees, decimals)
  claim if succeeds { result.units == written(degrees, decimals) % full_turn.units }

  is_numeric = degrees.all(digit => digit.is_digit()) and decimals.all(digit => digit.is_digit())
  if degrees.is_empty() or not is_numeric { fail Refusal.malformed }
  if degrees.size > 3 { fail Refusal.too_large }

  minutes = two_digits(decimals, 0)
  if minutes >= 60 { fail Refusal.sixty_minutes }
  seconds = two_digits(decimals, 2)
  if seconds >= 60 { fail Refusal.sixty_seconds }
  for place in packed_digits..decimals.size {
    if decimals[place] != '0' { fail Refusal.too_precise }
  }

  millionths =
    10_000 * two_digits(decimals, 4) + 100 * two_digits(decimals, 6) + two_digits(decimals, 8)
  whole_degrees = 100 * digit_at(degrees, degrees.size - 3) + two_digits(degrees, degrees.size - 2)
  whole_seconds = 3600 * whole_degrees + 60 * minutes + seconds
  total = Seconds(whole_seconds) + Seconds.units(millionths)
  if total > full_turn { fail Refusal.too_large }

  // Instruments round 359.59596 up to 360.0000.
  wrap(total)
}

fn two_digits(digits: [u8], at: Int) -> Int { 10 * digit_at(digits, at) + digit_at(digits, at + 1) }

// A number has zeros before its first digit and after its last.
fn digit_at(digits: [u8], at: Int) -> Int {
  if digits.get(at) is some(digit) { Int(digit - '0') } else { 0 }
}

// The same direction, without whole turns.
pub fn wrap(turning: Seconds) -> Angle { Seconds.units(turning.units.floor_mod(full_turn.units)) }

pub fn opposite(direction: Angle) -> Angle { wrap(direction + half_turn) }

// The shorter way to turn from one direction to another.
pub fn turn_between(from: Angle, to: Angle) -> Seconds {
  claim -half_turn <= result < half_turn
  claim from + result == to or from + result == to + full_turn or from + result == to - full_turn

  wrap(to - from + half_turn) - half_turn
}

// Averages the turns from the first reading, so that 359.5958 and 0.0002 give 0 and not 180.
pub fn mean(readings: [Angle]) -> Angle {
  require readings.size > 0

  // It's the true average of those turns, to the nearest millionth of a second.
  spec error = turn_between(readings[0], result).units * readings.size
    - readings.sum(reading => turn_between(readings[0], reading).units)
  claim -readings.size <= 2 * error <= readings.size

  // It never lies outside the readings.
  claim any reading in readings {
    turn_between(readings[0], reading) <= turn_between(readings[0], result)
  }

  claim any reading in readings {
    turn_between(readings[0], reading) >= turn_between(readings[0], result)
  }

  first = readings[0]
  total = readings.sum(reading => turn_between(first, reading))
  wrap(first + total.div(readings.size, :half_even))
}

// The angle between the leftmost reading and the rightmost.
pub fn spread(readings: [Angle]) -> Seconds {
  var left: Seconds = 0, right: Seconds = 0
  for reading in readings {
    turn = turn_between(readings[0], reading)
    left = min(left, turn)
    right = max(right, turn)
  }

  right - left
}

// Writes degrees, minutes and seconds to a tenth, as in 123-04-05.6.
pub fn dms_text(angle: Angle) -> Text {
  // Rounding comes first, so that 59.96 seconds carries into the minutes.
  tenths = wrap(angle + 0.05).units / 100_000
  seconds = tenths / 10
  "{seconds / 3600}-{(seconds / 60 % 60).zero_pad(2)}-{(seconds % 60).zero_pad(2)}.{tenths % 10}"
}
