// Decides whether a loop's error is allowed, and how it's shared among the legs.
import ./angles { Seconds }
import ./geometry { Length, Vector }

// The N of 1:N.
pub type Ratio = Int where 1 <= it <= 1_000_000_000

pub type AngleLimit = Seconds where 0 <= it <= 3600

pub data Limits {
  ratio: Ratio = 10_000,
  height_ratio: Ratio = 5000,
  angle: AngleLimit = 20,  // for one angle. It grows with the square root of their number.
}

// Shares the error equally among the angles. Returns none if it isn't allowed.
pub fn balance_angles(limits: Limits, error: Seconds, count: Size) -> List<Seconds>? {
  require count > 0

  claim (result is not none) == is_aligned(error, count, limits.angle)
  claim if result is some(turns) {
    turns.size == count
      and turns.sum(turn => turn.units) == -error.units
      and every turn in turns { -count < turn.units * count + error.units < count }
  }

  limit = i128(limits.angle.units)
  if i128(error.units) * error.units > limit * limit * count { return none }
  (-error).split_by_weights(List.filled(count, 1)) else panic("there's at least one angle")
}

pub spec fn is_aligned(error: Seconds, count: Int, limit: Seconds) -> Bool {
  error.units * error.units <= limit.units * limit.units * count
}

pub fn allows_position(limits: Limits, error: Vector, length: Length) -> Bool {
  require length > 0

  claim result == is_close(error, length.units, limits.ratio)

  // Squares are compared, so that a loop just on the limit isn't decided by rounding.
  north = i128(error.north.units) * limits.ratio
  east = i128(error.east.units) * limits.ratio
  limit = i128(length.units)
  -limit <= north <= limit
    and -limit <= east <= limit
    and north * north + east * east <= limit * limit
}

pub spec fn is_close(error: Vector, length: Int, ratio: Int) -> Bool {
  north = error.north.units
  east = error.east.units
  (north * north + east * east) * ratio * ratio <= length * length
}

// A loop that carries no heights has no error in height.
pub fn allows_height(limits: Limits, error: Vector, length: Length) -> Bool {
  require length > 0

  claim result == is_level(error, length.units, limits.height_ratio)

  up = error.up else return true
  -i128(length.units) <= i128(up.units) * limits.height_ratio <= length.units
}

pub spec fn is_level(error: Vector, length: Int, ratio: Int) -> Bool {
  error.up is not some(up) or -length <= up.units * ratio <= length
}

// What's added to a leg's offset.
pub data Shift { north: Length = 0, east: Length = 0, up: Length = 0 }

pub fn Shift.negated(self) -> Shift { Shift { north: -@north, east: -@east, up: -@up } }

// The compass rule, which gives each leg a share of the error in proportion to its length. Returns
// none if the error isn't allowed.
pub fn compass_rule(limits: Limits, error: Vector, lengths: [Length]) -> List<Shift>? {
  require lengths.size > 0, every length in lengths { length > 0 }

  spec total = lengths.sum(length => length.units)
  claim (result is not none)
    == (is_close(error, total, limits.ratio) and is_level(error, total, limits.height_ratio))

  // The shifts cancel the error exactly.
  claim if result is some(shifts) {
    shifts.size == lengths.size
      and shifts.sum(shift => shift.north.units) == -error.north.units
      and shifts.sum(shift => shift.east.units) == -error.east.units
      and shifts.sum(shift => shift.up.units) == -(error.up else 0).units
  }

  claim if result is some(shifts) {
    every i, shift in shifts { is_fair(shift, error, lengths[i], total, limits) }
  }

  weights = lengths.map(length => length.units)
  length = Length.units(weights.sum())
  if not (allows_position(limits, error, length) and allows_height(limits, error, length)) {
    return none
  }

  north = cancel(error.north, weights)
  east = cancel(error.east, weights)
  up = cancel(error.up else 0, weights)
  proof each_axis_is_close(error, total, limits.ratio)
  prove every i, leg in lengths {
    is_slight(north[i], leg, limits.ratio)
      and is_slight(east[i], leg, limits.ratio)
      and is_slight(up[i], leg, limits.height_ratio)
  } by {
    share_is_slight(north[i], error.north, leg, total, limits.ratio)
    share_is_slight(east[i], error.east, leg, total, limits.ratio)
    share_is_slight(up[i], error.up else 0, leg, total, limits.height_ratio)
  }

  List.filled_by(lengths.size, i => Shift { north: north[i], east: east[i], up: up[i] })
}

fn cancel(error: Length, weights: [Int]) -> List<Length> {
  (-error).split_by_weights(weights) else panic("every leg has a length")
}

// Whether the shift is the leg's share, and so bends it by no more than the limits allow for its
// own length, however bad the loop is.
pub spec fn is_fair(
  shift: Shift,
  error: Vector,
  length: Length,
  total: Int,
  limits: Limits,
) -> Bool {
  is_share(shift.north, error.north, length, total)
    and is_share(shift.east, error.east, length, total)
    and is_share(shift.up, error.up else 0, length, total)
    and is_slight(shift.north, length, limits.ratio)
    and is_slight(shift.east, length, limits.ratio)
    and is_slight(shift.up, length, limits.height_ratio)
}

// Whether the shift undoes the leg's part of the error, to within a millionth of a unit.
spec fn is_share(shift: Length, error: Length, length: Length, total: Int) -> Bool {
  -total < shift.units * total + error.units * length.units < total
}

// Whether the shift is at most length / ratio, to within a millionth of a unit.
spec fn is_slight(shift: Length, length: Length, ratio: Int) -> Bool {
  (shift.units - 1) * ratio < length.units and (-shift.units - 1) * ratio < length.units
}

proof fn each_axis_is_close(error: Vector, length: Int, ratio: Int) {
  require length > 0, ratio > 0, is_close(error, length, ratio)

  claim -length <= error.north.units * ratio <= length
  claim -length <= error.east.units * ratio <= length
}

proof fn share_is_slight(shift: Length, error: Length, length: Length, total: Int, ratio: Int) {
  require length > 0, total > 0, ratio > 0
  require -total <= error.units * ratio <= total, is_share(shift, error, length, total)

  claim is_slight(shift, length, ratio)
}
