// How far apart two measures of one thing may be, outside a loop.
import ./angles { Angle, Seconds }
import ./geometry { Length, Vector }
import ./shots { Shot }

pub type AngleTolerance = Seconds where 0 <= it <= 3600
pub type DistanceTolerance = Length where 0 <= it <= 1000

// It judges repeated sightings against each other, check shots against the final coordinates, and
// ignored figures against the survey.
pub data Tolerance { angle: AngleTolerance = 60, distance: DistanceTolerance = 0.03 }

pub fn Tolerance.allows_turn(self, turn: Seconds) -> Bool { turn.abs() <= @angle }

// Whether two directions are within the spread allowed, the short way.
pub spec fn Tolerance.is_aimed(self, direction: Angle, other_units: Int) -> Bool {
  turn = (direction.units - other_units).floor_mod(angles.full_turn.units)
  min(turn, angles.full_turn.units - turn) <= @angle.units
}

// Squares are compared, so that an offset just past the limit isn't decided by rounding.
pub fn Tolerance.allows_offset(self, offset: Vector) -> Bool {
  (north, east, limit) = (i128(offset.north.units), i128(offset.east.units), i128(@distance.units))
  north * north + east * east <= limit * limit and (offset.up else 0).abs() <= @distance
}

// Whether a shot's repeated sightings agree.
pub fn Tolerance.allows_spread(self, shot: Shot) -> Bool {
  shot.spread.angle <= @angle
    and shot.spread.distance <= @distance
    and shot.spread.rise <= @at_target(shot)
}

// Whether a check shot ends near enough to its point.
pub fn Tolerance.allows_miss(self, miss: Vector, shot: Shot) -> Bool {
  max(miss.horizontal_length(), (miss.up else 0).abs()) <= @at_target(shot)
}

// An error of angle moves the target by more, the farther away it is.
fn Tolerance.at_target(self, shot: Shot) -> Length {
  @distance + geometry.rounded(F64(shot.distance else 0) * geometry.radians(@angle))
}
