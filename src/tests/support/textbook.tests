// Plane surveying in floats, as a textbook does it. It never calls the program's code.

pub data Spot { north: F64, east: F64, up: F64 }

pub fn Spot.azimuth_to(self, other: Spot) -> F64 {
  (other.east - @east).atan2(other.north - @north).to_degrees()
}

pub fn Spot.distance_to(self, other: Spot) -> F64 {
  (other.east - @east).hypot(other.north - @north)
}

pub fn Spot.length(self) -> F64 { @north.hypot(@east) }

pub fn Spot.onward(self, azimuth: F64, distance: F64) -> Spot {
  turn = azimuth.to_radians()
  Spot { north: @north + distance * turn.cos(), east: @east + distance * turn.sin(), up: @up }
}

pub fn Spot.is_near(self, other: Spot, margin: F64) -> Bool {
  @distance_to(other) <= margin and (@up - other.up).abs() <= margin
}

pub fn seconds_turned(from: F64, to: F64) -> F64 {
  ((to - from + 180.0).floor_mod(360.0) - 180.0) * 3600.0
}

pub fn seconds_apart(first: F64, second: F64) -> F64 { seconds_turned(first, second).abs() }

// A raw file here holds thousandths of a second, and a long loop adds up what's rounded off.
pub fn as_written(degrees: F64) -> F64 { (degrees * 3_600_000.0).round() / 3_600_000.0 }

// DDD.MMSSsss
pub fn packed(degrees: F64) -> Text {
  thousandths = (degrees * 3_600_000.0).round().to_int() else panic("an angle is small")
  all = thousandths.floor_mod(1_296_000_000)
  "{all / 3_600_000}.{(all / 60_000 % 60).zero_pad(2)}{(all % 60_000).zero_pad(5)}"
}

pub fn range(distance: F64, rise: F64) -> Text {
  "ZE{packed(distance.atan2(rise).to_degrees())},SD{distance.hypot(rise).to_fixed(7)}"
}

// Each station in turn, with its backsight's azimuth, and then where the last leg ends.
pub fn walk(
  origin: Spot,
  first_backsight: F64,
  turns: [F64],
  lengths: [F64],
  rises: [F64],
) -> List<(Spot, F64)> {
  var stations: List<(Spot, F64)> = [(origin, first_backsight)]
  for i, turn in turns {
    (spot, backsight) = stations[i]
    next = Spot { ..spot.onward(backsight + turn, lengths[i]), up: spot.up + rises[i] }
    stations.push((next, backsight + turn + 180.0))
  }

  stations
}
