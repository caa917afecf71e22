// Positions and offsets on the survey's grid. Only the trigonometry uses floats. Its answers are
// rounded once, and everything that's added up afterward is exact.
import ./angles { Angle, Seconds }

// In the raw file's own unit, which is feet or meters.
pub type Length = Decimal(6)

// A position, or the offset between two. `up` is none where no height was measured.
pub data Vector { north: Length, east: Length, up: Length? = none }

pub fn Vector.plus(self, other: Vector) -> Vector {
  up = if @up is some(a) and other.up is some(b) { some(a + b) } else { none }
  Vector { north: @north + other.north, east: @east + other.east, up }
}

pub fn Vector.negated(self) -> Vector {
  Vector { north: -@north, east: -@east, up: @up.map(up => -up) }
}

pub fn Vector.minus(self, other: Vector) -> Vector {
  claim result.north == @north - other.north and result.east == @east - other.east
  claim if @up is some(a) and other.up is some(b) { result.up == a - b } else { result.up is none }

  @plus(other.negated())
}

pub fn Vector.horizontal_length(self) -> Length { rounded(F64(@north).hypot(F64(@east))) }

// Returns none if the offset has no horizontal part.
pub fn Vector.azimuth(self) -> Angle? {
  if @north == 0 and @east == 0 { return none }
  degrees = F64(@east).atan2(F64(@north)).to_degrees()
  angles.wrap(Seconds.from_float(degrees * 3600.0, :half_even) else panic("atan2 is finite"))
}

pub fn polar(azimuth: Angle, distance: Length, rise: Length?) -> Vector {
  Vector {
    north: rounded(F64(distance) * radians(azimuth).cos()),
    east: rounded(F64(distance) * radians(azimuth).sin()),
    up: rise,
  }
}

// How far a line of sight climbs over a level distance, in either face.
pub fn height_at(level: F64, zenith: Angle) -> F64 {
  level * radians(zenith).cos() / radians(zenith).sin().abs()
}

pub fn radians(angle: Angle) -> F64 { (F64(angle) / 3600.0).to_radians() }

pub fn rounded(length: F64) -> Length {
  Length.from_float(length, :half_even) else panic("lengths are limited as they are read")
}

// Lengths are printed to four decimals.
pub fn length_text(length: Length) -> Text { printed(length).text() }

// A position's northing and easting, as someone who reads the point file has them.
pub fn Vector.as_printed(self) -> Vector {
  Vector {
    north: Length.units(100 * printed(@north).units),
    east: Length.units(100 * printed(@east).units),
  }
}

fn printed(length: Length) -> PrintedLength {
  PrintedLength.from_decimal(length, :half_up) else panic("fewer places always fit")
}

type PrintedLength = Decimal(4)
