// Turns a round's circle readings into angles from its backsight.
part proofs/rounds

import ./angles { Angle }
import ./geometry { Length }
import ./instrument { Reading }
import ./records { Face, Purpose }

pub data Sighting {
  line: Int,
  purpose: Purpose,
  target: Text,
  angle: Angle,  // to the right of the backsight
  distance: Length?,
  rise: Length?,             // from the station's mark to the target's
  is_zenith_for_rise: Bool,  // whether its zenith gave the rise and nothing else
  description: Text,
}

// What follows one BK line. Its readings can't be turned into angles until it ends, since the
// backsight may be read again after them.
pub data Round { circle: Angle?, readings: List<Reading> = [] }

// What the circle read on the backsight, in each face and over both.
pub data Zeros { direct: Angle, reversed: Angle, overall: Angle }

// If one face has no reading, the overall mean is the other's.
pub fn Round.zeros(self) -> Zeros {
  spec direct = circles_in(@readings, :direct)
  spec reversed = circles_in(@readings, :reversed)
  claim direct.is_empty()
    or (angles.mean(direct) returns _ and result.direct == angles.mean(direct))
  claim reversed.is_empty()
    or (angles.mean(reversed) returns _ and result.reversed == angles.mean(reversed))

  backsights = @readings.filter(each => each.purpose == :backsight)
  overall = mean_circle(backsights) else @circle else 0
  Zeros {
    direct: mean_circle(backsights.filter(each => each.face == :direct)) else overall,
    reversed: mean_circle(backsights.filter(each => each.face == :reversed)) else overall,
    overall,
  }
}

fn mean_circle(readings: [Reading]) -> Angle? {
  if readings.is_empty() { none } else { angles.mean(readings.map(each => each.circle)) }
}

// Turning a sighting in its own face cancels the difference between the faces. The backsight's
// readings keep that difference, so that the report shows it.
fn Zeros.angle_to(self, reading: Reading) -> Angle {
  zero = match (reading.purpose, reading.face) {
    (:backsight, _) => @overall
    (:side | :traverse, :direct) => @direct
    (:side | :traverse, :reversed) => @reversed
  }

  angles.wrap(reading.circle - zero)
}

pub fn Zeros.sighting(self, take reading: Reading) -> Sighting {
  // It gains its angle, and all else is as it was read.
  claim result.angle == @angle_to(reading)
    and (result.line, result.purpose) == (reading.line, reading.purpose)
    and (result.target, result.description) == (reading.target, reading.description)
    and (result.distance, result.rise) == (reading.distance, reading.rise)
    and result.is_zenith_for_rise == reading.is_zenith_for_rise

  Sighting {
    line: reading.line,
    purpose: reading.purpose,
    angle: @angle_to(reading),
    target: take reading.target,
    distance: reading.distance,
    rise: reading.rise,
    is_zenith_for_rise: reading.is_zenith_for_rise,
    description: take reading.description,
  }
}
