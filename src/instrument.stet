// The settings that MO and LS lines give, and what an observation measures under them.
import ./angles { Angle }
import ./geometry { Length }
import ./problems { refused }
import ./records { Face, Heights, Mode, Observation, Purpose, Unit }

pub type Instrument {
  pub readonly unit: Unit? = none,
  scale_factor: F64 = 1.0,
  corrects_curvature: Bool = false,
  height: Length? = none,
  rod_height: Length? = none,
}

pub fn Instrument.new() -> Instrument { Instrument {} }

// An observation, corrected for slope, scale and curvature, but not yet turned from its backsight.
pub data Reading {
  line: Int,
  purpose: Purpose,
  target: Text,
  face: Face,
  circle: Angle,  // less half a turn, if the telescope was reversed
  distance: Length?,
  rise: Length?,
  is_zenith_for_rise: Bool,
  description: Text,
}

pub fn Instrument.set_mode(edit self, line: Int, mode: Mode) {
  if @unit is not none and mode.unit is not none and mode.unit != @unit {
    fail refused(line, "the unit can't change within a file")
  }

  @unit = mode.unit else @unit
  @scale_factor = mode.scale_factor else @scale_factor
  @corrects_curvature = mode.corrects_curvature else @corrects_curvature
  if @corrects_curvature and @unit is none { fail refused(line, "EC1 needs a unit, given by UN") }
}

pub fn Instrument.set_heights(edit self, heights: Heights) {
  @height = heights.instrument else @height
  @rod_height = heights.rod else @rod_height
}

pub fn Instrument.read(self, line: Int, observation: Observation) -> Reading {
  var distance: Length? = none, rise: Length? = none
  match observation.range {
    :unmeasured(_) => {}
    :horizontal(level, zenith) => {
      distance = geometry.rounded(F64(level) * @scale_factor)
      if zenith is some(angle) {
        rise = @rise(F64(level), geometry.height_at(F64(level), angle), observation.rod)
      }
    }
    :slope(slope, zenith) => {
      level = F64(slope) * geometry.radians(zenith).sin().abs()
      distance = geometry.rounded(level * @scale_factor)
      rise = @rise(level, F64(slope) * geometry.radians(zenith).cos(), observation.rod)
    }
  }

  if distance == 0 { fail refused(line, "the sighting is straight up or down") }
  Reading {
    line,
    purpose: observation.purpose,
    target: observation.target,
    face: observation.face,
    circle: if observation.face == :reversed {
      angles.opposite(observation.circle)
    } else {
      observation.circle
    },
    distance,
    rise,
    is_zenith_for_rise: rise is not none and observation.range is :horizontal(_, _),
    description: observation.description,
  }
}

// From mark to mark, for a line of sight that climbs by `vertical`.
fn Instrument.rise(self, level: F64, vertical: F64, own_rod: Length?) -> Length? {
  height = try @height
  rod = try (own_rod else @rod_height)
  height + geometry.rounded(vertical + @curvature(level)) - rod
}

const earth_radius_meters = 6_371_000.0
const refraction = 0.14

// How far the earth falls away below the line of sight.
fn Instrument.curvature(self, distance: F64) -> F64 {
  if not @corrects_curvature { return 0.0 }
  unit = @unit else panic("set_mode refuses curvature without a unit")
  (1.0 - refraction) * distance * distance / (2.0 * earth_radius_meters / unit.in_meters)
}
