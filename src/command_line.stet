// The command line.
import cli
import ./aliases { Alias }
import ./closure { AngleLimit, Limits, Ratio }
import ./spreads { AngleTolerance, DistanceTolerance, Tolerance }

// Reduces a survey's raw file to coordinates, and reports its errors.
pub data Options {
  raw: cli.File,
  points: cli.File,   // write the point file here
  report: cli.File?,  // write the report here, and not to standard output
  edits: cli.File?,   // correct the raw file's lines as this file says
  same: List<Alias>,  // treat point NEW as point OLD

  // allow a loop an error of 1 in N
  ratio: Ratio = Limits {}.ratio,

  // allow a loop an error in height of 1 in N
  height_ratio: Ratio = Limits {}.height_ratio,

  // allow a loop this times the root of its number of angles
  angle: AngleLimit = Limits {}.angle,

  // allow two sightings to differ by this angle
  angle_spread: AngleTolerance = Tolerance {}.angle,

  // allow them to differ by this distance
  distance_spread: DistanceTolerance = Tolerance {}.distance,
}

pub Options is cli.Cli {
  raw as "RAW",
  points as "-p --points FILE",
  report as "-r --report FILE",
  edits as "--edits FILE",
  same as "--same NEW=OLD",
  angle as "--angle SECONDS",
  angle_spread as "--angle-spread SECONDS",
  distance_spread as "--distance-spread LENGTH"
}

pub fn Options.tolerance(self) -> Tolerance {
  Tolerance { angle: @angle_spread, distance: @distance_spread }
}

pub fn Options.limits(self) -> Limits {
  Limits { ratio: @ratio, height_ratio: @height_ratio, angle: @angle }
}

pub fn read() -> Options {
  options = cli.read<Options>("fieldbook")

  // An option's last value wins, which would lose the other file's edits in silence.
  if times_given("--edits") > 1 {
    fail cli.invalid("fieldbook", "--edits can only be given once")
  }

  options
}

fn times_given(option: Str) -> Int {
  arguments = Env.args()
  options_end = arguments.find_where(each => each == "--") else arguments.size
  arguments[..options_end].count(each => each.cut('=').0 == option)
}
