// What each line of a raw file says, taken by itself.
import ./angles { Angle }
import ./fields { Fields, bad_line, missing }
import ./geometry { Length, Vector }

// These are far beyond any grid or instrument, and keep sums of lengths from overflowing.
const max_coordinate: Length = 1_000_000_000
const max_distance: Length = 100_000

pub type Record =
  | mode(Mode)
  | stored_point(Point)
  | occupy(Point)
  | backsight(Backsight)
  | heights(Heights)
  | observation(Observation)

// The point that an SP or OC line is about.
pub spec fn Record.point(self) -> Point? {
  if self is :stored_point(point) | :occupy(point) { point } else { none }
}

pub table Unit | title: Str       | in_meters: F64 {
  feet         | "feet"           | 0.3048
  meters       | "meters"         | 1.0
  survey_feet  | "US survey feet" | 0.3048006096
}

pub data Mode { unit: Unit?, scale_factor: F64?, corrects_curvature: Bool? }
pub data Point { name: Text, position: Vector?, description: Text }
pub data Backsight { station: Text?, target: Text?, azimuth: Angle?, circle: Angle? }
pub data Heights { instrument: Length?, rod: Length? }

pub table Purpose | title: Str {
  side            | "side shot"
  traverse        | "traverse"
  backsight       | "backsight"
}

// With the telescope reversed, the circle reads half a turn more.
pub type Face = direct | reversed

pub type Range =
  | unmeasured(zenith: Angle?)
  | horizontal(distance: Length, zenith: Angle?)
  | slope(distance: Length, zenith: Angle)

pub data Observation {
  purpose: Purpose,
  station: Text?,
  target: Text,
  face: Face,
  circle: Angle,
  range: Range,
  rod: Length? = none,  // its height for this sighting alone
  description: Text,
}

// Returns none for a line that holds no measurement. A sighting can only have an HR of its own if
// an edit gave it one.
pub fn parse(line: Str, has_own_rod: Bool = false) -> Record? {
  spec first_field = line.trim().cut(',').0
  claim if succeeds {
    (result is none)
      == (line.trim().is_empty() or line.trim().starts_with("--") or first_field == "JB")
  }

  claim if succeeds and result is some(record) {
    (record is :observation(_))
      == (first_field == "SS"
        or first_field == "TR"
        or first_field == "FD"
        or first_field == "FR"
        or first_field == "BD"
        or first_field == "BR")
  }

  text = line.trim()

  // In a file whose lines end in CR alone, a comment would otherwise hide all that follows it.
  if text.has('\r') { fail bad_line("lines must end in LF or CR LF") }
  if is_ignored(line) { return none }

  kind = text.cut(',').0
  var given = Fields(text[kind.size..])
  var record: Record = match kind {
    "MO" => :mode(read_mode(edit given))
    "SP" => :stored_point(read_point(edit given, "PN"))
    "OC" => :occupy(read_point(edit given, "OP"))
    "BK" => :backsight(read_backsight(edit given))
    "LS" => :heights(read_heights(edit given))
    "SS" => :observation(read_observation(edit given, :side, none))
    "TR" => :observation(read_observation(edit given, :traverse, none))
    "FD" => :observation(read_observation(edit given, :traverse, :direct))
    "FR" => :observation(read_observation(edit given, :traverse, :reversed))
    "BD" => :observation(read_observation(edit given, :backsight, :direct))
    "BR" => :observation(read_observation(edit given, :backsight, :reversed))
    else => fail bad_line("{kind.first_chars(20)} isn't a supported kind of line")
  }

  if has_own_rod and edit record is :observation(observation) {
    observation.rod = read_rod(edit given)
  }

  given.finish()
  record
}

pub fn is_ignored(line: Str) -> Bool {
  text = line.trim()
  text.is_empty() or text.starts_with("--") or text.cut(',').0 == "JB"
}

const reading_codes: List<Text> = [
  "PN", "OP", "BP", "FP", "N", "E", "EL", "BS", "BC", "AR", "ZE", "SD", "HD", "HI", "HR",
]

const number_prefix = ascii_set("+-.")

// Tells survey data from noise. It goes by the fields, since the line may be damaged or cut short.
pub fn has_reading(line: Str) -> Bool {
  not is_ignored(line) and line.split(',').any(field => {
    (code, value) = fields.code_and_value(field.trim())
    reading_codes.has(code) and value.trim_chars(number_prefix).get(0) is some('0'..='9')
  })
}

fn read_mode(edit given: Fields) -> Mode {
  require_zero(edit given, "AD", "azimuths from south")
  require_zero(edit given, "AU", "angles in grads")
  require_zero(edit given, "EO", "distance offsets")

  unit: Unit? = match given.text("UN") {
    none => none
    some("0") => :feet
    some("1") => :meters
    some("2") => :survey_feet
    else => fail bad_line("UN must be 0, 1 or 2")
  }

  corrects_curvature: Bool? = match given.text("EC") {
    none => none
    some("0") => false
    some("1") => true
    else => fail bad_line("EC must be 0 or 1")
  }

  Mode { unit, scale_factor: given.number("SF", 0.9, 1.1), corrects_curvature }
}

fn require_zero(edit given: Fields, code: Str, feature: Str) {
  if given.text(code) is some(value) and value.to_float() != 0.0 {
    fail bad_line("{code}{value}: {feature} aren't supported")
  }
}

fn read_point(edit given: Fields, name_code: Str) -> Point {
  name = given.name(name_code) else fail missing(name_code)
  north = given.length("N", -max_coordinate, max_coordinate)
  east = given.length("E", -max_coordinate, max_coordinate)
  up = given.length("EL", -max_coordinate, max_coordinate)
  position: Vector? = match (north, east, up) {
    (none, none, none) => none
    (some(n), some(e), _) => Vector { north: n, east: e, up }
    else => fail bad_line("a position needs both N and E")
  }

  Point { name, position, description: given.description }
}

fn read_backsight(edit given: Fields) -> Backsight {
  Backsight {
    station: given.name("OP"),
    target: given.name("BP"),
    azimuth: given.angle("BS"),
    circle: given.angle("BC"),
  }
}

fn read_heights(edit given: Fields) -> Heights {
  Heights { instrument: given.length("HI", -max_distance, max_distance), rod: read_rod(edit given) }
}

fn read_rod(edit given: Fields) -> Length? { given.length("HR", -max_distance, max_distance) }

fn read_observation(edit given: Fields, purpose: Purpose, stated_face: Face?) -> Observation {
  zenith = given.angle("ZE")
  Observation {
    purpose,
    station: given.name("OP"),
    target: given.name("FP") else fail missing("FP"),
    face: face_of(zenith, stated_face),
    circle: given.angle("AR") else fail missing("AR"),
    range: read_range(edit given, zenith),
    description: given.description,
  }
}

// Collectors write a zenith of zero where they measured none.
fn measured(zenith: Angle?) -> Angle? {
  if zenith == 0 { none } else { zenith }
}

fn face_of(zenith: Angle?, stated: Face?) -> Face {
  angle = measured(zenith) else return stated else :direct
  seen: Face = if angle > angles.half_turn { :reversed } else { :direct }
  if stated is some(face) and face != seen {
    fail bad_line(
      "this kind of line is for a {face.name} telescope, but ZE is for a {seen.name} one"
    )
  }

  seen
}

fn read_range(edit given: Fields, zenith: Angle?) -> Range {
  slope = read_distance(edit given, "SD")
  horizontal = read_distance(edit given, "HD")
  match (slope, horizontal) {
    (none, none) => :unmeasured(measured(zenith))
    (none, some(distance)) => level_range(distance, measured(zenith))
    (some(distance), none) => :slope(distance, zenith else fail missing("ZE"))
    else => fail bad_line("give SD or HD, and not both")
  }
}

// Near the vertical, a level distance would give a height without limit.
fn level_range(distance: Length, zenith: Angle?) -> Range {
  if zenith is some(angle) and geometry.height_at(F64(distance), angle).abs() > F64(max_distance) {
    fail bad_line("HD and ZE give a height of more than {F64(max_distance)}")
  }

  :horizontal(distance, zenith)
}

// Collectors write a distance of zero where they measured only the angle.
fn read_distance(edit given: Fields, code: Str) -> Length? {
  distance = try given.length(code, 0, max_distance)
  if distance == 0 { none } else { distance }
}
