// The report of the errors, as plain text. What needs attention comes first.
import unicode
import ./adjustment { Outcome }
import ./angles { Seconds }
import ./balancing { Balance }
import ./blunders { Suspect }
import ./checks { Check }
import ./closure { Limits }
import ./edits { Change, Made }
import ./geometry { Length, Vector, length_text }
import ./network { Course }
import ./problems { Problem }
import ./reduction { Reduction }
import ./review { Review }
import ./unused { Reason }

pub fn text(raw_name: Str, reduced: Reduction, found: Review, limits: Limits) -> Text {
  var sections: List<Text> = [heading(raw_name, reduced)]
  problems = warnings(reduced, found)
  if not problems.is_empty() {
    sections.push(
      "NEEDS ATTENTION\n"
        + indented(problems.map(each => "line {each.line}: {each.message}").join("\n"))
    )
  }

  if not reduced.edits.is_empty() { sections.push(edit_section(reduced.edits)) }
  for index, outcome in reduced.outcomes {
    suspects = found.suspects[index]
    sections.push(loop_section(index + 1, outcome, suspects, reduced.network.courses, limits))
  }

  if not found.repeats.is_empty() { sections.push(repeat_section(reduced, found)) }
  if not found.checks.is_empty() { sections.push(check_section(reduced, found)) }
  if not found.unused.is_empty() { sections.push(unused_section(found)) }
  sections.push(point_section(reduced, found))
  sections.join("\n")
}

// Everything that's outside its limit, in the order of the raw file.
pub fn warnings(reduced: Reduction, found: Review) -> List<Problem> {
  // Each unadjusted loop is named, with the line that it closed on.
  claim every index, outcome in reduced.outcomes {
    if not outcome.is_adjusted {
      any problem in result {
        reduced.network.courses.get(outcome.circuit.closing_leg)?.shot.line == problem.line
          and problem.message
            == "loop {index + 1} is outside the allowed error, and was left unadjusted"
      }
    }
  }

  claim result.is_empty() == is_all_allowed(reduced, found)

  courses = reduced.network.courses
  var all = List<Problem>()
  for index, outcome in reduced.outcomes {
    if outcome.is_adjusted { continue }
    line = courses[outcome.circuit.closing_leg].shot.line
    message = "loop {index + 1} is outside the allowed error, and was left unadjusted"
    all.push(Problem { line, message })
  }

  for repeat in found.repeats.filter(each => not each.is_allowed) {
    shot = courses[repeat.course].shot
    all.push(Problem { line: shot.line, message: "the sightings of {shot.target} disagree" })
  }

  for check in found.checks.filter(each => not each.is_allowed) {
    shot = courses[check.course].shot
    all.push(Problem { line: shot.line, message: "the check shot misses {shot.target}" })
  }

  all.sorted_by(each => each.line)
}

pub spec fn is_all_allowed(reduced: Reduction, found: Review) -> Bool {
  (every outcome in reduced.outcomes { outcome.is_adjusted })
    and (every repeat in found.repeats { repeat.is_allowed })
    and (every check in found.checks { check.is_allowed })
}

fn heading(raw_name: Str, reduced: Reduction) -> Text {
  adjusted = reduced.outcomes.count(outcome => outcome.is_adjusted)
  loops = if reduced.outcomes.is_empty() {
    "none, so nothing was adjusted"
  } else {
    "{adjusted} adjusted, {reduced.outcomes.size - adjusted} left unadjusted"
  }

  section(
    "FIELD BOOK REDUCTION",
    [],
    [
      ["Raw file", raw_name],
      ["Unit", reduced.unit?.title else "not stated"],
      ["Points", "{reduced.network.points.size}"],
      ["Loops", loops],
    ],
  )
}

fn edit_section(made: [Made]) -> Text {
  titles: List<Text> = ["Line", "Was", "Now", "Reason"]
  section("EDITS", [:right], [titles] + made.map(each => edit_cells(each)))
}

fn edit_cells(made: Made) -> List<Text> {
  correction = made.correction
  ["{correction.line}", made.was else "-", change_text(correction.change), correction.reason]
}

fn change_text(change: Change) -> Text {
  match change {
    :skip => "skip"
    :kind(written) | :set(_, written) => written
    :remove(_) => "-"
  }
}

fn loop_section(
  number: Int,
  outcome: Outcome,
  suspects: List<Suspect>?,
  courses: [Course],
  limits: Limits,
) -> Text {
  legs = outcome.circuit.legs.size
  held = legs - outcome.free_legs.size
  held_note = if held == 0 { "" } else { ", with {held} more held fixed" }
  var rows: List<List<Text>> = [
    ["Route", outcome.circuit.route(courses).join(" - ")],
    ["Closed on", "line {courses[outcome.circuit.closing_leg].shot.line}"],
    [
      "Length",
      "{length_text(outcome.length)} in {outcome.free_legs.size.with_noun("leg")}{held_note}",
    ],
  ]

  if outcome.balance is some(balance) {
    rows.push(["Angle error", angle_error(balance, limits)])
    if balance.is_allowed and not balance.bearings.is_empty() {
      rows.push(["Before balancing", position_error(outcome.measured_error, outcome.length)])
    }
  } else {
    rows.push(["Angle error", "not checked, for lack of a closing angle"])
  }

  is_close = closure.allows_position(limits, outcome.error, outcome.length)
  rows.push([
    "Closing error",
    position_error(outcome.error, outcome.length)
      + allowance("1:{limits.ratio.with_commas()}", is_close),
  ])
  rows.push(["Height error", height_error(outcome, limits)])
  if suspects is some(named) {
    if named.is_empty() { rows.push(["Suspect", "no single angle or distance"]) }
    for suspect in named {
      rows.push(["Suspect", suspect_text(suspect, courses[suspect.course])])
    }
  }

  section(
    "LOOP {number}: {if outcome.is_adjusted { "ADJUSTED" } else { "NOT ADJUSTED" }}",
    [],
    rows,
  )
}

fn suspect_text(suspect: Suspect, course: Course) -> Text {
  ends = "{course.station} to {course.shot.target}"
  blunder = match suspect.blunder {
    :angle(excess) => {
      way = if excess < 0 { "small" } else { "large" }
      "angle at {ends}, too {way} by {angles.dms_text(excess.abs())}"
    }
    :distance(excess) => {
      way = if excess < 0 { "short" } else { "long" }
      "distance {ends}, too {way} by {length_text(excess.abs())}"
    }
  }

  "line {course.shot.line}, {blunder}, leaving {length_text(suspect.left)}"
}

fn angle_error(balance: Balance, limits: Limits) -> Text {
  allowed = F64(limits.angle) * F64(balance.angle_count).sqrt()
  "{signed_seconds(balance.error)} in {balance.angle_count.with_noun("angle")}"
    + allowance("{allowed.to_fixed(1)}\"", balance.is_allowed)
}

fn position_error(error: Vector, length: Length) -> Text {
  size = error.horizontal_length()
  "{length_text(size)} (N {signed(error.north)}, E {signed(error.east)}), {precision(size, length)}"
}

fn height_error(outcome: Outcome, limits: Limits) -> Text {
  up = outcome.error.up else return "not checked, for lack of heights"
  is_level = closure.allows_height(limits, outcome.error, outcome.length)
  "{signed(up)}, {precision(up.abs(), outcome.length)}"
    + allowance("1:{limits.height_ratio.with_commas()}", is_level)
}

fn precision(error: Length, length: Length) -> Text {
  if error == 0 { "exact" } else { "1:{(length.units / error.units).with_commas()}" }
}

fn allowance(limit: Str, is_within: Bool) -> Text {
  if is_within { ", within {limit}" } else { ", OUTSIDE {limit}" }
}

fn repeat_section(reduced: Reduction, found: Review) -> Text {
  var rows: List<List<Text>> = [
    ["Line", "From", "To", "Times", "Angle", "Spread", "Distance", "Spread", "Rise", "Spread"],
  ]
  for repeat in found.repeats {
    course = reduced.network.courses[repeat.course]
    shot = course.shot
    var row = shot_cells(course)
    row += ["{shot.sighting_count}", angles.dms_text(shot.angle), seconds_text(shot.spread.angle)]
    row += mean_cells(shot.distance, shot.spread.distance) + mean_cells(shot.rise, shot.spread.rise)
    if not repeat.is_allowed { row.push("OUTSIDE") }
    rows.push(row)
  }

  section("REPEATED SIGHTINGS", [:right, :left, :left] + List.filled(7, unicode.Align.right), rows)
}

fn mean_cells(mean: Length?, spread: Length) -> List<Text> {
  if mean is some(length) { [length_text(length), length_text(spread)] } else { ["-", "-"] }
}

fn check_section(reduced: Reduction, found: Review) -> Text {
  var rows: List<List<Text>> = [["Line", "From", "To", "Observed less computed"]]
  for check in found.checks {
    row = shot_cells(reduced.network.courses[check.course]) + [difference_text(check)]
    rows.push(if check.is_allowed { row } else { row + ["OUTSIDE"] })
  }

  section("CHECK SHOTS", [:right], rows)
}

fn difference_text(check: Check) -> Text {
  match check.difference {
    :position(miss) => offset_text(miss)
    :direction(turn) => signed_seconds(turn)
    :nothing_to_compare => "an angle with no distance, which locates nothing"
  }
}

fn offset_text(offset: Vector) -> Text {
  height = offset.up.map(up => ", EL {signed(up)}") else ""
  "N {signed(offset.north)}, E {signed(offset.east)}{height}"
}

fn unused_section(found: Review) -> Text {
  var rows: List<List<Text>> = [["Line", "Reading"]]
  for listed in found.unused { rows.push(["{listed.line}", reason_text(listed.reason)]) }
  section("NOT USED", [:right], rows)
}

fn reason_text(reason: Reason) -> Text {
  match reason {
    :idle(:no_distance) => "ZE, since the line has no distance"
    :idle(:no_heights) => "ZE, since HI and HR aren't both set"
    :no_elevation => "ZE, since there's no elevation to carry or to check"
    :idle(:no_foresight) => "AR, since nothing but the backsight was sighted after its BK line"
    :other_position(off_by) => "position, which is off by {offset_text(off_by)}"
    :other_azimuth(final) => "BS, since the backsight's azimuth is {angles.dms_text(final)}"
    :other_circle(zero) => "BC, since the backsight was read at {angles.dms_text(zero)}"
  }
}

fn shot_cells(course: Course) -> List<Text> {
  ["{course.shot.line}", course.station, course.shot.target]
}

fn point_section(reduced: Reduction, found: Review) -> Text {
  var rows: List<List<Text>> = [["Point", "Located by", "Moved N", "Moved E", "Moved EL"]]
  for name, point in reduced.network.points {
    :end_of(index) = point.source else {
      rows.push([name, "control"])
      continue
    }

    course = reduced.network.courses[index]
    moved = reduced.correction(point)
    var row: List<Text> = [
      name,
      "{course.shot.purpose.title} from {course.station}",
      signed(moved.north),
      signed(moved.east),
    ]
    row.push(moved.up.map(up => signed(up)) else "-")
    if found.in_doubt[index] { row.push("rests on an unadjusted loop") }
    rows.push(row)
  }

  section("CORRECTIONS", [:left, :left, :right, :right, :right], rows)
}

fn section(title: Str, alignments: [unicode.Align], rows: [List<Text>]) -> Text {
  "{title}\n" + indented(unicode.format_table(rows, alignments))
}

fn indented(lines: Str) -> Text { lines.lines().map(line => "  {line}\n").join("") }

fn signed(length: Length) -> Text { with_sign(length_text(length)) }

fn signed_seconds(turn: Seconds) -> Text { with_sign(seconds_text(turn)) }

fn with_sign(number: Str) -> Text {
  if number.starts_with("-") { number } else { "+{number}" }
}

type Tenths = Decimal(1)

fn seconds_text(turn: Seconds) -> Text {
  "{Tenths.from_decimal(turn, :half_up) else panic("fewer places always fit")}\""
}
