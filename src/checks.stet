// Looks for the blunders that no loop would show, in repeated sightings and in check shots.
import ./angles { Angle, Seconds }
import ./geometry { Vector }
import ./rays
import ./reduction { Reduction }
import ./spreads { Tolerance }

// A shot with several sightings, which are compared with each other.
pub data Repeat { course: Size, is_allowed: Bool }

// A shot that's compared with its target's final position, or with another azimuth of its line.
// Most move nothing, but a leg is one too if its line had an azimuth before it was measured.
pub data Check { course: Size, difference: Difference, is_allowed: Bool }

// What was observed, less what was computed.
pub type Difference = position(Vector) | direction(Seconds) | nothing_to_compare

pub fn judge_repeats(reduced: Reduction, tolerance: Tolerance) -> List<Repeat> {
  claim are_repeats_listed(reduced, result)

  var repeats = List<Repeat>()
  for index, course in reduced.network.courses {
    if course.shot.sighting_count > 1 {
      repeats.push(Repeat { course: index, is_allowed: tolerance.allows_spread(course.shot) })
    }
  }

  repeats
}

pub spec fn are_repeats_listed(reduced: Reduction, repeats: [Repeat]) -> Bool {
  every i, course in reduced.network.courses {
    course.shot.sighting_count <= 1 or any repeat in repeats { repeat.course == i }
  }
}

pub fn judge_check_shots(reduced: Reduction, tolerance: Tolerance) -> List<Check> {
  claim are_all_listed(reduced, result) and are_sound(reduced, result, tolerance)

  closing_angles = Set.of(
    reduced.outcomes
      .filter(each => each.balance is not none)
      .filter_map(each => each.circuit.closing_angle)
  )
  var checks = List<Check>()
  for index, course in reduced.network.courses {
    difference = compare(reduced, index, closing_angles.has(index), tolerance) else continue
    is_allowed = match difference {
      :position(miss) => tolerance.allows_miss(miss, course.shot)
      :direction(turn) => tolerance.allows_turn(turn)
      :nothing_to_compare => true
    }

    checks.push(Check { course: index, difference, is_allowed })
  }

  checks
}

// Whether every shot locates a point, closes a loop or its angles, reads the backsight or is a
// check.
pub spec fn are_all_listed(reduced: Reduction, checks: [Check]) -> Bool {
  every i, course in reduced.network.courses {
    course.role is :locates | :closes(_)
      or (course.role is :points_at and course.shot.purpose == :backsight)
      or (any outcome in reduced.outcomes {
        outcome.balance is not none and outcome.circuit.closing_angle == i
      })
      or any check in checks { check.course == i }
  }
}

pub spec fn are_sound(reduced: Reduction, checks: [Check], tolerance: Tolerance) -> Bool {
  every check in checks {
    if check.is_allowed { fits_point_file(reduced, check.course, tolerance) }
  }
}

// For a shot with no distance, whether it's within the spread allowed of the azimuth between the
// point file's rows for its two ends, if they give one.
spec fn fits_point_file(reduced: Reduction, index: Int, tolerance: Tolerance) -> Bool {
  course = reduced.network.courses.get(index) else return false
  if course.role is not :points_at { return true }
  from = printed_place(reduced, course.station) else return true
  to = printed_place(reduced, course.shot.target) else return true
  computed = to.minus(from).azimuth() else return true
  reduced.rays.get(index) is some(ray) and tolerance.is_aimed(ray.azimuth, computed.units)
}

spec fn printed_place(reduced: Reduction, name: Text) -> Vector? {
  (try rays.place(reduced.rays, (try reduced.network.points.get(name)).source)).as_printed()
}

// Returns none for a course that isn't a check.
fn compare(
  reduced: Reduction,
  index: Size,
  is_closing_angle: Bool,
  tolerance: Tolerance,
) -> Difference? {
  course = reduced.network.courses[index]

  // A loop judges its own closing angle, and a backsight reading is where the angles start from.
  checks_angle = not is_closing_angle and course.shot.purpose != :backsight
  match course.role {
    :checks(target) => :position(
      rays.position(reduced.rays, :end_of(index)).minus(rays.position(reduced.rays, target))
    )
    :points_at if checks_angle => match pointing_miss(reduced, index, tolerance) {
      some(turn) => :direction(turn)
      none => :nothing_to_compare
    }
    :locates if checks_angle => :direction(try turn_from_earlier(reduced, index))

    // Its loop checks a closing leg, but not against an earlier pointing from the same station.
    :closes(_) if checks_angle and course.known_direction is some(:along(_, false)) =>
      :direction(try turn_from_earlier(reduced, index))
    :points_at | :locates | :closes(_) => none
  }
}

// The larger of a pointing's turns from the final coordinates and from an earlier azimuth.
fn pointing_miss(reduced: Reduction, index: Size, tolerance: Tolerance) -> Seconds? {
  (course, observed) = (reduced.network.courses[index], reduced.rays[index].azimuth)
  earlier = turn_from_earlier(reduced, index)
  target = reduced.network.points.get(course.shot.target) else return earlier
  (from, to) = (reduced.position(reduced.network.points[course.station]), reduced.position(target))
  as_printed = turn_from_line(from.as_printed(), to.as_printed(), observed) else return earlier
  exact = turn_from_line(from, to, observed) else panic("ends that print apart are apart")
  larger = if earlier is some(turn) and turn.abs() > exact.abs() { turn } else { exact }

  // Rounding turns a short line by many seconds, and the point file is what gets staked out.
  if tolerance.allows_turn(larger) and not tolerance.allows_turn(as_printed) {
    as_printed
  } else {
    larger
  }
}

// Returns none if the line's ends are in one place.
fn turn_from_line(from: Vector, to: Vector, observed: Angle) -> Seconds? {
  angles.turn_between(try to.minus(from).azimuth(), observed)
}

// Returns none if the course's line had no azimuth before it was taken.
fn turn_from_earlier(reduced: Reduction, index: Size) -> Seconds? {
  known = try reduced.network.courses[index].known_direction
  angles.turn_between(try rays.azimuth_of(reduced.rays, known), reduced.rays[index].azimuth)
}
