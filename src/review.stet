// Looks for blunders that no loop would show, and for the points that a bad loop puts in doubt.
import ./adjustment { Outcome }
import ./angles { Angle, Seconds }
import ./blunders { Suspect }
import ./book { Figure, Reason, Stated, Unused }
import ./geometry { Length, Vector }
import ./network { Course, Direction, Network, Source }
import ./rays { Ray }
import ./reduction { Reduction }
import ./shots { Shot }

pub type AngleTolerance = Seconds where 0 <= it <= 3600
pub type DistanceTolerance = Length where 0 <= it <= 1000

// How far two sightings of the same thing may differ.
pub data Tolerance { angle: AngleTolerance = 60, distance: DistanceTolerance = 0.03 }

pub data Review {
  repeats: List<Repeat>,
  checks: List<Check>,
  unused: List<Unused>,            // in the order of the raw file
  in_doubt: List<Bool>,            // for each course, whether it depends on an unadjusted loop
  suspects: List<List<Suspect>?>,  // for each loop, in the order of the raw file
}

pub data Repeat { course: Size, is_allowed: Bool }

// A shot that moves nothing, compared with the final coordinates.
pub data Check { course: Size, difference: Difference, is_allowed: Bool }

pub type Difference = position(Vector) | direction(Seconds) | nothing_to_compare

pub fn review(reduced: Reduction, tolerance: Tolerance) -> Review {
  // Every shot does something, or else is listed as a check.
  claim every i, course in reduced.network.courses {
    course.role is :locates | :closes(_)
      or (course.role is :points_at and course.shot.purpose == :backsight)
      or (any outcome in reduced.outcomes {
        outcome.balance is not none and outcome.circuit.closing_angle == i
      })
      or any check in result.checks { check.course == i }
  }

  // No check shot that has no distance is allowed if the point file contradicts it.
  claim every check in result.checks {
    if check.is_allowed { fits_point_file(reduced, check.course, tolerance) }
  }

  claim every i, course in reduced.network.courses {
    course.shot.sighting_count <= 1 or any repeat in result.repeats { repeat.course == i }
  }

  // Every figure that the survey contradicts is listed.
  claim are_listed(reduced.figures, result.unused, reduced, tolerance)

  // A loop's suspects are all kept, but for the distances that some adjusted loop has.
  claim are_sifted(reduced.outcomes, result.suspects)

  closing_angles = Set.of(
    reduced.outcomes
      .filter(each => each.balance is not none)
      .filter_map(each => each.circuit.closing_angle)
  )
  var repeats = List<Repeat>(), checks = List<Check>()
  for index, course in reduced.network.courses {
    if course.shot.sighting_count > 1 {
      repeats.push(Repeat { course: index, is_allowed: tolerance.allows_spread(course.shot) })
    }

    difference = compare(reduced, index, closing_angles.has(index), tolerance) else continue
    checks.push(Check {
      course: index,
      difference,
      is_allowed: tolerance.allows(difference, course.shot),
    })
  }

  Review {
    repeats,
    checks,
    unused: find_unused(reduced, tolerance),
    in_doubt: find_doubts(reduced),
    suspects: find_suspects(reduced),
  }
}

// For a shot with no distance, whether it's within the spread allowed of the azimuth between the
// point file's rows for its two ends, if they give one.
spec fn fits_point_file(reduced: Reduction, index: Int, tolerance: Tolerance) -> Bool {
  course = reduced.network.courses.get(index) else return false
  if course.role is not :points_at { return true }
  from = printed_place(reduced, course.station) else return true
  to = printed_place(reduced, course.shot.target) else return true
  computed = to.minus(from).azimuth() else return true
  reduced.rays.get(index) is some(ray) and is_aimed(ray.azimuth, computed.units, tolerance)
}

spec fn printed_place(reduced: Reduction, name: Text) -> Vector? {
  (try rays.place(reduced.rays, (try reduced.network.points.get(name)).source)).as_printed()
}

// Whether two directions are within the spread allowed, the short way.
spec fn is_aimed(direction: Angle, other_units: Int, tolerance: Tolerance) -> Bool {
  turn = (direction.units - other_units).floor_mod(angles.full_turn.units)
  min(turn, angles.full_turn.units - turn) <= tolerance.angle.units
}

spec fn are_sifted(outcomes: [Outcome], kept: [List<Suspect>?]) -> Bool {
  kept.size == outcomes.size and every i, outcome in outcomes {
    if outcome.suspects is some(tried) {
      kept[i] is some(named) and every suspect: Suspect {
        named.has(suspect)
          == (tried.has(suspect)
            and not (suspect.blunder is :distance(_) and is_cleared(suspect.course, outcomes)))
      }
    } else {
      kept[i] is none
    }
  }
}

spec fn is_cleared(leg: Int, outcomes: [Outcome]) -> Bool {
  any outcome in outcomes { outcome.is_adjusted and outcome.circuit.has_leg(leg) }
}

spec fn are_listed(
  figures: [Figure],
  rows: [Unused],
  reduced: Reduction,
  tolerance: Tolerance,
) -> Bool {
  every figure in figures {
    if is_contradicted(figure, reduced, tolerance) {
      any row in rows { row.line == figure.line }
    }
  }
}

// A backsight that ends up on top of its station has no azimuth to contradict anything.
spec fn is_contradicted(figure: Figure, reduced: Reduction, tolerance: Tolerance) -> Bool {
  has_final = figure.value is not :azimuth(setup, _)
    or (reduced.network.backsights.get(setup) is some(backsight)
      and rays.heading(reduced.rays, backsight) is not none)
  has_final
    and not fits(figure.value, reduced.network, reduced.unadjusted_rays, tolerance)
    and not fits(figure.value, reduced.network, reduced.rays, tolerance)
}

// Whether the figure is within the spread allowed of where these rays put its point or its line,
// or of where the backsight was read.
spec fn fits(value: Stated, survey: Network, laid: [Ray], tolerance: Tolerance) -> Bool {
  match value {
    :position(name, stated) => {
      point = survey.points.get(name) else return false
      found = rays.place(laid, point.source) else return false
      north = stated.north.units - found.north.units
      east = stated.east.units - found.east.units
      limit = tolerance.distance.units
      north * north + east * east <= limit * limit
        and if stated.up is some(a) and found.up is some(b) { -limit <= a.units - b.units <= limit }
    }
    :azimuth(setup, stated) => {
      backsight = survey.backsights.get(setup) else return false
      found = rays.heading(laid, backsight) else return false
      is_aimed(stated, found, tolerance)
    }
    :circle(stated, zero) => is_aimed(stated, zero.units, tolerance)
  }
}

// Returns none for a course that isn't a check.
fn compare(
  reduced: Reduction,
  index: Size,
  is_closing_angle: Bool,
  tolerance: Tolerance,
) -> Difference? {
  course = reduced.network.courses[index]
  if course.role is :checks(target) {
    return :position(
      rays.position(reduced.rays, :end_of(index)).minus(rays.position(reduced.rays, target))
    )
  }

  if is_closing_angle or course.shot.purpose == :backsight { return none }
  if course.role is :points_at {
    turn = pointing_miss(reduced, index, tolerance) else return :nothing_to_compare
    return :direction(turn)
  }

  // Its loop checks a closing leg, but not against an earlier pointing from the same station.
  if course.role is :closes(_) and course.known_direction is not some(:along(_, false)) {
    return none
  }

  :direction(try turn_from_earlier(reduced, index))
}

// The larger of a pointing's turns from the final coordinates and from an earlier azimuth.
fn pointing_miss(reduced: Reduction, index: Size, tolerance: Tolerance) -> Seconds? {
  (course, observed) = (reduced.network.courses[index], reduced.rays[index].azimuth)
  earlier = turn_from_earlier(reduced, index)
  target = reduced.network.points.get(course.shot.target) else return earlier
  (from, to) = (reduced.position(reduced.network.points[course.station]), reduced.position(target))
  as_printed = turn_from_line(from.as_printed(), to.as_printed(), observed) else return earlier
  exact = turn_from_line(from, to, observed) else panic("ends that print apart are apart")
  larger = if earlier is some(turn) and turn.abs() > exact.abs() { turn } else { exact }

  // Rounding turns a short line by many seconds, and the point file is what gets staked out.
  if tolerance.allows_turn(larger) and not tolerance.allows_turn(as_printed) {
    as_printed
  } else {
    larger
  }
}

// Returns none if the line's ends are in one place.
fn turn_from_line(from: Vector, to: Vector, observed: Angle) -> Seconds? {
  angles.turn_between(try to.minus(from).azimuth(), observed)
}

// Returns none if the course's line had no azimuth before it was taken.
fn turn_from_earlier(reduced: Reduction, index: Size) -> Seconds? {
  known = try reduced.network.courses[index].known_direction
  angles.turn_between(try rays.azimuth_of(reduced.rays, known), reduced.rays[index].azimuth)
}

fn Tolerance.allows_spread(self, shot: Shot) -> Bool {
  shot.spread.angle <= @angle
    and shot.spread.distance <= @distance
    and shot.spread.rise <= @at_target(shot)
}

fn Tolerance.allows(self, difference: Difference, shot: Shot) -> Bool {
  match difference {
    :position(miss) => max(miss.horizontal_length(), (miss.up else 0).abs()) <= @at_target(shot)
    :direction(turn) => @allows_turn(turn)
    :nothing_to_compare => true
  }
}

fn Tolerance.allows_turn(self, turn: Seconds) -> Bool { turn.abs() <= @angle }

// Squares are compared, so that an offset just past the limit isn't decided by rounding.
fn Tolerance.allows_offset(self, offset: Vector) -> Bool {
  (north, east, limit) = (i128(offset.north.units), i128(offset.east.units), i128(@distance.units))
  north * north + east * east <= limit * limit and (offset.up else 0).abs() <= @distance
}

// An error of angle moves the target by more, the farther away it is.
fn Tolerance.at_target(self, shot: Shot) -> Length {
  @distance + geometry.rounded(F64(shot.distance else 0) * geometry.radians(@angle))
}

fn find_unused(reduced: Reduction, tolerance: Tolerance) -> List<Unused> {
  claim are_listed(reduced.figures, result, reduced, tolerance)

  var unused = copy reduced.unused
  for index, course in reduced.network.courses {
    if uses_rise(reduced, index) { continue }
    for line in course.shot.rise_only_lines { unused.push(Unused { line, reason: :no_elevation }) }
  }

  for at, figure in reduced.figures {
    invariant are_listed(reduced.figures[..at], unused, reduced, tolerance)

    reason = contradiction(reduced, figure, tolerance) else continue
    unused.push(Unused { line: figure.line, reason })
  }

  unused.sorted_by(each => each.line)
}

// A collector may have filled a figure in from the unadjusted survey, and the crew from the final
// one, so it need only agree with either. A figure that was used agrees with both.
fn contradiction(reduced: Reduction, figure: Figure, tolerance: Tolerance) -> Reason? {
  claim (result is not none) == is_contradicted(figure, reduced, tolerance)

  match figure.value {
    :position(name, stated) => {
      source = reduced.network.points[name].source
      off_by = stated.minus(rays.position(reduced.rays, source))
      agrees = tolerance.allows_offset(off_by)
        or tolerance.allows_offset(stated.minus(rays.position(reduced.unadjusted_rays, source)))
      if agrees { none } else { :other_position(off_by) }
    }
    :azimuth(setup, stated) => {
      backsight = reduced.network.backsights[setup]
      final = try rays.azimuth_of(reduced.rays, backsight)
      agrees = tolerance.allows_turn(angles.turn_between(final, stated))
        or (rays.azimuth_of(reduced.unadjusted_rays, backsight) is some(unadjusted)
          and tolerance.allows_turn(angles.turn_between(unadjusted, stated)))
      if agrees { none } else { :other_azimuth(final) }
    }
    :circle(stated, zero) => {
      if tolerance.allows_turn(angles.turn_between(zero, stated)) {
        none
      } else {
        :other_circle(zero)
      }
    }
  }
}

// A rise needs an elevation to start from, and to check a point it needs one there too.
fn uses_rise(reduced: Reduction, index: Size) -> Bool {
  course = reduced.network.courses[index]

  // Repeated sightings are compared with each other, whatever else comes of them.
  if course.shot.sighting_count > 1 { return true }
  reduced.rays[index].start.up is not none and match course.role {
    :locates => true
    :closes(target) | :checks(target) => rays.position(reduced.rays, target).up is not none
    :points_at => false
  }
}

// Doubt passes from a course to those that stand on it or are oriented by it, and from any course
// of an adjusted loop to all that the loop moved. Those may be earlier ones, so one pass won't do.
fn find_doubts(reduced: Reduction) -> List<Bool> {
  courses = reduced.network.courses
  var pending = doubted_courses(reduced.outcomes)
  if pending.is_empty() { return List.filled(courses.size, false) }

  // The courses are numbered first, and then the loops.
  var dependents = List.filled(courses.size + reduced.outcomes.size, List<Size>())
  for index, course in courses {
    for earlier in course.depends_on() { dependents[earlier].push(index) }
  }

  for index, outcome in reduced.outcomes {
    if not outcome.is_adjusted { continue }
    turned = (outcome.balance?.bearings else []).map(bearing => bearing.course)
    var inputs = outcome.circuit.legs.map(leg => leg.course) + turned
    if known_line(outcome, courses) is some(course) { inputs.push(course) }
    for input in inputs { dependents[input].push(courses.size + index) }
    dependents[courses.size + index] = outcome.free_legs.map(leg => leg.course) + turned
  }

  var in_doubt = List.filled(dependents.size, false)
  while pending.pop() is some(next) {
    if not replace(edit in_doubt[next], true) { pending.extend(dependents[next]) }
  }

  in_doubt.truncate(courses.size)
  in_doubt
}

// The courses where an unadjusted loop's blunder may be. A leg that it holds fixed is cleared only
// if an adjusted loop runs through it too.
fn doubted_courses(outcomes: [Outcome]) -> List<Size> {
  cleared = adjusted_legs(outcomes)
  var found = List<Size>()
  for outcome in outcomes {
    if outcome.is_adjusted { continue }
    found += outcome.free_legs.map(leg => leg.course)
    found += outcome.circuit.legs.map(leg => leg.course).filter(leg => not cleared.has(leg))
    if outcome.balance is some(balance) and not balance.is_allowed {
      found += balance.bearings.map(bearing => bearing.course)
    }
  }

  found
}

fn adjusted_legs(outcomes: [Outcome]) -> Set<Size> {
  claim every leg: Size { result.has(leg) == is_cleared(leg, outcomes) }

  var legs = Set<Size>()
  for outcome in outcomes {
    if outcome.is_adjusted { legs.extend(outcome.circuit.legs.map(leg => leg.course)) }
  }

  legs
}

// An adjusted loop vouches for its legs' distances, even if it came after the loop that failed.
fn find_suspects(reduced: Reduction) -> List<List<Suspect>?> {
  claim are_sifted(reduced.outcomes, result)

  cleared = adjusted_legs(reduced.outcomes)
  reduced.outcomes.map(outcome => {
    (try outcome.suspects)
      .filter(each => each.blunder is :angle(_) or not cleared.has(each.course))
      .sorted_by(each => reduced.network.courses[each.course].shot.line)
  })
}

// The course that the loop's angles were balanced against, if they were and it's a measured one.
fn known_line(outcome: Outcome, courses: [Course]) -> Size? {
  if outcome.balance is none { return none }
  (try courses[try outcome.circuit.closing_angle].known_direction).course()
}
