// Checks a loop's angles against its closing angle, and works out the azimuths that balance them.
import ./angles { Angle, Seconds }
import ./closure { Limits }
import ./loops { Circuit, Step }
import ./network { Course, Direction }
import ./rays { Fix, Ray }

pub data Balance { angle_count: Size, error: Seconds, is_allowed: Bool, bearings: List<Bearing> }

// A course's azimuth before and after. They are the same if the error isn't allowed. It's backward
// if its angle turns the known line, and so counts against the error.
pub data Bearing { course: Size, is_forward: Bool, measured: Angle, balanced: Angle }

pub fn Bearing.azimuth(self, is_balanced: Bool) -> Angle {
  if is_balanced { @balanced } else { @measured }
}

// Returns none if the loop has no closing angle. If an earlier loop holds that angle's course, the
// error can't be spread, so it's only judged, and there are no bearings.
pub fn balance(
  courses: [Course],
  limits: Limits,
  circuit: Circuit,
  fixes: [Fix],
  traced: [Ray],
) -> Balance? {
  claim if succeeds and result is some(found) {
    found.is_allowed == closure.is_aligned(found.error, found.angle_count, limits.angle)
      and circuit.closing_angle is some(closing)
      and found.bearings.size
        == if fixes.get(closing)?.azimuth is none { found.angle_count } else { 0 }
  }

  claim if succeeds { is_checked(result, circuit, courses, traced) }

  // It turns no side shot, and no course that an earlier loop has settled.
  claim if succeeds and result is some(found) {
    every bearing in found.bearings {
      is_loose(bearing.course, courses, fixes)
        and traced.get(bearing.course)?.azimuth == bearing.measured
    }
  }

  last = try circuit.closing_angle
  known = courses[last].known_direction else panic("a closing angle ends on a known line")
  expected = try rays.azimuth_of(traced, known)
  error = angles.turn_between(expected, traced[last].azimuth)

  if fixes[last].azimuth is not none {
    angle_count = angles_between(known, last, courses, line => line.course()).size
    is_allowed = closure.balance_angles(limits, error, angle_count) is not none
    return Balance { angle_count, error, is_allowed, bearings: [] }
  }

  free = angles_between(known, last, courses, line => unsettled_course(line, fixes))
  shares = closure.balance_angles(limits, error, free.size)
  Balance {
    angle_count: free.size,
    error,
    is_allowed: shares is not none,
    bearings: turn(free, shares else List.filled(free.size, 0), traced),
  }
}

// Whether the error is the turn from the known line to the same line as it was measured. A closing
// angle only goes unchecked if the line's two ends are in one place.
pub spec fn is_checked(
  found: Balance?,
  circuit: Circuit,
  courses: [Course],
  traced: [Ray],
) -> Bool {
  last = circuit.closing_angle else return found is none
  known = courses.get(last)?.known_direction else return false
  expected = rays.heading(traced, known) else return found is none
  found is some(balance)
    and traced.get(last) is some(ray)
    and -angles.half_turn <= balance.error < angles.half_turn
    and (expected + balance.error.units - ray.azimuth.units) % angles.full_turn.units == 0
}

pub spec fn is_loose(course: Int, courses: [Course], fixes: [Fix]) -> Bool {
  courses.get(course) is some(found)
    and found.shot.purpose != :side
    and fixes.get(course) is some(fix)
    and fix.azimuth is none
}

// The angles that lead from a known line to the course `last`. They are followed back for as long
// as `source` finds the course that a line's azimuth came from.
fn angles_between(
  known: Direction,
  last: Size,
  courses: [Course],
  source: fn(Direction) -> Size?,
) -> List<Step> {
  path = loops.steps_between(last, source(known), course => source(courses[course].backsight))

  // Turning a course that leads to a computed backsight would swing that backsight too.
  first = path.map(step => first_course_after(courses[step.course].backsight)).max()
    else panic("the path has its last course")

  // A side shot takes no share, and is left to follow its backsight.
  path.filter(step => step.course >= first and courses[step.course].shot.purpose != :side)
}

// For an azimuth from positions, the first course that comes after both of them were located.
fn first_course_after(direction: Direction) -> Int {
  :between(from, to) = direction else return 0
  max(from.course() else -1, to.course() else -1) + 1
}

// The chain of angles stops at a settled azimuth, as it does at a given one.
fn unsettled_course(direction: Direction, fixes: [Fix]) -> Size? {
  course = try direction.course()
  if fixes[course].azimuth is none { course } else { none }
}

// Correcting an angle turns every course that was measured onward from it. On the backward part of
// the path those are the steps before it, and they turn the other way.
fn turn(path: [Step], turns: [Seconds], traced: [Ray]) -> List<Bearing> {
  total = turns.sum()
  var bearings = List<Bearing>(), before: Seconds = 0
  for index, step in path {
    own = turns[index]
    change = if step.is_forward { before + own } else { before - total }
    measured = traced[step.course].azimuth
    bearings.push(Bearing {
      course: step.course,
      is_forward: step.is_forward,
      measured,
      balanced: angles.wrap(measured + change),
    })

    before += own
  }

  bearings
}
