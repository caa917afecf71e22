// Finds the closed loops. A traverse from one control point to another counts as one.
import ./network { Course, Direction, Source }

// A course on a loop. It's backward if it was measured against the loop's direction of travel.
pub data Step { course: Size, is_forward: Bool }

pub data Loop {
  legs: List<Step>,  // in order of travel
  closing_leg: Size,
  target: Source,        // where the closing leg should end
  closing_angle: Size?,  // the course that brings the direction back to a known line
}

pub spec fn Loop.closes(self, leg: Int, target: Source) -> Bool {
  @closing_leg == leg and @target == target
}

pub spec fn Loop.has_leg(self, course: Int) -> Bool {
  any leg in @legs { leg.course == course }
}

// Whether the loop holds this course still, but not its backsight, which may then move without it.
pub spec fn Loop.strands(self, course: Int, backsight: Direction) -> Bool {
  @has_leg(course) and match backsight {
    :given(_) => false
    :along(line, _) => not @has_leg(line)
    :between(from, to) => not (from is :control(_) and to is :control(_))
  }
}

// Returns the loops in the order to adjust them, which is the order in which they began. So a main
// traverse comes before the loops that hang from it, even if they closed first.
pub fn find(courses: [Course]) -> List<Loop> {
  claim every i, course in courses {
    if course.role is :closes(target) {
      any found in result { found.closes(i, target) }
    }
  }

  closing_angles = find_closing_angles(courses)
  var found = List<Loop>()
  for closing_leg, course in courses {
    :closes(target) = course.role else continue
    legs = circuit(closing_leg, target.course(), leg => courses[leg].start.course())
    found.push(Loop { legs, closing_leg, target, closing_angle: closing_angles.get(closing_leg) })
  }

  found.sort_by_int(each => each.legs.map(leg => leg.course).min() else panic("a loop has a leg"))
  found
}

// Maps a leg to the first angle that ties it to a line whose azimuth was known before it.
fn find_closing_angles(courses: [Course]) -> Map<Size, Size> {
  var found = Map<Size, Size>()
  for index, course in courses {
    if course.shot.purpose != :traverse or course.is_to_backsight { continue }
    known = course.known_direction else continue

    // The leg may run along such a line itself, as when it returns from the first backsight.
    if is_known_before(known, index) { found[index] = index }

    // Or the crew sets up at its far end, and turns the angle from it or to it.
    for (leg_line, other_line) in [(course.backsight, known), (known, course.backsight)] {
      if leg_line is :along(leg, true) and is_known_before(other_line, leg) and not found.has(leg) {
        found[leg] = index
      }
    }
  }

  found
}

// An azimuth from computed positions doesn't count, since it holds their errors of distance.
fn is_known_before(direction: Direction, course: Size) -> Bool {
  match direction {
    :given(_) => true
    :along(earlier, _) => earlier < course
    :between(from, to) => from is :control(_) and to is :control(_)
  }
}

// Follows two chains of courses back until they meet or run out. Returns the steps down the first
// chain to `last`, and then up the second from `other`. A parent comes before its child.
pub fn circuit(last: Size, other: Size?, parent: fn(Size) -> Size?) -> List<Step> {
  claim every step in result { is_reached(step.course, result, last, other, parent) }

  var down = List<Step>(), up = List<Step>()
  var first: Size? = last, second = other
  while first != second {
    invariant every step in down + up { is_reached(step.course, down + up, last, other, parent) }
    invariant first is not some(course) or is_reached(course, down + up, last, other, parent)
    invariant second is not some(course) or is_reached(course, down + up, last, other, parent)

    if first is some(course) and (second is not some(rival) or rival < course) {
      down.push(Step { course, is_forward: true })
      first = parent(course)
    } else if second is some(course) {
      up.push(Step { course, is_forward: false })
      second = parent(course)
    }
  }

  down.reversed() + up
}

spec fn is_reached(
  course: Size,
  steps: [Step],
  last: Size,
  other: Size?,
  parent: fn(Size) -> Size?,
) -> Bool {
  course == last or course == other or any child in steps { parent(child.course) == course }
}

// The names of the points on the way around.
pub fn Loop.route(self, courses: [Course]) -> List<Text> {
  var names: List<Text> = [courses[@legs[0].course].station]
  for leg in @legs {
    course = courses[leg.course]
    names.push(if leg.is_forward { course.shot.target } else { course.station })
  }

  names
}
