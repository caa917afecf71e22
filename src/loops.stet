// Finds the closed loops. A traverse from one control point to another counts as one.
import ./network { Course, Source }

// A course on a loop. It's backward if it was measured against the loop's direction of travel.
pub data Step { course: Size, is_forward: Bool }

pub data Loop {
  legs: List<Step>,  // in order of travel
  closing_leg: Size,
  target: Source,  // where the closing leg should end
}

// Returns the loops in the order to adjust them, which is the order in which they began. So a main
// traverse comes before the loops that hang from it, even if they closed first.
pub fn find(courses: [Course]) -> List<Loop> {
  var found = List<Loop>()
  for closing_leg, course in courses {
    :closes(target) = course.role else continue
    legs = circuit(closing_leg, target.course(), leg => courses[leg].start.course())
    found.push(Loop { legs, closing_leg, target })
  }

  found.sort_by_int(each => each.legs.map(leg => leg.course).min() else panic("a loop has a leg"))
  found
}

// Follows two chains of courses back until they meet or run out. Returns the steps down the first
// chain to `last`, and then up the second from `other`. A parent comes before its child.
pub fn circuit(last: Size, other: Size?, parent: fn(Size) -> Size?) -> List<Step> {
  var down = List<Step>(), up = List<Step>()
  var first: Size? = last, second = other
  while first != second {
    if first is some(course) and (second is not some(rival) or rival < course) {
      down.push(Step { course, is_forward: true })
      first = parent(course)
    } else if second is some(course) {
      up.push(Step { course, is_forward: false })
      second = parent(course)
    }
  }

  down.reversed() + up
}

// The names of the points on the way around.
pub fn Loop.route(self, courses: [Course]) -> List<Text> {
  var names: List<Text> = [courses[@legs[0].course].station]
  for leg in @legs {
    course = courses[leg.course]
    names.push(if leg.is_forward { course.shot.target } else { course.station })
  }

  names
}
