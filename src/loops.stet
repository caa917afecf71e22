// Finds the closed loops. A traverse from one control point to another counts as one.
import ./network { Course, Direction, Source }

// A course on a loop. It's backward if it was measured against the loop's direction of travel.
pub data Step { course: Size, is_forward: Bool }

// A loop. The code calls it a circuit, since `loop` is a keyword.
pub data Circuit {
  legs: List<Step>,  // in order of travel
  closing_leg: Size,
  target: Source,        // where the closing leg should end
  closing_angle: Size?,  // the course that brings the direction back to a known line
}

pub spec fn Circuit.closes(self, leg: Int, target: Source) -> Bool {
  @closing_leg == leg and @target == target
}

pub spec fn Circuit.has_leg(self, course: Int) -> Bool {
  any leg in @legs { leg.course == course }
}

// Whether the loop holds this course still, but not its backsight, which may then move without it.
pub spec fn Circuit.strands(self, course: Int, backsight: Direction) -> Bool {
  @has_leg(course) and match backsight {
    :given(_) => false
    :along(line, _) => not @has_leg(line)
    :between(from, to) => not (from is :control(_) and to is :control(_))
  }
}

// Whether the legs really make one way around, from the closing leg's target to its end.
pub spec fn Circuit.is_whole(self, courses: [Course]) -> Bool {
  opaque
  courses.get(@closing_leg)?.role == :closes(@target)
    and are_distinct(@legs)
    and (every leg in @legs {
      leg.course < courses.size
        and is_reached(
          leg.course,
          @legs,
          @closing_leg,
          @target.course(),
          course => leg_before(courses, course),
        )
    })
    and every levels: Levels {
      @legs.sum(leg => levels.rise(leg, leg_before(courses, leg.course)))
        == levels.of(@closing_leg) - levels.of(@target.course())
    }
}

pub spec fn leg_before(courses: [Course], leg: Int) -> Size? {
  (try courses.get(leg)).start.course()
}

pub spec fn are_distinct(steps: [Step]) -> Bool {
  every j in 0..steps.size {
    every i in 0..j { steps[i].course != steps[j].course }
  }
}

// Any number at all for the end of each course, and zero where no course leads. Steps form a path
// if their rises add up to the difference between its ends, whatever these numbers are.
pub spec data Levels { at: List<Int> }

pub spec fn Levels.of(self, course: Size?) -> Int {
  if course is some(index) { @at.get(index) else 0 } else { 0 }
}

pub spec fn Levels.rise(self, step: Step, parent: Size?) -> Int {
  step.signed(@of(step.course) - @of(parent))
}

pub spec fn Step.signed(self, amount: Int) -> Int {
  if @is_forward { amount } else { -amount }
}

// Returns the loops in the order to adjust them, which is the order in which they began. So a main
// traverse comes before the loops that hang from it, even if they closed first.
pub fn find(courses: [Course]) -> List<Circuit> {
  proved require network.is_ordered(courses)

  claim every found in result { found.is_whole(courses) }
  claim every i, course in courses {
    if course.role is :closes(target) {
      any found in result { found.closes(i, target) }
    }
  }

  closing_angles = find_closing_angles(courses)
  var found = List<Circuit>()
  for closing_leg, course in courses {
    :closes(target) = course.role else continue
    found.push(circuit_from(courses, closing_leg, target, closing_angles.get(closing_leg)))
  }

  found.sort_by_int(each => each.legs.map(leg => leg.course).min() else panic("a loop has a leg"))
  found
}

fn circuit_from(
  courses: [Course],
  closing_leg: Size,
  target: Source,
  closing_angle: Size?,
) -> Circuit {
  proved require network.is_ordered(courses), courses.get(closing_leg)?.role == :closes(target)

  claim result.closes(closing_leg, target) and result.is_whole(courses)

  legs = steps_between(closing_leg, target.course(), leg => courses[leg].start.course())
  prove every leg in legs { leg.course < courses.size }

  Circuit { legs, closing_leg, target, closing_angle }
}

// Maps a leg to the first angle that ties it to a line whose azimuth was known before it.
fn find_closing_angles(courses: [Course]) -> Map<Size, Size> {
  var found = Map<Size, Size>()
  for index, course in courses {
    if course.shot.purpose != :traverse or course.is_to_backsight { continue }
    known = course.known_direction else continue

    // The leg may run along such a line itself, as when it returns from the first backsight. But
    // an earlier sighting from its own station says nothing about the angles at the others.
    if is_known_before(known, index) and known is not :along(_, false) { found[index] = index }

    // Or the crew sets up at its far end, and turns the angle from it or to it.
    for (leg_line, other_line) in [(course.backsight, known), (known, course.backsight)] {
      if leg_line is :along(leg, true) and is_known_before(other_line, leg) and not found.has(leg) {
        found[leg] = index
      }
    }
  }

  found
}

// An azimuth from computed positions doesn't count, since it holds their errors of distance.
fn is_known_before(direction: Direction, course: Size) -> Bool {
  match direction {
    :given(_) => true
    :along(earlier, _) => earlier < course
    :between(from, to) => from is :control(_) and to is :control(_)
  }
}

// Follows two chains of courses back until they meet or run out. Returns the steps down the first
// chain to `last`, and then up the second from `other`. A parent comes before its child.
pub fn steps_between(last: Size, other: Size?, parent: fn(Size) -> Size?) -> List<Step> {
  claim every step in result { is_reached(step.course, result, last, other, parent) }
  claim if descends(result, parent) { are_distinct(result) }
  claim every levels: Levels {
    result.sum(step => levels.rise(step, parent(step.course))) == levels.of(last) - levels.of(other)
  }

  var down = List<Step>(), up = List<Step>()
  var first: Size? = last, second = other
  while first != second {
    invariant every step in down + up { is_reached(step.course, down + up, last, other, parent) }
    invariant every levels: Levels {
      down.sum(step => levels.rise(step, parent(step.course))) == levels.of(last) - levels.of(first)
        and up.sum(step => levels.rise(step, parent(step.course)))
          == levels.of(second) - levels.of(other)
    }

    invariant if descends(down, parent) and descends(up, parent) {
      are_distinct(down)
        and are_distinct(up)
        and (every a in down {
          every b in up { a.course != b.course }
        })
        and (every step in down {
          (first else -1) < step.course and (second else -1) < step.course
        })
        and (every step in up {
          (first else -1) < step.course and (second else -1) < step.course
        })
    }

    invariant first is not some(course) or is_reached(course, down + up, last, other, parent)
    invariant second is not some(course) or is_reached(course, down + up, last, other, parent)

    if first is some(course) and (second is not some(rival) or rival < course) {
      down.push(Step { course, is_forward: true })
      first = parent(course)
    } else if second is some(course) {
      up.push(Step { course, is_forward: false })
      second = parent(course)
    }
  }

  down.reversed() + up
}

spec fn descends(steps: [Step], parent: fn(Size) -> Size?) -> Bool {
  every step in steps {
    parent(step.course) is not some(earlier) or earlier < step.course
  }
}

spec fn is_reached(
  course: Size,
  steps: [Step],
  last: Size,
  other: Size?,
  parent: fn(Size) -> Size?,
) -> Bool {
  course == last or course == other or any child in steps { parent(child.course) == course }
}

// The names of the points on the way around.
pub fn Circuit.route(self, courses: [Course]) -> List<Text> {
  var names: List<Text> = [courses[@legs[0].course].station]
  for leg in @legs {
    course = courses[leg.course]
    names.push(if leg.is_forward { course.shot.target } else { course.station })
  }

  names
}
