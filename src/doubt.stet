// Which courses depend on a loop that was left unadjusted.
import ./adjustment { Outcome, adjusted_legs }
import ./network { Course }
import ./reduction { Reduction }

// Doubt passes from a course to those that stand on it or are oriented by it, and from any course
// of an adjusted loop to all that the loop moved. Those may be earlier ones, so one pass won't do.
pub fn mark(reduced: Reduction) -> List<Bool> {
  courses = reduced.network.courses
  var pending = doubted_courses(reduced.outcomes)
  if pending.is_empty() { return List.filled(courses.size, false) }

  // The courses are numbered first, and then the loops.
  var dependents = List.filled(courses.size + reduced.outcomes.size, List<Size>())
  for index, course in courses {
    for earlier in course.depends_on() { dependents[earlier].push(index) }
  }

  for index, outcome in reduced.outcomes {
    if not outcome.is_adjusted { continue }
    turned = (outcome.balance?.bearings else []).map(bearing => bearing.course)
    var inputs = outcome.circuit.legs.map(leg => leg.course) + turned
    if known_line(outcome, courses) is some(course) { inputs.push(course) }
    for input in inputs { dependents[input].push(courses.size + index) }
    dependents[courses.size + index] = outcome.free_legs.map(leg => leg.course) + turned
  }

  var in_doubt = List.filled(dependents.size, false)
  while pending.pop() is some(next) {
    if not replace(edit in_doubt[next], true) { pending.extend(dependents[next]) }
  }

  in_doubt.truncate(courses.size)
  in_doubt
}

// The courses where an unadjusted loop's blunder may be. A leg that it holds fixed is cleared only
// if an adjusted loop runs through it too.
fn doubted_courses(outcomes: [Outcome]) -> List<Size> {
  cleared = adjusted_legs(outcomes)
  var found = List<Size>()
  for outcome in outcomes {
    if outcome.is_adjusted { continue }
    found += outcome.free_legs.map(leg => leg.course)
    found += outcome.circuit.legs.map(leg => leg.course).filter(leg => not cleared.has(leg))
    if outcome.balance is some(balance) and not balance.is_allowed {
      found += balance.bearings.map(bearing => bearing.course)
    }
  }

  found
}

// The course that the loop's angles were balanced against, if they were and it's a measured one.
fn known_line(outcome: Outcome, courses: [Course]) -> Size? {
  if outcome.balance is none { return none }
  (try courses[try outcome.circuit.closing_angle].known_direction).course()
}
