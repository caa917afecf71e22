// Adjusts the loops one after another. Each loop settles all of its legs, whether or not its error
// is allowed, and a later loop spreads its own error over just the legs that are left.
import ./angles { Angle }
import ./balancing { Balance }
import ./closure { Limits, Shift }
import ./geometry { Length, Vector }
import ./loops { Loop, Step }
import ./network { Course }
import ./rays { Fix, Ray }

pub data Adjusted { fixes: List<Fix>, outcomes: List<Outcome> }

// What was found and done about one loop.
pub data Outcome {
  circuit: Loop,
  free_legs: List<Step>,   // the legs that can take a share of the error
  length: Length,          // of those legs
  measured_error: Vector,  // from where the loop should end to where it does
  balance: Balance?,
  error: Vector,  // what is left once the angles are balanced
  is_adjusted: Bool,
}

pub fn adjust(courses: [Course], limits: Limits) -> Adjusted {
  claim if succeeds { result.fixes.size == courses.size }

  // Every closing leg gets a verdict, which follows from that loop's own errors.
  claim if succeeds {
    every i, course in courses {
      if course.role is :closes(target) {
        any outcome in result.outcomes { outcome.circuit.closes(i, target) }
      }
    }
  }

  claim if succeeds {
    every outcome in result.outcomes { is_judged(outcome, courses, limits) }
  }

  // No side shot is given a share of any loop's error.
  claim if succeeds {
    every i, fix in result.fixes {
      if courses[i].shot.purpose == :side { fix.shift is none }
    }
  }

  // Nor is any leg of a loop that isn't allowed, unless an earlier loop had already settled it.
  claim if succeeds {
    every outcome in result.outcomes {
      if not outcome.is_adjusted { are_unshifted(outcome.free_legs, result.fixes) }
    }
  }

  var fixes = List.filled(courses.size, Fix {}), outcomes = List<Outcome>(), traced = List<Ray>()
  for circuit in take loops.find(courses) {
    outcomes.push(close(courses, limits, circuit, edit fixes, edit traced))
  }

  Adjusted { fixes, outcomes }
}

// Whether the loop is adjusted just when its errors in position, height and angle are all allowed.
pub spec fn is_judged(outcome: Outcome, courses: [Course], limits: Limits) -> Bool {
  length = outcome.free_legs.sum(leg => (courses.get(leg.course)?.shot.distance else 0).units)
  is_aligned = outcome.balance is not some(balance)
    or closure.is_aligned(balance.error, balance.angle_count, limits.angle)
  is_allowed = is_aligned
    and closure.is_close(outcome.error, length, limits.ratio)
    and closure.is_level(outcome.error, length, limits.height_ratio)
  outcome.length.units == length and outcome.is_adjusted == is_allowed
}

spec fn are_unshifted(legs: [Step], fixes: [Fix]) -> Bool {
  every leg in legs {
    leg.course < fixes.size and fixes[leg.course].shift == Shift {}
  }
}

// `traced` holds the rays of the first few courses under the current fixes, so that each loop
// needn't lay out the whole survey again.
fn close(
  courses: [Course],
  limits: Limits,
  take circuit: Loop,
  edit fixes: List<Fix>,
  edit traced: List<Ray>,
) -> Outcome {
  require fixes.size == courses.size

  claim fixes.size == courses.size
  claim every i, fix in fixes {
    if not is_free(courses[i], (old fixes)[i]) { fix.shift == (old fixes)[i].shift }
  }

  claim if succeeds {
    result.circuit == circuit and is_judged(result, courses, limits)
  }

  claim if succeeds and not result.is_adjusted { are_unshifted(result.free_legs, fixes) }

  // The closing leg is on no other loop, so there's always one that's free.
  free_legs = circuit.legs.filter(leg => is_free(courses[leg.course], fixes[leg.course]))
  lengths = free_legs.map(leg => courses[leg.course].shot.distance else panic("a leg has a length"))

  trace_through(edit traced, circuit.closing_angle else circuit.closing_leg, courses, fixes)
  measured_error = closing_error(traced, circuit)
  balance = balancing.balance(courses, limits, circuit, fixes, traced)
  bearings = balance?.bearings else []

  // The balanced angles are only a trial until the positions are known to close too.
  for bearing in bearings {
    pin(edit fixes, edit traced, bearing.course, bearing.balanced)
  }

  trace_through(edit traced, circuit.closing_leg, courses, fixes)
  error = closing_error(traced, circuit)
  are_angles_allowed = balance?.is_allowed else true
  shifts = if are_angles_allowed { closure.compass_rule(limits, error, lengths) } else { none }
  if shifts is none {
    for bearing in bearings {
      pin(edit fixes, edit traced, bearing.course, bearing.measured)
    }

    trace_through(edit traced, circuit.closing_leg, courses, fixes)
  }

  for leg in circuit.legs { fixes[leg.course].azimuth = traced[leg.course].azimuth }
  for index, leg in free_legs {
    shift = if shifts is some(shares) { shares[index] } else { Shift {} }
    fixes[leg.course].shift = if leg.is_forward { shift } else { shift.negated() }
    traced.truncate(leg.course)
  }

  Outcome {
    circuit,
    free_legs,
    length: lengths.sum(),
    measured_error,
    balance,
    error,
    is_adjusted: shifts is not none,
  }
}

fn pin(edit fixes: List<Fix>, edit traced: List<Ray>, course: Size, azimuth: Angle) {
  fixes[course].azimuth = azimuth
  traced.truncate(course)
}

// A side shot only ever moves with its station, even if a loop runs through it.
fn is_free(course: Course, fix: Fix) -> Bool { course.shot.purpose != :side and fix.shift is none }

fn trace_through(edit traced: List<Ray>, last: Size, courses: [Course], fixes: [Fix]) {
  for index in traced.size..=last {
    traced.push(rays.next_ray(traced, courses[index], fixes[index]))
  }
}

fn closing_error(traced: [Ray], circuit: Loop) -> Vector {
  rays.position(traced, :end_of(circuit.closing_leg)).minus(rays.position(traced, circuit.target))
}

pub fn is_closed(traced: [Ray], circuit: Loop) -> Bool {
  error = closing_error(traced, circuit)
  error.north == 0 and error.east == 0 and (error.up else 0) == 0
}
