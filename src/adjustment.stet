// Adjusts the loops one after another. Each loop settles all of its legs, whether or not its error
// is allowed, and a later loop spreads its own error over just the legs that are left.
import ./angles
import ./balancing { Balance }
import ./closure { Limits, Shift }
import ./geometry { Length, Vector }
import ./layout { Layout }
import ./loops { Loop, Step }
import ./network { Course, Direction }
import ./rays { Fix, Ray }

pub data Adjusted { fixes: List<Fix>, outcomes: List<Outcome> }

// What was found and done about one loop.
pub data Outcome {
  circuit: Loop,
  free_legs: List<Step>,   // the legs that can take a share of the error
  length: Length,          // of those legs
  measured_error: Vector,  // from where the loop should end to where it does
  balance: Balance?,
  error: Vector,  // what is left once the angles are balanced
  is_adjusted: Bool,
}

pub fn adjust(courses: [Course], limits: Limits) -> Adjusted {
  proved require network.is_ordered(courses)

  claim if succeeds { result.fixes.size == courses.size }

  // Every closing leg gets a verdict, which follows from that loop's own errors.
  claim if succeeds {
    every i, course in courses {
      if course.role is :closes(target) {
        any outcome in result.outcomes { outcome.circuit.closes(i, target) }
      }
    }
  }

  claim if succeeds {
    every outcome in result.outcomes { is_judged(outcome, courses, limits) }
  }

  // No side shot is given a share of any loop's error.
  claim if succeeds {
    every i, fix in result.fixes {
      if courses[i].shot.purpose == :side { fix.shift is none }
    }
  }

  // Nor is any leg of a loop that isn't allowed, unless an earlier loop had already settled it.
  claim if succeeds {
    every outcome in result.outcomes {
      if not outcome.is_adjusted { are_unshifted(outcome.free_legs, result.fixes) }
    }
  }

  claim if succeeds {
    every i, course in courses {
      if course.shot.purpose == :side {
        turns_with_backsight(result.fixes, course, result.fixes[i])
          or any outcome in result.outcomes { outcome.circuit.strands(i, course.backsight) }
      }
    }
  }

  claim if succeeds and not result.outcomes.any(outcome => outcome.is_adjusted) {
    rays.moves_nothing(List.filled(courses.size, Fix {}), result.fixes, courses)
  }

  var laid = Layout(courses), outcomes = List<Outcome>()
  for circuit in take loops.find(courses) {
    invariant laid.courses == courses

    outcomes.push(close(edit laid, limits, circuit))
  }

  Adjusted { fixes: laid.fixes, outcomes }
}

// Whether the loop is adjusted just when its errors in position, height and angle are all allowed.
pub spec fn is_judged(outcome: Outcome, courses: [Course], limits: Limits) -> Bool {
  length = outcome.free_legs.sum(leg => (courses.get(leg.course)?.shot.distance else 0).units)
  is_aligned = outcome.balance is not some(balance)
    or closure.is_aligned(balance.error, balance.angle_count, limits.angle)
  is_allowed = is_aligned
    and closure.is_close(outcome.error, length, limits.ratio)
    and closure.is_level(outcome.error, length, limits.height_ratio)
  outcome.length.units == length and outcome.is_adjusted == is_allowed
}

// Whether the course is free to follow its backsight, or is held at its angle from one that's held.
pub spec fn turns_with_backsight(fixes: [Fix], course: Course, fix: Fix) -> Bool {
  held = fix.azimuth else return true
  held_heading(fixes, course.backsight) is some(backsight)
    and held.units == (backsight + course.shot.angle.units) % angles.full_turn.units
}

// Returns none if the line's azimuth may yet change.
spec fn held_heading(fixes: [Fix], direction: Direction) -> Int? {
  :along(course, is_reversed) = direction else return rays.heading([], direction)
  (try (try fixes.get(course)).azimuth).units + if is_reversed { angles.half_turn.units } else { 0 }
}

// Whether all that was settled before is as it was.
spec fn keeps_settled(before: [Fix], after: [Fix]) -> Bool {
  after.size == before.size and every i, fix in before {
    (fix.azimuth is none or after[i].azimuth == fix.azimuth)
      and (fix.shift is none or after[i].shift == fix.shift)
  }
}

spec fn are_unshifted(legs: [Step], fixes: [Fix]) -> Bool {
  every leg in legs {
    leg.course < fixes.size and fixes[leg.course].shift == Shift {}
  }
}

fn close(edit laid: Layout, limits: Limits, take circuit: Loop) -> Outcome {
  spec before = (old laid).fixes
  claim if succeeds {
    laid.courses == (old laid).courses and keeps_settled(before, laid.fixes)
  }

  claim if succeeds {
    every i, course in laid.courses {
      if course.shot.purpose == :side {
        laid.fixes[i].shift == before[i].shift
          and (laid.fixes[i].azimuth == before[i].azimuth
            or turns_with_backsight(laid.fixes, course, laid.fixes[i])
            or circuit.strands(i, course.backsight))
      }
    }
  }

  claim if succeeds {
    result.circuit == circuit and is_judged(result, laid.courses, limits)
  }

  // Refusing a loop moves nothing anywhere, so the trial of its balanced angles is wholly undone.
  claim if succeeds and not result.is_adjusted {
    are_unshifted(result.free_legs, laid.fixes)
      and rays.moves_nothing(before, laid.fixes, laid.courses)
  }

  // The closing leg is on no other loop, so there's always one that's free.
  courses = laid.courses
  free_legs = circuit.legs.filter(leg => is_free(courses[leg.course], laid.fixes[leg.course]))
  lengths = free_legs.map(leg => courses[leg.course].shot.distance else panic("a leg has a length"))

  laid.trace_through(circuit.closing_angle else circuit.closing_leg)
  spec found = laid.traced
  measured_error = closing_error(laid.traced, circuit)
  balance = balancing.balance(courses, limits, circuit, laid.fixes, laid.traced)
  bearings = balance?.bearings else []

  // The balanced angles are only a trial until the positions are known to close too.
  laid.pin(bearings, is_balanced: true)
  laid.trace_through(circuit.closing_leg)
  error = closing_error(laid.traced, circuit)
  are_angles_allowed = balance?.is_allowed else true
  shifts = if are_angles_allowed { closure.compass_rule(limits, error, lengths) } else { none }
  is_adjusted = shifts is not none
  if not is_adjusted {
    laid.pin(bearings, is_balanced: false)
    laid.trace_through(circuit.closing_leg)
    prove rays.only_hold(found, before, laid.fixes)
    proof rays.holding_moves_nothing(found, before, laid.fixes, courses)
    proof rays.agree(found, laid.traced, courses, laid.fixes)
  }

  laid.hold(circuit.legs)
  laid.spread(free_legs, shifts else List.filled(free_legs.size, Shift {}))
  prove if not is_adjusted { rays.only_hold(found, before, laid.fixes) }
  prove if not is_adjusted { rays.moves_nothing(before, laid.fixes, courses) } by {
    rays.holding_moves_nothing(found, before, laid.fixes, courses)
  }

  Outcome { circuit, free_legs, length: lengths.sum(), measured_error, balance, error, is_adjusted }
}

// A side shot only ever moves with its station, even if a loop runs through it.
fn is_free(course: Course, fix: Fix) -> Bool { course.shot.purpose != :side and fix.shift is none }

fn closing_error(traced: [Ray], circuit: Loop) -> Vector {
  rays.position(traced, :end_of(circuit.closing_leg)).minus(rays.position(traced, circuit.target))
}

pub fn is_closed(traced: [Ray], circuit: Loop) -> Bool {
  error = closing_error(traced, circuit)
  error.north == 0 and error.east == 0 and (error.up else 0) == 0
}
