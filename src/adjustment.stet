// Adjusts the loops one after another. Each loop settles all of its legs, whether or not its error
// is allowed, and a later loop spreads its own error over just the legs that are left.
part proofs/adjustment

import ./angles
import ./balancing { Balance }
import ./blunders { Suspect }
import ./closure { Limits, Shift }
import ./geometry { Length, Vector }
import ./layout { Layout }
import ./loops { Circuit, Step }
import ./network { Course, Direction }
import ./proofs/misclosure { Axis }
import ./rays { Fix, Ray }

pub data Adjusted { fixes: List<Fix>, outcomes: List<Outcome> }

// What was found and done about one loop.
pub data Outcome {
  circuit: Circuit,
  free_legs: List<Step>,   // the legs that can take a share of the error
  length: Length,          // of those legs
  measured_error: Vector,  // from where the loop should end to where it does
  balance: Balance?,
  error: Vector,  // what is left once the angles are balanced
  is_adjusted: Bool,
  shares: List<Shift>,       // for each free leg, in the loop's direction of travel
  suspects: List<Suspect>?,  // as far as this loop alone shows
}

pub fn adjust(courses: [Course], limits: Limits) -> Adjusted {
  proved require network.is_ordered(courses)

  claim if succeeds { result.fixes.size == courses.size }

  // Every closing leg gets a verdict, which follows from that loop's own errors.
  claim if succeeds {
    every i, course in courses {
      if course.role is :closes(target) {
        any outcome in result.outcomes { outcome.circuit.closes(i, target) }
      }
    }
  }

  claim if succeeds {
    every outcome in result.outcomes {
      is_judged(outcome, courses, limits) and outcome.has_sound_suspects(limits)
    }
  }

  // No side shot is given a share of any loop's error.
  claim if succeeds {
    every i, fix in result.fixes {
      if courses[i].shot.purpose == :side { fix.shift is none }
    }
  }

  // A side shot turns only with its backsight.
  claim if succeeds {
    every i, course in courses {
      if course.shot.purpose == :side {
        turns_with_backsight(result.fixes, course, result.fixes[i])
          or any outcome in result.outcomes { outcome.circuit.strands(i, course.backsight) }
      }
    }
  }

  claim if succeeds and not result.outcomes.any(outcome => outcome.is_adjusted) {
    rays.moves_nothing(List.filled(courses.size, Fix {}), result.fixes, courses)
  }

  // No later loop changes what a loop misses by.
  claim if succeeds {
    every outcome in result.outcomes { is_settled(outcome, courses, result.fixes) }
  }

  // Each free leg takes its share of an allowed error, and none of one that isn't allowed.
  claim if succeeds {
    every outcome in result.outcomes {
      are_shares_fair(outcome, courses, limits) and has_shares(outcome, result.fixes)
    }
  }

  // A course that no loop runs through is left just as it was measured.
  claim if succeeds {
    every i, fix in result.fixes {
      fix == Fix {} or any outcome in result.outcomes { outcome.involves(i) }
    }
  }

  var laid = Layout(courses), outcomes = List<Outcome>()
  for circuit in take loops.find(courses) {
    invariant identical(laid.courses, courses)
    invariant every outcome in outcomes { is_settled(outcome, courses, laid.fixes) }

    spec before = laid.fixes
    outcome = close(edit laid, limits, circuit)
    prove every earlier in outcomes { is_settled(earlier, courses, laid.fixes) } by {
      stays_settled(earlier, courses, before, laid.fixes)
    }

    prove is_settled(outcome, courses, laid.fixes)
    outcomes.push(outcome)
  }

  Adjusted { fixes: laid.fixes, outcomes }
}

pub fn adjusted_legs(outcomes: [Outcome]) -> Set<Size> {
  claim every leg: Size { result.has(leg) == is_cleared(leg, outcomes) }

  var legs = Set<Size>()
  for outcome in outcomes {
    if outcome.is_adjusted { legs.extend(outcome.circuit.legs.map(leg => leg.course)) }
  }

  legs
}

pub spec fn is_cleared(leg: Int, outcomes: [Outcome]) -> Bool {
  any outcome in outcomes { outcome.is_adjusted and outcome.circuit.has_leg(leg) }
}

// Whether the loop is adjusted just when its errors in position, height and angle are all allowed.
pub spec fn is_judged(outcome: Outcome, courses: [Course], limits: Limits) -> Bool {
  length = outcome.free_legs.sum(leg => (courses.get(leg.course)?.shot.distance else 0).units)
  is_aligned = outcome.balance is not some(balance)
    or closure.is_aligned(balance.error, balance.angle_count, limits.angle)
  is_allowed = is_aligned
    and closure.is_close(outcome.error, length, limits.ratio)
    and closure.is_level(outcome.error, length, limits.height_ratio)
  outcome.length.units == length and outcome.is_adjusted == is_allowed
}

pub spec fn Outcome.has_sound_suspects(self, limits: Limits) -> Bool {
  blunders.are_sound(@suspects, limits, @circuit, @balance, @error, @length)
}

// Whether the first errors are those of the rays under these fixes, and the last is that of the
// rays once the angles are balanced.
spec fn has_own_errors(outcome: Outcome, courses: [Course], fixes: [Fix]) -> Bool {
  opaque
  (any found: List<Ray> {
    rays.follow(found, courses, fixes)
      and is_miss(outcome.measured_error, outcome.circuit, found)
      and balancing.is_checked(outcome.balance, outcome.circuit, courses, found)
  })
    and any trial: List<Fix> {
      layout.are_pinned(fixes, trial, outcome.balance?.bearings else [], true)
        and any tried: List<Ray> {
          rays.follow(tried, courses, trial) and is_miss(outcome.error, outcome.circuit, tried)
        }
    }
}

spec fn is_miss(error: Vector, circuit: Circuit, laid: [Ray]) -> Bool {
  every axis: Axis {
    misclosure.part(error, axis) == misclosure.miss(laid, circuit, axis)
  }
}

// Whether each free leg's share is its part of the error by length, or nothing if that isn't
// allowed.
pub spec fn are_shares_fair(outcome: Outcome, courses: [Course], limits: Limits) -> Bool {
  outcome.shares.size == outcome.free_legs.size and every at, share in outcome.shares {
    courses.get(outcome.free_legs[at].course)?.shot.distance is some(leg)
      and if outcome.is_adjusted {
        closure.is_fair(share, outcome.error, leg, outcome.length.units, limits)
      } else {
        share == Shift {}
      }
  }
}

spec fn has_shares(outcome: Outcome, fixes: [Fix]) -> Bool {
  outcome.shares.size == outcome.free_legs.size and every at, leg in outcome.free_legs {
    fixes.get(leg.course)?.shift == layout.as_measured(leg, outcome.shares[at])
  }
}

// Whether the course is one of the loop's legs, or one of the angles that it checks.
pub spec fn Outcome.involves(self, course: Int) -> Bool {
  @circuit.has_leg(course)
    or (@balance is some(found) and any bearing in found.bearings { bearing.course == course })
}

// What the loop has to miss by in the end: nothing if it's adjusted, or else all that was measured.
pub spec fn Outcome.remaining(self, axis: Axis) -> Int? {
  if not @is_adjusted { return misclosure.part(@measured_error, axis) }
  if misclosure.part(@error, axis) is none { none } else { 0 }
}

pub spec fn is_settled(outcome: Outcome, courses: [Course], fixes: [Fix]) -> Bool {
  opaque
  (every leg in outcome.circuit.legs {
    fixes.get(leg.course) is some(fix)
      and fix.azimuth is not none
      and courses.get(leg.course) is some(course)
      and not is_free(course, fix)
  })
    and every axis: Axis {
      misclosure.stays_at(outcome.remaining(axis), outcome.circuit, axis, courses, fixes)
    }
}

// Whether the course is free to follow its backsight, or is held at its angle from one that's held.
pub spec fn turns_with_backsight(fixes: [Fix], course: Course, fix: Fix) -> Bool {
  held = fix.azimuth else return true
  held_heading(fixes, course.backsight) is some(backsight)
    and held.units == (backsight + course.shot.angle.units) % angles.full_turn.units
}

// Returns none if the line's azimuth may yet change.
spec fn held_heading(fixes: [Fix], direction: Direction) -> Int? {
  :along(course, is_reversed) = direction else return rays.heading([], direction)
  (try (try fixes.get(course)).azimuth).units + if is_reversed { angles.half_turn.units } else { 0 }
}

fn close(edit laid: Layout, limits: Limits, take circuit: Circuit) -> Outcome {
  proved require circuit.is_whole(laid.courses)

  spec before = (old laid).fixes
  claim if succeeds { is_settled(result, laid.courses, laid.fixes) }
  claim if succeeds {
    are_shares_fair(result, laid.courses, limits) and has_shares(result, laid.fixes)
  }

  claim if succeeds {
    every i, fix in laid.fixes { fix == before[i] or result.involves(i) }
  }

  claim if succeeds {
    identical(laid.courses, (old laid).courses) and keeps_settled(before, laid.fixes)
  }

  claim if succeeds {
    every i, course in laid.courses {
      if course.shot.purpose == :side {
        laid.fixes[i].shift == before[i].shift
          and (laid.fixes[i].azimuth == before[i].azimuth
            or turns_with_backsight(laid.fixes, course, laid.fixes[i])
            or circuit.strands(i, course.backsight))
      }
    }
  }

  claim if succeeds {
    result.circuit == circuit and is_judged(result, laid.courses, limits)
  }

  claim if succeeds { result.has_sound_suspects(limits) }

  // Those errors are the loop's own, in the survey as the earlier loops have left it.
  claim if succeeds { has_own_errors(result, laid.courses, before) }

  // Refusing a loop moves nothing anywhere, so the trial of its balanced angles is wholly undone.
  claim if succeeds and not result.is_adjusted {
    rays.moves_nothing(before, laid.fixes, laid.courses)
  }

  outcome = judge(edit laid, limits, circuit)
  settle(edit laid, outcome)
  outcome
}

// Finds the loop's errors and its verdict, and leaves its angles balanced if it's allowed.
fn judge(edit laid: Layout, limits: Limits, take circuit: Circuit) -> Outcome {
  proved require circuit.is_whole(laid.courses)

  spec before = (old laid).fixes
  claim if succeeds {
    identical(laid.courses, (old laid).courses) and keeps_settled(before, laid.fixes)
  }

  claim if succeeds {
    every i, fix in laid.fixes {
      fix.shift == before[i].shift and (laid.courses[i].shot.purpose != :side or fix == before[i])
    }
  }

  claim if succeeds {
    result.circuit == circuit and is_judged(result, laid.courses, limits)
  }

  claim if succeeds { result.has_sound_suspects(limits) }

  claim if succeeds { has_own_errors(result, laid.courses, before) }
  claim if succeeds {
    is_ready(result, laid) and are_shares_fair(result, laid.courses, limits)
  }

  claim if succeeds {
    every i, fix in laid.fixes { fix == before[i] or result.involves(i) }
  }

  claim if succeeds and not result.is_adjusted {
    rays.moves_nothing(before, laid.fixes, laid.courses)
  }

  // The closing leg is on no other loop, so there's always one that's free.
  courses = laid.courses
  free_legs = circuit.legs.filter(leg => is_free(courses[leg.course], laid.fixes[leg.course]))
  lengths = free_legs.map(leg => courses[leg.course].shot.distance else panic("a leg has a length"))

  laid.trace_through(circuit.closing_angle else circuit.closing_leg)
  spec found = laid.traced
  measured_error = closing_error(laid.traced, circuit)
  balance = balancing.balance(courses, limits, circuit, laid.fixes, laid.traced)
  bearings = balance?.bearings else []

  // The balanced angles are only a trial until the positions are known to close too.
  laid.pin(bearings, is_balanced: true)
  laid.trace_through(circuit.closing_leg)
  error = closing_error(laid.traced, circuit)
  prove balancing.is_checked(balance, circuit, courses, found)
    and is_miss(measured_error, circuit, found)
  prove rays.follow(found, courses, before)
  prove layout.are_pinned(before, laid.fixes, bearings, true)
    and rays.follow(laid.traced, courses, laid.fixes)
    and is_miss(error, circuit, laid.traced)
  length = lengths.sum()
  suspects = blunders.explain(laid, limits, circuit, balance, error, length)
  are_angles_allowed = balance?.is_allowed else true
  shifts = if are_angles_allowed { closure.compass_rule(limits, error, lengths) } else { none }
  is_adjusted = shifts is not none
  if not is_adjusted {
    laid.pin(bearings, is_balanced: false)
    laid.trace_through(circuit.closing_leg)
    prove rays.only_hold(found, before, laid.fixes)
    proof rays.holding_moves_nothing(found, before, laid.fixes, courses)
    proof rays.agree(found, laid.traced, courses, laid.fixes)
    prove circuit.target.is_before(circuit.closing_leg)
    prove circuit.closing_leg < found.size
    prove every axis: Axis {
      misclosure.miss(laid.traced, circuit, axis) == misclosure.miss(found, circuit, axis)
    }
  }

  shares = shifts else List.filled(free_legs.size, Shift {})
  prove every axis: Axis {
    misclosure.miss(laid.traced, circuit, axis)
      == misclosure.part(if is_adjusted { error } else { measured_error }, axis)
  }

  prove every axis: Axis {
    shares.sum(share => misclosure.shift_part(share, axis))
      == if is_adjusted { -(misclosure.part(error, axis) else 0) } else { 0 }
  } by {
    cases axis
  }

  Outcome {
    circuit,
    free_legs,
    length,
    measured_error,
    balance,
    error,
    is_adjusted,
    shares,
    suspects,
  }
}

// Holds all of the loop's legs, and gives the free ones their shares.
fn settle(edit laid: Layout, outcome: Outcome) {
  proved require outcome.circuit.is_whole(laid.courses), is_ready(outcome, laid)

  spec before = (old laid).fixes
  claim identical(laid.courses, (old laid).courses) and keeps_settled(before, laid.fixes)
  claim is_settled(outcome, laid.courses, laid.fixes) and has_shares(outcome, laid.fixes)
  claim every i, fix in laid.fixes { fix == before[i] or outcome.circuit.has_leg(i) }
  claim every i, course in laid.courses {
    if course.shot.purpose == :side {
      laid.fixes[i].shift == before[i].shift
        and (laid.fixes[i].azimuth == before[i].azimuth
          or turns_with_backsight(laid.fixes, course, laid.fixes[i])
          or outcome.circuit.strands(i, course.backsight))
    }
  }

  claim if not outcome.is_adjusted { rays.moves_nothing(before, laid.fixes, laid.courses) }

  spec courses = laid.courses
  spec traced = laid.traced
  laid.hold(outcome.circuit.legs)
  laid.spread(outcome.free_legs, outcome.shares)

  prove if not outcome.is_adjusted { rays.moves_nothing(before, laid.fixes, courses) } by {
    rays.holding_moves_nothing(traced, before, laid.fixes, courses)
  }

  prove loops.are_distinct(outcome.free_legs)
  prove every axis: Axis {
    misclosure.stays_at(outcome.remaining(axis), outcome.circuit, axis, courses, laid.fixes)
  } by {
    shares_add_up(outcome, axis, courses, before, laid.fixes)
    misclosure.stays_once_held(
      outcome.circuit,
      axis,
      courses,
      traced,
      before,
      laid.fixes,
      outcome.remaining(axis),
    )
  }
}

// A side shot only ever moves with its station, even if a loop runs through it.
fn is_free(course: Course, fix: Fix) -> Bool { course.shot.purpose != :side and fix.shift is none }

fn closing_error(traced: [Ray], circuit: Circuit) -> Vector {
  claim is_miss(result, circuit, traced)

  rays.position(traced, :end_of(circuit.closing_leg)).minus(rays.position(traced, circuit.target))
}
