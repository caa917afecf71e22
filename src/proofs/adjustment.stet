// What one step of the adjustment tells the next, and the lemmas that join the steps.
part of adjustment

// Whether all that was settled before is as it was.
spec fn keeps_settled(before: [Fix], after: [Fix]) -> Bool {
  after.size == before.size and every i, fix in before {
    (fix.azimuth is none or after[i].azimuth == fix.azimuth)
      and (fix.shift is none or after[i].shift == fix.shift)
  }
}

// Whether giving the free legs their shares is all that's left to do.
spec fn is_ready(outcome: Outcome, laid: Layout) -> Bool {
  outcome.free_legs
      == outcome.circuit.legs.filter(leg => is_free_at(leg.course, laid.courses, laid.fixes))
    and outcome.circuit.closing_leg < laid.traced.size
    and outcome.shares.size == outcome.free_legs.size
    and (outcome.is_adjusted or every share in outcome.shares { share == Shift {} })
    and every axis: Axis {
      outcome.remaining(axis) == misclosure.plus(
        misclosure.miss(laid.traced, outcome.circuit, axis),
        outcome.shares.sum(share => misclosure.shift_part(share, axis)),
      )
    }
}

spec fn is_free_at(leg: Int, courses: [Course], fixes: [Fix]) -> Bool {
  courses.get(leg) is some(course)
    and course.shot.purpose != :side
    and fixes.get(leg)?.shift is none
}

proof fn stays_settled(outcome: Outcome, courses: [Course], before: [Fix], after: [Fix]) {
  require is_settled(outcome, courses, before),
    keeps_settled(before, after),
    before.size == courses.size
  require every i, course in courses {
    course.shot.purpose != :side or after[i].shift == before[i].shift
  }

  claim is_settled(outcome, courses, after)

  prove misclosure.share_legs(outcome.circuit, before, after)
}

proof fn shares_add_up(
  outcome: Outcome,
  axis: Axis,
  courses: [Course],
  before: [Fix],
  after: [Fix],
) {
  require outcome.free_legs
    == outcome.circuit.legs.filter(leg => is_free_at(leg.course, courses, before))
  require outcome.shares.size == outcome.free_legs.size
  require every at, leg in outcome.free_legs {
    misclosure.shift_along(leg, after, axis) == misclosure.shift_part(outcome.shares[at], axis)
  }

  require every leg in outcome.circuit.legs {
    is_free_at(leg.course, courses, before)
      or after.get(leg.course)?.shift == before.get(leg.course)?.shift
  }

  claim misclosure.added_shift(outcome.circuit.legs, before, after, axis)
    == outcome.shares.sum(share => misclosure.shift_part(share, axis))

  prove misclosure.added_shift(outcome.circuit.legs, before, after, axis)
    == misclosure.added_shift(outcome.free_legs, before, after, axis)
}

pub proof fn misses_as_settled(
  outcome: Outcome,
  courses: [Course],
  fixes: [Fix],
  placed: List<Ray>,
) {
  require is_settled(outcome, courses, fixes)
  require placed.size == courses.size, rays.follow(placed, courses, fixes)

  claim every axis: Axis {
    misclosure.miss(placed, outcome.circuit, axis) == outcome.remaining(axis)
  }

  prove misclosure.share_legs(outcome.circuit, fixes, fixes)
}
