// For proofs alone: why a loop misses by the same amount however the rest of the survey moves, once
// its own legs are settled.
import ../closure { Shift }
import ../geometry { Vector }
import ../loops { Circuit, Levels, Step }
import ../network { Course, Source }
import ../rays { Fix, Ray }

pub type Axis = north | east | up

pub spec fn part(vector: Vector, axis: Axis) -> Int? {
  match axis {
    :north => vector.north.units
    :east => vector.east.units
    :up => (try vector.up).units
  }
}

pub spec fn shift_part(shift: Shift, axis: Axis) -> Int {
  match axis {
    :north => shift.north.units
    :east => shift.east.units
    :up => shift.up.units
  }
}

spec fn coordinate(laid: [Ray], source: Source, axis: Axis) -> Int? {
  part(try rays.place(laid, source), axis)
}

// From where the loop should end to where these rays end it. It's none if a height is missing.
pub spec fn miss(laid: [Ray], circuit: Circuit, axis: Axis) -> Int? {
  (try coordinate(laid, :end_of(circuit.closing_leg), axis))
    - (try coordinate(laid, circuit.target, axis))
}

// Whether the loop misses by this amount under any fixes that leave its own legs as they are.
pub spec fn stays_at(
  amount: Int?,
  circuit: Circuit,
  axis: Axis,
  courses: [Course],
  fixes: [Fix],
) -> Bool {
  opaque
  every later: List<Fix> {
    every laid: List<Ray> {
      if laid.size == courses.size
          and rays.follow(laid, courses, later)
          and share_legs(circuit, fixes, later) {
        miss(laid, circuit, axis) == amount
      }
    }
  }
}

pub spec fn share_legs(circuit: Circuit, first: [Fix], second: [Fix]) -> Bool {
  every leg in circuit.legs { first.get(leg.course) == second.get(leg.course) }
}

// The leg's shift, in the loop's direction of travel.
pub spec fn shift_along(leg: Step, fixes: [Fix], axis: Axis) -> Int {
  leg.signed(shift_part(fixes.get(leg.course)?.shift else Shift {}, axis))
}

pub spec fn added_shift(legs: [Step], before: [Fix], after: [Fix], axis: Axis) -> Int {
  legs.sum(leg => shift_along(leg, after, axis) - shift_along(leg, before, axis))
}

// Once the legs' azimuths are held, the miss changes only by what they are shifted.
pub proof fn stays_once_held(
  circuit: Circuit,
  axis: Axis,
  courses: [Course],
  traced: [Ray],
  before: [Fix],
  after: [Fix],
  amount: Int?,
) {
  require network.is_ordered(courses),
    circuit.is_whole(courses),
    rays.follow(traced, courses, before)
  require circuit.closing_leg < traced.size
  require every leg in circuit.legs {
    leg.course < traced.size and after.get(leg.course)?.azimuth == traced[leg.course].azimuth
  }

  require amount
    == plus(miss(traced, circuit, axis), added_shift(circuit.legs, before, after, axis))

  claim stays_at(amount, circuit, axis, courses, after)

  prove every later: List<Fix> {
    every laid: List<Ray> {
      if laid.size == courses.size
          and rays.follow(laid, courses, later)
          and share_legs(circuit, after, later) {
        miss(laid, circuit, axis) == amount
      }
    }
  } by {
    moves_by_shifts(circuit, axis, courses, traced, before, laid, later)
  }
}

pub spec fn plus(amount: Int?, change: Int) -> Int? { (try amount) + change }

proof fn moves_by_shifts(
  circuit: Circuit,
  axis: Axis,
  courses: [Course],
  first: [Ray],
  before: [Fix],
  second: [Ray],
  after: [Fix],
) {
  require network.is_ordered(courses), circuit.is_whole(courses)
  require rays.follow(first, courses, before), rays.follow(second, courses, after)
  require circuit.closing_leg < first.size <= second.size
  require every leg in circuit.legs {
    leg.course < first.size and first[leg.course].azimuth == second[leg.course].azimuth
  }

  claim miss(second, circuit, axis)
    == plus(miss(first, circuit, axis), added_shift(circuit.legs, before, after, axis))

  know_the_same(first.size, axis, courses, first, before, second, after)
  if miss(first, circuit, axis) is not none {
    known_all_around(0, circuit, axis, courses, first, before)
    moved = Levels {
      at: range_list(0, first.size).map(i => end_part(second, i, axis) - end_part(first, i, axis)),
    }

    prove every leg in circuit.legs {
      moved.rise(leg, loops.leg_before(courses, leg.course))
        == shift_along(leg, after, axis) - shift_along(leg, before, axis)
    }

    prove added_shift(circuit.legs, before, after, axis)
      == moved.of(circuit.closing_leg) - moved.of(circuit.target.course())
  }
}

spec fn end_part(laid: [Ray], course: Int, axis: Axis) -> Int {
  (if laid.get(course)?.end is some(end) { part(end, axis) } else { none }) else 0
}

spec fn is_known(laid: [Ray], course: Int, axis: Axis) -> Bool {
  laid.get(course)?.end is some(end) and part(end, axis) is not none
}

// Which points have a height doesn't depend on the fixes.
proof fn know_the_same(
  count: Int,
  axis: Axis,
  courses: [Course],
  first: [Ray],
  before: [Fix],
  second: [Ray],
  after: [Fix],
) {
  require network.is_ordered(courses), 0 <= count <= first.size <= second.size
  require rays.follow(first, courses, before), rays.follow(second, courses, after)

  claim every i in 0..count { is_known(first, i, axis) == is_known(second, i, axis) }

  if count > 0 {
    know_the_same(count - 1, axis, courses, first, before, second, after)
  }
}

// If both ends of a loop have a height, so has every leg that leads to them.
proof fn known_all_around(
  from: Int,
  circuit: Circuit,
  axis: Axis,
  courses: [Course],
  laid: [Ray],
  fixes: [Fix],
) {
  require network.is_ordered(courses), circuit.is_whole(courses), rays.follow(laid, courses, fixes)
  require miss(laid, circuit, axis) is not none, 0 <= from <= courses.size
  decreases courses.size - from

  claim every leg in circuit.legs { leg.course < from or is_known(laid, leg.course, axis) }

  if from < courses.size {
    known_all_around(from + 1, circuit, axis, courses, laid, fixes)
  }
}
