// What the loops have settled so far, and the rays that follow from it.
import ./balancing { Bearing }
import ./closure { Shift }
import ./loops { Step }
import ./network { Course }
import ./rays { Fix, Ray }

// `traced` holds the rays of just the first few courses, so that each loop needn't lay out the
// whole survey again. It's never out of date.
pub type Layout {
  pub readonly courses: [Course],
  pub readonly fixes: List<Fix>,
  pub readonly traced: List<Ray>,
}
  claim network.is_ordered(@courses) and rays.follow(@traced, @courses, @fixes)

pub fn Layout.new(courses: [Course]) -> Layout {
  proved require network.is_ordered(courses)

  Layout { courses, fixes: List.filled(courses.size, Fix {}), traced: [] }
}

pub fn Layout.trace_through(edit self, last: Size) {
  claim identical(@courses, old @courses) and @fixes == old @fixes
  claim if succeeds { @traced.size == max(last + 1, (old @traced).size) }

  rays.extend(edit @traced, last + 1, @courses, @fixes)
}

// Sets each bearing's course to its balanced azimuth, or back to its measured one.
pub fn Layout.pin(edit self, bearings: [Bearing], is_balanced: Bool) {
  claim identical(@courses, old @courses) and @traced.size <= (old @traced).size
  claim are_pinned(old @fixes, @fixes, bearings, is_balanced)

  for bearing in bearings {
    @fixes[bearing.course].azimuth = bearing.azimuth(is_balanced)
    @traced.truncate(bearing.course)
  }
}

pub spec fn are_pinned(
  before: [Fix],
  after: [Fix],
  bearings: [Bearing],
  is_balanced: Bool,
) -> Bool {
  after.size == before.size and every i, fix in after {
    fix.shift == before[i].shift
      and if any bearing in bearings { bearing.course == i } {
        any bearing in bearings {
          bearing.course == i and fix.azimuth == bearing.azimuth(is_balanced)
        }
      } else {
        fix.azimuth == before[i].azimuth
      }
  }
}

// Keeps each leg at the azimuth that it has now, so that no later loop can reopen this one.
pub fn Layout.hold(edit self, legs: [Step]) {
  claim identical(@courses, old @courses) and @traced == old @traced
  claim every leg in legs { leg.course < @traced.size }
  claim every i, fix in @fixes {
    fix.shift == (old @fixes)[i].shift
      and if any leg in legs { leg.course == i } {
        fix.azimuth == @traced[i].azimuth
      } else {
        fix.azimuth == (old @fixes)[i].azimuth
      }
  }

  for leg in legs { @fixes[leg.course].azimuth = @traced[leg.course].azimuth }
}

// Gives each leg its share, which is in the loop's direction of travel.
pub fn Layout.spread(edit self, legs: [Step], shares: [Shift]) {
  claim identical(@courses, old @courses)
  claim every leg in legs { leg.course < @fixes.size }
  claim every i, fix in @fixes {
    fix.azimuth == (old @fixes)[i].azimuth
      and if any leg in legs { leg.course == i } {
        any at, leg in legs {
          leg.course == i and fix.shift == as_measured(leg, shares[at])
        }
      } else {
        fix.shift == (old @fixes)[i].shift
      }
  }

  claim if loops.are_distinct(legs) {
    every at, leg in legs { @fixes[leg.course].shift == as_measured(leg, shares[at]) }
  }

  for at, leg in legs {
    @fixes[leg.course].shift = as_measured(leg, shares[at])
    @traced.truncate(leg.course)
  }
}

// The same share, in the direction that the leg was measured.
pub fn as_measured(leg: Step, share: Shift) -> Shift {
  if leg.is_forward { share } else { share.negated() }
}
