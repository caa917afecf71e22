// Lemmas that compare two ways of laying out the same courses.
part of rays

// The same fixes always give the same rays.
pub proof fn agree(first: [Ray], second: [Ray], courses: [Course], fixes: [Fix]) {
  require network.is_ordered(courses), follow(first, courses, fixes), follow(second, courses, fixes)

  claim every i in 0..min(first.size, second.size) { first[i] == second[i] }

  agree_before(min(first.size, second.size), first, second, courses, fixes)
}

proof fn agree_before(count: Int, first: [Ray], second: [Ray], courses: [Course], fixes: [Fix]) {
  require network.is_ordered(courses), follow(first, courses, fixes), follow(second, courses, fixes)
  require 0 <= count <= min(first.size, second.size)

  claim every i in 0..count { first[i] == second[i] }

  if count > 0 { agree_before(count - 1, first, second, courses, fixes) }
}

// Whether the new fixes add nothing, but to hold some of these rays where they already are.
pub spec fn only_hold(rays: [Ray], before: [Fix], after: [Fix]) -> Bool {
  after.size == before.size and every i, fix in after {
    (fix.shift else Shift {}) == (before[i].shift else Shift {})
      and (fix.azimuth == before[i].azimuth or (i < rays.size and fix.azimuth == rays[i].azimuth))
  }
}

pub proof fn holding_moves_nothing(rays: [Ray], before: [Fix], after: [Fix], courses: [Course]) {
  require network.is_ordered(courses), follow(rays, courses, before), only_hold(rays, before, after)

  claim follow(rays, courses, after) and moves_nothing(before, after, courses)

  prove every all: List<Ray> {
    if all.size == courses.size and follow(all, courses, before) { follow(all, courses, after) }
  } by {
    agree(rays, all, courses, before)
  }
}
