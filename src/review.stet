// Looks for blunders that no loop would show, and for the points that a bad loop puts in doubt.
import ./angles
import ./blunders { Suspect }
import ./book { Figure, Reason, Stated, Unused }
import ./checks { Check, Repeat }
import ./doubt
import ./network { Network }
import ./rays { Ray }
import ./reduction { Reduction }
import ./spreads { Tolerance }
import ./suspects

pub data Review {
  repeats: List<Repeat>,
  checks: List<Check>,
  unused: List<Unused>,            // in the order of the raw file
  in_doubt: List<Bool>,            // for each course, whether it depends on an unadjusted loop
  suspects: List<List<Suspect>?>,  // for each loop, in the order of the raw file
}

pub fn review(reduced: Reduction, tolerance: Tolerance) -> Review {
  // Every shot does something, or else is listed as a check.
  claim checks.are_all_listed(reduced, result.checks)

  // No check shot that has no distance is allowed if the point file contradicts it.
  claim checks.are_sound(reduced, result.checks, tolerance)

  claim checks.are_repeats_listed(reduced, result.repeats)

  // Every figure that the survey contradicts is listed.
  claim are_listed(reduced.figures, result.unused, reduced, tolerance)

  // A loop's suspects are all kept, but for the distances that some adjusted loop has.
  claim suspects.are_sifted(reduced.outcomes, result.suspects)

  Review {
    repeats: checks.judge_repeats(reduced, tolerance),
    checks: checks.judge_check_shots(reduced, tolerance),
    unused: find_unused(reduced, tolerance),
    in_doubt: doubt.mark(reduced),
    suspects: suspects.sift(reduced),
  }
}

spec fn are_listed(
  figures: [Figure],
  rows: [Unused],
  reduced: Reduction,
  tolerance: Tolerance,
) -> Bool {
  every figure in figures {
    if is_contradicted(figure, reduced, tolerance) {
      any row in rows { row.line == figure.line }
    }
  }
}

// A backsight that ends up on top of its station has no azimuth to contradict anything.
spec fn is_contradicted(figure: Figure, reduced: Reduction, tolerance: Tolerance) -> Bool {
  has_final = figure.value is not :azimuth(setup, _)
    or (reduced.network.backsights.get(setup) is some(backsight)
      and rays.heading(reduced.rays, backsight) is not none)
  has_final
    and not fits(figure.value, reduced.network, reduced.unadjusted_rays, tolerance)
    and not fits(figure.value, reduced.network, reduced.rays, tolerance)
}

// Whether the figure is within the spread allowed of where these rays put its point or its line,
// or of where the backsight was read.
spec fn fits(value: Stated, survey: Network, laid: [Ray], tolerance: Tolerance) -> Bool {
  match value {
    :position(name, stated) => {
      point = survey.points.get(name) else return false
      found = rays.place(laid, point.source) else return false
      north = stated.north.units - found.north.units
      east = stated.east.units - found.east.units
      limit = tolerance.distance.units
      north * north + east * east <= limit * limit
        and if stated.up is some(a) and found.up is some(b) { -limit <= a.units - b.units <= limit }
    }
    :azimuth(setup, stated) => {
      backsight = survey.backsights.get(setup) else return false
      found = rays.heading(laid, backsight) else return false
      tolerance.is_aimed(stated, found)
    }
    :circle(stated, zero) => tolerance.is_aimed(stated, zero.units)
  }
}

fn find_unused(reduced: Reduction, tolerance: Tolerance) -> List<Unused> {
  claim are_listed(reduced.figures, result, reduced, tolerance)

  var unused = copy reduced.unused
  for index, course in reduced.network.courses {
    if uses_rise(reduced, index) { continue }
    for line in course.shot.rise_only_lines { unused.push(Unused { line, reason: :no_elevation }) }
  }

  for at, figure in reduced.figures {
    invariant are_listed(reduced.figures[..at], unused, reduced, tolerance)

    reason = contradiction(reduced, figure, tolerance) else continue
    unused.push(Unused { line: figure.line, reason })
  }

  unused.sorted_by(each => each.line)
}

// A collector may have filled a figure in from the unadjusted survey, and the crew from the final
// one, so it need only agree with either. A figure that was used agrees with both.
fn contradiction(reduced: Reduction, figure: Figure, tolerance: Tolerance) -> Reason? {
  claim (result is not none) == is_contradicted(figure, reduced, tolerance)

  match figure.value {
    :position(name, stated) => {
      source = reduced.network.points[name].source
      off_by = stated.minus(rays.position(reduced.rays, source))
      agrees = tolerance.allows_offset(off_by)
        or tolerance.allows_offset(stated.minus(rays.position(reduced.unadjusted_rays, source)))
      if agrees { none } else { :other_position(off_by) }
    }
    :azimuth(setup, stated) => {
      backsight = reduced.network.backsights[setup]
      final = try rays.azimuth_of(reduced.rays, backsight)
      agrees = tolerance.allows_turn(angles.turn_between(final, stated))
        or (rays.azimuth_of(reduced.unadjusted_rays, backsight) is some(unadjusted)
          and tolerance.allows_turn(angles.turn_between(unadjusted, stated)))
      if agrees { none } else { :other_azimuth(final) }
    }
    :circle(stated, zero) => {
      if tolerance.allows_turn(angles.turn_between(zero, stated)) {
        none
      } else {
        :other_circle(zero)
      }
    }
  }
}

// A rise needs an elevation to start from, and to check a point it needs one there too.
fn uses_rise(reduced: Reduction, index: Size) -> Bool {
  course = reduced.network.courses[index]

  // Repeated sightings are compared with each other, whatever else comes of them.
  if course.shot.sighting_count > 1 { return true }
  reduced.rays[index].start.up is not none and match course.role {
    :locates => true
    :closes(target) | :checks(target) => rays.position(reduced.rays, target).up is not none
    :points_at => false
  }
}
