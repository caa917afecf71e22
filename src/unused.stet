// The readings and figures that have no effect on any result, which the report lists as NOT USED.
import ./angles { Angle }
import ./book { Figure, Idleness, Stated }
import ./geometry { Vector }
import ./rays { Ray }
import ./reduction { Reduction }
import ./spreads { Tolerance }

pub data Unused { line: Int, reason: Reason }

pub type Reason =
  | idle(Idleness)
  | no_elevation
  | other_position(off_by: Vector)  // the line's figures less the final ones
  | other_azimuth(final: Angle)
  | other_circle(zero: Angle)

// In the order of the raw file.
pub fn find(reduced: Reduction, tolerance: Tolerance) -> List<Unused> {
  claim are_listed(reduced.figures, result, reduced, tolerance)

  var rows = reduced.idle.map(each => Unused { line: each.line, reason: :idle(each.reason) })
  for index, course in reduced.network.courses {
    if uses_rise(reduced, index) { continue }
    for line in course.shot.rise_only_lines { rows.push(Unused { line, reason: :no_elevation }) }
  }

  for at, figure in reduced.figures {
    invariant are_listed(reduced.figures[..at], rows, reduced, tolerance)

    reason = contradiction(reduced, figure, tolerance) else continue
    rows.push(Unused { line: figure.line, reason })
  }

  rows.sorted_by(each => each.line)
}

pub spec fn are_listed(
  figures: [Figure],
  rows: [Unused],
  reduced: Reduction,
  tolerance: Tolerance,
) -> Bool {
  every figure in figures {
    if is_contradicted(figure, reduced, tolerance) {
      any row in rows { row.line == figure.line }
    }
  }
}

// A rise needs an elevation to start from, and to check a point it needs one there too.
fn uses_rise(reduced: Reduction, index: Size) -> Bool {
  course = reduced.network.courses[index]

  // Repeated sightings are compared with each other, whatever else comes of them.
  if course.shot.sighting_count > 1 { return true }
  reduced.rays[index].start.up is not none and match course.role {
    :locates => true
    :closes(target) | :checks(target) => rays.position(reduced.rays, target).up is not none
    :points_at => false
  }
}

// Returns none if the figure agrees, as one that was used does. A collector may have filled in a
// position or an azimuth from the unadjusted survey, and the crew from the final one, so it need
// only agree with either. A circle reading has to agree with its own round's readings of the
// backsight.
fn contradiction(reduced: Reduction, figure: Figure, tolerance: Tolerance) -> Reason? {
  claim (result is not none) == is_contradicted(figure, reduced, tolerance)

  match figure.value {
    :position(name, stated) => {
      source = reduced.network.points[name].source
      off_by = stated.minus(rays.position(reduced.rays, source))
      agrees = tolerance.allows_offset(off_by)
        or tolerance.allows_offset(stated.minus(rays.position(reduced.unadjusted_rays, source)))
      if agrees { none } else { :other_position(off_by) }
    }
    :azimuth(setup, stated) => {
      backsight = reduced.network.backsights[setup]
      final = try rays.azimuth_of(reduced.rays, backsight)
      agrees = tolerance.allows_turn(angles.turn_between(final, stated))
        or (rays.azimuth_of(reduced.unadjusted_rays, backsight) is some(unadjusted)
          and tolerance.allows_turn(angles.turn_between(unadjusted, stated)))
      if agrees { none } else { :other_azimuth(final) }
    }
    :circle(round, stated) => {
      zero = reduced.zeros[round]
      agrees = tolerance.allows_turn(angles.turn_between(zero, stated))
      if agrees { none } else { :other_circle(zero) }
    }
  }
}

// A backsight that ends up on top of its station has no azimuth to contradict anything.
spec fn is_contradicted(figure: Figure, reduced: Reduction, tolerance: Tolerance) -> Bool {
  has_final = figure.value is not :azimuth(setup, _)
    or (reduced.network.backsights.get(setup) is some(backsight)
      and rays.heading(reduced.rays, backsight) is not none)
  has_final
    and not fits(figure.value, reduced, reduced.unadjusted_rays, tolerance)
    and not fits(figure.value, reduced, reduced.rays, tolerance)
}

// Whether the figure is within the spread allowed of where these rays put its point or its line,
// or of where the backsight was read.
spec fn fits(value: Stated, reduced: Reduction, laid: [Ray], tolerance: Tolerance) -> Bool {
  match value {
    :position(name, stated) => {
      point = reduced.network.points.get(name) else return false
      found = rays.place(laid, point.source) else return false
      north = stated.north.units - found.north.units
      east = stated.east.units - found.east.units
      limit = tolerance.distance.units
      north * north + east * east <= limit * limit
        and if stated.up is some(a) and found.up is some(b) { -limit <= a.units - b.units <= limit }
    }
    :azimuth(setup, stated) => {
      backsight = reduced.network.backsights.get(setup) else return false
      found = rays.heading(laid, backsight) else return false
      tolerance.is_aimed(stated, found)
    }
    :circle(round, stated) => {
      zero = reduced.zeros.get(round) else return false
      tolerance.is_aimed(stated, zero.units)
    }
  }
}
