// The coordinates of drawn surveys, compared with the textbook's reduction of one loop, and with
// the true positions that the sightings were made from.
import /src/angles
import /src/balancing
import /src/closure { Limits }
import /src/geometry
import /src/rays
import /src/reduction
import /src/report
import /src/review
import /src/spreads { Tolerance }
import ./support/crew { Move, Slip, even_moves, true_spot, wander }
import ./support/points { final_backsights, points_in, unrounded_points }
import ./support/textbook { Spot, as_written, packed, range, walk }

// A station of a loop, and the errors of what's measured from it, in seconds and thousandths.
data Corner {
  radius: u8,
  height: i8,
  angle_slip: Slip,
  distance_slip: Slip,
  rise_slip: Slip,
  side_angle: u8,
}

test "one loop agrees with the textbook" (
  first: [Corner; 3],
  more: List<Corner>,
  is_clockwise: Bool,
) {
  corners = first[..] + more
  n = corners.size
  step = (if is_clockwise { 360.0 } else { -360.0 }) / F64(n)
  truth = List.filled_by(n, i => {
    Spot { north: 0.0, east: 0.0, up: F64(corners[i].height) }.onward(
      F64(i) * step,
      100.0 + F64(corners[i].radius),
    )
  })

  // The crew backsights the last station from the first, and goes around.
  origin = truth[0]
  first_backsight = as_written(origin.azimuth_to(truth[n - 1]))
  var raw = "SP,PN0,N {origin.north},E 0,EL{origin.up}\nLS,HI2,HR2\n"
  var turns = List<F64>(), lengths = List<F64>(), rises = List<F64>()
  for i, corner in corners {
    (back, ahead) = ((i + n - 1) % n, (i + 1) % n)
    true_turn = truth[i].azimuth_to(truth[ahead]) - truth[i].azimuth_to(truth[back])
    turns.push(as_written(true_turn + F64(corner.angle_slip) / 3600.0))
    lengths.push(truth[i].distance_to(truth[ahead]) + F64(corner.distance_slip) / 1000.0)
    rises.push(truth[ahead].up - truth[i].up + F64(corner.rise_slip) / 1000.0)
    raw += "OC,OP{i}\nBK,BP{back},BS{packed(first_backsight)}\n"
    raw += "TR,FP{ahead},AR{packed(turns[i])},{range(lengths[i], rises[i])}\n"
    raw += "SS,FPs{i},AR{corner.side_angle},ZE90,SD50\n"
  }

  angle_error = ((turns.sum() + 180.0 * F64(n) + 180.0).floor_mod(360.0) - 180.0) * 3600.0
  balanced = turns.map(turn => turn - angle_error / F64(n) / 3600.0)
  end = walk(origin, first_backsight, balanced, lengths, rises)[n].0
  total = lengths.sum()
  worst = max(end.distance_to(origin) * 10_000.0, (end.up - origin.up).abs() * 5000.0) / total
  is_allowed = angle_error.abs() <= 20.0 * F64(n).sqrt() and worst <= 1.0

  reduced = reduction.reduce(raw, Limits {})
  expect reduced.outcomes.size == 1

  // On the very edge of a limit, the model's own rounding decides.
  is_on_edge =
    (worst - 1.0).abs() < 0.001 or (angle_error.abs() - 20.0 * F64(n).sqrt()).abs() < 0.0001
  is_adjusted = reduced.outcomes[0].is_adjusted
  expect is_on_edge or is_adjusted == is_allowed

  points = points_in(reduced)
  stations =
    walk(origin, first_backsight, if is_adjusted { balanced } else { turns }, lengths, rises)
  for i in 0..n {
    (spot, backsight) = stations[i]
    share = if is_adjusted { lengths[..i].sum() / total } else { 0.0 }
    expected = Spot {
      north: spot.north - share * (end.north - origin.north),
      east: spot.east - share * (end.east - origin.east),
      up: spot.up - share * (end.up - origin.up),
    }

    expect points["{i}"].is_near(expected, 0.0002)
    expect points["s{i}"].is_near(
      expected.onward(backsight + F64(corners[i].side_angle), 50.0),
      0.0002,
    )
  }
}

test "exact sightings in any order give the true positions" (moves: [Move; 24]) {
  reduced = reduction.reduce(wander(moves, 0.0).0, Limits {})
  expect report.warnings(reduced, review.review(reduced, Tolerance {})).is_empty()
  for name, spot in points_in(reduced) {
    expect spot.is_near(true_spot(name.to_int() else panic("marks are numbered")), 0.0002)
  }
}

test "however loops overlap, control stays put and side shots keep their distance and rise" (
  moves: [Move; 24],
  is_rough: Bool,
) {
  (raw, sights) = wander(moves, if is_rough { 2.0 } else { 0.1 })
  reduced = reduction.reduce(raw, Limits {})
  points = points_in(reduced)
  expect points["0"] == true_spot(0) and points["1"] == true_spot(1)
  for sight in sights.filter(each => each.is_new_side_shot) {
    (station, target) = (points["{sight.station}"], points["{sight.target}"])
    expect station.distance_to(target).is_near(sight.distance, 0.0002)
    expect (target.up - station.up).is_near(sight.rise, 0.0002)
  }

  // With slips of at most 4 seconds and 0.004, no adjustment may carry a point far from the truth.
  for name, spot in points {
    expect is_rough or spot.is_near(true_spot(name.to_int() else panic("marks are numbered")), 0.25)
  }

  for outcome in reduced.outcomes {
    end = rays.position(reduced.rays, :end_of(outcome.circuit.closing_leg))
    miss = end.minus(rays.position(reduced.rays, outcome.circuit.target))
    closed = geometry.Vector { north: 0, east: 0, up: 0 }
    expect miss == if outcome.is_adjusted { closed } else { outcome.measured_error }
  }

  if not reduced.outcomes.any(outcome => outcome.is_adjusted) {
    expect reduced.rays == reduced.unadjusted_rays
  }
}

// Whether a loop had to hold this course still before its backsight had come to rest.
fn is_held_early(reduced: reduction.Reduction, index: Int) -> Bool {
  var held = Set<Int>()
  for outcome in reduced.outcomes {
    held.extend(outcome.circuit.legs.map(leg => Int(leg.course)))
    if not held.has(index) { continue }
    return match reduced.network.courses[index].backsight {
      :given(_) => false
      :along(course, _) => not held.has(course)
      :between(from, to) => not (from is :control(_) and to is :control(_))
    }
  }

  false
}

fn expect_side_shots_keep_their_angles(moves: [Move], is_rough: Bool) {
  (raw, sights) = wander(moves, if is_rough { 2.0 } else { 0.2 })
  reduced = reduction.reduce(raw, Limits {})
  points = unrounded_points(reduced)
  backsights = final_backsights(sights, reduced)
  for index, sight in sights {
    if not sight.is_new_side_shot or is_held_early(reduced, index) { continue }
    expected = points["{sight.station}"].onward(backsights[index] + sight.angle, sight.distance)
    expect points["{sight.target}"].distance_to(expected) <= 0.00001
  }
}

test "however loops overlap, a side shot keeps its angle from the backsight" (
  moves: [Move; 24],
  is_rough: Bool,
) {
  expect_side_shots_keep_their_angles(moves, is_rough)
}

test "a side shot keeps its angle from the backsight in a thousand busy surveys" {
  expect_side_shots_keep_their_angles(even_moves(u64(each(0..500))), each(false, true))
}

test "balancing changes each of a loop's angles by an equal share, and closes them" {
  reduced = reduction.reduce(wander(even_moves(u64(each(0..1000))), 0.2).0, Limits {})
  courses = reduced.network.courses
  for outcome in reduced.outcomes {
    // Each loop is tried as if it came first.
    var fixes = List.filled(courses.size, rays.Fix {})
    balance = balancing.balance(courses, Limits {}, outcome.circuit, fixes, reduced.unadjusted_rays)
      else continue
    if not balance.is_allowed { continue }
    for bearing in balance.bearings { fixes[bearing.course].azimuth = bearing.balanced }
    laid = rays.trace(courses, fixes)
    share = F64(balance.error.abs()) / F64(balance.angle_count)
    for bearing in balance.bearings {
      course = courses[bearing.course]
      backsight = rays.azimuth_of(laid, course.backsight) else panic("the marks are apart")
      change = angles.turn_between(course.shot.angle, angles.wrap(bearing.balanced - backsight))
      expect F64(change.abs()).is_near(share, 0.000002)
    }

    last = outcome.circuit.closing_angle else panic("it has a balance")
    known = courses[last].known_direction else panic("it's a closing angle")
    expect rays.azimuth_of(laid, known) == laid[last].azimuth
  }
}
