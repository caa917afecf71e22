// The figures that are named as the blunder in a failed loop.
import random
import server/scenarios { CommandResult, run_command }
import /src/adjustment
import /src/angles
import /src/closure { Limits }
import /src/layout { Layout }
import /src/network
import /src/rays
import /src/reduction
import /src/review
import /src/spreads { Tolerance }
import ./support/command { failed_loop, with_raw }
import ./support/crew { Mark, Move, even_moves, true_spot, wander }
import ./support/surveys { elm }
import ./support/textbook { Spot, packed }

test "a wrong distance is named" with scenarios {
  expected = """
    FIELD BOOK REDUCTION
      Raw file  job
      Unit      US survey feet
      Points    9
      Loops     0 adjusted, 1 left unadjusted

    NEEDS ATTENTION
      line 26: loop 1 is outside the allowed error, and was left unadjusted

    LOOP 1: NOT ADJUSTED
      Route             1 - 2 - 3 - 4 - 1
      Closed on         line 26
      Length            1646.7096 in 4 legs
      Angle error       +14.0" in 5 angles, within 44.7"
      Before balancing  9.0143 (N -0.8684, E +8.9724), 1:182
      Closing error     9.0279 (N -0.8786, E +8.9850), 1:182, OUTSIDE 1:10,000
      Height error      +0.0494, 1:33,363, within 1:5,000
      Suspect           line 18, distance 3 to 4, too short by 9.0279, leaving 0.0184

    REPEATED SIGHTINGS
      Line  From  To  Times        Angle  Spread  Distance  Spread    Rise  Spread
         8  1     2       2  260-53-37.0    6.0"  393.6920  0.0039  3.4154  0.0115

    CHECK SHOTS
      Line  From  To  Observed less computed
        17  3     2   N -0.0072, E -0.0007, EL -0.0078

    CORRECTIONS
      Point  Located by        Moved N  Moved E  Moved EL
      1      control
      2      traverse from 1   +0.0000  +0.0000   +0.0000  rests on an unadjusted loop
      101    side shot from 1  +0.0000  +0.0000   +0.0000
      3      traverse from 2   +0.0000  +0.0000   +0.0000  rests on an unadjusted loop
      102    side shot from 2  +0.0000  +0.0000   +0.0000  rests on an unadjusted loop
      4      traverse from 3   +0.0000  +0.0000   +0.0000  rests on an unadjusted loop
      103    side shot from 3  +0.0000  +0.0000   +0.0000  rests on an unadjusted loop
      5      traverse from 3   +0.0000  +0.0000   +0.0000  rests on an unadjusted loop
      104    side shot from 5  +0.0000  +0.0000   +0.0000  rests on an unadjusted loop

    """
  with_raw(elm.replace("SD454.684", "SD445.684"), () => {
    expect run_command("job -p out")
      == CommandResult { exit_code: 1, stdout: expected, stderr: failed_loop(26, 1) }
  })
}

test "a wrong angle is named" with scenarios {
  expected = """
    FIELD BOOK REDUCTION
      Raw file  job
      Unit      US survey feet
      Points    9
      Loops     0 adjusted, 1 left unadjusted

    NEEDS ATTENTION
      line 26: loop 1 is outside the allowed error, and was left unadjusted

    LOOP 1: NOT ADJUSTED
      Route          1 - 2 - 3 - 4 - 1
      Closed on      line 26
      Length         1655.7094 in 4 legs
      Angle error    +554.0" in 5 angles, OUTSIDE 44.7"
      Closing error  1.0183 (N +1.0075, E -0.1482), 1:1,625, OUTSIDE 1:10,000
      Height error   -0.0206, 1:80,428, within 1:5,000
      Suspect        line 13, angle at 2 to 3, too large by 0-09-14.0, leaving 0.0409

    REPEATED SIGHTINGS
      Line  From  To  Times        Angle  Spread  Distance  Spread    Rise  Spread
         8  1     2       2  260-53-37.0    6.0"  393.6920  0.0039  3.4154  0.0115

    CHECK SHOTS
      Line  From  To  Observed less computed
        17  3     2   N -0.0072, E -0.0007, EL -0.0078

    CORRECTIONS
      Point  Located by        Moved N  Moved E  Moved EL
      1      control
      2      traverse from 1   +0.0000  +0.0000   +0.0000  rests on an unadjusted loop
      101    side shot from 1  +0.0000  +0.0000   +0.0000
      3      traverse from 2   +0.0000  +0.0000   +0.0000  rests on an unadjusted loop
      102    side shot from 2  +0.0000  +0.0000   +0.0000  rests on an unadjusted loop
      4      traverse from 3   +0.0000  +0.0000   +0.0000  rests on an unadjusted loop
      103    side shot from 3  +0.0000  +0.0000   +0.0000  rests on an unadjusted loop
      5      traverse from 3   +0.0000  +0.0000   +0.0000  rests on an unadjusted loop
      104    side shot from 5  +0.0000  +0.0000   +0.0000  rests on an unadjusted loop

    """
  with_raw(elm.replace("AR104.2332", "AR104.3232"), () => {
    expect run_command("job -p out")
      == CommandResult { exit_code: 1, stdout: expected, stderr: failed_loop(26, 1) }
  })
}

test "a leg of an adjusted loop isn't a suspect" with scenarios {
  raw = """
    SP,PN1,N 1000,E 1000,EL50
    SP,PN9,N 500,E 1000
    OC,OP1
    BK,OP1,BP9,BC0
    TR,OP1,FP2,AR180,HD400
    OC,OP2
    BK,OP2,BP1,BC0
    TR,OP2,FP3,AR270,HD300
    OC,OP3
    BK,OP3,BP2,BC0
    TR,OP3,FP4,AR270,HD400
    OC,OP4
    BK,OP4,BP3,BC0
    TR,OP4,FP1,AR270,HD300
    OC,OP2
    BK,OP2,BP1,BC0
    TR,OP2,FP5,AR180,HD200
    OC,OP5
    BK,OP5,BP2,BC0
    TR,OP5,FP6,AR270,HD302
    OC,OP6
    BK,OP6,BP5,BC0
    TR,OP6,FP3,AR270,HD200.01
    """
  expected = """
    FIELD BOOK REDUCTION
      Raw file  job
      Unit      not stated
      Points    7
      Loops     1 adjusted, 1 left unadjusted

    NEEDS ATTENTION
      line 23: loop 2 is outside the allowed error, and was left unadjusted

    LOOP 1: ADJUSTED
      Route          1 - 2 - 3 - 4 - 1
      Closed on      line 14
      Length         1400.0000 in 4 legs
      Angle error    not checked, for lack of a closing angle
      Closing error  0.0000 (N +0.0000, E +0.0000), exact, within 1:10,000
      Height error   not checked, for lack of heights

    LOOP 2: NOT ADJUSTED
      Route          2 - 5 - 6 - 3 - 2
      Closed on      line 23
      Length         702.0100 in 3 legs, with 1 more held fixed
      Angle error    not checked, for lack of a closing angle
      Closing error  2.0000 (N -0.0100, E +2.0000), 1:351, OUTSIDE 1:10,000
      Height error   not checked, for lack of heights
      Suspect        line 20, distance 5 to 6, too long by 2.0000, leaving 0.0100

    CORRECTIONS
      Point  Located by       Moved N  Moved E  Moved EL
      1      control
      9      control
      2      traverse from 1  +0.0000  +0.0000         -
      3      traverse from 2  +0.0000  +0.0000         -
      4      traverse from 3  +0.0000  +0.0000         -
      5      traverse from 2  +0.0000  +0.0000         -  rests on an unadjusted loop
      6      traverse from 5  +0.0000  +0.0000         -  rests on an unadjusted loop

    """
  with_raw(raw, () => {
    expect run_command("job -p out")
      == CommandResult { exit_code: 1, stdout: expected, stderr: failed_loop(23, 2) }
  })
}

test "a loop may have two suspects, or none, or no row if only its height fails" with scenarios {
  raw = """
    SP,PN1,N 1000,E 1000,EL50
    SP,PN9,N 500,E 1000
    LS,HI5,HR5
    OC,OP1
    BK,OP1,BP9,BC0
    TR,OP1,FP2,AR180,HD400
    OC,OP2
    BK,OP2,BP1,BC0
    TR,OP2,FP3,AR270,HD300
    OC,OP3
    BK,OP3,BP2,BC0
    TR,OP3,FP4,AR270,HD400
    OC,OP4
    BK,OP4,BP3,BC0
    TR,OP4,FP1,AR270,HD300.02
    OC,OP1
    BK,OP1,BP4,BC0
    TR,OP1,FP9,AR89
    OC,OP1
    BK,OP1,BP9,BC0
    TR,OP1,FP5,AR90,HD101
    OC,OP5
    BK,OP5,BP1,BC0
    TR,OP5,FP6,AR270,HD202
    OC,OP6
    BK,OP6,BP5,BC0
    TR,OP6,FP7,AR270,HD100
    OC,OP7
    BK,OP7,BP6,BC0
    TR,OP7,FP1,AR270,HD200
    OC,OP1
    BK,OP1,BP9,BC0
    TR,OP1,FP10,AR45,ZE90,HD100
    OC,OP10
    BK,OP10,BP1,BC0
    TR,OP10,FP11,AR300,ZE89,HD100
    OC,OP11
    BK,OP11,BP10,BC0
    TR,OP11,FP1,AR300,ZE90,HD100
    """
  expected = """
    FIELD BOOK REDUCTION
      Raw file  job
      Unit      not stated
      Points    10
      Loops     0 adjusted, 3 left unadjusted

    NEEDS ATTENTION
      line 15: loop 1 is outside the allowed error, and was left unadjusted
      line 30: loop 2 is outside the allowed error, and was left unadjusted
      line 39: loop 3 is outside the allowed error, and was left unadjusted

    LOOP 1: NOT ADJUSTED
      Route          1 - 2 - 3 - 4 - 1
      Closed on      line 15
      Length         1400.0200 in 4 legs
      Angle error    -3600.0" in 5 angles, OUTSIDE 44.7"
      Closing error  0.0200 (N +0.0000, E -0.0200), 1:70,001, within 1:10,000
      Height error   not checked, for lack of heights
      Suspect        line 6, angle at 1 to 2, too small by 1-00-00.0, leaving 0.0200
      Suspect        line 18, angle at 1 to 9, too small by 1-00-00.0, leaving 0.0200

    LOOP 2: NOT ADJUSTED
      Route          1 - 5 - 6 - 7 - 1
      Closed on      line 30
      Length         603.0000 in 4 legs
      Angle error    not checked, for lack of a closing angle
      Closing error  2.2361 (N +2.0000, E -1.0000), 1:269, OUTSIDE 1:10,000
      Height error   not checked, for lack of heights
      Suspect        no single angle or distance

    LOOP 3: NOT ADJUSTED
      Route          1 - 10 - 11 - 1
      Closed on      line 39
      Length         300.0000 in 3 legs
      Angle error    not checked, for lack of a closing angle
      Closing error  0.0000 (N +0.0000, E +0.0000), exact, within 1:10,000
      Height error   +1.7455, 1:171, OUTSIDE 1:5,000

    CORRECTIONS
      Point  Located by        Moved N  Moved E  Moved EL
      1      control
      9      control
      2      traverse from 1   +0.0000  +0.0000         -  rests on an unadjusted loop
      3      traverse from 2   +0.0000  +0.0000         -  rests on an unadjusted loop
      4      traverse from 3   +0.0000  +0.0000         -  rests on an unadjusted loop
      5      traverse from 1   +0.0000  +0.0000         -  rests on an unadjusted loop
      6      traverse from 5   +0.0000  +0.0000         -  rests on an unadjusted loop
      7      traverse from 6   +0.0000  +0.0000         -  rests on an unadjusted loop
      10     traverse from 1   +0.0000  +0.0000   +0.0000  rests on an unadjusted loop
      11     traverse from 10  +0.0000  +0.0000   +0.0000  rests on an unadjusted loop

    """
  stderr = failed_loop(15, 1) + failed_loop(30, 2) + failed_loop(39, 3)
  with_raw(raw, () => {
    expect run_command("job -p out") == CommandResult { exit_code: 1, stdout: expected, stderr }
  })
}

// Tries each of a failed loop's figures the slow way, by changing it and laying the whole survey
// out again under the earlier loops' `fixes`. Returns each course, its blunder and what that
// leaves.
fn slow_trials(
  courses: [network.Course],
  fixes: [rays.Fix],
  outcome: adjustment.Outcome,
) -> List<(Int, F64, F64)> {
  var trials = List<(Int, F64, F64)>()
  if outcome.balance is some(balance) and not balance.is_allowed {
    last = outcome.circuit.closing_angle else panic("it has a balance")
    known = courses[last].known_direction else panic("it's a closing angle")
    for bearing in balance.bearings {
      // The angle is corrected whichever way makes the angles close.
      for excess in [balance.error, -balance.error] {
        var changed = copy courses
        changed[bearing.course].shot.angle =
          angles.wrap(courses[bearing.course].shot.angle - excess)
        laid = rays.trace(changed, fixes)
        if rays.azimuth_of(laid, known) != laid[last].azimuth { continue }
        trials.push((bearing.course, F64(excess), miss_of(laid, outcome).length()))
      }
    }

    return trials
  }

  var held = copy fixes
  for bearing in outcome.balance?.bearings else [] {
    held[bearing.course].azimuth = bearing.balanced
  }

  laid = rays.trace(courses, held)
  miss = miss_of(laid, outcome)
  for leg in outcome.circuit.legs {
    travel = F64(laid[leg.course].azimuth) / 3600.0 + if leg.is_forward { 0.0 } else { 180.0 }
    off = (miss.east.atan2(miss.north).to_degrees() - travel).to_radians()
    trials.push((leg.course, miss.length() * off.cos(), miss.length() * off.sin().abs()))
  }

  trials
}

fn miss_of(laid: [rays.Ray], outcome: adjustment.Outcome) -> Spot {
  end = rays.position(laid, :end_of(outcome.circuit.closing_leg))
  miss = end.minus(rays.position(laid, outcome.circuit.target))
  Spot { north: F64(miss.north), east: F64(miss.east), up: 0.0 }
}

fn expect_slow_suspects(raw: Str, limits: Limits) {
  reduced = reduction.reduce(raw, limits)
  courses = reduced.network.courses
  named = review.review(reduced, Tolerance {}).suspects
  var settled = Layout(courses)
  for index, outcome in reduced.outcomes {
    allowed = F64(outcome.length) / F64(limits.ratio)
    is_angle = outcome.balance?.is_allowed == false
    is_outside = is_angle or F64(outcome.error.horizontal_length()) > allowed
    expect (named[index] is not none) == is_outside
    if named[index] is some(found) {
      expected = slow_trials(courses, settled.fixes, outcome)
        .filter(((course, _, left)) => {
          is_cleared = reduced.outcomes.any(other => {
            other.is_adjusted and other.circuit.legs.any(leg => leg.course == course)
          })

          left <= allowed and (is_angle or not is_cleared)
        })
        .sorted_by(each => each.0)
      expect found.map(each => Int(each.course)) == expected.map(each => each.0)
      for at, (_, excess, left) in expected {
        expect F64(found[at].left).is_near(left, 0.00002)
        expect match found[at].blunder {
          :angle(turn) => is_angle and F64(turn) == excess
          :distance(length) => not is_angle and F64(length).is_near(excess, 0.00002)
        }
      }
    }

    settled.pin(outcome.balance?.bearings else [], outcome.is_adjusted)
    settled.trace_through(outcome.circuit.closing_leg)
    settled.hold(outcome.circuit.legs)
    settled.spread(outcome.free_legs, outcome.shares)
  }
}

test "however loops overlap, the suspects are those that trying every figure finds" {
  // With the loosest ratio, nearly every angle that's tried is named.
  (slip_scale, limits) = each(
    (1.0, Limits {}),
    (1.0, Limits { ratio: 100_000, angle: 60 }),
    (997.0, Limits { ratio: 1 }),
  )
  expect_slow_suspects(wander(even_moves(u64(each(0..1000))), slip_scale).0, limits)
}

// One loop through the marks, on which the crew points at stations ahead and backsights any behind.
// So its angles needn't run through its legs, and a leg may be turned from computed positions.
fn crisscross(seed: u64, slip_scale: F64) -> Text {
  route: List<Mark> = [0, 1, 2, 3, 4, 5, 6, 7, 1]
  var rng = random.new(seed), moves = List<Move>(), pointed_from = Map<Int, Mark>()
  for at in 1..8 {
    backsight = pointed_from.get(at) else route[max(at - 1 - rng.below(3), 0)]
    leg = Move { station: 0, backsight, target: route[at + 1], kind: :traverse, slip: 0 }
    ahead = at + 2 + rng.below(3)
    if ahead < 8 and rng.below(2) == 0 {
      pointed_from[ahead] = route[at]
      moves.push(Move { ..leg, target: route[ahead], kind: :angle_only, slip: rng.below(81) - 40 })
    }

    moves.push(Move { ..leg, slip: rng.below(81) - 40 })
  }

  closing = true_spot(1).azimuth_to(true_spot(0)) - true_spot(1).azimuth_to(true_spot(7))
  wander(moves, slip_scale).0 + "OC,OP1\nBK,BP7\nTR,FP0,AR{packed(closing)}"
}

test "the suspects are those that trying every figure finds, if an angle swings a backsight" {
  expect_slow_suspects(crisscross(u64(each(0..300)), each(5.0, 997.0)), Limits { ratio: 1 })
}
