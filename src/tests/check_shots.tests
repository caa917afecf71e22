// Shots that move nothing, and are compared with the final coordinates.
import server/scenarios { CommandResult, run_command }
import /src/closure { Limits }
import /src/point_file
import /src/rays
import /src/reduction
import /src/review
import /src/spreads { Tolerance }
import ./support/command { missed_check, with_raw }
import ./support/crew { even_moves, wander }
import ./support/points { unrounded_points }
import ./support/surveys { square }
import ./support/textbook { seconds_turned }

test "a check shot that misses needs attention" with scenarios {
  with_raw(square("100", "SS,FP2,AR0,HD90"), () => {
    run = run_command("job -p out")
    expect run.exit_code == 1 and run.stderr == "fieldbook: job:11: the check shot misses 2\n"
    expect run.stdout.contains("N +10.0000, E +0.0000   OUTSIDE\n")
  })
}

test "a checked distance also gets the angle's allowance, and a pointing gets just that"
    with scenarios {
  raw = """
    SP,PN1,N 0,E 0
    OC,OP1
    BK,BPM,BS0
    SS,FP2,AR90,HD1000.32
    SS,FP3,AR270,HD1000.33
    SS,FP4,AR0.0101
    SP,PN2,N 0,E 1000
    SP,PN3,N 0,E -1000
    SP,PN4,N 0.1,E 0.00004
    """
  stdout = """
    FIELD BOOK REDUCTION
      Raw file  job
      Unit      not stated
      Points    4
      Loops     none, so nothing was adjusted

    NEEDS ATTENTION
      line 5: the check shot misses 3
      line 6: the check shot misses 4

    CHECK SHOTS
      Line  From  To  Observed less computed
         4  1     2   N +0.0000, E +0.3200
         5  1     3   N +0.0000, E -0.3300    OUTSIDE
         6  1     4   +61.0"                  OUTSIDE

    CORRECTIONS
      Point  Located by  Moved N  Moved E  Moved EL
      1      control
      2      control
      3      control
      4      control

    """
  stderr = missed_check(5, "3") + missed_check(6, "4")
  with_raw(raw, () => {
    expect run_command("job -p out") == CommandResult { exit_code: 1, stdout, stderr }
  })
}

test "check shots are reduced for scale and curvature, and their idle zeniths are listed"
    with scenarios {
  raw = """
    MO,UN1,SF0.9996,EC1
    SP,PN1,N 0,E 0,EL100
    SP,PN2,N 0,E 999.6,EL100
    SP,PN3,N -99.96,E 0
    OC,OP1
    BK,BPM,BS0
    SS,FP4,AR45,ZE89,HD10
    LS,HI1.5,HR1.5
    SS,FP2,AR90,ZE90,SD1000
    SS,FP3,AR180,ZE89,HD100
    SS,FPSPIRE,AR10,ZE80
    """
  stdout = """
    FIELD BOOK REDUCTION
      Raw file  job
      Unit      meters
      Points    4
      Loops     none, so nothing was adjusted

    CHECK SHOTS
      Line  From  To     Observed less computed
         9  1     2      N +0.0000, E +0.0000, EL +0.0675
        10  1     3      N +0.0000, E +0.0000
        11  1     SPIRE  an angle with no distance, which locates nothing

    NOT USED
      Line  Reading
         7  ZE, since HI and HR aren't both set
        10  ZE, since there's no elevation to carry or to check
        11  ZE, since the line has no distance

    CORRECTIONS
      Point  Located by        Moved N  Moved E  Moved EL
      1      control
      2      control
      3      control
      4      side shot from 1  +0.0000  +0.0000         -

    """
  with_raw(raw, () => { expect run_command("job -p out") == CommandResult { stdout } })
}

test "the report shows held legs, and sightings that have only an angle" with scenarios {
  angles_only = "SS,FP2,AR359.58\nSS,FPspire,AR10\nSS,FPspire,AR10.0002"
  with_raw(square("100.03", angles_only).replace("TR,FP3", "SS,FP3"), () => {
    run = run_command("job -p out")
    expect run.exit_code == 1 and run.stderr == "fieldbook: job:11: the check shot misses 2\n"
    expect run.stdout.contains("300.0300 in 3 legs, with 1 more held fixed\n")
    rows = run.stdout.lines().map(line => line.words().list().join(" "))
    expect rows.has("12 3 spire 2 10-00-01.0 2.0\" - - - -")
    expect rows.has("11 3 2 -120.0\" OUTSIDE")
    expect rows.has("12 3 spire an angle with no distance, which locates nothing")
  })
}

test "an earlier pointing doesn't hide a check shot that misses" with scenarios {
  raw = """
    SP,PN1,N 0,E 0
    OC,OP1
    BK,BPM,BS0
    SS,FP3,AR45
    TR,FP2,AR0,HD300
    OC,OP2
    BK,BP1
    TR,FP3,AR270,HD310
    OC,OP3
    BK,BP2
    SS,FP1,AR315
    """
  stdout = """
    FIELD BOOK REDUCTION
      Raw file  job
      Unit      not stated
      Points    3
      Loops     none, so nothing was adjusted

    NEEDS ATTENTION
      line 4: the check shot misses 3
      line 11: the check shot misses 1

    CHECK SHOTS
      Line  From  To  Observed less computed
         4  1     3   -3381.1"                OUTSIDE
        11  3     1   -3381.1"                OUTSIDE

    CORRECTIONS
      Point  Located by       Moved N  Moved E  Moved EL
      1      control
      2      traverse from 1  +0.0000  +0.0000         -
      3      traverse from 2  +0.0000  +0.0000         -

    """
  stderr = missed_check(4, "3") + missed_check(11, "1")
  with_raw(raw, () => {
    expect run_command("job -p out") == CommandResult { exit_code: 1, stdout, stderr }
  })
}

test "an earlier BS doesn't hide a check shot that misses, and has to agree with it too"
    with scenarios {
  raw = """
    SP,PN1,N 0,E 0
    OC,OP1
    BK,BP3,BS45
    TR,FP2,AR315,HD300
    OC,OP2
    BK,BP1
    TR,FP3,AR270,HD310
    OC,OP3
    BK,BP2
    SS,FP1,AR315
    OC,OP1
    BK,BP6,BS225
    TR,FP5,AR316,HD300
    OC,OP5
    BK,BP1
    TR,FP6,AR270,HD300
    OC,OP6
    BK,BP5
    SS,FP1,AR315
    """
  stdout = """
    FIELD BOOK REDUCTION
      Raw file  job
      Unit      not stated
      Points    5
      Loops     none, so nothing was adjusted

    NEEDS ATTENTION
      line 10: the check shot misses 1
      line 19: the check shot misses 1

    CHECK SHOTS
      Line  From  To  Observed less computed
        10  3     1   -3381.1"                OUTSIDE
        19  6     1   +3600.0"                OUTSIDE

    CORRECTIONS
      Point  Located by       Moved N  Moved E  Moved EL
      1      control
      2      traverse from 1  +0.0000  +0.0000         -
      3      traverse from 2  +0.0000  +0.0000         -
      5      traverse from 1  +0.0000  +0.0000         -
      6      traverse from 5  +0.0000  +0.0000         -

    """
  stderr = missed_check(10, "1") + missed_check(19, "1")
  with_raw(raw, () => {
    expect run_command("job -p out") == CommandResult { exit_code: 1, stdout, stderr }
  })
}

test "a wrong pointing is checked once its target is located" with scenarios {
  raw = """
    SP,PN1,N 0,E 0
    OC,OP1
    BK,BPM,BS0
    SS,FP3,AR55
    TR,FP2,AR0,HD300
    OC,OP2
    BK,BP1
    TR,FP3,AR270,HD300
    OC,OP3
    BK,BP1
    SS,FP4,AR180,HD100
    """
  stdout = """
    FIELD BOOK REDUCTION
      Raw file  job
      Unit      not stated
      Points    4
      Loops     none, so nothing was adjusted

    NEEDS ATTENTION
      line 4: the check shot misses 3

    CHECK SHOTS
      Line  From  To  Observed less computed
         4  1     3   +36000.0"               OUTSIDE

    CORRECTIONS
      Point  Located by        Moved N  Moved E  Moved EL
      1      control
      2      traverse from 1   +0.0000  +0.0000         -
      3      traverse from 2   +0.0000  +0.0000         -
      4      side shot from 3  +0.0000  +0.0000         -

    """
  stderr = missed_check(4, "3")
  with_raw(raw, () => {
    expect run_command("job -p out") == CommandResult { exit_code: 1, stdout, stderr }
  })
}

test "pointings are compared with the adjusted points, and may be off by just the spread"
    with scenarios {
  raw = """
    SP,PN1,N 0,E 0
    OC,OP1
    BK,BPM,BS0
    SS,FPSPIRE,AR10
    SS,FP7,AR225.0100
    SS,FP4,AR45
    TR,FP6,AR180,HD100
    TR,FP2,AR0,HD300
    OC,OP2
    BK,BP1
    TR,FP3,AR270,HD400
    SS,FP4,AR270,HD300
    SS,FP1,AR0
    OC,OP3
    BK,BP2
    TR,FP1,AR323.0748,HD500.024
    OC,OP6
    BK,BP1
    SS,FP7,AR270,HD100
    """
  stdout = """
    FIELD BOOK REDUCTION
      Raw file  job
      Unit      not stated
      Points    6
      Loops     1 adjusted, 0 left unadjusted

    LOOP 1: ADJUSTED
      Route          1 - 2 - 3 - 1
      Closed on      line 16
      Length         1200.0240 in 3 legs
      Angle error    not checked, for lack of a closing angle
      Closing error  0.0240 (N -0.0151, E -0.0187), 1:49,965, within 1:10,000
      Height error   not checked, for lack of heights

    CHECK SHOTS
      Line  From  To     Observed less computed
         4  1     SPIRE  an angle with no distance, which locates nothing
         5  1     7      +60.0"
         6  1     4      -0.3"
        13  2     1      -3.2"

    CORRECTIONS
      Point  Located by        Moved N  Moved E  Moved EL
      1      control
      6      traverse from 1   +0.0000  +0.0000         -
      2      traverse from 1   +0.0038  +0.0047         -
      3      traverse from 2   +0.0088  +0.0109         -
      4      side shot from 2  +0.0038  +0.0047         -
      7      side shot from 6  +0.0000  +0.0000         -

    """
  with_raw(raw, () => { expect run_command("job -p out") == CommandResult { stdout } })
}

// It takes from the program the final points and azimuths, and which sightings are closing angles.
test "a pointing shows the larger of its misses from the final points and an earlier azimuth" {
  (raw, sights) = wander(even_moves(u64(each(0..500))), each(0.3, 3.0))
  reduced = reduction.reduce(raw, Limits {})
  points = unrounded_points(reduced)
  checks = review.review(reduced, Tolerance {}).checks
  for index, sight in sights {
    course = reduced.network.courses[index]
    is_closing = reduced.outcomes.any(outcome => outcome.circuit.closing_angle == index)
    if course.shot.distance is not none or is_closing { continue }

    var azimuths = List<F64>()
    if points.get("{sight.target}") is some(target) {
      azimuths.push(points["{sight.station}"].azimuth_to(target))
    }

    if course.known_direction is some(known)
        and rays.azimuth_of(reduced.rays, known) is some(earlier) {
      azimuths.push(F64(earlier) / 3600.0)
    }

    check = checks.first_where(each => each.course == index) else panic("a pointing is listed")
    observed = F64(reduced.rays[index].azimuth) / 3600.0
    misses = azimuths.map(azimuth => seconds_turned(azimuth, observed))
    worst = misses.max_by(miss => miss.abs()) else {
      expect check.difference == :nothing_to_compare and check.is_allowed
      continue
    }

    :direction(turn) = check.difference else panic("line {course.shot.line} isn't compared")

    // Near the limit, the point file's rounding may decide, as checks.tests shows.
    if (worst.abs() - 60.0).abs() < 0.5 { continue }
    expect F64(turn).abs().is_near(worst.abs(), 0.00001)
    expect misses.any(miss => miss.is_near(F64(turn), 0.00001))
    expect check.is_allowed == (worst.abs() <= 60.0)
  }
}

test "a survey has the same points and loop errors without its check shots" {
  raw = wander(even_moves(u64(each(0..500))), 0.2).0
  has_distances = each(true, false)
  var checked = "", unchecked = "", located: List<Text> = ["FP0", "FP1"]
  for line in raw.lines() {
    target = line.split(',').list()[1]
    is_check = line.starts_with("SS") and located.has(target)
    checked += "{if is_check and not has_distances { line.cut_text(",ZE").0 } else { line }}\n"
    if not is_check { unchecked += "{line}\n" }
    if line.contains(",SD") { located.push_unique(target) }
  }

  (found, expected) = (reduction.reduce(checked, Limits {}), reduction.reduce(unchecked, Limits {}))
  expect point_file.text(found) == point_file.text(expected)
  expect found.outcomes.map(each => (each.error, each.balance?.error, each.is_adjusted))
    == expected.outcomes.map(each => (each.error, each.balance?.error, each.is_adjusted))
}
