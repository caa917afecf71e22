// Positions, azimuths and circle readings that the crew typed, and that the survey contradicts.
import random
import server/scenarios { CommandResult, run_command }
import /src/closure { Limits }
import /src/point_file
import /src/reduction
import /src/report
import /src/review
import /src/spreads { Tolerance }
import ./support/command { with_raw }
import ./support/crew { Slip, even_moves, wander }
import ./support/points { final_backsights, unrounded_points }
import ./support/reports { report_of, section_rows }
import ./support/textbook { Spot, as_written, packed, seconds_apart }

test "an OC line that contradicts a measured point is listed" with scenarios {
  raw = """
    SP,PN1,N 1000,E 1000,EL100
    OC,OP1
    BK,OP1,BPA,BS0.0000,BC0.0000
    LS,HI5,HR5
    TR,OP1,FP2,AR90.0000,ZE90.0000,SD400
    OC,OP2,N 1000,E 1405,EL100
    BK,OP2,BP1,BC0.0000
    SS,OP2,FP3,AR90.0000,ZE90.0000,SD50
    """
  expected = """
    FIELD BOOK REDUCTION
      Raw file  job
      Unit      not stated
      Points    3
      Loops     none, so nothing was adjusted

    NOT USED
      Line  Reading
         6  position, which is off by N +0.0000, E +5.0000, EL +0.0000

    CORRECTIONS
      Point  Located by        Moved N  Moved E  Moved EL
      1      control
      2      traverse from 1   +0.0000  +0.0000   +0.0000
      3      side shot from 2  +0.0000  +0.0000   +0.0000

    """
  with_raw(raw, () => {
    expect run_command("job -p out") == CommandResult { stdout: expected }
  })
}

test "a figure is listed only if it's off by more than the spread" with scenarios {
  raw = """
    SP,PN1,N 1000,E 1000,EL100
    SP,PN2,N 2000,E 1000
    OC,OP1,N 1000.05,E 1000,EL99.95
    OC,OP1,N 1000.04,E 999.96
    OC,OP1,N 1000,E 1000,EL99.9499
    OC,OP2,N 2000,E 1000,EL7
    BK,OP2,BP1,BS180.0100,BC0.0000
    SS,OP2,FP3,AR90.0000,HD50
    BK,OP2,BP1,BS179.5859,BC0.0000
    SS,OP2,FP4,AR270.0000,HD50
    """
  expected = """
    FIELD BOOK REDUCTION
      Raw file  job
      Unit      not stated
      Points    4
      Loops     none, so nothing was adjusted

    NOT USED
      Line  Reading
         4  position, which is off by N +0.0400, E -0.0400
         5  position, which is off by N +0.0000, E +0.0000, EL -0.0501
         9  BS, since the backsight's azimuth is 180-00-00.0

    CORRECTIONS
      Point  Located by        Moved N  Moved E  Moved EL
      1      control
      2      control
      3      side shot from 2  +0.0000  +0.0000         -
      4      side shot from 2  +0.0000  +0.0000         -

    """
  with_raw(raw, () => {
    expect run_command("job -p out --distance-spread 0.05") == CommandResult { stdout: expected }
  })
}

test "an OC line may agree with either the unadjusted position or the final one" with scenarios {
  raw = """
    SP,PN1,N 1000,E 1000
    SP,PN3,N 1000,E 3000.16
    OC,OP1
    BK,OP1,BPA,BS0.0000,BC0.0000
    TR,OP1,FP2,AR90.0000,HD1000
    OC,OP2,N 1000,E 2000
    OC,OP2,N 1000,E 2000.08
    OC,OP2,N 1000,E 2000.04
    BK,OP2,BP1,BS270.0000,BC0.0000
    TR,OP2,FP3,AR180.0000,HD1000
    """
  expected = """
    FIELD BOOK REDUCTION
      Raw file  job
      Unit      not stated
      Points    3
      Loops     1 adjusted, 0 left unadjusted

    LOOP 1: ADJUSTED
      Route          1 - 2 - 3
      Closed on      line 10
      Length         2000.0000 in 2 legs
      Angle error    not checked, for lack of a closing angle
      Closing error  0.1600 (N +0.0000, E -0.1600), 1:12,500, within 1:10,000
      Height error   not checked, for lack of heights

    NOT USED
      Line  Reading
         8  position, which is off by N +0.0000, E -0.0400

    CORRECTIONS
      Point  Located by       Moved N  Moved E  Moved EL
      1      control
      3      control
      2      traverse from 1  +0.0000  +0.0800         -

    """
  with_raw(raw, () => {
    expect run_command("job -p out") == CommandResult { stdout: expected }
  })
}

test "a later round's BS that contradicts the first is listed" with scenarios {
  raw = """
    SP,PN1,N 1000,E 1000
    OC,OP1
    BK,OP1,BP2,BS10.0000,BC0.0000
    BD,OP1,FP2,AR0.0000,HD100
    BK,OP1,BP2,BS100.0000,BC0.0000
    SS,OP1,FP3,AR90.0000,HD10
    """
  expected = """
    FIELD BOOK REDUCTION
      Raw file  job
      Unit      not stated
      Points    3
      Loops     none, so nothing was adjusted

    NOT USED
      Line  Reading
         4  AR, since nothing but the backsight was sighted after its BK line
         5  BS, since the backsight's azimuth is 10-00-00.0

    CORRECTIONS
      Point  Located by        Moved N  Moved E  Moved EL
      1      control
      2      backsight from 1  +0.0000  +0.0000         -
      3      side shot from 1  +0.0000  +0.0000         -

    """
  with_raw(raw, () => {
    expect run_command("job -p out") == CommandResult { stdout: expected }
  })
}

test "a BC that the backsight's readings contradict is listed, after any BS" with scenarios {
  raw = """
    SP,PN1,N 0,E 0
    SP,PN9,N 1000,E 0
    SP,PN8,N 0,E 1000
    SP,PN7,N -1000,E 0
    SP,PN6,N 0,E -1000
    OC,OP1
    BK,BP9,BC0
    SS,FP2,AR90,HD500
    BD,FP9,AR0.1000
    BK,BP8,BC0.0030
    BD,FP8,AR359.5930
    SS,FP3,AR45,HD50
    BK,BP7,BS10,BC90
    BR,FP7,AR270.0101
    SS,FP4,AR135,HD50
    BK,BP6
    BD,FP6,AR30
    SS,FP5,AR75,HD50
    """
  stdout = """
    FIELD BOOK REDUCTION
      Raw file  job
      Unit      not stated
      Points    9
      Loops     none, so nothing was adjusted

    NOT USED
      Line  Reading
         7  BC, since the backsight was read at 0-10-00.0
        13  BS, since the backsight's azimuth is 180-00-00.0
        13  BC, since the backsight was read at 90-01-01.0

    CORRECTIONS
      Point  Located by        Moved N  Moved E  Moved EL
      1      control
      9      control
      8      control
      7      control
      6      control
      2      side shot from 1  +0.0000  +0.0000         -
      3      side shot from 1  +0.0000  +0.0000         -
      4      side shot from 1  +0.0000  +0.0000         -
      5      side shot from 1  +0.0000  +0.0000         -

    """
  with_raw(raw, () => { expect run_command("job -p out") == CommandResult { stdout } })
}

// The line and the first word of each of the report's rows under NOT USED.
fn listed_as_unused(reduced: reduction.Reduction, tolerance: Tolerance) -> List<(Int, Text)> {
  section_rows(report_of(reduced, tolerance: tolerance), "NOT USED").map(row => {
    words = row.cut(',').0.words().list()
    (words[0].to_int() else panic("a row begins with its line"), "{words[1]}")
  })
}

// After each sighting, the crew types its station's position and its backsight's azimuth again,
// starting from either the unadjusted figures or the final ones.
test "a position or an azimuth is listed just when the survey contradicts it, and moves nothing" {
  seed = u64(each(0..300))
  (plain, sights) = wander(even_moves(seed), 0.3)
  unadjusted = reduction.reduce(plain, Limits { ratio: 1_000_000_000, angle: 0 })
  final = reduction.reduce(plain, Limits {})
  points = [unrounded_points(unadjusted), unrounded_points(final)]
  backsights = [final_backsights(sights, unadjusted), final_backsights(sights, final)]

  var rng = random.new(seed), located: List<Int> = [0, 1], expected = List<(Int, Text)>()
  var lines: List<Text> = plain.lines()[..3].map(line => "{line}")
  for index, sight in sights {
    lines += plain.lines()[3 + 4 * index..][..4].map(line => "{line}")
    if backsights.all(found => seconds_apart(found[index], as_written(sight.given_azimuth)) > 2.0) {
      expected.push((lines.size - 1, "BS"))
    }

    if final.rays[index].end is not none { located.push_unique(sight.target) }

    station = "{sight.station}"
    near = points[rng.below(2)][station].onward(
      F64(rng.below(360)),
      [0.0, 0.004, 0.006, 5.0][rng.below(4)],
    )
    spot = Spot { ..near, up: near.up + [0.0, 0.0, 0.0045, -0.0055][rng.below(4)] }
    lines.push(
      "OC,OP{station},N {spot.north.to_fixed(6)},E {spot.east.to_fixed(6)},EL{spot.up.to_fixed(6)}"
    )
    if not points.any(found => found[station].is_near(spot, 0.005)) {
      expected.push((lines.size, "position"))
    }

    // A second azimuth to a point with no position is refused, as book.tests shows.
    if not located.has(sight.backsight) { continue }
    if rng.below(2) == 0 { lines.push("BK,BS0") }
    azimuth = backsights[rng.below(2)][index] + [0.0, 1.5, -2.5, 648_000.0][rng.below(4)] / 3600.0
    lines.push("BK,BP{sight.backsight},BS{packed(azimuth)}")
    if backsights.all(found => seconds_apart(found[index], azimuth) > 2.0) {
      expected.push((lines.size, "BS"))
    }
  }

  typed = reduction.reduce(lines.join("\n"), Limits {})
  expect point_file.text(typed) == point_file.text(final)
  expect listed_as_unused(typed, Tolerance { angle: 2, distance: 0.005 }) == expected
}

// One round, whose circle was set to `zero` degrees. Its BC and its readings of the backsight are
// off from that by so many seconds.
data Round { zero: u8, circle: Slip?, direct: List<Slip>, reversed: List<Slip>, has_shot: Bool }

test "a BC is listed just when its round's readings contradict it, and they still replace it" (
  rounds: [Round; 3],
) {
  var lines: List<Text> = ["SP,PN1,N 0,E 0", "OC,OP1"], without_circles = copy lines
  var expected = List<(Int, Text)>()
  for index, round in rounds {
    zero = F64(round.zero)
    circle = round.circle.map(slip => ",BC{packed(zero + F64(slip) / 3600.0)}") else ""
    readings = if round.direct.is_empty() { round.reversed } else { round.direct }
    lines.push("BK,BPM,BS0{circle}")
    without_circles.push("BK,BPM,BS0{if readings.is_empty() { circle } else { "" }}")
    if round.circle is some(slip)
        and (readings.sum() - slip * readings.size).abs() > 10 * readings.size {
      expected.push((lines.size, "BC"))
    }

    var sightings =
      round.reversed.map(slip => "BR,FPM,AR{packed(zero + 180.0 + F64(slip) / 3600.0)}")
    if round.has_shot { sightings.push("SS,FPs{index},AR90,HD500") }
    sightings += round.direct.map(slip => "BD,FPM,AR{packed(zero + F64(slip) / 3600.0)}")
    lines += sightings
    without_circles += sightings
  }

  (found, plain) = (
    reduction.reduce(lines.join("\n"), Limits {}),
    reduction.reduce(without_circles.join("\n"), Limits {}),
  )
  tolerance = Tolerance { angle: 10 }
  expect listed_as_unused(found, tolerance).filter(row => row.1 != "AR") == expected
  expect point_file.text(found) == point_file.text(plain)
  expect report.warnings(found, review.review(found, tolerance))
    == report.warnings(plain, review.review(plain, tolerance))
}
