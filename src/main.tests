// These tests run the real main on a simulated machine.
import server/scenarios { CommandResult, read_file, run_command, write_file }
import ./tests/support/command { failed_loop, refused_run, with_raw }
import ./tests/support/estates { Blunder, Lot }
import ./tests/support/points { read_points }
import ./tests/support/surveys { elm, elm_points, elm_report, spur, spur_points, square }

test "an open traverse and its side shot reach the point file" with scenarios {
  with_raw(spur, () => {
    expect run_command("job --points out").exit_code == 0
    expect read_file("out") == spur_points
  })
}

// In ten-thousandths, up to the limit of a coordinate.
type Coordinate = Int where -10_000_000_000_000 <= it <= 10_000_000_000_000

fn coordinate_text(value: Coordinate) -> Text {
  "{if value < 0 { "-" } else { "" }}{value.abs() / 10_000}.{(value.abs() % 10_000).zero_pad(4)}"
}

test "a control point's row has the very digits that the file gave" (
  position: (Coordinate, Coordinate, Coordinate),
  is_stored: Bool,
) with scenarios {
  (north, east, up) =
    (coordinate_text(position.0), coordinate_text(position.1), coordinate_text(position.2))
  fields = "1,N {north},E {east},EL{up},--6\" PIPE, BENT"
  given = if is_stored { "SP,PN{fields}" } else { "OC,OP{fields}" }

  // An adjusted loop starts and ends there, and the collector repeats other coordinates for it.
  with_raw(square("100.02").replace("SP,PN1,N 0,E 0", given) + "OC,OP1,N 1,E 2,EL3", () => {
    expect run_command("job -p out").stdout.contains("1 adjusted")
    expect read_file("out")?.lines().first() == "1,{north},{east},{up},\"6\"\" PIPE, BENT\""
  })
}

test "a zenith beside a level distance gives the point its elevation" with scenarios {
  with_raw("OC,OP1,N 0,E 0,EL50\nBK,BS0\nLS,HI1.5,HR2\nSS,FP2,AR1,ZE89,HD10", () => {
    expect run_command("job --points out").exit_code == 0
    expect read_file("out") == "1,0.0000,0.0000,50.0000,\n2,9.9985,0.1745,49.6746,\n"
  })
}

test "a Windows file with a Latin-1 note reads the same" with scenarios {
  with_raw("", () => {
    write_file("job", concat(["--20", [0xb0], "C\r\n", spur.replace("\n", "\r\n")]))
    expect run_command("job --points out").exit_code == 0
    expect read_file("out") == spur_points
  })
}

test "a refused file names each bad line, and nothing is written" with scenarios {
  with_raw(spur.replace("AR90.0000", "AR89.6000"), () => {
    reason = "AR89.6000: the minutes must be below 60"
    expect run_command("job --points out")
      == refused_run("job:5: {reason}\nfieldbook: job:8: {reason}")
    expect read_file("out") == "earlier"
  })
}

test "a backsight on top of the station is refused" with scenarios {
  with_raw("SP,PN1,N 0,E 0\nSP,PN2,N 0,E 0\nOC,OP1\nBK,BP2\nSS,FP3,AR0,HD1", () => {
    expect run_command("job --points out")
      == refused_run("job:4: the backsight has the same position as the station")
  })
}

test "a missing or empty raw file is refused" with scenarios {
  with_raw("", () => {
    expect run_command("gone --points out") == refused_run("gone: no such file or folder")
    expect run_command("job --points out") == refused_run("job: it has no points")
    expect read_file("out") == "earlier"
  })
}

test "the example gives its point file and its report" with scenarios {
  with_raw("", () => {
    write_file("elm.rw5", elm)
    expect run_command("elm.rw5 -p out") == CommandResult { stdout: elm_report }
    expect run_command("elm.rw5 -p out -r report") == CommandResult {}
    expect read_file("out") == elm_points
    expect read_file("report") == elm_report
  })
}

test "a loop outside the allowed error is reported, and its points are still written"
    with scenarios {
  with_raw(square("100.5", "SS,FPs,AR180,HD1"), () => {
    warning = "loop 1 is outside the allowed error, and was left unadjusted"
    run = run_command("job -p out")
    expect run.exit_code == 1 and run.stderr == "fieldbook: job:14: {warning}\n"
    expect run.stdout.contains("NEEDS ATTENTION\n  line 14: {warning}\n\nLOOP 1: NOT ADJUSTED\n")
    expect run.stdout.contains("0.5000 (N -0.5000, E +0.0000), 1:801, OUTSIDE 1:10,000\n")
    expect run.stdout.count("rests on an unadjusted loop") == 4
    expect read_file("out")?.contains("s,101.0000,100.0000,,\n") == true
    expect run_command("job -p out --ratio 801").exit_code == 0
    expect run_command("job -p out --ratio 802").exit_code == 1
  })
}

test "one bad loop among good ones is reported, and it alone is left as measured" (
  lots: [Lot; 4],
  bad_lot: u8?,
  blunder: Blunder,
) with scenarios {
  bad = bad_lot.map(lot => Int(lot) % 4)
  estate = estates.survey(lots, bad, blunder)
  with_raw(estate.raw, () => {
    run = run_command("job -p out")
    if bad is some(index) {
      warning = "{estate.closing_lines[index]}: loop {index + 1} is outside the allowed error, and "
        + "was left unadjusted"
      expect run.exit_code == 1 and run.stderr == "fieldbook: job:{warning}\n"
      expect run.stdout.contains(
        "3 adjusted, 1 left unadjusted\n\nNEEDS ATTENTION\n  line {warning}\n\n"
      )

      row = match blunder {
        :angle => "Angle"
        :distance => "Closing"
        :height => "Height"
      }

      expect run.stdout.lines()
          .filter(line => line.contains("OUTSIDE"))
          .map(line => line.words().first())
        == [row]
    } else {
      expect run.exit_code == 0 and run.stderr == ""
      expect run.stdout.contains("4 adjusted, 0 left unadjusted\n\nLOOP 1")
      expect not run.stdout.contains("OUTSIDE")
    }

    for index in 0..4 {
      verdict = if bad == index { "NOT ADJUSTED" } else { "ADJUSTED" }
      expect run.stdout.contains("LOOP {index + 1}: {verdict}\n")
    }

    marked = run.stdout.lines().filter(line => line.ends_with("rests on an unadjusted loop"))
    expect Set.of(marked.map(line => "{line.trim().cut(' ').0}")) == estate.in_doubt

    points = read_points(read_file("out") else "")
    expect points.size == estate.points.size
    for name, expected in estate.points { expect points[name].is_near(expected, 0.0002) }
  })
}

test "each limit has its option" with scenarios {
  (option, warning, outside) = each(
    ("--height-ratio 90000", "26: loop 1 is outside", "1:80,428, OUTSIDE 1:90,000\n"),
    ("--angle 6", "26: loop 1 is outside", "in 5 angles, OUTSIDE 13.4\"\n"),
    ("--angle-spread 5.9", "8: the sightings of 2 disagree", "0.0115  OUTSIDE\n"),
    ("--distance-spread 0.003", "8: the sightings of 2 disagree", "0.0115  OUTSIDE\n"),
  )
  with_raw(elm, () => {
    run = run_command("job -p out {option}")
    expect run.exit_code == 1 and run.stderr.starts_with("fieldbook: job:{warning}")
    expect run.stdout.contains(outside)
  })
}

test "a loop that closed on a new name reduces as if it had used the old one" with scenarios {
  (outward, back) = elm.cut_text("OC,OP4")
  renamed = (back else panic("the example occupies 4")).replace("P1", "P6")
  with_raw("{outward}OC,OP4{renamed}", () => {
    expect run_command("job -p out").stdout.contains("none, so nothing was adjusted")
    expect run_command("job -p out --same 6=1").exit_code == 0
    expect read_file("out") == elm_points
  })
}

test "an alias that can't be right is refused" with scenarios {
  with_raw(spur, () => {
    expect run_command("job -p out --same {each("3=9", "9=1")}")
      == refused_run("--same: the raw file has no point 9")
    expect run_command("job -p out --same {each("3=3", "3=1 --same 3=2", "3=2 --same 2=1")}")
      == refused_run("--same: each name can stand for only one point, which isn't an alias itself")
    expect run_command("job -p out --same {each("3", "3=", "=1")}").stderr
      .contains("must be two point names")
  })
}

test "a wrong distance is named" with scenarios {
  expected = """
    FIELD BOOK REDUCTION
      Raw file  job
      Unit      US survey feet
      Points    9
      Loops     0 adjusted, 1 left unadjusted

    NEEDS ATTENTION
      line 26: loop 1 is outside the allowed error, and was left unadjusted

    LOOP 1: NOT ADJUSTED
      Route             1 - 2 - 3 - 4 - 1
      Closed on         line 26
      Length            1646.7096 in 4 legs
      Angle error       +14.0" in 5 angles, within 44.7"
      Before balancing  9.0143 (N -0.8684, E +8.9724), 1:182
      Closing error     9.0279 (N -0.8786, E +8.9850), 1:182, OUTSIDE 1:10,000
      Height error      +0.0494, 1:33,363, within 1:5,000
      Suspect           line 18, distance 3 to 4, too short by 9.0279, leaving 0.0184

    REPEATED SIGHTINGS
      Line  From  To  Times        Angle  Spread  Distance  Spread    Rise  Spread
         8  1     2       2  260-53-37.0    6.0"  393.6920  0.0039  3.4154  0.0115

    CHECK SHOTS
      Line  From  To  Observed less computed
        17  3     2   N -0.0072, E -0.0007, EL -0.0078

    CORRECTIONS
      Point  Located by        Moved N  Moved E  Moved EL
      1      control
      2      traverse from 1   +0.0000  +0.0000   +0.0000  rests on an unadjusted loop
      101    side shot from 1  +0.0000  +0.0000   +0.0000
      3      traverse from 2   +0.0000  +0.0000   +0.0000  rests on an unadjusted loop
      102    side shot from 2  +0.0000  +0.0000   +0.0000  rests on an unadjusted loop
      4      traverse from 3   +0.0000  +0.0000   +0.0000  rests on an unadjusted loop
      103    side shot from 3  +0.0000  +0.0000   +0.0000  rests on an unadjusted loop
      5      traverse from 3   +0.0000  +0.0000   +0.0000  rests on an unadjusted loop
      104    side shot from 5  +0.0000  +0.0000   +0.0000  rests on an unadjusted loop

    """
  with_raw(elm.replace("SD454.684", "SD445.684"), () => {
    expect run_command("job -p out")
      == CommandResult { exit_code: 1, stdout: expected, stderr: failed_loop(26, 1) }
  })
}

test "a leg of an adjusted loop isn't a suspect" with scenarios {
  raw = """
    SP,PN1,N 1000,E 1000,EL50
    SP,PN9,N 500,E 1000
    OC,OP1
    BK,OP1,BP9,BC0
    TR,OP1,FP2,AR180,HD400
    OC,OP2
    BK,OP2,BP1,BC0
    TR,OP2,FP3,AR270,HD300
    OC,OP3
    BK,OP3,BP2,BC0
    TR,OP3,FP4,AR270,HD400
    OC,OP4
    BK,OP4,BP3,BC0
    TR,OP4,FP1,AR270,HD300
    OC,OP2
    BK,OP2,BP1,BC0
    TR,OP2,FP5,AR180,HD200
    OC,OP5
    BK,OP5,BP2,BC0
    TR,OP5,FP6,AR270,HD302
    OC,OP6
    BK,OP6,BP5,BC0
    TR,OP6,FP3,AR270,HD200.01
    """
  expected = """
    FIELD BOOK REDUCTION
      Raw file  job
      Unit      not stated
      Points    7
      Loops     1 adjusted, 1 left unadjusted

    NEEDS ATTENTION
      line 23: loop 2 is outside the allowed error, and was left unadjusted

    LOOP 1: ADJUSTED
      Route          1 - 2 - 3 - 4 - 1
      Closed on      line 14
      Length         1400.0000 in 4 legs
      Angle error    not checked, for lack of a closing angle
      Closing error  0.0000 (N +0.0000, E +0.0000), exact, within 1:10,000
      Height error   not checked, for lack of heights

    LOOP 2: NOT ADJUSTED
      Route          2 - 5 - 6 - 3 - 2
      Closed on      line 23
      Length         702.0100 in 3 legs, with 1 more held fixed
      Angle error    not checked, for lack of a closing angle
      Closing error  2.0000 (N -0.0100, E +2.0000), 1:351, OUTSIDE 1:10,000
      Height error   not checked, for lack of heights
      Suspect        line 20, distance 5 to 6, too long by 2.0000, leaving 0.0100

    CORRECTIONS
      Point  Located by       Moved N  Moved E  Moved EL
      1      control
      9      control
      2      traverse from 1  +0.0000  +0.0000         -
      3      traverse from 2  +0.0000  +0.0000         -
      4      traverse from 3  +0.0000  +0.0000         -
      5      traverse from 2  +0.0000  +0.0000         -  rests on an unadjusted loop
      6      traverse from 5  +0.0000  +0.0000         -  rests on an unadjusted loop

    """
  with_raw(raw, () => {
    expect run_command("job -p out")
      == CommandResult { exit_code: 1, stdout: expected, stderr: failed_loop(23, 2) }
  })
}

test "a wrong angle is named" with scenarios {
  expected = """
    FIELD BOOK REDUCTION
      Raw file  job
      Unit      US survey feet
      Points    9
      Loops     0 adjusted, 1 left unadjusted

    NEEDS ATTENTION
      line 26: loop 1 is outside the allowed error, and was left unadjusted

    LOOP 1: NOT ADJUSTED
      Route          1 - 2 - 3 - 4 - 1
      Closed on      line 26
      Length         1655.7094 in 4 legs
      Angle error    +554.0" in 5 angles, OUTSIDE 44.7"
      Closing error  1.0183 (N +1.0075, E -0.1482), 1:1,625, OUTSIDE 1:10,000
      Height error   -0.0206, 1:80,428, within 1:5,000
      Suspect        line 13, angle at 2 to 3, too large by 0-09-14.0, leaving 0.0409

    REPEATED SIGHTINGS
      Line  From  To  Times        Angle  Spread  Distance  Spread    Rise  Spread
         8  1     2       2  260-53-37.0    6.0"  393.6920  0.0039  3.4154  0.0115

    CHECK SHOTS
      Line  From  To  Observed less computed
        17  3     2   N -0.0072, E -0.0007, EL -0.0078

    CORRECTIONS
      Point  Located by        Moved N  Moved E  Moved EL
      1      control
      2      traverse from 1   +0.0000  +0.0000   +0.0000  rests on an unadjusted loop
      101    side shot from 1  +0.0000  +0.0000   +0.0000
      3      traverse from 2   +0.0000  +0.0000   +0.0000  rests on an unadjusted loop
      102    side shot from 2  +0.0000  +0.0000   +0.0000  rests on an unadjusted loop
      4      traverse from 3   +0.0000  +0.0000   +0.0000  rests on an unadjusted loop
      103    side shot from 3  +0.0000  +0.0000   +0.0000  rests on an unadjusted loop
      5      traverse from 3   +0.0000  +0.0000   +0.0000  rests on an unadjusted loop
      104    side shot from 5  +0.0000  +0.0000   +0.0000  rests on an unadjusted loop

    """
  with_raw(elm.replace("AR104.2332", "AR104.3232"), () => {
    expect run_command("job -p out")
      == CommandResult { exit_code: 1, stdout: expected, stderr: failed_loop(26, 1) }
  })
}

test "a loop may have two suspects, or none, or no row if only its height fails" with scenarios {
  raw = """
    SP,PN1,N 1000,E 1000,EL50
    SP,PN9,N 500,E 1000
    LS,HI5,HR5
    OC,OP1
    BK,OP1,BP9,BC0
    TR,OP1,FP2,AR180,HD400
    OC,OP2
    BK,OP2,BP1,BC0
    TR,OP2,FP3,AR270,HD300
    OC,OP3
    BK,OP3,BP2,BC0
    TR,OP3,FP4,AR270,HD400
    OC,OP4
    BK,OP4,BP3,BC0
    TR,OP4,FP1,AR270,HD300.02
    OC,OP1
    BK,OP1,BP4,BC0
    TR,OP1,FP9,AR89
    OC,OP1
    BK,OP1,BP9,BC0
    TR,OP1,FP5,AR90,HD101
    OC,OP5
    BK,OP5,BP1,BC0
    TR,OP5,FP6,AR270,HD202
    OC,OP6
    BK,OP6,BP5,BC0
    TR,OP6,FP7,AR270,HD100
    OC,OP7
    BK,OP7,BP6,BC0
    TR,OP7,FP1,AR270,HD200
    OC,OP1
    BK,OP1,BP9,BC0
    TR,OP1,FP10,AR45,ZE90,HD100
    OC,OP10
    BK,OP10,BP1,BC0
    TR,OP10,FP11,AR300,ZE89,HD100
    OC,OP11
    BK,OP11,BP10,BC0
    TR,OP11,FP1,AR300,ZE90,HD100
    """
  expected = """
    FIELD BOOK REDUCTION
      Raw file  job
      Unit      not stated
      Points    10
      Loops     0 adjusted, 3 left unadjusted

    NEEDS ATTENTION
      line 15: loop 1 is outside the allowed error, and was left unadjusted
      line 30: loop 2 is outside the allowed error, and was left unadjusted
      line 39: loop 3 is outside the allowed error, and was left unadjusted

    LOOP 1: NOT ADJUSTED
      Route          1 - 2 - 3 - 4 - 1
      Closed on      line 15
      Length         1400.0200 in 4 legs
      Angle error    -3600.0" in 5 angles, OUTSIDE 44.7"
      Closing error  0.0200 (N +0.0000, E -0.0200), 1:70,001, within 1:10,000
      Height error   not checked, for lack of heights
      Suspect        line 6, angle at 1 to 2, too small by 1-00-00.0, leaving 0.0200
      Suspect        line 18, angle at 1 to 9, too small by 1-00-00.0, leaving 0.0200

    LOOP 2: NOT ADJUSTED
      Route          1 - 5 - 6 - 7 - 1
      Closed on      line 30
      Length         603.0000 in 4 legs
      Angle error    not checked, for lack of a closing angle
      Closing error  2.2361 (N +2.0000, E -1.0000), 1:269, OUTSIDE 1:10,000
      Height error   not checked, for lack of heights
      Suspect        no single angle or distance

    LOOP 3: NOT ADJUSTED
      Route          1 - 10 - 11 - 1
      Closed on      line 39
      Length         300.0000 in 3 legs
      Angle error    not checked, for lack of a closing angle
      Closing error  0.0000 (N +0.0000, E +0.0000), exact, within 1:10,000
      Height error   +1.7455, 1:171, OUTSIDE 1:5,000

    CORRECTIONS
      Point  Located by        Moved N  Moved E  Moved EL
      1      control
      9      control
      2      traverse from 1   +0.0000  +0.0000         -  rests on an unadjusted loop
      3      traverse from 2   +0.0000  +0.0000         -  rests on an unadjusted loop
      4      traverse from 3   +0.0000  +0.0000         -  rests on an unadjusted loop
      5      traverse from 1   +0.0000  +0.0000         -  rests on an unadjusted loop
      6      traverse from 5   +0.0000  +0.0000         -  rests on an unadjusted loop
      7      traverse from 6   +0.0000  +0.0000         -  rests on an unadjusted loop
      10     traverse from 1   +0.0000  +0.0000   +0.0000  rests on an unadjusted loop
      11     traverse from 10  +0.0000  +0.0000   +0.0000  rests on an unadjusted loop

    """
  stderr = failed_loop(15, 1) + failed_loop(30, 2) + failed_loop(39, 3)
  with_raw(raw, () => {
    expect run_command("job -p out") == CommandResult { exit_code: 1, stdout: expected, stderr }
  })
}

// A square that closes on a new name, 0.08 long and 0.1 high.
const rough_square = """
  SP,PN1,N 0,E 0,EL10
  LS,HI5,HR5
  OC,OP1
  BK,BPA,BS0
  TR,FP2,AR90,ZE90,SD100
  OC,OP2
  BK,BP1
  TR,FP3,AR90,ZE90,SD100
  OC,OP3
  BK,BP2
  TR,FP4,AR90,ZE90,SD100
  OC,OP4
  BK,BP3
  LS,HR4.9
  TR,FP6,AR90,ZE90,SD100.08
  """

test "a loop that the default ratios fail is adjusted under looser ones" with scenarios {
  stdout = """
    FIELD BOOK REDUCTION
      Raw file  job
      Unit      not stated
      Points    4
      Loops     1 adjusted, 0 left unadjusted

    LOOP 1: ADJUSTED
      Route          1 - 2 - 3 - 4 - 1
      Closed on      line 15
      Length         400.0800 in 4 legs
      Angle error    not checked, for lack of a closing angle
      Closing error  0.0800 (N -0.0800, E +0.0000), 1:5,001, within 1:5,000
      Height error   +0.1000, 1:4,000, within 1:4,000

    CORRECTIONS
      Point  Located by       Moved N  Moved E  Moved EL
      1      control
      2      traverse from 1  +0.0200  +0.0000   -0.0250
      3      traverse from 2  +0.0400  +0.0000   -0.0500
      4      traverse from 3  +0.0600  +0.0000   -0.0750

    """
  with_raw(rough_square, () => {
    expect run_command("job -p out --same 6=1 -r report")
      == CommandResult { exit_code: 1, stderr: failed_loop(15, 1) }
    expect run_command("job -p out --same 6=1 --ratio 5000 --height-ratio 4000")
      == CommandResult { stdout }
  })
}
