// Runs with an edits file.
import server/scenarios { CommandResult, read_file, run_command, write_file }
import ./support/by_hand
import ./support/command { failed_loop, refused_run, run_edited, with_raw }
import ./support/reports { section_rows }
import ./support/surveys { elm, one_shot, spur, square }

test "edits that mend a loop need no attention" with scenarios {
  raw = """
    JB,NMELM STREET,DT01-08-2027
    --A made-up lot survey: one loop of four stations, with side shots and a spur.
    MO,AD0,UN2,SF1.00000000,EC0,EO0.0,AU0
    SP,PN1,N 5000.0000,E 5000.0000,EL100.000,--BRASS CAP
    OC,OP1
    BK,OP1,BPMARK,BS180.0000,BC0.0000
    LS,HI5.10,HR5.00
    FD,OP1,FP2,AR260.5340,ZE89.3106,SD393.704,--HUB
    FR,OP1,FP2,AR80.5334,ZE270.2900,SD393.708
    SS,OP1,FP101,AR239.4703,ZE89.1748,SD40.737,--HYDRANT
    OC,OP2
    BK,OP2,BP1,BC0.0000
    --rod raised for the hedge
    TR,OP2,FP3,AR104.2332,ZE89.0950,SD351.078,--HUB
    --rod back down
    SS,OP2,FP102,AR152.2434,ZE89.2922,SD65.081,--IRON PIN
    OC,OP3
    BK,OP3,BP2,BC0.0000
    BD,OP3,FP2,AR0.0000,ZE90.4718,SD351.081
    TR,OP3,FP4,AR90.1106,ZE90.2643,SD445.684,--NAIL
    SS,OP3,FP103,AR220.4059,ZE89.1322,SD55.295,--IRON PIN, BENT
    SS,OP3,FP103,AR220.4059,HD31.2
    TR,OP3,FP5,AR214.5308,ZE89.1730,SD246.742,--SPUR
    OC,OP5
    BK,OP5,BP3,BC0.0000
    SS,OP5,FP104,AR110.1952,ZE89.1415,SD37.574,--FENCE CORNER
    OC,OP4
    BK,OP4,BP3,BC0.0000
    TR,OP4,FP1,AR80.3355,ZE90.3621,SD456.332
    --The closing angle
    OC,OP1
    BK,OP1,BP4,BC0.0000
    TR,OP1,FPMARK,AR183.5804
    """
  fixes = """
    --Checked against the paper book
    20,SD454.684,--digits swapped

    14,HR5.50,--rod raised, and not keyed in
    22,skip,--hit a car
    """
  expected = """
    FIELD BOOK REDUCTION
      Raw file  job
      Unit      US survey feet
      Points    9
      Loops     1 adjusted, 0 left unadjusted

    EDITS
      Line  Was                             Now        Reason
        14  -                               HR5.50     rod raised, and not keyed in
        20  SD445.684                       SD454.684  digits swapped
        22  SS,OP3,FP103,AR220.4059,HD31.2  skip       hit a car

    LOOP 1: ADJUSTED
      Route             1 - 2 - 3 - 4 - 1
      Closed on         line 29
      Length            1655.7094 in 4 legs
      Angle error       +14.0" in 5 angles, within 44.7"
      Before balancing  0.0171 (N -0.0104, E +0.0137), 1:96,554
      Closing error     0.0336 (N -0.0209, E +0.0263), 1:49,285, within 1:10,000
      Height error      -0.0201, 1:82,238, within 1:5,000

    REPEATED SIGHTINGS
      Line  From  To  Times        Angle  Spread  Distance  Spread    Rise  Spread
         8  1     2       2  260-53-37.0    6.0"  393.6920  0.0039  3.4154  0.0115

    CHECK SHOTS
      Line  From  To  Observed less computed
        19  3     2   N -0.0027, E -0.0062, EL -0.0030

    CORRECTIONS
      Point  Located by        Moved N  Moved E  Moved EL
      1      control
      2      traverse from 1   +0.0103  -0.0071   +0.0048
      101    side shot from 1  +0.0000  +0.0000   +0.0000
      3      traverse from 2   +0.0156  -0.0222   +0.0091
      102    side shot from 2  +0.0110  -0.0076   +0.0048
      4      traverse from 3   +0.0029  -0.0311   +0.0146
      103    side shot from 3  +0.0166  -0.0232   +0.0091
      5      traverse from 3   +0.0199  -0.0273   +0.0091
      104    side shot from 5  +0.0194  -0.0282   +0.0091

    """
  with_raw(raw, () => {
    expect run_edited(fixes) == CommandResult { stdout: expected }
  })
}

test "edits mend lines that would be refused, and are listed after what needs attention"
    with scenarios {
  raw = """
    SP,PN1,N 1000,E 1000
    SP,PN9,N 500,E 1000
    GPS,PN9
    LS,HI5,HR5
    OC,OP1
    BK,OP1,BP9,BC0
    SS,OP1,FP3,AR216,HD499
    TR,OP1,FP2,AR179.6000,ZE90,SD400
    OC,OP2
    BK,OP2,BP1,BC0
    SS,OP2,FP3,AR270,ZE90,SD300,CE0
    OC,OP3
    BK,OP3,BP2,BC0
    TR,OP3,FP4,AR270,ZE90,SD400
    OC,OP4
    BK,OP4,BP3,BC0
    SS,OP4,FP1,AR270,ZE90,SD301
    """
  fixes = """
    8,AR180.0000,--sixty minutes
    3,skip,--no GPS here
    11,TR,--a traverse leg
    11,CE,--empty reading
    17,TR,--the closing leg
    7,FP3R,--rough shot
    1,EL50,--from the bench list
    """
  expected = """
    FIELD BOOK REDUCTION
      Raw file  job
      Unit      not stated
      Points    6
      Loops     0 adjusted, 1 left unadjusted

    NEEDS ATTENTION
      line 17: loop 1 is outside the allowed error, and was left unadjusted

    EDITS
      Line  Was         Now         Reason
         1  -           EL50        from the bench list
         3  GPS,PN9     skip        no GPS here
         7  FP3         FP3R        rough shot
         8  AR179.6000  AR180.0000  sixty minutes
        11  SS          TR          a traverse leg
        11  CE0         -           empty reading
        17  SS          TR          the closing leg

    LOOP 1: NOT ADJUSTED
      Route          1 - 2 - 3 - 4 - 1
      Closed on      line 17
      Length         1401.0000 in 4 legs
      Angle error    not checked, for lack of a closing angle
      Closing error  1.0000 (N +0.0000, E -1.0000), 1:1,401, OUTSIDE 1:10,000
      Height error   +0.0000, exact, within 1:5,000
      Suspect        line 11, distance 2 to 3, too short by 1.0000, leaving 0.0000
      Suspect        line 17, distance 4 to 1, too long by 1.0000, leaving 0.0000

    CORRECTIONS
      Point  Located by        Moved N  Moved E  Moved EL
      1      control
      9      control
      3R     side shot from 1  +0.0000  +0.0000         -
      2      traverse from 1   +0.0000  +0.0000   +0.0000  rests on an unadjusted loop
      3      traverse from 2   +0.0000  +0.0000   +0.0000  rests on an unadjusted loop
      4      traverse from 3   +0.0000  +0.0000   +0.0000  rests on an unadjusted loop

    """
  with_raw(raw, () => {
    expect run_edited(fixes)
      == CommandResult { exit_code: 1, stdout: expected, stderr: failed_loop(17, 1) }
    expect read_file("job") == raw and read_file("fixes") == fixes
  })
}

test "a file with no edits in it changes nothing" with scenarios {
  with_raw(spur, () => {
    expect run_edited(each("", "--none yet\n\n")) == run_command("job -p out")
  })
}

test "edits come before aliases" with scenarios {
  with_raw(square("100"), () => {
    run = run_edited("14,FP6,--the crew's name for it", "--same 6=1")
    expect run.exit_code == 0 and run.stdout.contains("1 adjusted")
    expect run_edited("3,BPB,--renamed", "--same A=4")
      == refused_run("--same: the raw file has no point A")
  })
}

test "a message that refuses an edited line says so, whenever it's refused" with scenarios {
  (change, message) = each(
    ("5,AR90.6000", "5: AR90.6000: the minutes must be below 60 (as edited)"),
    ("5,FP1", "5: a station can't sight itself (as edited)"),
    ("4,BP8", "4: the backsight has no position yet, so BS must give its azimuth (as edited)"),
    ("4,skip", "5: this setup has no BK line yet"),
    ("2,N 1000", "4: the backsight has the same position as the station"),
  )
  with_raw(one_shot, () => {
    expect run_edited("{change},--from the paper book\n") == refused_run("job:{message}")
    expect read_file("out") == "earlier"
  })
}

test "a bad edit is named by its own file and line, and nothing is written" with scenarios {
  with_raw(one_shot, () => {
    expect run_edited("5,HD110,--from the paper book\n5,HD101,--measured again\n", "-r report")
      == refused_run("fixes:2: this clashes with an earlier edit to line 5")
    expect read_file("out") == "earlier" and read_file("report") is none
  })
}

test "an edits file that can't be read is refused, and so is a second one" with scenarios {
  with_raw(one_shot, () => {
    expect run_command("job -p out --edits gone") == refused_run("gone: no such file or folder")
    expect run_command("job -p gone --edits gone") == refused_run("gone: no such file or folder")
    write_file("more", "")
    twice = run_edited("5,HD110,--misread", each("--edits more", "--edits=more"))
    expect twice.exit_code == 2 and twice.stderr.contains("can only be given once")
    expect read_file("out") == "earlier" and read_file("gone") is none
  })
}

const two_pins = "OC,OP1,N 0,E 0,EL50\nBK,BS0\nLS,HI5,HR5\nSS,FP2,AR0,ZE90,SD1\nSS,FP3,AR0,ZE90,HD2"

test "HR on a sighting is for it alone, and on an LS line it's for all that follow" with scenarios {
  (line, second, third) = each((3, 49, 49), (4, 49, 50), (5, 50, 49))
  with_raw(two_pins, () => {
    expect run_edited("{line},HR6,--rod raised").exit_code == 0
    expect read_file("out")?.lines()[1..]
      == ["2,1.0000,0.0000,{second}.0000,", "3,2.0000,0.0000,{third}.0000,"]
  })
}

test "HR is refused where no edit may give it" with scenarios {
  unsupported = "HR6: this field isn't supported here"
  with_raw(two_pins.replace("SD1", "SD1,HR6"), () => {
    expect run_command("job -p out") == refused_run("job:4: {unsupported}")
    expect run_edited("4,SD2,--misread") == refused_run("job:4: {unsupported} (as edited)")
    expect run_edited("4,HR,--stray\n2,HR6,--raised")
      == refused_run("job:2: {unsupported} (as edited)")
    expect run_edited("4,HRsix,--raised")
      == refused_run("job:4: HR must be a number from -100000 to 100000, and not six (as edited)")
    expect run_edited("4,HR7,--raised").stdout.contains("4  HR6  HR7  raised\n")
  })
}

fn loop_titles(run: CommandResult) -> List<Text> {
  run.stdout.lines().filter(line => line.starts_with("LOOP")).map(line => "{line}")
}

test "an edited run is like that of a file changed by hand, and lists every edit" with scenarios {
  set_time_limit(120s)
  raw = elm
  drawn = by_hand.draw(raw, u64(each(0..400)))
  with_raw(raw, () => {
    write_file("hand", drawn.by_hand)
    write_file("hand.csv", "earlier")
    (run, expected) = (run_edited(drawn.edits), run_command("hand -p hand.csv"))
    expect run.exit_code == expected.exit_code and loop_titles(run) == loop_titles(expected)
    expect read_file("out") == read_file("hand.csv")
    expect read_file("job") == raw and read_file("fixes") == drawn.edits
    if run.exit_code == 2 { return }

    expect section_rows(run.stdout, "EDITS") == drawn.rows
  })
}
