// Files that end in Ctrl-Z and padding, and marks that would hide data.
import server/scenarios { CommandResult, read_file, run_command, write_file }
import ./support/command { failed_loop, refused_run, run_edited, with_raw }
import ./support/surveys { ctrl_z, elm, first_job, one_shot, spur }

// The last line has no line ending.
fn lot_7(last_lines: Str) -> Text {
  start = """
    JB,NMLOT 7
    SP,PN1,N 5000,E 5000,EL100,--CAP
    OC,OP1
    BK,OP1,BP9,BS0.0000,BC0.0000
    LS,HI5.0,HR5.0
    """
  "{start}\n{last_lines}".replace("\n", "\r\n")
}

fn lot_7_loop(last_distance: Str) -> Text {
  lines = """
    TR,OP1,FP2,AR0.0000,ZE90.0000,SD300.000
    OC,OP2
    BK,OP2,BP1,BC0.0000
    TR,OP2,FP3,AR270.0000,ZE90.0000,SD400.000
    OC,OP3
    BK,OP3,BP2,BC0.0000
    TR,OP3,FP1,AR323.0748,ZE90.0000,SD{last_distance}
    """
  lot_7(lines)
}

const shot_101 = "SS,OP1,FP101,AR90.0000,ZE90.0000,SD50.000"

const lot_7_adjusted = """
  LOOP 1: ADJUSTED
    Route          1 - 2 - 3 - 1
    Closed on      line 12
    Length         1200.0240 in 3 legs
    Angle error    not checked, for lack of a closing angle
    Closing error  0.0240 (N -0.0151, E -0.0187), 1:49,965, within 1:10,000
    Height error   +0.0000, exact, within 1:5,000

  CORRECTIONS
    Point  Located by       Moved N  Moved E  Moved EL
    1      control
    2      traverse from 1  +0.0038  +0.0047   +0.0000
    3      traverse from 2  +0.0088  +0.0109   +0.0000

  """

test "Ctrl-Z may begin a line" with scenarios {
  heading = """
    FIELD BOOK REDUCTION
      Raw file  job
      Unit      not stated
      Points    3
      Loops     1 adjusted, 0 left unadjusted
    """
  with_raw(lot_7_loop("500.024") + "\r\n{ctrl_z}", () => {
    expect run_command("job -p out") == CommandResult { stdout: "{heading}\n\n{lot_7_adjusted}" }
  })
}

test "Ctrl-Z is no part of a number" with scenarios {
  stdout = """
    FIELD BOOK REDUCTION
      Raw file  job
      Unit      not stated
      Points    3
      Loops     0 adjusted, 1 left unadjusted

    NEEDS ATTENTION
      line 12: loop 1 is outside the allowed error, and was left unadjusted

    LOOP 1: NOT ADJUSTED
      Route          1 - 2 - 3 - 1
      Closed on      line 12
      Length         1209.0000 in 3 legs
      Angle error    not checked, for lack of a closing angle
      Closing error  9.0000 (N -5.4007, E -7.1995), 1:134, OUTSIDE 1:10,000
      Height error   +0.0000, exact, within 1:5,000
      Suspect        line 12, distance 3 to 1, too long by 9.0000, leaving 0.0009

    CORRECTIONS
      Point  Located by       Moved N  Moved E  Moved EL
      1      control
      2      traverse from 1  +0.0000  +0.0000   +0.0000  rests on an unadjusted loop
      3      traverse from 2  +0.0000  +0.0000   +0.0000  rests on an unadjusted loop

    """
  with_raw(lot_7_loop("509.000") + ctrl_z.repeat(5) + "\u{0}".repeat(4) + "\r\n", () => {
    expect run_command("job -p out")
      == CommandResult { exit_code: 1, stdout, stderr: failed_loop(12, 1) }
  })
}

test "Ctrl-Z and its noise are no part of a name or a description" with scenarios {
  stdout = """
    FIELD BOOK REDUCTION
      Raw file  job
      Unit      not stated
      Points    2
      Loops     none, so nothing was adjusted

    CORRECTIONS
      Point  Located by        Moved N  Moved E  Moved EL
      1      control
      101    side shot from 1  +0.0000  +0.0000   +0.0000

    """
  (ending, description) = each(("", ""), (",--PIN", "PIN"))
  raw = lot_7("SS,OP1,AR90.0000,ZE90.0000,SD50.000,FP101{ending}").replace("\r", "")
  with_raw("{raw}{ctrl_z}{ctrl_z}\r\n\u{0}\u{0}~~#\r\n{ctrl_z}", () => {
    expect run_command("job -p out") == CommandResult { stdout }
    expect read_file("out")?.lines().last() == "101,5000.0000,5050.0000,100.0000,{description}"
  })
}

test "digits on a line after Ctrl-Z are padding" with scenarios {
  stdout = """
    FIELD BOOK REDUCTION
      Raw file  job
      Unit      not stated
      Points    2
      Loops     none, so nothing was adjusted

    CORRECTIONS
      Point  Located by        Moved N  Moved E  Moved EL
      1      control
      2      side shot from 1  +0.0000  +0.0000         -

    """
  with_raw(first_job.replace("HD50\n", "HD50.123{ctrl_z}{ctrl_z}\r\n07~#"), () => {
    expect run_command("job -p a.rw5.csv") == CommandResult { stdout }
    expect read_file("a.rw5.csv")?.lines().last() == "2,0.0000,50.1230,,"
  })
}

test "the text before Ctrl-Z is checked under its own line number" with scenarios {
  with_raw(lot_7("{shot_101}\nSS,OP1,FP102,HD60.000,AR180.6000{ctrl_z}"), () => {
    expect run_command("job -p out")
      == refused_run("job:7: AR180.6000: the minutes must be below 60")
  })
}

test "a file with nothing before Ctrl-Z has no points" with scenarios {
  with_raw(ctrl_z + each("", "{ctrl_z}\u{0}\r\n", spur), () => {
    expect run_command("job -p out") == refused_run("job: it has no points")
    expect read_file("out") == "earlier"
  })
}

// All that a run gives for this raw file.
fn outcome_of(raw: [u8]) -> (CommandResult, Text?) {
  write_file("job", raw)
  write_file("out", "earlier")
  (run_command("job -p out"), read_file("out"))
}

const paddings: List<List<u8>> = [[26], [0], [13], [10], [13, 10], ['~', '~', '#'], ['7'], [0xff]]

type Padding = Int where 0 <= it < 8

test "a download that's cut anywhere reads the same with Ctrl-Z and padding as without" (
  size: u16,
  padding: List<Padding>,
) with scenarios {
  whole = concat([elm.replace("\n", "\r\n"), "SS,FP9,AR1,HD1,--20", [0xe2]])
  raw = whole[..whole.size - Int(size) % (whole.size + 1)]
  with_raw("", () => {
    padded = concat([raw, ctrl_z, padding.flat_map(kind => paddings[kind])])

    // Noise that looks like the rest of a number isn't padding.
    first_noise = padding.first_where(kind => kind != 0).map(kind => paddings[kind][0])
    if raw.last() is some('0'..='9' | '.') and first_noise == '7' {
      line = raw.count(byte => byte == '\n') + 1
      message = "job:{line}: this has data, but Ctrl-Z ended the file on line {line}"
      expect outcome_of(padded) == (refused_run(message), some("earlier"))
    } else {
      expect outcome_of(padded) == outcome_of(raw)
    }
  })
}

test "a download that's joined on after Ctrl-Z is refused, and nothing is written" with scenarios {
  (padding, line) = each(("", 6), ("\u{0}~~#", 6), ("\r\n{ctrl_z}\r\nJB,NMLOT 8\r\n", 9))
  with_raw(lot_7(shot_101) + ctrl_z + padding + "SS,OP1,FP102,AR180,HD60\r\n", () => {
    expect run_command("job -p out")
      == refused_run("job:{line}: this has data, but Ctrl-Z ended the file on line 6")
    expect read_file("out") == "earlier"
  })
}

test "a number that Ctrl-Z cuts short is refused, and nothing is written" with scenarios {
  with_raw(first_job.replace("HD50", "HD5{ctrl_z}0.123,--PIN"), () => {
    expect run_command("job -p out")
      == refused_run("job:4: this has data, but Ctrl-Z ended the file on line 4")
    expect read_file("out") == "earlier"
  })
}

test "a mark between a code and its number leaves a sighting with no distance" with scenarios {
  stdout = """
    FIELD BOOK REDUCTION
      Raw file  job
      Unit      not stated
      Points    1
      Loops     none, so nothing was adjusted

    CHECK SHOTS
      Line  From  To  Observed less computed
         4  1     2   an angle with no distance, which locates nothing

    CORRECTIONS
      Point  Located by  Moved N  Moved E  Moved EL
      1      control

    """
  with_raw(first_job.replace("HD50", "HD{ctrl_z}50.123"), () => {
    expect run_command("job -p out") == CommandResult { stdout }
  })
}

test "wherever a mark falls in the last distance, no point is put short" with scenarios {
  field = "HD50.123"
  at = each(0..=field.size)
  with_raw(first_job.replace("HD50", "{field[..at]}{ctrl_z}{field[at..]}"), () => {
    run = run_command("job -p out")
    if at == field.size {
      expect run.exit_code == 0 and read_file("out")?.lines().last() == "2,0.0000,50.1230,,"
    } else if field[..at] == "HD" {
      // The whole number is taken for noise.
      expect run.exit_code == 0 and run.stdout.contains("an angle with no distance")
      expect read_file("out") == "1,0.0000,0.0000,,\n"
    } else {
      expect run.exit_code == 2 and read_file("out") == "earlier"
    }
  })
}

test "a line that has only Ctrl-Z or padding can't be edited" with scenarios {
  line = each(7, 8)
  with_raw(lot_7("{shot_101}\n{ctrl_z}\n~~#\n"), () => {
    expect run_edited("{line},skip,--end mark\n")
      == refused_run("fixes:1: the raw file has no line {line}")
  })
}

test "the edits file may end in Ctrl-Z, and may change the text before the raw file's"
    with scenarios {
  heading = """
    FIELD BOOK REDUCTION
      Raw file  job
      Unit      not stated
      Points    3
      Loops     1 adjusted, 0 left unadjusted

    EDITS
      Line  Was        Now        Reason
        12  SD509.000  SD500.024  from the paper book
    """
  with_raw(lot_7_loop("509.000") + "{ctrl_z}\r\n", () => {
    expect run_edited("12,SD500.024,--from the paper book" + ctrl_z.repeat(3))
      == CommandResult { stdout: "{heading}\n\n{lot_7_adjusted}" }
  })
}

test "a skipped last line is shown without Ctrl-Z" with scenarios {
  stdout = """
    FIELD BOOK REDUCTION
      Raw file  job
      Unit      not stated
      Points    2
      Loops     none, so nothing was adjusted

    EDITS
      Line  Was                                               Now   Reason
         7  SS,OP1,FP102,AR180.0000,ZE90.0000,SD60.000,--CAR  skip  hit a car

    CORRECTIONS
      Point  Located by        Moved N  Moved E  Moved EL
      1      control
      101    side shot from 1  +0.0000  +0.0000   +0.0000

    """
  raw = lot_7("{shot_101}\nSS,OP1,FP102,AR180.0000,ZE90.0000,SD60.000,--CAR{ctrl_z}{ctrl_z}")
  with_raw(raw, () => {
    expect run_edited("7,skip,--hit a car\r\n{ctrl_z}\r\n") == CommandResult { stdout }
  })
}

test "an edits file that's cut anywhere reads the same with Ctrl-Z and padding as without"
    with scenarios {
  whole = "--Ann\r\n5,HD110,--misread\r\n"
  fixes = whole[..each(0..=whole.size)]
  with_raw(one_shot, () => {
    expected = (run_edited(fixes), read_file("out"))
    write_file("out", "earlier")
    expect (run_edited("{fixes}{ctrl_z}\u{0}\r\n~~#{ctrl_z}"), read_file("out")) == expected
  })
}

test "an edit that's added after Ctrl-Z is refused, and nothing is written" with scenarios {
  first = each("", "5,AR91,--misread")
  with_raw(one_shot, () => {
    expect run_edited("{first}{ctrl_z}\r\n5,HD110,--added later\r\n")
      == refused_run("fixes:2: this has data, but Ctrl-Z ended the file on line 1")
    expect read_file("out") == "earlier"
  })
}
