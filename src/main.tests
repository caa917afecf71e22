// The command's main job, its options and its raw file. Other subjects have their files in tests/.
import server/scenarios { CommandResult, read_file, run_command, write_file }
import ./closure { Limits }
import ./reduction
import ./tests/support/command { refused_run, with_raw }
import ./tests/support/reports { report_of }
import ./tests/support/surveys { elm, elm_points, elm_report, spur, spur_points, square }

test "an open traverse and its side shot reach the point file" with scenarios {
  with_raw(spur, () => {
    expect run_command("job --points out").exit_code == 0
    expect read_file("out") == spur_points
  })
}

// In ten-thousandths, up to the limit of a coordinate.
type Coordinate = Int where -10_000_000_000_000 <= it <= 10_000_000_000_000

fn coordinate_text(value: Coordinate) -> Text {
  "{if value < 0 { "-" } else { "" }}{value.abs() / 10_000}.{(value.abs() % 10_000).zero_pad(4)}"
}

test "a control point's row has the very digits that the file gave" (
  position: (Coordinate, Coordinate, Coordinate),
  is_stored: Bool,
) with scenarios {
  (north, east, up) =
    (coordinate_text(position.0), coordinate_text(position.1), coordinate_text(position.2))
  fields = "1,N {north},E {east},EL{up},--6\" PIPE, BENT"
  given = if is_stored { "SP,PN{fields}" } else { "OC,OP{fields}" }

  // An adjusted loop starts and ends there, and the collector repeats other coordinates for it.
  with_raw(square("100.02").replace("SP,PN1,N 0,E 0", given) + "OC,OP1,N 1,E 2,EL3", () => {
    expect run_command("job -p out").stdout.contains("1 adjusted")
    expect read_file("out")?.lines().first() == "1,{north},{east},{up},\"6\"\" PIPE, BENT\""
  })
}

test "a zenith beside a level distance gives the point its elevation" with scenarios {
  with_raw("OC,OP1,N 0,E 0,EL50\nBK,BS0\nLS,HI1.5,HR2\nSS,FP2,AR1,ZE89,HD10", () => {
    expect run_command("job --points out").exit_code == 0
    expect read_file("out") == "1,0.0000,0.0000,50.0000,\n2,9.9985,0.1745,49.6746,\n"
  })
}

test "a Windows file with a Latin-1 note reads the same" with scenarios {
  with_raw("", () => {
    write_file("job", concat(["--20", [0xb0], "C\r\n", spur.replace("\n", "\r\n")]))
    expect run_command("job --points out").exit_code == 0
    expect read_file("out") == spur_points
  })
}

test "a refused file names each bad line, and nothing is written" with scenarios {
  with_raw(spur.replace("AR90.0000", "AR89.6000"), () => {
    reason = "AR89.6000: the minutes must be below 60"
    expect run_command("job --points out")
      == refused_run("job:5: {reason}\nfieldbook: job:8: {reason}")
    expect read_file("out") == "earlier"
  })
}

test "a backsight on top of the station is refused" with scenarios {
  with_raw("SP,PN1,N 0,E 0\nSP,PN2,N 0,E 0\nOC,OP1\nBK,BP2\nSS,FP3,AR0,HD1", () => {
    expect run_command("job --points out")
      == refused_run("job:4: the backsight has the same position as the station")
  })
}

test "a missing or empty raw file is refused" with scenarios {
  with_raw("", () => {
    expect run_command("gone --points out") == refused_run("gone: no such file or folder")
    expect run_command("job --points out") == refused_run("job: it has no points")
    expect read_file("out") == "earlier"
  })
}

test "the example gives its point file and its report" with scenarios {
  with_raw("", () => {
    write_file("elm.rw5", elm)
    expect run_command("elm.rw5 -p out") == CommandResult { stdout: elm_report }
    expect run_command("elm.rw5 -p out -r report") == CommandResult {}
    expect read_file("out") == elm_points
    expect read_file("report") == elm_report
  })
}

test "each limit has its option" with scenarios {
  (option, warning, outside) = each(
    ("--height-ratio 90000", "26: loop 1 is outside", "1:80,428, OUTSIDE 1:90,000\n"),
    ("--angle 6", "26: loop 1 is outside", "in 5 angles, OUTSIDE 13.4\"\n"),
    ("--angle-spread 5.9", "8: the sightings of 2 disagree", "0.0115  OUTSIDE\n"),
    ("--distance-spread 0.003", "8: the sightings of 2 disagree", "0.0115  OUTSIDE\n"),
  )
  with_raw(elm, () => {
    run = run_command("job -p out {option}")
    expect run.exit_code == 1 and run.stderr.starts_with("fieldbook: job:{warning}")
    expect run.stdout.contains(outside)
  })
}

test "a loop that closed on a new name reduces as if it had used the old one" with scenarios {
  (outward, back) = elm.cut_text("OC,OP4")
  renamed = (back else panic("the example occupies 4")).replace("P1", "P6")
  with_raw("{outward}OC,OP4{renamed}", () => {
    expect run_command("job -p out").stdout.contains("none, so nothing was adjusted")
    expect run_command("job -p out --same 6=1").exit_code == 0
    expect read_file("out") == elm_points
  })
}

test "an alias that can't be right is refused" with scenarios {
  with_raw(spur, () => {
    expect run_command("job -p out --same {each("3=9", "9=1")}")
      == refused_run("--same: the raw file has no point 9")
    expect run_command("job -p out --same {each("3=3", "3=1 --same 3=2", "3=2 --same 2=1")}")
      == refused_run("--same: each name can stand for only one point, which isn't an alias itself")
    expect run_command("job -p out --same {each("3", "3=", "=1")}").stderr
      .contains("must be two point names")
  })
}

test "a damaged file is reduced or refused, and never crashes" (damage: [(u16, u8?); 2]) {
  var raw = copy elm.bytes
  for (position, new_byte) in damage {
    index = Int(position) % raw.size
    if new_byte is some(byte) { raw[index] = byte } else { _ = raw.remove(index) }
  }

  reduced = reduction.reduce(raw.utf8_lossy(), Limits {}) catch _ { return }
  expect not report_of(reduced).is_empty()
}
