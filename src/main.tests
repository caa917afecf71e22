// These tests run the real main on a simulated machine.
import server/scenarios { CommandResult, check_all_or_nothing, read_file, run_command, write_file }

const spur = """
  SP,PN1,N 1000,E 2000,EL50,--MON, BRASS
  OC,OP1
  BK,OP1,BPA,BS0.0000,BC0.0000
  LS,HI1.5,HR2
  TR,OP1,FP2,AR90.0000,ZE90.0000,SD100,--HUB
  OC,OP2
  BK,OP2,BP1,BC0.0000
  SS,OP2,FP3,AR90.0000,HD25.5,--TREE
  """

const spur_points = """
  1,1000.0000,2000.0000,50.0000,"MON, BRASS"
  2,1000.0000,2100.0000,49.5000,HUB
  3,1025.5000,2100.0000,,TREE

  """

// The machine starts with this raw file, and a point file from an earlier run.
fn with_raw(raw: Text, scene: fn()) {
  scenarios.run(main, autostart: false, files: [("job", raw), ("out", "earlier")], scene)
}

fn refusal(message: Str) -> CommandResult {
  CommandResult { exit_code: 2, stderr: "fieldbook: {message}\n" }
}

test "an open traverse and its side shot reach the point file" with scenarios {
  with_raw(spur, () => {
    expect run_command("job --points out").exit_code == 0
    expect read_file("out") == spur_points
  })
}

test "a Windows file with a Latin-1 note reads the same" with scenarios {
  with_raw("", () => {
    write_file("job", concat(["--20", [0xb0], "C\r\n", spur.replace("\n", "\r\n")]))
    expect run_command("job --points out").exit_code == 0
    expect read_file("out") == spur_points
  })
}

test "a refused file names each bad line, and nothing is written" with scenarios {
  with_raw(spur.replace("AR90.0000", "AR89.6000"), () => {
    reason = "AR89.6000: the minutes must be below 60"
    expect run_command("job --points out") == refusal("job:5: {reason}\nfieldbook: job:8: {reason}")
    expect read_file("out") == "earlier"
  })
}

test "a backsight on top of the station is refused" with scenarios {
  with_raw("SP,PN1,N 0,E 0\nSP,PN2,N 0,E 0\nOC,OP1\nBK,BP2\nSS,FP3,AR0,HD1", () => {
    expect run_command("job --points out")
      == refusal("job:4: the backsight has the same position as the station")
  })
}

test "a missing or empty raw file is refused" with scenarios {
  with_raw("", () => {
    expect run_command("gone --points out") == refusal("gone: no such file or folder")
    expect run_command("job --points out") == refusal("job: it has no points")
    expect read_file("out") == "earlier"
  })
}

test "the raw file is never overwritten" with scenarios {
  with_raw(spur, () => {
    expect run_command("job --points ./job") == refusal("an output would overwrite the raw file")
    expect read_file("job") == spur
  })
}

test "an output that can't be written has its own exit code" with scenarios {
  with_raw(spur, () => { expect run_command("job --points gone/out").exit_code == 3 })
}

test "whatever fails, the point file is the old one or the new one" with scenarios {
  with_raw(spur, () => check_all_or_nothing("job --points out"))
}
