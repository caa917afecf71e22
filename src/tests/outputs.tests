// Which files a run may write, and what it leaves when it can't.
import server/scenarios { check_all_or_nothing, read_file, run_command, write_file }
import ./support/command { refused_run, run_edited, with_raw }
import ./support/surveys { ctrl_z, first_job, one_shot, spur, spur_points, square }

test "the raw file is never overwritten" with scenarios {
  with_raw(spur, () => {
    expect run_command("job --points ./job") == refused_run("--points names the raw file")
    expect run_command("job -p out -r ./job") == refused_run("--report names the raw file")
    expect read_file("job") == spur
  })
}

test "the edits file is never overwritten" with scenarios {
  with_raw(one_shot, () => {
    expect run_edited("--none", "-p ./fixes") == refused_run("--points names the edits file")
    expect run_edited("--none", "-r ./fixes") == refused_run("--report names the edits file")
    expect read_file("fixes") == "--none" and read_file("out") == "earlier"
  })
}

test "the report doesn't overwrite the point file" with scenarios {
  with_raw(spur, () => {
    name = each("out", "new")
    expect run_command("job -p {name} -r ./{name}")
      == refused_run("--points and --report name the same file")
    expect read_file("out") == "earlier"
  })
}

test "two outputs that name one new file are refused only once the points are in it"
    with scenarios {
  with_raw(spur, () => {
    expect run_command("job -p new -r ./new")
      == refused_run("--points and --report name the same file")
    expect read_file("new") == spur_points
  })
}

const second_job = "SP,PN1,N 0,E 0\nOC,OP1\nBK,BPM,BS0\nSS,FP7,AR10,HD25\n"

test "another job's raw file is never overwritten" with scenarios {
  with_raw("", () => {
    write_file("a.rw5", first_job)
    write_file("b.rw5", second_job)
    expect run_command("-p a.rw5 b.rw5") == refused_run("--points names a raw file")
    expect read_file("a.rw5") == first_job and read_file("b.rw5") == second_job
  })
}

test "no output may end in .rw5, in any capitals, whether or not it exists" with scenarios {
  name = each("b.", "jobs/b.", ".") + each("rw5", "RW5", "Rw5", "rW5")
  (arguments, option) = each(
    ("-p {name} -r out", "--points"),
    ("-p {name} -r c.rw5", "--points"),
    ("-p out -r {name}", "--report"),
  )
  before = each(none, some(second_job))

  // The loop fails, but a refused run doesn't warn of that.
  with_raw(square("101"), () => {
    if before is some(raw) { write_file(name, raw) }
    expect run_command("job {arguments}") == refused_run("{option} names a raw file")
    expect read_file(name) == before
      and read_file("out") == "earlier"
      and read_file("c.rw5") is none
  })
}

test "an output may have any ending but .rw5" with scenarios {
  name = each("a.rw5.csv", "arw5", "rw5", "a.rw", "a.rw55", "old.rw5/points")
  with_raw(spur, () => {
    write_file(name, "earlier")
    expect run_command("job -p {name}").exit_code == 0
    expect read_file(name) == spur_points
  })
}

test "any other refusal comes before that of a raw file's name" with scenarios {
  (arguments, message) = each(
    ("a.rw5 -p ./a.rw5", "--points names the raw file"),
    ("a.rw5 -p new.rw5 -r a.rw5", "--report names the raw file"),
    ("job -p a.rw5 --edits a.rw5", "--points names the edits file"),
    ("a.rw5 -p new.rw5 -r ./new.rw5", "--points and --report name the same file"),
    ("gone -p new.rw5", "gone: no such file or folder"),
    ("job -p new.rw5", "job: it has no points"),
    ("out -p new.rw5", "out:1: earlier isn't a supported kind of line"),
    ("a.rw5 -p new.rw5 --same 8=1", "--same: the raw file has no point 8"),
  )
  with_raw("", () => {
    write_file("a.rw5", first_job)
    expect run_command(arguments) == refused_run(message)
    expect read_file("a.rw5") == first_job and read_file("new.rw5") is none
  })
}

test "a leading Ctrl-Z is refused before an output that has a raw file's name" with scenarios {
  with_raw(ctrl_z + first_job, () => {
    expect run_command("job -p new.rw5") == refused_run("job: it has no points")
  })
}

test "an output that can't be written has its own exit code" with scenarios {
  with_raw(spur, () => { expect run_command("job --points gone/out").exit_code == 3 })
}

test "whatever fails, the point file is the old one or the new one" with scenarios {
  with_raw(spur, () => check_all_or_nothing("job --points out"))
}
