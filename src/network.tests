const start = "SP,PN1,N 0,E 0\nSP,PN9,N 50,E 0\nOC,OP1\nBK,BPA,BS10\nTR,FP2,AR90,HD5\n"
const origin: Source = :control(Vector { north: 0, east: 0 })
const monument: Source = :control(Vector { north: 50, east: 0 })

fn last_course(lines: Str) -> Course {
  build(book.read(start + lines)).courses.last() else panic("there's always the course to 2")
}

fn backsight_of(setup: Str) -> Direction { last_course("{setup}\nSS,FPX,AR0,HD1").backsight }

test "a setup takes the best direction there is, whatever its BS says" {
  expect backsight_of("BK,BP9,BS77") == :between(origin, monument)
  expect backsight_of("BK,BP2,BS77") == :along(0, false)
  expect backsight_of("OC,OP2\nBK,BP1,BS77") == :along(0, true)
  expect backsight_of("OC,OP2\nBK,BP9,BS77") == :between(:end_of(0), monument)
  expect backsight_of("BK,BP2\nBK,BPA") == :given(36_000)
  expect backsight_of("BD,FPA,AR0,HD5\nBK,BP2\nBK,BPA,BS77") == :given(36_000)
  expect backsight_of("BK,BPB,BS1") == :given(3600)
  expect backsight_of("BK,BS1") == :given(3600)
}

test "only a new traverse leg to a located point closes a loop" {
  on_two = "OC,OP2\nBK,BP1\n"
  expect last_course(on_two + "TR,FP9,AR0,HD5").role == :closes(monument)
  expect last_course(on_two + "TR,FP3,AR0,HD5").role == :locates
  expect last_course(on_two + "TR,FP9,AR0").role == :points_at
  expect last_course(on_two + "SS,FP9,AR0,HD5").role == :checks(monument)
  expect last_course(on_two + "TR,FP1,AR0,HD5").role == :checks(origin)
  expect last_course("BK,BP9\nTR,FP2,AR0,HD5").role == :checks(:end_of(0))
  expect last_course("TR,FP9,AR0,HD5").role == :checks(monument)
}

test "a setup needs a position and a direction" {
  expect last_course("OC,OP7\nBK,BP1") fails problems.Refused {
    problems: [problems.Problem { line: 7, .. }],
  }

  expect last_course("BK,BP7") fails problems.Refused {
    problems: [problems.Problem { line: 6, .. }],
  }
}
