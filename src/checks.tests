import ./tests/support/reports { reviewed }
import ./tests/support/surveys { square }

fn check_at_three(line: Str) -> (Difference, Bool) {
  [check] = reviewed(square("100.02", line)).checks else panic("expected one check")
  (check.difference, check.is_allowed)
}

fn repeat_is_allowed(second: Str) -> Bool {
  reviewed(square("100", "LS,HI1,HR1\nSS,FPs,AR10,ZE90,SD100\n{second}")).repeats[0].is_allowed
}

test "repeated sightings have to agree in angle, distance and height" {
  expect repeat_is_allowed("SS,FPs,AR10.01,ZE90,SD100.03")
  expect repeat_is_allowed("SS,FPs,AR10,ZE90.01,SD100")
  expect not repeat_is_allowed("SS,FPs,AR10.0101,ZE90,SD100")
  expect not repeat_is_allowed("SS,FPs,AR10,ZE90,SD100.031")
  expect not repeat_is_allowed("LS,HR1.1\nSS,FPs,AR10,ZE90,SD100")
}

test "a shot to a located point is compared with its adjusted position" {
  expect check_at_three("BD,FP2,AR0,HD100") == (:position(Vector { north: 0.005, east: 0 }), true)
}

test "a point's name that's used again by mistake is caught" {
  expect check_at_three("SS,FP1,AR180,HD10")
    == (:position(Vector { north: 110.01, east: 100 }), false)
}

test "an angle alone is compared with a known direction, if there is one" {
  expect check_at_three("SS,FP2,AR0.0005") == (:direction(5), true)
  expect check_at_three("SS,FP2,AR359.58") == (:direction(-120), false)
  expect check_at_three("SS,FPspire,AR33") == (:nothing_to_compare, true)
}

test "a backsight reading and a closing angle aren't checks" {
  raw = square("100", "BD,FP2,AR0") + "OC,OP1\nBK,BP4\nTR,FP2,AR90.0001"
  expect reviewed(raw).checks.is_empty()
}

test "a closing leg is compared with its station's earlier pointing along it" {
  raw = square("100").replace("TR,FP2,", "TR,FP3,AR46\nTR,FP2,")
  found = reviewed(raw + "OC,OP1\nBK,BPA\nTR,FP3,AR45,HD141.421")
  expect found.checks.map(check => (check.difference, check.is_allowed))
    == [(:direction(3600), false), (:direction(-3600), false)]
}

const on_one = "SP,PN1,N 0,E 0\nOC,OP1\nBK,BPM,BS0\n"

fn judged_checks(raw: Str) -> List<(Difference, Bool)> {
  reviewed(raw).checks.map(check => (check.difference, check.is_allowed))
}

test "a pointing is compared with its target, however that gets its position later" {
  later = each(
    "SP,PN3,N 100,E 0",
    "OC,OP3,N 100,E 0",
    "OC,OP2,N 50,E 0\nBK,BP1\n{each("SS", "TR")},FP3,AR180,HD50",
  )
  (angle, turn, is_allowed) = each(("0.01", 60, true), ("359.5859", -61, false))
  expect judged_checks("{on_one}{each("SS", "TR", "FD")},FP3,AR{angle}\n{later}")
    == [(:direction(Seconds(turn)), is_allowed)]
}

test "of two differences that are the same size, the one from the coordinates is shown" {
  // The BS puts 3 at 0-00-40, and the coordinates put it due north.
  (angle, turn) = each(("0.0019", -21), ("0.0020", 20), ("0.0021", 21))
  raw =
    "{on_one}BK,BP3,BS0.0040\nBK,BPM\nSS,FP3,AR{angle}\nOC,OP2,N 50,E 0\nBK,BS0\nSS,FP3,AR0,HD50"
  expect judged_checks(raw) == [(:direction(Seconds(turn)), true)]
}

test "a target on top of the station, in the point file, gives no azimuth to compare with" {
  (earlier, difference) =
    each(("", Difference.nothing_to_compare), ("BK,BP3,BS10\nBK,BPM\n", :direction(5)))
  back = "OC,OP2,N 50,E 0\nBK,BP1\nSS,FP3,AR0,HD{each("50", "50.000001", "49.99996")}"
  expect judged_checks("{on_one}{earlier}SS,FP3,AR10.0005\n{back}") == [(difference, true)]
}

test "a pointing that only the point file's rounding puts outside the spread shows that miss" {
  // The target is 82.5 seconds right of north, and it's printed as due north.
  (angle, turn, is_allowed) =
    each(("0.01", Seconds(-22.505918), true), ("0.0101", Seconds(61), false))
  expect judged_checks("{on_one}SS,FP3,AR{angle}\nSP,PN3,N 0.1,E 0.00004")
    == [(:direction(turn), is_allowed)]
}

test "a backsight reading isn't compared with its mark, but a side shot to the backsight is" {
  later = "\nOC,OP2,N 0,E 50\nBK,BS90\nSS,FPM,AR0,HD50"
  expect judged_checks("{on_one}BD,FPM,AR0{later}").is_empty()
  expect judged_checks("{on_one}SS,FPM,AR0{later}") == [(:direction(-324_000), false)]
}
