fn observation(line: Str) -> Observation {
  some(:observation(found)) = parse(line) else panic("not an observation")
  found
}

fn refusal(line: Str) -> Text {
  _ = parse(line) catch e { return e.message }
  "accepted"
}

expect parse(each("", "  ", "--Set 2, by Ann", "JB,NMELM ST,DT01-08-2027")) is none

test "an observation has its angle, range and description" {
  expect observation("SS,OP1,FP 20,AR90.3000,ZE89.0000,SD25.55,--PIN, BENT ") == Observation {
    purpose: :side,
    station: "1",
    target: "20",
    face: :direct,
    circle: 325_800,
    range: :slope(25.55, 320_400),
    description: "PIN, BENT",
  }

  expect observation("TR,FP2,AR0,HD7.12345678").range == :horizontal(7.123457, none)
  expect observation("TR,FP2,AR0,ZE0.0000,SD0.0000").range == :unmeasured(none)
}

test "a level distance keeps its zenith, unless that's zero or too steep" {
  expect observation("SS,FP2,AR1,ZE89,HD10").range == :horizontal(10, 320_400)
  expect observation("SS,FP2,AR1,ZE0,HD10").range == :horizontal(10, none)
  expect refusal("SS,FP2,AR1,ZE{each("180", "0.0001", "359.5959")},HD10")
    == "HD and ZE give a height of more than 100000"
}

test "the zenith or the kind of line gives the face" {
  expect observation("SS,FP2,AR0,ZE270,SD1").face == :reversed
  expect observation("FR,FP2,AR0,HD1").face == :reversed
  expect observation("BD,FP2,AR0").face == :direct
}

test "SP, OC, BK, LS and MO lines are read into their records" {
  position = Vector { north: 5000, east: -20.5, up: 100 }
  expect parse("SP,PN1,N 5000.0,E -20.5,EL100,--MON")
    == :stored_point(Point { name: "1", position, description: "MON" })
  expect parse("OC,OP2") == :occupy(Point { name: "2", position: none, description: "" })
  expect parse("BK,OP1,BP,BS1.0000,BC0.0044")
    == :backsight(Backsight { station: "1", target: none, azimuth: 3600, circle: 44 })
  expect parse("LS,HR6.0") == :heights(Heights { instrument: none, rod: 6 })
  expect parse("MO,AD0,UN2,SF1.00000000,EC1,EO0.0,AU0")
    == :mode(Mode { unit: :survey_feet, scale_factor: 1.0, corrects_curvature: true })
}

test "sixty is refused in every angle field" {
  expect refusal("SS,FP2,AR10.6000") == "AR10.6000: the minutes must be below 60"
  expect refusal("SS,FP2,AR0,ZE89.5960") == "ZE89.5960: the seconds must be below 60"
  expect refusal("BK,BP2,BS1.60") == "BS1.60: the minutes must be below 60"
  expect refusal("BK,BP2,BC0.0060") == "BC0.0060: the seconds must be below 60"
}

test "what isn't understood is refused, and never skipped" {
  expect refusal("GPS,PN1") == "GPS isn't a supported kind of line"
  expect refusal("SS,FP2,AR0,HD5,CE1.2") == "CE1.2: this field isn't supported here"
  expect refusal("MO,AU1") == "AU1: angles in grads aren't supported"
  expect refusal("MO,UN3") == "UN must be 0, 1 or 2"
  expect refusal("MO,EC2") == "EC must be 0 or 1"
  expect refusal("--note\rOC,OP1") == "lines must end in LF or CR LF"
}

test "incomplete or contradictory lines are refused" {
  expect refusal("SS,FP2,HD5") == "AR is missing"
  expect refusal("SS,FP2,AR0,SD5") == "ZE is missing"
  expect refusal("SS,FP2,AR0,AR1") == "AR is given twice"
  expect refusal("SS,FP2,AR0,ZE90,SD5,HD5") == "give SD or HD, and not both"
  expect refusal("SS,FP2,AR0,HD-5") == "HD must be a number from 0 to 100000, and not -5"
  expect refusal("SP,PN1,N 5") == "a position needs both N and E"
  expect refusal("OC,OP\u{fffd}") == "OP\u{fffd}: a point's name must be printable UTF-8"
  expect refusal("FR,FP2,AR0,ZE90,SD5")
    == "this kind of line is for a reversed telescope, but ZE is for a direct one"
}
