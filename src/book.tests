import ./tests/support/reports { problems_of }

const start = "OC,OP1,N 0,E 0,EL10\nBK,BPA,BS0,BC0\n"

fn sightings(lines: Str) -> List<Sighting> { read(start + lines).setups[0].sightings }

fn angles_of(lines: Str) -> List<Text> { sightings(lines).map(each => angles.dms_text(each.angle)) }

fn book_problems(text: Str) -> Text {
  problems_of(() => { _ = read(text) })
}

test "angles are taken from the backsight's circle reading" {
  expect angles_of("BK,BPA,BC350\nSS,FP2,AR20") == ["30-00-00.0"]
}

test "readings of the backsight take the place of BC, each for its own face" {
  expect angles_of("BD,FPA,AR0.0002\nFD,FP2,AR30.0003\nFR,FP2,AR210.0009\nBR,FPA,AR180.0006")
    == ["359-59-58.0", "30-00-01.0", "30-00-03.0", "0-00-02.0"]
}

test "a repeated backsight line continues the setup, and another one starts a new setup" {
  book = read(start + "SS,FP2,AR30\nOC,OP1\nBK,BPA,BC90\nSS,FP2,AR120\nBK,BP2\nBK,BS5\nBK,BS6")
  expect book.setups.map(setup => setup.line) == [2, 7, 8, 9]
  expect book.setups[0].sightings.map(each => each.angle) == [108_000, 108_000]
}

test "a slope distance gives a level distance and a rise in either face" {
  found = sightings("LS,HI1.5,HR9\nLS,HR2\nSS,FP2,AR0,ZE{each(60, 300)},SD100")[0]
  expect found.distance == 86.60254 and found.rise == 49.5
}

test "a level distance with a zenith gives a rise in either face" {
  found = sightings("LS,HI1.5,HR2\nSS,FP2,AR0,ZE{each(45, 315)},HD100")[0]
  expect found.distance == 100 and found.rise == 99.5
  expect sightings("LS,HI1.5,HR2\nSS,FP2,AR0,ZE{each(135, 225)},HD100")[0].rise == -100.5
  expect sightings("MO,UN1,EC1,SF0.9\nLS,HI0,HR0\nSS,FP2,AR0,ZE45,HD1000")[0].rise == 1000.067493
}

test "there's no rise without both heights and a zenith" {
  expect sightings("LS,HI1.5\nSS,FP2,AR0,ZE60,SD100")[0].rise is none
  expect sightings("LS,HI1.5,HR2\nSS,FP2,AR0,HD100")[0].rise is none
}

test "the mode's scale factor and curvature are applied" {
  shot = "\nLS,HI0,HR0\nSS,FP2,AR0,ZE90,SD1000"
  expect sightings("MO,SF0.9996" + shot)[0].distance == 999.6
  expect sightings("MO,SF0.9996\nSS,FP2,AR0,HD1000")[0].distance == 999.6
  expect sightings("MO,UN1,EC1" + shot)[0].rise == 0.067493
  expect sightings("MO,UN0,EC1" + shot)[0].rise == 0.020572
}

test "a setup's coordinates are control only for a point that isn't otherwise known" {
  book = read(start + "TR,FP2,AR0,HD5\nOC,OP2,N 5,E 0\nOC,OP3,N 7,E 7\nSP,PN3,N 8,E 8")
  expect book.controls.keys() == ["3", "1"]
  expect book.controls["3"].position == Vector { north: 8, east: 8 }
}

test "every bad line is reported" {
  expect book_problems("SS,FP2,AR1.6\n\nXX\r\n")
    == "1: AR1.6: the minutes must be below 60\n3: XX isn't a supported kind of line"
}

test "lines that don't fit their place are refused" {
  expect book_problems("BK,BPA") == "1: an OC line has to come first"
  expect book_problems(start + "OC,OP2\nSS,FP3,AR0") == "4: this setup has no BK line yet"
  expect book_problems(start + "SS,OP2,FP3,AR0") == "3: OP is 2, but the instrument is on 1"
  expect book_problems(start + "SS,FP1,AR0") == "3: a station can't sight itself"
  expect book_problems(start + "BK,BP1") == "3: a station can't be its own backsight"
  expect book_problems(start + "BD,FP2,AR0") == "3: 2 isn't the backsight"
  expect book_problems(start + "SS,FP2,AR0,ZE0,SD5") == "3: the sighting is straight up or down"
  expect book_problems("MO,UN0\nMO,UN1") == "2: the unit can't change within a file"
  expect book_problems("SP,PN1") == "1: a position needs both N and E"
  expect book_problems("MO,EC1") == "1: EC1 needs a unit, given by UN"
  expect book_problems("SP,PN1,N 0,E 0\nSP,PN1,N 0,E 1")
    == "2: point 1 was already stored with other coordinates"
}

test "a position or an azimuth that's typed in twice has to be the same" {
  expect book_problems(start + "BK,BPA,BS100")
    == "3: the line from 1 to A was already given another azimuth"
  expect book_problems(start + "OC,OP1,{each("N 5000,E 0,EL10", "N 0,E 1", "N 0,E 0,EL11")}")
    == "3: point 1 was already occupied with other coordinates"
  expect book_problems(start + each(start, "OC,OP1,N 0,E 0", "BK,BPA", "BK,BPB,BS100"))
    == "accepted"
}

test "once a point has been measured, the collector may fill in its own figures" {
  expect book_problems(start + "BD,FPA,AR0,HD5\nBK,BPA,BS0.0001") == "accepted"
  expect book_problems(
    start + "TR,FP2,AR0,HD5\nOC,OP2\nBK,BP1\nTR,FP1,AR0,HD5.01\nOC,OP1,N -0.01,E 0"
  ) == "accepted"
}
