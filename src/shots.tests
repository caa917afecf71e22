import ./book

fn shots_of(lines: Str) -> List<Shot> {
  average(book.read("OC,OP1,N 0,E 0\nBK,BPA,BS0\n" + lines).setups[0].sightings)
}

test "sightings of one target become one shot" {
  found = shots_of("""
    SS,FP2,AR359.5958,HD100.01
    SS,FP3,AR45,HD7
    TR,FP2,AR0.0006,HD100.04,--HUB
    FR,FP2,AR180.0002
    """)
  expect found.map(shot => shot.target) == ["2", "3"]
  expect found[0] == Shot {
    line: 3,
    purpose: :traverse,
    target: "2",
    angle: 2,
    distance: 100.025,
    rise: none,
    rise_only_lines: [],
    description: "HUB",
    sighting_count: 3,
    spread: Spread { angle: 8, distance: 0.03, rise: 0 },
  }
}

test "the two faces cancel the instrument's errors, even if the rod was raised between them" {
  shot = shots_of("""
    LS,HI1.5,HR1.5
    FD,FP2,AR30.0010,ZE90.0020,SD100
    LS,HR2.5
    FR,FP2,AR209.5950,ZE270.0020,SD100
    """)[0]
  expect shot.angle == angles.parse("30") and shot.rise == -0.5
}
