// Raw files that several modules' tests share.

// A square of side 100, run counterclockwise from point 1, whose last leg is recorded as `last`.
// The crew runs the `at_three` lines while on point 3, facing point 2 to the south.
pub fn square(last: Str, at_three: Str = "") -> Text {
  """
    SP,PN1,N 0,E 0
    OC,OP1
    BK,BPA,BS0
    TR,FP2,AR90,HD100
    OC,OP2
    BK,BP1
    TR,FP3,AR90,HD100
    OC,OP3
    BK,BP2
    TR,FP4,AR90,HD100
    {at_three}
    OC,OP4
    BK,BP3
    TR,FP1,AR90,HD{last}

    """
}

pub const spur = """
  SP,PN1,N 1000,E 2000,EL50,--MON, BRASS
  OC,OP1
  BK,OP1,BPA,BS0.0000,BC0.0000
  LS,HI1.5,HR2
  TR,OP1,FP2,AR90.0000,ZE90.0000,SD100,--HUB
  OC,OP2
  BK,OP2,BP1,BC0.0000
  SS,OP2,FP3,AR90.0000,HD25.5,--TREE
  """

pub const spur_points = """
  1,1000.0000,2000.0000,50.0000,"MON, BRASS"
  2,1000.0000,2100.0000,49.5000,HUB
  3,1025.5000,2100.0000,,TREE

  """

pub const one_shot = """
  SP,PN1,N 1000,E 1000,EL50
  SP,PN9,N 500,E 1000
  OC,OP1
  BK,OP1,BP9,BC0
  SS,OP1,FP2,AR90,HD100
  """

// A side shot from a control point.
pub const first_job = "SP,PN1,N 0,E 0\nOC,OP1\nBK,BPM,BS0\nSS,FP2,AR90,HD50\n"

pub const ctrl_z = "\u{1a}"

// The example that README.md shows, and what it gives.
const example = embed "../../../examples/"

pub const elm = example_file("elm.rw5")
pub const elm_points = example_file("elm.csv")
pub const elm_report = example_file("elm.txt")

fn example_file(name: Str) -> Text {
  file = example.first_where(each => each.0 == name) else panic("the example has no {name}")
  file.1.utf8_lossy()
}
