// No observation is dropped in silence. These tests change one number of a raw file at a time.
// Either the change shows in what's written, or the report says that the number wasn't used.
import /src/closure { Limits }
import /src/point_file
import /src/reduction
import ./support/reports { report_of, section_rows }
import ./support/textbook { range }

fn written(raw: Str) -> Text {
  reduced = reduction.reduce(raw, Limits {})
  point_file.text(reduced) + report_of(reduced)
}

// Adds one to the first field of the line that has this code.
fn nudged(line: Str, code: Str) -> Text {
  (before, some(rest)) = line.cut_text(",{code}") else panic("{line} has no {code}")
  number = rest.cut(',').0
  value = number.to_float() else panic("{code}{number} isn't a number")
  "{before},{code}{(value + 1.0).to_fixed(4)}{rest[number.size..]}"
}

// The rows of one of the report's sections that are about this line.
fn rows_about(output: Str, title: Str, line: Int) -> Text {
  section_rows(output, title).filter(row => row.starts_with("{line} ")).join("\n")
}

fn is_said_unused(output: Str, line: Int, code: Str) -> Bool {
  rows_about(output, "NOT USED", line).contains("{code}, since")
    or (code == "AR" and rows_about(output, "CHECK SHOTS", line).contains("locates nothing"))
}

// The crew has traversed from 1 to 2. HIGH is control with an elevation, and FLAT has none.
fn on_two(elevation: Str, heights: Str, backsight: Str) -> Text {
  """
    SP,PN1,N 0,E 0{elevation}
    SP,PNHIGH,N 50,E 50,EL7
    SP,PNFLAT,N 70,E 50
    OC,OP1
    BK,BPHIGH
    {heights}
    TR,FP2,AR45,ZE89,SD100
    SS,FPOLD,AR10,ZE91,SD30
    OC,OP2
    BK,BP{backsight},BS270

    """
}

test "every reading of every kind of sighting counts, or is listed as not used" {
  set_time_limit(120s)
  (kind, zenith) =
    each(("SS", 88), ("SS", 272), ("TR", 88), ("FD", 88), ("FR", 272), ("BD", 88), ("BR", 272))
  range =
    each("", ",ZE{zenith}", ",ZE{zenith},SD0", ",HD40", ",ZE{zenith},HD40", ",ZE{zenith},SD40")
  target = each("NEW", "1", "OLD", "HIGH", "FLAT")
  backsight = if kind.starts_with("B") { target } else { each("1", target) }
  start = on_two(each("", ",EL5"), each("LS,HI1", "LS,HI1,HR2"), backsight)
  line = "{kind},FP{target},AR30{range}"
  next = each("", "SS,FPX,AR9,HD9", "SS,FP{target},AR9,ZE90,SD9")

  output = written("{start}{line}\n{next}")
  for code in ["AR", "ZE", "SD", "HD"] {
    if not line.contains(",{code}") { continue }
    is_ignored = written("{start}{nudged(line, code)}\n{next}") == output
    expect is_said_unused(output, start.count("\n") + 1, code) == is_ignored
  }
}

const every_kind = """
  JB,NMEVERY KIND
  MO,AD0,UN1,SF1.0,EC1,EO0,AU0
  SP,PN1,N 0,E 0,EL10
  OC,OP1,N 0,E 0,EL10
  BK,BPA,BS10,BC5
  LS,HI1.5,HR2
  TR,FP2,AR50,ZE89,SD100
  OC,OP2,N 57.35,E 81.9,EL11.25
  BK,BP1,BS235,BC0
  BD,FP1,AR0.0002,ZE91,SD100
  FD,FP3,AR90,ZE88,HD60
  FR,FP3,AR270,ZE272,SD60
  BR,FP1,AR180
  OC,OP9,N 500,E 500,EL20
  BK,BP3,BC7
  SS,FP4,AR20,ZE93,HD15
  """

test "every number counts, even a BC that gives way to readings of the backsight" {
  output = written(every_kind)
  var ignored = List<Text>()
  for index, line in every_kind.lines() {
    for code in ["N ", "E ", "EL", "BS", "BC", "HI", "HR", "AR", "ZE", "SD", "HD"] {
      if not line.contains(",{code}") { continue }
      if written(every_kind.replace(line, nudged(line, code))) == output {
        ignored.push("{index + 1}:{code.trim()}")
      }
    }
  }

  expect ignored.is_empty()
  expect not output.contains("NOT USED")
}

test "the report says which reading wasn't used, and why" {
  output = written("""
    OC,OP1,N 0,E 0
    BK,BPA,BS0
    BD,FPA,AR0.0005
    BK,BPA
    SS,FP2,AR1,ZE89,HD10
    LS,HI1,HR1
    SS,FP3,AR1,ZE89,HD10
    SS,FP2,AR1,ZE89
    """)
  expect output.contains("""
    NOT USED
      Line  Reading
         3  AR, since nothing but the backsight was sighted after its BK line
         5  ZE, since HI and HR aren't both set
         7  ZE, since there's no elevation to carry or to check
         8  ZE, since the line has no distance

    """)
}

test "every figure that the crew typed counts, however often and wherever it's repeated" {
  typed = ["OC,OP1,N 10,E 20,EL30", "BK,BPA,BS40"]
  between = each(
    "",
    "SS,FP2,AR5,ZE89,SD9",
    "BK,BPB,BS7\nSS,FP2,AR5,ZE89,SD9",
    "TR,FP2,AR5,ZE89,SD9\nOC,OP2\nBK,BP1\nBD,FP1,AR0\nSS,FP4,AR5,HD9",
  )
  lines: List<Text> = [
    "LS,HI1,HR1",
    typed[0],
    typed[1],
    between,
    typed[0],
    typed[1],
    "SS,FP3,AR50,ZE89,SD9",
  ]
  output = written(lines.join("\n"))
  for index in [1, 2, 4, 5] {
    for code in ["N ", "E ", "EL", "BS"] {
      if not lines[index].contains(",{code}") { continue }
      var changed = copy lines
      changed[index] = nudged(lines[index], code)
      expect (written(changed.join("\n")) catch _ { "refused" }) != output
    }
  }
}
