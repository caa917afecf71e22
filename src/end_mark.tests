import ./tests/support/surveys { elm }

// The lines that are refused.
fn lost_lines(text: Str, kind: FileKind) -> List<Int> {
  _ = strip(text, kind) catch Refused(e) { return e.problems.map(problem => problem.line) }
  []
}

test "noise, notes and JB lines after the mark are padding" {
  noise = each(
    "~~#",
    "SS",
    "TR,~",
    "x,y,--z",
    "123,4",
    "ARC,HI!,QZ7,N x",
    "\u{fffd}\u{3}",
    "--SS,FP2,AR90,HD5",
    "JB,NMLOT 8,DT01-08-2027",
  )
  text = "OC,OP1\u{1a}{each("", "\u{0}", "\r\n")}{noise}"

  // Unless they look like the rest of a number.
  if text.ends_with("1\u{1a}123,4") {
    expect lost_lines(text, :raw) == [1]
  } else {
    expect strip(text, :raw) == "OC,OP1"
  }
}

test "a reading after the mark is refused, even if it's damaged or follows noise" {
  lead = each("", "~~#", "\u{0}", "\u{feff}", "\u{1a}", "--note\r", "--note\u{1a}", "JB,NMA\r")
  line = each(
    "SS,FPA,AR90,HD5",
    "BR, FPA , AR 180",
    "TR,FPA,AR90.6000",
    "S,OP1,FP",
    ",HD.5",
    "SP,PNA,N -1,E -2",
    "OC,OP1",
    "BK,BPA,BS0",
    "LS,HR5",
    "GPS,PN1,LA35",
    "S\u{0}S\u{0},\u{0}A\u{0}R\u{0}1\u{0}",
  )
  expect lost_lines("OC,OP1\n\u{1a}{lead}{line}", :raw) == [2]
  expect lost_lines("OC,OP1\u{1a}\r\n\n{lead}{line}\n{line}", :raw) == [3]
}

test "wherever a stray mark falls, no later field or digit is lost in silence" {
  last_field = elm.bytes.find_last(',') else panic("the example has fields")

  // A mark at the very start leaves nothing, which is refused later for having no points.
  expect strip("\u{1a}{elm}", :raw).is_empty()
  for at in 1..elm.trim_end().size {
    // A mark in that last AR, or straight after it, is left for the line's own check to refuse.
    if last_field + 1 < at <= last_field + 3 { continue }
    expect not lost_lines("{elm[..at]}\u{1a}{elm[at..]}", :raw).is_empty()
  }
}

test "marks are refused just when they have a digit or a decimal point on both sides" {
  (before, after) = (
    each("0", "9", ".", "/", ":", "-", " ", "D"),
    each("0", "9", ".", "/", ":", "", ",", "\u{0}5", "\n5"),
  )
  text = "OC,OP1\r\n{each("SS,FP2,HD5", "--lot 5")}{before}{"\u{1a}".repeat(each(1, 3))}{after}"
  numeric: List<Text> = ["0", "9", "."]
  expect lost_lines(text, :raw) == if numeric.has(before) and numeric.has(after) { [2] } else { [] }
  expect lost_lines(text, :edits).is_empty()
}

test "only the first run of marks can split a number" {
  expect strip("SS,FP2,HD5\u{1a}~5\u{1a}5", :raw) == "SS,FP2,HD5"
}

test "a split number is named as well as the first line of readings after it" {
  expect lost_lines("OC,OP1\nSS,FP2,HD5\u{1a}0\n\nSS,FP3,HD5\nOC,OP3", :raw) == [2, 4]
  expect lost_lines("OC,OP1\nSS,FP2,AR9\u{1a}0,HD5\nSS,FP3,HD5", :raw) == [2]
}

test "noise and notes after an edits file's mark are padding" {
  noise = each("~~#", "12", "1,2", "7,x~", "~,AB", "\u{fffd}", "--5,skip,--no")
  expect strip("5,TR,--a\u{1a}{each("", "\u{0}", "\r\n")}{noise}", :edits) == "5,TR,--a"
}

test "an edit after the mark is refused, even if it's damaged or follows noise" {
  lead = each("", "~~#,", "\u{0}", "\u{feff}", "\u{1a}", "--note\r", "--note\u{1a}")
  line = each("6,HD7,--x", "6,hd,--x", ",HD7,--x", "6,skip", "6 , N 5", "6,TR", "6,HD7,why")
  expect lost_lines("5,TR,--a\u{1a}{lead}{line}", :edits) == [1]
  expect lost_lines("\u{1a}\r\n\n{lead}{line}", :edits) == [3]
}
