import ./book { Refused }
import ./edits
import ./records

// The line that's refused, if any.
fn lost_line(text: Str, is_data: fn(Str) -> Bool) -> Int? {
  _ = strip(text, is_data) catch Refused(e) { return e.problems[0].line }
  none
}

test "noise, notes and JB lines after the mark are padding" {
  noise = each(
    "~~#",
    "SS",
    "TR,~",
    "x,y,--z",
    "123,4",
    "ARC,HI!,QZ7,N x",
    "\u{fffd}\u{3}",
    "--SS,FP2,AR90,HD5",
    "JB,NMLOT 8,DT01-08-2027",
  )
  expect strip("OC,OP1\u{1a}{each("", "\u{0}", "\r\n")}{noise}", records.has_reading) == "OC,OP1"
}

test "a reading after the mark is refused, even if it's damaged or follows noise" {
  lead = each("", "~~#", "\u{0}", "\u{feff}", "\u{1a}", "--note\r", "--note\u{1a}", "JB,NMA\r")
  line = each(
    "SS,FPA,AR90,HD5",
    "BR, FPA , AR 180",
    "TR,FPA,AR90.6000",
    "S,OP1,FP",
    ",HD.5",
    "SP,PNA,N -1,E -2",
    "OC,OP1",
    "BK,BPA,BS0",
    "LS,HR5",
    "GPS,PN1,LA35",
    "S\u{0}S\u{0},\u{0}A\u{0}R\u{0}1\u{0}",
  )
  expect lost_line("OC,OP1\n\u{1a}{lead}{line}", records.has_reading) == 2
  expect lost_line("OC,OP1\u{1a}\r\n\n{lead}{line}\n{line}", records.has_reading) == 3
}

const elm_raw: [u8] = embed "../examples/elm.rw5"

test "wherever a stray mark falls, no later field is lost in silence" {
  raw = elm_raw.utf8_lossy()
  last_field = raw.bytes.find_last(',') else panic("the example has fields")
  for at in 0..=last_field + 1 {
    expect lost_line("{raw[..at]}\u{1a}{raw[at..]}", records.has_reading) is not none
  }
}

test "noise and notes after an edits file's mark are padding" {
  noise = each("~~#", "12", "1,2", "7,x~", "~,AB", "\u{fffd}", "--5,skip,--no")
  expect strip("5,TR,--a\u{1a}{each("", "\u{0}", "\r\n")}{noise}", edits.has_edit) == "5,TR,--a"
}

test "an edit after the mark is refused, even if it's damaged or follows noise" {
  lead = each("", "~~#,", "\u{0}", "\u{feff}", "\u{1a}", "--note\r", "--note\u{1a}")
  line = each("6,HD7,--x", "6,hd,--x", ",HD7,--x", "6,skip", "6 , N 5", "6,TR", "6,HD7,why")
  expect lost_line("5,TR,--a\u{1a}{lead}{line}", edits.has_edit) == 1
  expect lost_line("\u{1a}\r\n\n{lead}{line}", edits.has_edit) == 3
}
