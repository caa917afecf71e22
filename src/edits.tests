import ./tests/support/reports { problems_of }

const job = """
  JB,NMELM
  SP,PN1,N 10,E 20,--PIN, BENT

  --a note
  SS, FP2 ,AR90,HD5,CE,--AR1,--HD2
  FD,FP2,AR1,HD5,AR2,hd7
  """

// A raw line as these edits leave it, and what each replaced.
fn edited(line: Int, changes: [Str]) -> (Text, List<Text?>) {
  found = read(changes.map(change => "{line},{change},--why").join("\n"), job)
  (found.lines[line].text, found.made.map(each => each.was))
}

fn edit_problems(text: Str) -> Text {
  problems_of(() => { _ = read(text, job) })
}

test "a field is replaced, added or removed, and the description is left alone" {
  expect edited(2, ["N 11"]) == ("SP,N 11,PN1,E 20,--PIN, BENT", ["N 10"])
  expect edited(2, ["EL5"]) == ("SP,EL5,PN1,N 10,E 20,--PIN, BENT", [none])
  expect edited(2, ["E", "N "]) == ("SP,PN1,--PIN, BENT", ["E 20", "N 10"])
  expect edited(5, ["AR7", "TR", "CE", "FP3A"])
    == ("TR,FP3A,AR7,HD5,--AR1,--HD2", ["AR90", "SS", "CE", "FP2"])
}

test "a skipped line is blank" {
  expect edited(2, ["skip"]) == ("", ["SP,PN1,N 10,E 20,--PIN, BENT"])
}

test "a code that's given twice, or isn't one at all, can be mended" {
  expect edited(6, ["AR3", "hd"]) == ("FD,AR3,FP2,HD5", ["AR1,AR2", "hd7"])
}

test "edits go by raw line and then as written, without the blank lines and notes" {
  text = "\u{feff}--Ann\r\n5,HD6,--a, b,--c \r\n\r\n 2 , EL1 ,-- d\n  --5,skip,--no\n5,AR1,--e"
  expect read(text, job).made.map(each => (each.correction.line, each.correction.reason))
    == [(2, "d"), (5, "a, b,--c"), (5, "e")]
}

test "a malformed edit is refused" {
  line = each(
    "5",
    "5,--x",
    "5,,--x",
    "HD6,--x",
    ",HD6,--x",
    "-5,HD6,--x",
    "5.0,HD6,--x",
    "5,HD6,AR1,--x",
    "5,HD6,why",
    "99999999999999999999,skip,--x",
  )
  expect edit_problems(line).starts_with("1: an edit is a line's number, one change and a reason")
}

test "a change that isn't skip, a kind, a field or a code is refused" {
  change = each("Skip", "hd6", "N5000", "X 5", "454.684", "é5")
  expect edit_problems("5,{change},--x")
    == "1: {change}: a change is skip, TR, SS or a field, such as FP3A or N 5000"
}

test "an edit with no reason is refused" {
  expect edit_problems(each("5,HD6", "5,skip,--", "5,TR,-- \t"))
    == "1: an edit needs a reason, after ,--"
}

test "an edits file whose lines end in CR alone is refused" {
  expect edit_problems(each("--Ann\r5,HD6,--x", "5,HD6,--x\r5,AR1,--y"))
    == "1: lines must end in LF or CR LF"
}

test "an edit needs a line that says something" {
  ignored = each(1, 3, 4)
  expect edit_problems("{ignored},{each("skip", "HD1")},--x")
    == "1: line {ignored} is blank, a note or a JB line"
  absent = each(0, 7, Int.max_value())
  expect edit_problems("{absent},skip,--x") == "1: the raw file has no line {absent}"
}

test "only a field that's there can be removed, and only TR and SS can change places" {
  code = each("SD", "HR", "N", "FD")
  expect edit_problems("5,{code},--x") == "1: line 5 has no {code} to remove"
  expect edit_problems("6,{each("TR", "SS")},--x")
    == "1: line 6 isn't a TR or SS line, so its kind can't change"
}

test "two edits to a line clash just if they change the same thing, or either skips it" {
  changes = [
    ("skip", "all"),
    ("TR", "kind"),
    ("SS", "kind"),
    ("HD6", "HD"),
    ("HD", "HD"),
    ("AR1", "AR"),
    ("HR1", "HR"),
  ]
  (first, second) = (each(changes), each(changes))
  does_clash = first.1 == second.1 or first.1 == "all" or second.1 == "all"
  expect edit_problems("5,{first.0},--x\n6,skip,--y\n5,{second.0},--z")
    == if does_clash { "3: this clashes with an earlier edit to line 5" } else { "accepted" }
}

test "every bad edit is reported" {
  expect edit_problems("9,skip,--x\n5,HD6,--x\n\n5,SD,--x")
    == "1: the raw file has no line 9\n4: line 5 has no SD to remove"
}
