import ./book

// A and Z are control. Each two-letter word of the plan is a leg, from a station to a target.
fn routes(plan: Str) -> List<Text> {
  var raw = "SP,PNA,N 0,E 0\nSP,PNZ,N 9,E 9\n"
  for leg in plan.words() { raw += "OC,OP{leg[..1]}\nBK,BS0\nTR,FP{leg[1..]},AR0,HD1\n" }
  courses = network.build(book.read(raw)).courses
  find(courses).map(each => each.route(courses).join(""))
}

test "an open traverse has no loop" { expect routes("AB BC CB").is_empty() }

test "a loop ends where it began, or on other control" {
  expect routes("AB BC CA") == ["ABCA"]
  expect routes("AB BC CZ ZD DA") == ["ABCZ", "ZDA"]
}

test "the legs that lead to a loop aren't part of it" { expect routes("AB BC CD DB") == ["BCDB"] }

test "two branches that meet make one loop" {
  expect routes("AB BC AE ED CD") == ["ABCDEA"]
  expect routes("AB ZY BY") == ["ABYZ"]
}

test "the main traverse comes before a loop that hangs from it" {
  expect routes("AB BC Cx xy yC CD DA") == ["ABCDA", "CxyC"]
}
