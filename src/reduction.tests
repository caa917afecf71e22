import ./geometry { Length }
import ./tests/support/surveys { square }
import ./tests/support/textbook { packed }

fn reduced(raw: Str) -> Reduction { reduce(raw, Limits {}) }

fn Reduction.at(self, name: Str) -> (Length, Length) {
  position = @position(@network.points[name])
  (position.north, position.east)
}

fn Reduction.verdicts(self) -> List<Bool> { @outcomes.map(outcome => outcome.is_adjusted) }

test "the closing error is spread around the loop" {
  survey = reduced(square("100.02"))
  expect survey.outcomes[0].error == Vector { north: -0.02, east: 0 }
  expect survey.at("1") == (0, 0)
  expect survey.at("2") == (0.005, 100)
  expect survey.at("3") == (100.01, 100)
  expect survey.at("4") == (100.015, 0)
}

test "a loop outside the allowed error is left as measured" {
  survey = reduced(square("100.05"))
  expect survey.verdicts() == [false]
  expect survey.at("3") == (100, 100) and survey.at("4") == (100, 0)
  expect reduce(square("100.05"), Limits { ratio: 5000 }).verdicts() == [true]
}

test "side shots and spurs move with their station, whenever they were taken" {
  spur = "SS,FPtree,AR180,HD10\nTR,FPhub,AR270,HD50\nOC,OPhub\nBK,BP3\nSS,FPpin,AR180,HD5"
  survey = reduced(square("100.02", spur) + "OC,OP3\nBK,BP4\nSS,FPlate,AR0,HD1")
  expect survey.at("tree") == (110.01, 100)
  expect survey.at("hub") == (100.01, 150)
  expect survey.at("pin") == (100.01, 155)
  expect survey.at("late") == (100.01, 99)
}

test "a loop that hangs from another moves with it, even if it closed first" {
  triangle = "TR,FPx,AR180,HD30\nOC,OPx\nBK,BP3\nTR,FPy,AR270,HD40\nOC,OPy\nBK,BPx\n"
    + "TR,FP3,AR323.074837,HD50"
  survey = reduced(square("100.02", triangle))
  expect survey.verdicts() == [true, true]
  expect survey.at("3") == (100.01, 100) and survey.at("x") == (130.01, 100)
}

test "a later loop leaves an earlier loop's points alone, adjusted or not" {
  last = each("100.02", "100.05")
  tie = "OC,OP3\nBK,BP2\nTR,FPx,AR45,HD70.71\nOC,OPx\nBK,BP3\nTR,FP1,AR180,HD70.715"
  alone = reduced(square(last))
  tied = reduced(square(last) + tie)
  expect tied.outcomes[1].is_adjusted and tied.outcomes[1].length == 141.425
  expect ["2", "3", "4"].all(name => tied.at(name) == alone.at(name))
}

test "a leg that was measured against the loop's direction takes its share too" {
  survey = reduced(square("100").replace("TR,FP2", "TR,FP4,AR0,HD100.02\nTR,FP2"))
  expect survey.verdicts() == [true]
  expect survey.at("3") == (100.01, 100) and survey.at("4") == (100.015, 0)
}

test "a side shot takes no share, even on a loop" {
  survey = reduced(square("100.03").replace("TR,FP3", "SS,FP3"))
  expect survey.at("2") == (0.009999, 100) and survey.at("3") == (100.009999, 100)
}

test "a backsight across the loop uses the adjusted points, and the loop still closes" {
  raw = square("100.02", "SS,FPs,AR0,HD1").replace("BK,BP2\nTR,FP4,AR90", "BK,BP1\nTR,FP4,AR45")
  survey = reduced(raw)
  expect survey.verdicts() == [true]
  expect survey.at("s") == (99.302858, 99.292929)
}

const between_monuments = """
  SP,PN1,N 0,E 0,EL10
  SP,PN3,N 400,E 0,EL10.04
  LS,HI1,HR1
  OC,OP1
  BK,BP3
  TR,FP2,AR0,ZE90,SD100
  SS,FPs,AR0,ZE90,SD1
  OC,OP2
  BK,BP1
  TR,FP3,AR180,ZE90,SD299.98
  """

test "a traverse between monuments is adjusted in height too" {
  survey = reduced(between_monuments)
  expect survey.position(survey.network.points["2"])
    == Vector { north: 100.005, east: 0, up: 10.010001 }
  expect survey.at("3") == (400, 0) and survey.at("s") == (1, 0)
}

test "a bad height leaves the whole loop unadjusted" {
  survey = reduced(between_monuments.replace("EL10.04", "EL11"))
  expect survey.verdicts() == [false] and survey.at("2") == (100, 0)
}

// Every angle of the square is read as `angle`, but for the first, which only orients it.
fn skewed_square(angle: Str, at_three: Str = "") -> Text {
  square("100", at_three).replace("AR90,", "AR{angle},").replace("FP2,AR{angle}", "FP2,AR90")
}

fn Reduction.is_true_square(self) -> Bool {
  @at("2") == (0, 100) and @at("3") == (100, 100) and @at("4") == (100, 0)
}

test "a closing angle balances the angles, whichever way it's turned" {
  closing =
    each("BK,BP4\nTR,FP2,AR90.0005", "BK,BP4\nTR,FP2,AR90.0005,HD100", "BK,BP2\nTR,FP4,AR269.5955")
  survey = reduced(skewed_square("90.0005") + "OC,OP1\n{closing}")
  expect survey.verdicts() == [true] and survey.is_true_square()
  expect survey.outcomes[0].balance is some(found)
    and found.angle_count == 4
    and found.error.abs() == 20
}

test "a loop that returns from its first backsight needs no further angle" {
  survey = reduced(square("100").replace("BPA", "BP4").replace("AR90,", "AR90.0005,"))
  expect survey.outcomes[0].balance?.error == 20 and survey.is_true_square()
}

test "angles are balanced between two lines of control" {
  survey = reduced(
    between_monuments.replace("AR180,", "AR180.0006,").replace("FP2,AR0,", "FP2,AR0.0006,")
      + "\nOC,OP3\nBK,BP2\nTR,FP1,AR0.0006"
  )
  expect survey.outcomes[0].balance?.error == 18 and survey.at("2") == (100.005, 0)
}

test "a side shot keeps its angle from the balanced backsight" {
  raw = skewed_square("90.0005", "SS,FPtree,AR180,HD1000") + "OC,OP1\nBK,BP4\nTR,FP2,AR90.0005"
  expect reduced(raw).at("tree") == (1100, 100)
}

test "if either the angles or the position are out, nothing is adjusted" {
  (open, closing) = each(
    (skewed_square("90.0005"), "90.0026"),
    (skewed_square("90.0005").replace("FP1,AR90.0005,HD100", "FP1,AR90.0005,HD101"), "90.0005"),
  )
  survey = reduced(open + "OC,OP1\nBK,BP4\nTR,FP2,AR{closing}")
  unclosed = reduced(open.replace("TR,FP1", "SS,FP1"))
  expect survey.verdicts() == [false]
  expect ["2", "3", "4"].all(name => survey.at(name) == unclosed.at(name))
}

test "an angle that's only repeated isn't taken for a closing angle" {
  onward = "\nOC,OP3\nBK,BP2\nTR,FP5,AR10,HD9\nBK,BP1\nBK,BP2\nTR,FP5,AR10.0001"
  expect reduced(between_monuments + onward).outcomes[0].balance is none
}

// On point 3, the crew orients on point 1 across the square, and shoots a pin toward it.
fn square_with_pin(onward: Str) -> Text {
  square("100.02")
    .replace("BPA", "BP4")
    .replace("BK,BP2\nTR,FP4,AR90,", "BK,BP1\nSS,FPpin,AR0,HD100\n{onward}")
}

test "a side shot that serves as a loop's backsight still turns with its own" {
  used = reduced(square_with_pin("BK,BPpin\nTR,FP4,AR45,"))
  unused = reduced(square_with_pin("TR,FP4,AR45,"))
  expect used.verdicts() == [true] and used.outcomes[0].balance is not none
  expect used.at("pin") == unused.at("pin")
}

test "a side shot that's a leg of a loop is held still, so that the loop closes" {
  raw = square("100.02").replace("BK,BP2\nTR,FP4,AR90,", "BK,BP1\nSS,FP4,AR45,")
  survey = reduced(raw)
  expect survey.verdicts() == [true]
  expect survey.at("3") == (100.013332, 100) and survey.at("4") == (100.013332, 0)
}

test "a check shot doesn't turn a later setup that backsights along its line" {
  pin = "OC,OP1\nBK,BP3\nSS,FPpin,AR45,HD50"
  check = each("", "SS,FP1,AR180,HD10", "SS,FP1,AR45.0050,HD141.42", "SS,FP1,AR45.0050")
  expect reduced(square("100", check) + pin).at("pin") == (0, 50)
}

// The crew runs `earlier` on point 4, leaves for a spur, and comes back to close the square. Its
// angles miss by 55 seconds, which is too much for the loop, but not for a check shot.
fn square_after_a_visit(earlier: Str) -> Text {
  square("100", "OC,OP4\nBK,BP3\nTR,FP5,AR200,HD30\n{earlier}\nOC,OP5\nBK,BP4")
    + "OC,OP1\nBK,BP4\nTR,FPA,AR0.0055"
}

test "a check shot along the closing leg doesn't hide the loop's error in angle" {
  survey = reduced(square_after_a_visit(each("", "SS,FP1,AR90,HD100", "SS,FP1,AR90")))
  expect survey.verdicts() == [false] and survey.outcomes[0].balance?.error == 55
}

test "an earlier pointing along the closing leg isn't taken for the closing angle" {
  pointing = each("TR,FP1,AR90", "BK,BP5\nTR,FP1,AR250")
  survey = reduced(square_after_a_visit(pointing))
  expect survey.verdicts() == [false]
  expect survey.outcomes[0].balance is some(found) and found.error == 55 and found.angle_count == 5
}

type Slip = Int where -20 <= it <= 20

// Each station may have had an earlier visit, on which the crew only pointed along the next leg.
test "pointing along any legs beforehand changes neither a loop's errors nor its points" (
  stations: [(Slip, Slip?); 4],
  is_side_shot: Bool,
) {
  var plain = "SP,PN0,N 0,E 0\n", visited = copy plain
  for i, (slip, earlier_slip) in stations {
    setup = "OC,OP{i}\nBK,BP{if i == 0 { "A,BS0" } else { "{i - 1}" }}\n"
    if earlier_slip is some(earlier) {
      kind = if is_side_shot { "SS" } else { "TR" }
      visited += "{setup}{kind},FP{(i + 1) % 4},AR{right_angle(earlier)}\nBK,BS0\n"
    }

    leg = "{setup}TR,FP{(i + 1) % 4},AR{right_angle(slip)},HD100\n"
    plain += leg
    visited += leg
  }

  closing = "OC,OP0\nBK,BP3\nTR,FPA,AR0.0020"
  (found, expected) = (reduced(visited + closing), reduced(plain + closing))
  expect found.verdicts() == expected.verdicts()
  expect found.outcomes[0].balance?.error == expected.outcomes[0].balance?.error
  expect ["1", "2", "3"].all(name => found.at(name) == expected.at(name))
}

fn right_angle(slip: Slip) -> Text { packed(90.0 + F64(slip) / 3600.0) }

test "a closing angle is checked even if it's a leg of an earlier loop" {
  // From 3 the crew points at 4, runs a triangle, and closes its angles with the square's next leg.
  (closing, is_allowed) = each(("216.530163", false), ("216.525163", true))
  triangle = "TR,FP4,AR90\nTR,FPx,AR180,HD30\nOC,OPx\nBK,BP3\nTR,FPy,AR270,HD40\nOC,OPy\nBK,BPx\n"
    + "TR,FP3,AR323.074837,HD50\nOC,OP3\nBK,BPy\nTR,FP4,AR{closing},"
  survey = reduced(square("100").replace("TR,FP4,AR90,", triangle))
  expect survey.verdicts() == [true, is_allowed]
  expect survey.outcomes[1].balance is some(found)
    and found.angle_count == 5
    and found.error == if is_allowed { 40 } else { 50 }
}

test "a backsight across the loop doesn't make the angle that only orients it take a share" {
  raw = square("100")
    .replace("BK,BP2\nTR,FP4,AR90", "BK,BP1\nTR,FP4,AR45.0009")
    .replace("FP1,AR90", "FP1,AR90.0009")
  survey = reduced(raw + "OC,OP1\nBK,BP4\nTR,FP2,AR90.0009")
  expect survey.verdicts() == [true] and survey.is_true_square()
}
