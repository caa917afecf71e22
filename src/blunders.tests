import ./reduction
import ./tests/support/reports { report_of }
import ./tests/support/surveys { square }

// What the report's Suspect rows say.
fn rows(raw: Str, limits: Limits = Limits {}) -> List<Text> {
  output = report_of(reduction.reduce(raw, limits), limits)
  output.lines().filter_map(line => line.strip_prefix("  Suspect")).map(row => "{row.trim()}")
}

const no_suspect = "no single angle or distance"

test "every leg along the closing error is a suspect" {
  expect rows(square("101")) == [
    "line 7, distance 2 to 3, too short by 1.0000, leaving 0.0000",
    "line 14, distance 4 to 1, too long by 1.0000, leaving 0.0000",
  ]
}

test "a leg that was measured against the loop's direction is named that way, and in line order" {
  expect rows(square("100").replace("TR,FP2", "TR,FP4,AR0,HD101\nTR,FP2")) == [
    "line 4, distance 1 to 4, too long by 1.0000, leaving 0.0000",
    "line 8, distance 2 to 3, too short by 1.0000, leaving 0.0000",
  ]
}

test "the ratio has to allow what's left, over the reported length" {
  // The side shot is no part of that length, which is 300.
  raw = square("99.97")
    .replace("TR,FP2,AR90,HD100", "SS,FP2,AR90,HD105")
    .replace("FP4,AR90,HD100", "FP4,AR90,HD100.03")
  expect rows(raw) == [
    "line 4, distance 1 to 2, too long by 4.9700, leaving 0.0300",
    "line 10, distance 3 to 4, too short by 4.9700, leaving 0.0300",
  ]
  expect rows(raw, Limits { ratio: 10_001 }) == [no_suspect]
}

test "a suspect's line is its shot's first" {
  expect rows(square("101") + "SS,FPs,AR1,HD1\nTR,FP1,AR90,HD101")[1].starts_with("line 14, ")
}

test "a leg is cleared by a later loop that's adjusted, and not by one that isn't" {
  // The triangle 2 - x - 3 shares the leg from 2 to 3.
  triangle = "OC,OP2\nBK,BP1\nTR,FPx,AR180,HD75\nOC,OPx\nBK,BP2\nTR,FP3,AR53.074837,HD"
  expect rows(square("101") + triangle + "125").map(row => row.first_bytes(7)) == ["line 14"]
  expect rows(square("101") + triangle + "126").map(row => row.first_bytes(7))
    == ["line 7,", "line 14", "line 20"]
}

test "a leg that an unadjusted loop holds fixed is still tried" {
  triangle = "OC,OP2\nBK,BP1\nTR,FPx,AR180,HD75\nOC,OPx\nBK,BP2\nTR,FP3,AR53.074837,HD125"
  raw = square("100").replace("FP3,AR90,HD100", "FP3,AR90,HD102") + triangle
  expect rows(raw).count(row => row.starts_with("line 7, distance 2 to 3, too long by 2.0000")) == 2
}

test "a wrong angle is found whatever its size, and whichever way the closing angle is turned" {
  closing = each("BK,BP4\nTR,FP2,AR90", "BK,BP2\nTR,FP4,AR270", "BK,BP4\nTR,FPA,AR0")
  (angle, blunder) =
    each(("90.02", "large by 0-02"), ("9", "small by 81-00"), ("269", "large by 179-00"))
  expect rows(square("100").replace("FP4,AR90", "FP4,AR{angle}") + "OC,OP1\n{closing}")
    == ["line 10, angle at 3 to 4, too {blunder}-00.0, leaving 0.0000"]
}

test "with no closing angle, a wrong angle isn't found, and may pass for a wrong distance" {
  expect rows(square("100").replace("FP3,AR90", "FP3,AR91")) == [
    "line 7, distance 2 to 3, too long by 1.7452, leaving 0.0152",
    "line 14, distance 4 to 1, too short by 1.7452, leaving 0.0152",
  ]
}

test "a side shot's angle takes no share, so it isn't tried, but it turns with those that are" {
  raw = square("100").replace("TR,FP4", "SS,FP4") + "OC,OP1\nBK,BP4\nTR,FPA,AR0"
  expect rows(raw.replace("FP4,AR90", "FP4,AR91")) == [no_suspect]
  expect rows(raw.replace("FP3,AR90", "FP3,AR91"))
    == ["line 7, angle at 2 to 3, too large by 1-00-00.0, leaving 0.0000"]
}

test "no angle is tried if an earlier loop has settled the closing angle" {
  triangle = "TR,FP4,AR90\nTR,FPx,AR180,HD30\nOC,OPx\nBK,BP3\nTR,FPy,AR270,HD40\nOC,OPy\nBK,BPx\n"
    + "TR,FP3,AR323.074837,HD50\nOC,OP3\nBK,BPy\nTR,FP4,AR216.530163,"
  expect rows(square("100").replace("TR,FP4,AR90,", triangle)) == [no_suspect]
}
