import ./geometry { Length, Vector }
import ./tests/support/reports { reviewed }
import ./tests/support/surveys { square }

test "whatever stands on an unadjusted loop, or is oriented by it, is in doubt" {
  from_one = "OC,OP1\nBK,BPA\nSS,FPa,AR0,HD1\nBK,BP4\nSS,FPb,AR0,HD1\nBK,BP3\nSS,FPc,AR0,HD1"
  expect reviewed(square("101", "SS,FPs,AR0,HD1") + from_one).in_doubt
    == [true, true, true, true, true, false, true, true]
  expect not reviewed(square("100") + from_one).in_doubt.has(true)
}

test "a loop that's adjusted to fit an unadjusted one is in doubt, as is what stands on it" {
  tie = "OC,OP1\nBK,BPA\nTR,FPx,AR45,HD70.71\nSS,FPa,AR0,HD1\nOC,OPx\nBK,BP1\nSS,FPb,AR0,HD1\n"
    + "TR,FP3,AR180,HD70.715"
  expect reviewed(square("101") + tie).in_doubt[4..] == [true, false, true, true]
}

test "a side shot that's a leg of an unadjusted loop is in doubt" {
  raw = square("100").replace("TR,FP2,AR90,HD100", "SS,FP2,AR90,HD110")
  expect reviewed(raw + "OC,OP2\nBK,BP1\nSS,FPs,AR10,HD5").in_doubt == List.filled(5, true)
}

test "what's oriented by one of a loop's angles is in doubt if those angles missed" {
  (closing, is_in_doubt) = each(("1", true), ("0", false))
  raw = square("101").replace("TR,FP2,", "TR,FPspire,AR0\nBK,BPspire\nSS,FPs,AR10,HD5\nTR,FP2,")
  expect reviewed(raw + "OC,OP1\nBK,BP4\nTR,FPA,AR{closing}").in_doubt[1] == is_in_doubt
}

fn unused_reasons(raw: Str) -> List<Reason> { reviewed(raw).unused.map(each => each.reason) }

test "a BS may agree with either the unadjusted azimuth or the final one, which the row gives" {
  // The line from 1 to 2 is balanced from 90-00-10 to 90-00-02.
  raw = square("100").replace("FP2,AR90,", "FP2,AR90.0010,") + "OC,OP1\nBK,BP4\nTR,FPA,AR0.0030\n"
  (azimuth, is_listed) =
    each(("90.0110", false), ("90.0111", true), ("89.5902", false), ("89.5901", true))
  expect unused_reasons(raw + "BK,BP2,BS{azimuth}")
    == if is_listed { [:other_azimuth(324_002)] } else { [] }
}

const two_monuments = "SP,PN1,N 0,E 0\nSP,PN2,N 100,E 0\nOC,OP1\n"

test "a BS is compared the short way, across north" {
  expect unused_reasons(two_monuments + "BK,BP2,BS{each("359.59", "360", "0.01")}").is_empty()
  expect unused_reasons(two_monuments + "BK,BP2,BS359.5859") == [:other_azimuth(0)]
}

test "a BS is compared with control that's only given later in the file" {
  later = each("SP,PN3,N 0,E 9", "OC,OP3,N 0,E 9")
  expect unused_reasons(two_monuments + "BK,BP3,BS10\n{later}") == [:other_azimuth(324_000)]
}

test "a backsight on top of the station has no azimuth to contradict its BS" {
  expect unused_reasons(two_monuments + "BK,BP3,BS10\nSP,PN3,N 0,E 0").is_empty()
}

test "a position is listed if it's off by a hair more than the spread, or by the whole grid" {
  (north, east) = each((Length.units(30_000), Length.units(1)), (1_000_000_000, -1_000_000_000))
  expect unused_reasons(two_monuments + "OC,OP1,N {north},E {east},EL5")
    == [:other_position(Vector { north, east })]
}
