import ./tests/support/reports { reviewed }
import ./tests/support/surveys { square }

test "whatever stands on an unadjusted loop, or is oriented by it, is in doubt" {
  from_one = "OC,OP1\nBK,BPA\nSS,FPa,AR0,HD1\nBK,BP4\nSS,FPb,AR0,HD1\nBK,BP3\nSS,FPc,AR0,HD1"
  expect reviewed(square("101", "SS,FPs,AR0,HD1") + from_one).in_doubt
    == [true, true, true, true, true, false, true, true]
  expect not reviewed(square("100") + from_one).in_doubt.has(true)
}

test "a loop that's adjusted to fit an unadjusted one is in doubt, as is what stands on it" {
  tie = "OC,OP1\nBK,BPA\nTR,FPx,AR45,HD70.71\nSS,FPa,AR0,HD1\nOC,OPx\nBK,BP1\nSS,FPb,AR0,HD1\n"
    + "TR,FP3,AR180,HD70.715"
  expect reviewed(square("101") + tie).in_doubt[4..] == [true, false, true, true]
}

test "a side shot that's a leg of an unadjusted loop is in doubt" {
  raw = square("100").replace("TR,FP2,AR90,HD100", "SS,FP2,AR90,HD110")
  expect reviewed(raw + "OC,OP2\nBK,BP1\nSS,FPs,AR10,HD5").in_doubt == List.filled(5, true)
}

test "what's oriented by one of a loop's angles is in doubt if those angles missed" {
  (closing, is_in_doubt) = each(("1", true), ("0", false))
  raw = square("101").replace("TR,FP2,", "TR,FPspire,AR0\nBK,BPspire\nSS,FPs,AR10,HD5\nTR,FP2,")
  expect reviewed(raw + "OC,OP1\nBK,BP4\nTR,FPA,AR{closing}").in_doubt[1] == is_in_doubt
}
