import ./geometry { Length }
import ./tests/support/reports { reviewed }
import ./tests/support/surveys { square }

fn unused_reasons(raw: Str) -> List<Reason> { reviewed(raw).unused.map(each => each.reason) }

test "a BS may agree with either the unadjusted azimuth or the final one, which the row gives" {
  // The line from 1 to 2 is balanced from 90-00-10 to 90-00-02.
  raw = square("100").replace("FP2,AR90,", "FP2,AR90.0010,") + "OC,OP1\nBK,BP4\nTR,FPA,AR0.0030\n"
  (azimuth, is_listed) =
    each(("90.0110", false), ("90.0111", true), ("89.5902", false), ("89.5901", true))
  expect unused_reasons(raw + "BK,BP2,BS{azimuth}")
    == if is_listed { [:other_azimuth(324_002)] } else { [] }
}

const two_monuments = "SP,PN1,N 0,E 0\nSP,PN2,N 100,E 0\nOC,OP1\n"

test "a BS is compared the short way, across north" {
  expect unused_reasons(two_monuments + "BK,BP2,BS{each("359.59", "360", "0.01")}").is_empty()
  expect unused_reasons(two_monuments + "BK,BP2,BS359.5859") == [:other_azimuth(0)]
}

test "a BS is compared with control that's only given later in the file" {
  later = each("SP,PN3,N 0,E 9", "OC,OP3,N 0,E 9")
  expect unused_reasons(two_monuments + "BK,BP3,BS10\n{later}") == [:other_azimuth(324_000)]
}

test "a backsight on top of the station has no azimuth to contradict its BS" {
  expect unused_reasons(two_monuments + "BK,BP3,BS10\nSP,PN3,N 0,E 0").is_empty()
}

test "a position is listed if it's off by a hair more than the spread, or by the whole grid" {
  (north, east) = each((Length.units(30_000), Length.units(1)), (1_000_000_000, -1_000_000_000))
  expect unused_reasons(two_monuments + "OC,OP1,N {north},E {east},EL5")
    == [:other_position(Vector { north, east })]
}
