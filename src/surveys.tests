// Raw files that several modules' tests share.

// A square of side 100, run counterclockwise from point 1, whose last leg is recorded as `last`.
// The crew runs the `at_three` lines while on point 3, facing point 2 to the south.
pub fn square(last: Str, at_three: Str = "") -> Text {
  """
    SP,PN1,N 0,E 0
    OC,OP1
    BK,BPA,BS0
    TR,FP2,AR90,HD100
    OC,OP2
    BK,BP1
    TR,FP3,AR90,HD100
    OC,OP3
    BK,BP2
    TR,FP4,AR90,HD100
    {at_three}
    OC,OP4
    BK,BP3
    TR,FP1,AR90,HD{last}

    """
}
