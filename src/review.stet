// All that the report says about a reduction, beyond its loops and its points.
import ./blunders { Suspect }
import ./checks { Check, Repeat }
import ./doubt
import ./reduction { Reduction }
import ./spreads { Tolerance }
import ./suspects
import ./unused { Unused }

pub data Review {
  repeats: List<Repeat>,
  checks: List<Check>,
  unused: List<Unused>,            // in the order of the raw file
  in_doubt: List<Bool>,            // for each course, whether it depends on an unadjusted loop
  suspects: List<List<Suspect>?>,  // for each loop, in the order of the raw file
}

pub fn review(reduced: Reduction, tolerance: Tolerance) -> Review {
  // Every shot does something, or else is listed as a check.
  claim checks.are_all_listed(reduced, result.checks)

  // No check shot that has no distance is allowed if the point file contradicts it.
  claim checks.are_sound(reduced, result.checks, tolerance)

  claim checks.are_repeats_listed(reduced, result.repeats)

  // Every figure that the survey contradicts is listed.
  claim unused.are_listed(reduced.figures, result.unused, reduced, tolerance)

  // A loop's suspects are all kept, but for the distances that some adjusted loop has.
  claim suspects.are_sifted(reduced.outcomes, result.suspects)

  Review {
    repeats: checks.judge_repeats(reduced, tolerance),
    checks: checks.judge_check_shots(reduced, tolerance),
    unused: unused.find(reduced, tolerance),
    in_doubt: doubt.mark(reduced),
    suspects: suspects.sift(reduced),
  }
}
