// Which of the figures that would explain a failed loop are named in the report.
import ./adjustment { Outcome, adjusted_legs, is_cleared }
import ./blunders { Suspect }
import ./reduction { Reduction }

// An adjusted loop vouches for its legs' distances, even if it came after the loop that failed.
pub fn sift(reduced: Reduction) -> List<List<Suspect>?> {
  claim are_sifted(reduced.outcomes, result)

  cleared = adjusted_legs(reduced.outcomes)
  reduced.outcomes.map(outcome => {
    (try outcome.suspects)
      .filter(each => each.blunder is :angle(_) or not cleared.has(each.course))
      .sorted_by(each => reduced.network.courses[each.course].shot.line)
  })
}

pub spec fn are_sifted(outcomes: [Outcome], kept: [List<Suspect>?]) -> Bool {
  kept.size == outcomes.size and every i, outcome in outcomes {
    if outcome.suspects is some(tried) {
      kept[i] is some(named) and every suspect: Suspect {
        named.has(suspect)
          == (tried.has(suspect)
            and not (suspect.blunder is :distance(_) and is_cleared(suspect.course, outcomes)))
      }
    } else {
      kept[i] is none
    }
  }
}
