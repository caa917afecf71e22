// Reads back what the program says: its review and its report, and why it refuses a file.
import /src/closure { Limits }
import /src/problems { Refused }
import /src/reduction { Reduction }
import /src/report
import /src/review { Review }
import /src/spreads { Tolerance }

pub fn report_of(
  reduced: Reduction,
  limits: Limits = Limits {},
  tolerance: Tolerance = Tolerance {},
) -> Text {
  report.text("job", reduced, review.review(reduced, tolerance), limits)
}

// The rows under a section's column titles, with single spaces. There are none if it's missing.
pub fn section_rows(output: Str, title: Str) -> List<Text> {
  rest = output.cut_text("\n{title}\n").1 else return []
  rest.cut_text("\n\n").0.lines()[1..].map(row => row.words().list().join(" "))
}

// Each refused line with its message, or else "accepted".
pub fn problems_of<E>(read: fn() fails Refused | E) -> Text {
  read() catch Refused(e) {
    return e.problems.map(each => "{each.line}: {each.message}").join("\n")
  }

  "accepted"
}

pub fn reviewed(raw: Str) -> Review {
  review.review(reduction.reduce(raw, Limits {}), Tolerance {})
}
