// From the text of a raw file to everything that's written about it.
import ./adjustment { Outcome }
import ./book
import ./closure { Limits, Shift }
import ./geometry { Vector }
import ./network { Network, Point }
import ./rays { Ray }

pub data Reduction { network: Network, rays: List<Ray>, outcomes: List<Outcome> }

pub fn reduce(text: Str, limits: Limits) -> Reduction {
  // Every course starts from its station's final position, and a side shot ends just as far from
  // there as was measured.
  claim if succeeds {
    result.rays.size == result.network.courses.size and every i, course in result.network.courses {
      rays.is_at(result.rays, course.start, result.rays[i].start)
        and if course.shot.purpose == :side { rays.reaches(result.rays[i], course.shot, Shift {}) }
    }
  }

  survey = network.build(book.read(text))
  adjusted = adjustment.adjust(survey.courses, limits)
  placed = rays.trace(survey.courses, adjusted.fixes)
  for outcome in adjusted.outcomes {
    if outcome.is_adjusted and not adjustment.is_closed(placed, outcome.circuit) {
      panic("a later loop has reopened an adjusted one")
    }
  }

  Reduction { network: survey, rays: placed, outcomes: adjusted.outcomes }
}

pub fn Reduction.position(self, point: Point) -> Vector { rays.position(@rays, point.source) }
