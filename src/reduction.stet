// From the text of a raw file to everything that's written about it.
import ./adjustment { Outcome }
import ./aliases { Alias }
import ./angles { Angle }
import ./book { Figure, Idle }
import ./closure { Limits, Shift }
import ./edits { Edits, Made, unedited }
import ./geometry { Vector }
import ./layout
import ./network { Network, Point }
import ./proofs/misclosure { Axis }
import ./rays { Fix, Ray }
import ./records { Unit }

pub data Reduction {
  unit: Unit?,
  edits: List<Made>,
  network: Network,
  rays: List<Ray>,
  unadjusted_rays: List<Ray>,
  outcomes: List<Outcome>,
  figures: List<Figure>,
  zeros: List<Angle>,  // for each round
  idle: List<Idle>,
}

pub fn reduce(
  text: Str,
  limits: Limits,
  same: [Alias] = [],
  edited: Edits = unedited,
) -> Reduction {
  // The names lead to the right rays, and control is just what the raw file gave.
  claim if succeeds {
    network.is_linked(result.network.points, result.network.courses)
  }

  claim if succeeds {
    book.read(text, same, edited) returns raw and every name: Text {
      network.given(result.network.points, name) == raw.controls.get(name)?.position
    }
  }

  claim if succeeds { result.edits == edited.made }

  // No figure is lost, and "unadjusted" is the survey just as it was measured.
  claim if succeeds {
    book.read(text, same, edited) returns raw
      and result.figures == raw.figures
      and result.zeros == raw.zeros
  }

  claim if succeeds {
    result.unadjusted_rays.size == result.network.courses.size
      and every i, course in result.network.courses {
        rays.is_laid(result.unadjusted_rays, course, Fix {}, result.unadjusted_rays[i])
      }
  }

  // Every course starts from its station's final position, and a side shot ends just as far from
  // there as was measured.
  claim if succeeds {
    result.rays.size == result.network.courses.size and every i, course in result.network.courses {
      rays.place(result.rays, course.start) == result.rays[i].start
        and if course.shot.purpose == :side { rays.reaches(result.rays[i], course.shot, Shift {}) }
    }
  }

  // It's also at its measured angle from the final backsight, unless a loop had to hold it still.
  claim if succeeds {
    every i, course in result.network.courses {
      if course.shot.purpose == :side {
        rays.keeps_angle(result.rays, course, result.rays[i])
          or any outcome in result.outcomes { outcome.circuit.strands(i, course.backsight) }
      }
    }
  }

  // Every closing leg gets a verdict, which follows from that loop's own errors.
  claim if succeeds {
    every i, course in result.network.courses {
      if course.role is :closes(target) {
        any outcome in result.outcomes { outcome.circuit.closes(i, target) }
      }
    }
  }

  claim if succeeds {
    every outcome in result.outcomes {
      adjustment.is_judged(outcome, result.network.courses, limits)
    }
  }

  claim if succeeds {
    every outcome in result.outcomes { outcome.has_sound_suspects(limits) }
  }

  // An adjusted loop closes exactly, and any other still misses by just what was measured.
  claim if succeeds {
    every outcome in result.outcomes {
      every axis: Axis {
        misclosure.miss(result.rays, outcome.circuit, axis) == outcome.remaining(axis)
      }
    }
  }

  // Each leg differs from what was measured by just its own share of one loop's error.
  claim if succeeds {
    every outcome in result.outcomes {
      adjustment.are_shares_fair(outcome, result.network.courses, limits)
        and every at, leg in outcome.free_legs {
          rays.reaches(
            result.rays[leg.course],
            result.network.courses[leg.course].shot,
            layout.as_measured(leg, outcome.shares[at]),
          )
        }
    }
  }

  // Any other course, such as a spur, follows its station and its backsight just as measured.
  claim if succeeds {
    every i, course in result.network.courses {
      rays.is_laid(result.rays, course, Fix {}, result.rays[i])
        or any outcome in result.outcomes { outcome.involves(i) }
    }
  }

  // Unless some loop is adjusted, everything is just as it was measured.
  claim if succeeds and not result.outcomes.any(outcome => outcome.is_adjusted) {
    result.rays == result.unadjusted_rays and every i, course in result.network.courses {
      rays.is_laid(result.rays, course, Fix {}, result.rays[i])
    }
  }

  raw = book.read(text, same, edited)
  survey = network.build(raw)
  unadjusted_rays = rays.trace(survey.courses, List.filled(survey.courses.size, Fix {}))
  adjusted = adjustment.adjust(survey.courses, limits)
  placed = rays.trace(survey.courses, adjusted.fixes)
  prove if not adjusted.outcomes.any(outcome => outcome.is_adjusted) {
    placed == unadjusted_rays
  } by {
    rays.agree(placed, unadjusted_rays, survey.courses, adjusted.fixes)
  }

  prove every outcome in adjusted.outcomes {
    every axis: Axis {
      misclosure.miss(placed, outcome.circuit, axis) == outcome.remaining(axis)
    }
  } by {
    adjustment.misses_as_settled(outcome, survey.courses, adjusted.fixes, placed)
  }

  Reduction {
    unit: raw.unit,
    edits: edited.made,
    network: survey,
    rays: placed,
    unadjusted_rays,
    outcomes: adjusted.outcomes,
    figures: raw.figures,
    zeros: raw.zeros,
    idle: raw.idle,
  }
}

pub fn Reduction.position(self, point: Point) -> Vector { rays.position(@rays, point.source) }

// How far the adjustments moved a point.
pub fn Reduction.correction(self, point: Point) -> Vector {
  @position(point).minus(rays.position(@unadjusted_rays, point.source))
}
