// Looks for the one wrong figure that would explain a loop's error.
import ./angles { Seconds }
import ./balancing { Balance }
import ./closure { Limits }
import ./geometry { Length, Vector }
import ./layout { Layout }
import ./loops { Circuit, Step }
import ./rays { Ray }
import ./swing { Swing }

// `left` is the size of the closing error that would remain without the blunder.
pub data Suspect { course: Size, blunder: Blunder, left: Length }

// By how much the figure is too large.
pub type Blunder = angle(Seconds) | distance(Length)

// Returns none if the loop's angles and its closing error are both allowed. `laid` is the survey in
// which that error was measured.
pub fn explain(
  laid: Layout,
  limits: Limits,
  circuit: Circuit,
  balance: Balance?,
  error: Vector,
  length: Length,
) -> List<Suspect>? {
  claim are_sound(result, limits, circuit, balance, error, length)

  // No leg that would explain a closing error is passed over.
  claim if result is some(named) and balance?.is_allowed != false {
    every leg in circuit.legs {
      laid.traced.get(leg.course) is some(ray)
        and if try_distance(leg, ray, error).left.units * limits.ratio <= length.units {
          named.has(try_distance(leg, ray, error))
        }
    }
  }

  trials = if balance is some(found) and not found.is_allowed {
    try_angles(laid, circuit, found, error)
  } else if not closure.allows_position(limits, error, length) {
    circuit.legs.map(leg => try_distance(leg, laid.traced[leg.course], error))
  } else {
    return none
  }

  trials.filter(
    each => closure.allows_position(limits, Vector { north: each.left, east: 0 }, length)
  )
}

// Whether there's a search just if the angles or the closing error are outside their limit, and it
// names only figures of the kind that failed, which leave no more than the ratio allows.
pub spec fn are_sound(
  suspects: List<Suspect>?,
  limits: Limits,
  circuit: Circuit,
  balance: Balance?,
  error: Vector,
  length: Length,
) -> Bool {
  opaque
  are_angles_out = balance?.is_allowed == false
  named =
    suspects else return not are_angles_out and closure.is_close(error, length.units, limits.ratio)
  (are_angles_out or not closure.is_close(error, length.units, limits.ratio))
    and every suspect in named {
      suspect.left.units * limits.ratio <= length.units and match suspect.blunder {
        :angle(excess) => are_angles_out
          and balance is some(found)
          and (excess == found.error or excess.units == -found.error.units)
          and any bearing in found.bearings { bearing.course == suspect.course }
        :distance(_) => not are_angles_out and circuit.has_leg(suspect.course)
      }
    }
}

fn try_angles(laid: Layout, circuit: Circuit, balance: Balance, error: Vector) -> List<Suspect> {
  if balance.bearings.is_empty() { return [] }
  swing = Swing(laid, circuit, balance.bearings, error)
  balance.bearings.filter_map(bearing => {
    excess = if bearing.is_forward { balance.error } else { -balance.error }
    left = try swing.left(bearing.course, -excess)
    Suspect { course: bearing.course, blunder: :angle(excess), left }
  })
}

// A wrong distance only makes the loop miss along its own leg.
fn try_distance(leg: Step, ray: Ray, error: Vector) -> Suspect {
  heading = geometry.radians(ray.azimuth)
  (north, east) = (F64(error.north), F64(error.east))
  along = geometry.rounded(north * heading.cos() + east * heading.sin())
  across = geometry.rounded(east * heading.cos() - north * heading.sin())
  Suspect {
    course: leg.course,
    blunder: :distance(if leg.is_forward { along } else { -along }),
    left: across.abs(),
  }
}
