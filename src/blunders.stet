// Looks for the one wrong figure that would explain a loop's error.
import ./angles { Seconds }
import ./balancing { Balance }
import ./closure { Limits }
import ./geometry { Length, Vector }
import ./layout { Layout }
import ./loops { Loop, Step }
import ./rays { Ray }
import ./swing { Swing }

// `left` is the size of the closing error that would remain without the blunder.
pub data Suspect { course: Size, blunder: Blunder, left: Length }

// By how much the figure is too large.
pub type Blunder = angle(Seconds) | distance(Length)

// Returns none if the loop's angles and its closing error are both allowed. `laid` is the survey in
// which that error was measured.
pub fn explain(
  laid: Layout,
  limits: Limits,
  circuit: Loop,
  balance: Balance?,
  error: Vector,
  length: Length,
) -> List<Suspect>? {
  trials = if balance is some(found) and not found.is_allowed {
    try_angles(laid, circuit, found, error)
  } else if not closure.allows_position(limits, error, length) {
    circuit.legs.map(leg => try_distance(leg, laid.traced[leg.course], error))
  } else {
    return none
  }

  trials.filter(
    each => closure.allows_position(limits, Vector { north: each.left, east: 0 }, length)
  )
}

fn try_angles(laid: Layout, circuit: Loop, balance: Balance, error: Vector) -> List<Suspect> {
  if balance.bearings.is_empty() { return [] }
  swing = Swing(laid, circuit, balance.bearings, error)
  balance.bearings.filter_map(bearing => {
    excess = if bearing.is_forward { balance.error } else { -balance.error }
    left = try swing.left(bearing.course, -excess)
    Suspect { course: bearing.course, blunder: :angle(excess), left }
  })
}

// A wrong distance only makes the loop miss along its own leg.
fn try_distance(leg: Step, ray: Ray, error: Vector) -> Suspect {
  heading = geometry.radians(ray.azimuth)
  (north, east) = (F64(error.north), F64(error.east))
  along = geometry.rounded(north * heading.cos() + east * heading.sin())
  across = geometry.rounded(east * heading.cos() - north * heading.sin())
  Suspect {
    course: leg.course,
    blunder: :distance(if leg.is_forward { along } else { -along }),
    left: across.abs(),
  }
}
