// Where a loop would end if one of its angles were corrected. These are only trials, which never
// reach a coordinate, so they are worked in floats.
import ./angles { Seconds }
import ./balancing { Bearing }
import ./geometry { Length, Vector }
import ./layout { Layout }
import ./loops { Loop }
import ./network { Direction }

// The loop's courses from its first loose angle on, since no earlier one can turn.
pub type Swing {
  first: Size,
  error: Offset,
  arms: List<Offset>,  // for each of those courses, the sum of the legs that turn with it
}

// `error` is what the loop misses by in `laid`, and `bearings` are the angles that may be tried.
pub fn Swing.new(laid: Layout, circuit: Loop, bearings: [Bearing], error: Vector) -> Swing {
  loose = Set.of(bearings.map(bearing => bearing.course))
  first = loose.keys().min() else panic("there's an angle to try")
  var arms = List.filled(max(circuit.closing_leg + 1 - first, 0), Offset {})
  for leg in circuit.legs.filter(each => each.course >= first) {
    ray = laid.traced[leg.course]
    end = ray.end else panic("a leg has a length")
    arms[leg.course - first] =
      Offset.of(if leg.is_forward { end.minus(ray.start) } else { ray.start.minus(end) })
  }

  for at in reverse 0..arms.size {
    if leader(laid, loose, first + at) is some(:along(earlier, _)) and earlier >= first {
      arms[earlier - first] = arms[earlier - first].plus(arms[at])
    }
  }

  Swing { first, error: Offset.of(error), arms }
}

// Returns the backsight that the course turns with, or none if an earlier loop holds it. This
// loop's own angles are pinned in the layout too, but they are loose for a trial.
fn leader(laid: Layout, loose: Set<Size>, course: Size) -> Direction? {
  is_held = laid.fixes[course].azimuth is not none and not loose.has(course)
  if is_held { none } else { laid.courses[course].backsight }
}

// The size of the closing error once this course's angle is changed by `turn`.
pub fn Swing.left(self, course: Size, turn: Seconds) -> Length {
  // An angle that's taken after the closing leg turns no leg.
  arm = @arms.get(course - @first) else Offset {}
  geometry.rounded(@error.plus(arm.swept(Offset.heading(turn))).length())
}

// A horizontal offset. One of length 1 also stands for the turn from north to it.
data Offset { north: F64 = 0.0, east: F64 = 0.0 }

fn Offset.of(vector: Vector) -> Offset {
  Offset { north: F64(vector.north), east: F64(vector.east) }
}

fn Offset.heading(turn: Seconds) -> Offset {
  radians = geometry.radians(angles.wrap(turn))
  Offset { north: radians.cos(), east: radians.sin() }
}

fn Offset.length(self) -> F64 { (@north * @north + @east * @east).sqrt() }

fn Offset.plus(self, other: Offset) -> Offset {
  Offset { north: @north + other.north, east: @east + other.east }
}

fn Offset.minus(self, other: Offset) -> Offset {
  Offset { north: @north - other.north, east: @east - other.east }
}

// How far the offset's end moves when it's turned about its start.
fn Offset.swept(self, turn: Offset) -> Offset {
  turned = Offset {
    north: @north * turn.north - @east * turn.east,
    east: @north * turn.east + @east * turn.north,
  }

  turned.minus(self)
}
