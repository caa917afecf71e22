// Where a loop would end if one of its angles were corrected. These are only trials, which never
// reach a coordinate, so they are worked in floats.
import ./angles { Seconds }
import ./balancing { Bearing }
import ./geometry { Length, Vector }
import ./layout { Layout }
import ./loops { Circuit }
import ./network { Direction, Source }
import ./rays

// Usually the legs that an angle turns all swing as one arm, so a trial takes one step. But if it
// moves an end of a computed backsight, what's turned from that swings by another amount.
pub type Swing { error: Offset, arms: Map<Size, Offset>, linkage: Linkage? }

// `error` is what the loop misses by in `laid`, and `bearings` are the angles that may be tried.
pub fn Swing.new(laid: Layout, circuit: Circuit, bearings: [Bearing], error: Vector) -> Swing {
  loose = Set.of(bearings.map(bearing => bearing.course))
  first = loose.keys().min() else panic("there's an angle to try")

  // For each course that has any, the sum of the legs that turn with it.
  var arms = Map<Size, Offset>(), is_rigid = true
  for leg in circuit.legs {
    reach = reach_of(laid, leg.course)
    arms[leg.course] = if leg.is_forward { reach } else { Offset {}.minus(reach) }
  }

  for course in reverse first..circuit.closing_leg + 1 {
    arm = arms.get(course) else continue
    match leader(laid, loose, course) {
      some(:along(earlier, _)) => arms[earlier] = arm.plus(arms.get(earlier) else Offset {})
      some(:between(from, to)) if may_move(from, first) or may_move(to, first) => is_rigid = false
      some(:between(_, _) | :given(_)) | none => {}
    }
  }

  linkage: Linkage? = if is_rigid { none } else { Linkage(laid, circuit, loose, first) }
  Swing { error: Offset.of(error), arms, linkage }
}

// The size of the closing error once this course's angle is changed by `turn`. Returns none if that
// would put a backsight on top of its station.
pub fn Swing.left(self, course: Size, turn: Seconds) -> Length? {
  change = if @linkage is some(linkage) {
    linkage.change(course, Offset.heading(turn))
  } else {
    (@arms.get(course) else Offset {}).swept(Offset.heading(turn))
  }

  Length.from_float(@error.plus(change).length(), :half_even)
}

// Returns the backsight that the course turns with, or none if an earlier loop holds it. This
// loop's own angles are pinned in the layout too, but they are loose for a trial.
fn leader(laid: Layout, loose: Set<Size>, course: Size) -> Direction? {
  is_held = laid.fixes[course].azimuth is not none and not loose.has(course)
  if is_held { none } else { laid.courses[course].backsight }
}

fn may_move(point: Source, first: Size) -> Bool { point is :end_of(course) and course >= first }

// From the course's start to its end, if it has one.
fn reach_of(laid: Layout, course: Size) -> Offset {
  ray = laid.traced[course]
  Offset.of((ray.end else ray.start).minus(ray.start))
}

// Just the courses that the loop's two ends depend on, in order. Each trial goes through them all.
// Link 0 stands for whatever can't move.
type Linkage { links: List<Link>, link_of: Map<Size, Size>, end: Size, target: Size }

data Link { start: Size, reach: Offset, joint: Joint }

// What a link turns with: another link, or the line between the ends of two.
type Joint = along(Size) | between(from: Size, to: Size, line: Offset)

fn Linkage.new(laid: Layout, circuit: Circuit, loose: Set<Size>, first: Size) -> Linkage {
  var needed = Set.of(circuit.legs.map(leg => leg.course))
  for course in reverse first..circuit.closing_leg + 1 {
    if needed.has(course) { needed.extend(laid.courses[course].depends_on()) }
  }

  var links: List<Link> = [Link { start: 0, reach: Offset {}, joint: :along(0) }]
  var link_of = Map<Size, Size>()
  for course in needed.keys().filter(each => each >= first).sorted() {
    joint: Joint = match leader(laid, loose, course) {
      some(:along(earlier, _)) => :along(link_of.get(earlier) else 0)
      some(:between(from, to)) => {
        line = rays.position(laid.traced, to).minus(rays.position(laid.traced, from))
        :between(link_at(link_of, from), link_at(link_of, to), Offset.of(line))
      }
      some(:given(_)) | none => :along(0)
    }

    link_of[course] = links.size
    start = link_at(link_of, laid.courses[course].start)
    links.push(Link { start, reach: reach_of(laid, course), joint })
  }

  end = link_at(link_of, :end_of(circuit.closing_leg))
  target = link_at(link_of, circuit.target)
  Linkage { links, link_of, end, target }
}

fn link_at(link_of: Map<Size, Size>, point: Source) -> Size {
  if point is :end_of(course) { link_of.get(course) else 0 } else { 0 }
}

// How much a link has turned, and how far its end has moved.
data Motion { turn: Offset = Offset { north: 1.0 }, moved: Offset = Offset {} }

// What turning this course adds to the closing error.
fn Linkage.change(self, course: Size, turn: Offset) -> Offset {
  tried = @link_of.get(course) else return Offset {}
  var motions = List.filled(@links.size, Motion {})
  motions[tried] = Motion { turn, moved: @links[tried].reach.swept(turn) }
  for at in tried + 1..@links.size {
    link = @links[at]
    own_turn = match link.joint {
      :along(earlier) => motions[earlier].turn
      :between(from, to, line) =>
        line.turn_to(line.plus(motions[to].moved).minus(motions[from].moved))
    }

    moved = motions[link.start].moved.plus(link.reach.swept(own_turn))
    motions[at] = Motion { turn: own_turn, moved }
  }

  motions[@end].moved.minus(motions[@target].moved)
}

// A horizontal offset. One of length 1 also stands for the turn from north to it.
data Offset { north: F64 = 0.0, east: F64 = 0.0 }

fn Offset.of(vector: Vector) -> Offset {
  Offset { north: F64(vector.north), east: F64(vector.east) }
}

fn Offset.heading(turn: Seconds) -> Offset {
  radians = geometry.radians(angles.wrap(turn))
  Offset { north: radians.cos(), east: radians.sin() }
}

fn Offset.length(self) -> F64 { (@north * @north + @east * @east).sqrt() }

fn Offset.plus(self, other: Offset) -> Offset {
  Offset { north: @north + other.north, east: @east + other.east }
}

fn Offset.minus(self, other: Offset) -> Offset {
  Offset { north: @north - other.north, east: @east - other.east }
}

// How far the offset's end moves when it's turned about its start.
fn Offset.swept(self, turn: Offset) -> Offset {
  turned = Offset {
    north: @north * turn.north - @east * turn.east,
    east: @north * turn.east + @east * turn.north,
  }

  turned.minus(self)
}

// It's not a number if `other` has no length.
fn Offset.turn_to(self, other: Offset) -> Offset {
  unscaled = Offset {
    north: @north * other.north + @east * other.east,
    east: @north * other.east - @east * other.north,
  }

  length = unscaled.length()
  Offset { north: unscaled.north / length, east: unscaled.east / length }
}
