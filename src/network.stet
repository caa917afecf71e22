// Works out what depends on what: which shot locates each point, and where each setup gets its
// direction. It computes no coordinates. A course only ever depends on courses before it.
import ./angles { Angle }
import ./book { Book, Setup }
import ./geometry { Vector }
import ./problems { refused }
import ./shots { Shot }

pub data Network {
  points: Map<Text, Point>,
  courses: List<Course>,
  backsights: List<Direction>,  // for each setup, even one with no sightings
}

pub data Point { source: Source, description: Text }

// Where a point's position comes from.
pub type Source = control(Vector) | end_of(course: Size)

// Where a line's azimuth comes from.
pub type Direction =
  | given(Angle)
  | along(course: Size, is_reversed: Bool)
  | between(from: Source, to: Source)

pub type Role =
  | locates         // the first distance to its target
  | closes(Source)  // a new traverse leg to a point that's already located
  | checks(Source)  // any other distance to such a point
  | points_at       // an angle with no distance

// A shot in its place in the network.
pub data Course {
  station: Text,
  shot: Shot,
  start: Source,
  backsight: Direction,
  setup_line: Int,
  role: Role,
  known_direction: Direction?,  // of this same line, from before the shot was taken
  is_to_backsight: Bool,
}

pub fn Source.course(self) -> Size? {
  if self is :end_of(course) { course } else { none }
}

pub fn Direction.course(self) -> Size? {
  if self is :along(course, _) { course } else { none }
}

// The courses that this one stands on or is oriented by.
pub fn Course.depends_on(self) -> List<Size> {
  far_end = if @backsight is :between(_, to) { to.course() } else { @backsight.course() }
  [@start.course(), far_end].filter_map(earlier => earlier)
}

pub spec fn Source.is_before(self, index: Int) -> Bool {
  self is not :end_of(course) or course < index
}

pub spec fn Direction.is_before(self, index: Int) -> Bool {
  match self {
    :given(_) => true
    :along(course, _) => course < index
    :between(from, to) => from.is_before(index) and to.is_before(index)
  }
}

pub spec fn Course.looks_back(self, index: Int) -> Bool {
  @start.is_before(index)
    and @backsight.is_before(index)
    and (@role is not :closes(target) or target.is_before(index))
}

// Whether each course depends only on courses before it.
pub spec fn is_ordered(courses: [Course]) -> Bool {
  every i, course in courses { course.looks_back(i) }
}

// Whether each name leads to the right place: a course starts at the point that it names as its
// station, and a point that isn't control is at the end of a course that sighted it.
pub spec fn is_linked(points: Map<Text, Point>, courses: [Course]) -> Bool {
  (every i, course in courses {
    course.is_linked(points)
      and (course.role is not :locates or points.get(course.shot.target)?.source == :end_of(i))
  })
    and every name, point in points {
      point.source is not :end_of(i)
        or (courses.get(i) is some(course)
          and course.shot.target == name
          and course.role is :locates)
    }
}

spec fn Course.is_linked(self, points: Map<Text, Point>) -> Bool {
  points.get(@station)?.source == @start
    and (@role is :points_at) == (@shot.distance is none)
    and match @role {
      :closes(target) | :checks(target) => points.get(@shot.target)?.source == target
      :locates | :points_at => true
    }
}

// Where a point was given to be, if it's control.
pub spec fn given(points: Map<Text, Point>, name: Text) -> Vector? {
  if points.get(name)?.source is some(:control(position)) { position } else { none }
}

spec fn has_shots(courses: [Course], station: Text, taken: [Shot]) -> Bool {
  every shot in taken {
    any course in courses { course.station == station and course.shot == shot }
  }
}

pub fn build(raw: Book) -> Network {
  claim if succeeds {
    is_ordered(result.courses) and is_linked(result.points, result.courses)
  }

  claim if succeeds {
    every name: Text {
      given(result.points, name) == raw.controls.get(name)?.position
    }
  }

  // No shot is left out.
  claim if succeeds {
    every setup in raw.setups {
      has_shots(result.courses, setup.station, shots.average(setup.sightings))
    }
  }

  var builder = Builder {}
  for name, control in raw.controls {
    invariant builder.courses.is_empty()
    invariant every other: Text {
      given(builder.points, other)
        == if _rest.has(other) { none } else { raw.controls.get(other)?.position }
    }

    builder.points[name] = Point {
      source: :control(control.position),
      description: control.description,
    }
  }

  for setup in raw.setups { builder.add_setup(setup) }
  Network {
    points: take builder.points,
    courses: take builder.courses,
    backsights: take builder.backsights,
  }
}

// A line's two ends, from and to.
type Line = (Text, Text)

type Builder {
  points: Map<Text, Point> = Map(),
  courses: List<Course> = [],
  backsights: List<Direction> = [],
  directions: Map<Line, Direction> = Map(),  // of each line that has one, both ways
  legs: Set<Line> = Set(),  // the lines that locate a point or close a loop, both ways
}
  claim is_ordered(@courses) and is_linked(@points, @courses)
  claim every _, point in @points { point.source.is_before(@courses.size) }
  claim every _, direction in @directions { direction.is_before(@courses.size) }

fn Builder.add_setup(edit self, setup: Setup) {
  claim every name: Text { given(@points, name) == given(old @points, name) }
  claim if succeeds {
    (old @courses).is_prefix_of(@courses)
      and has_shots(@courses, setup.station, shots.average(setup.sightings))
  }

  station = setup.station
  start = @source(station) else fail refused(setup.line, "station {station} has no position yet")
  backsight = @orient(setup)
  @backsights.push(backsight)
  for shot in take shots.average(setup.sightings) {
    course = Course {
      station,
      start,
      backsight,
      setup_line: setup.line,
      role: @role(setup, start, shot),
      known_direction: @direction(station, shot.target),
      is_to_backsight: setup.backsight == shot.target,
      shot,
    }

    @add_course(course)
  }
}

fn Builder.source(self, name: Str) -> Source? { @points.get(name)?.source }

// The BK line's own azimuth is the last resort, since a collector fills it in without adjustments.
fn Builder.orient(edit self, setup: Setup) -> Direction {
  if setup.backsight is some(target) and @direction(setup.station, target) is some(known) {
    return known
  }

  azimuth = setup.azimuth
    else fail refused(setup.line, "the backsight has no position yet, so BS must give its azimuth")
  if setup.backsight is some(target) {
    @directions[(setup.station, target)] = :given(azimuth)
    @directions[(target, setup.station)] = :given(angles.opposite(azimuth))
  }

  :given(azimuth)
}

// Control comes first, then what was measured along the line, and then computed positions.
fn Builder.direction(self, from: Text, to: Text) -> Direction? {
  ends = (@source(from), @source(to))
  is_control_line = ends is (some(:control(_)), some(:control(_)))
  if not is_control_line and @directions.get((from, to)) is some(measured) { return measured }
  if ends is (some(start), some(end)) { :between(start, end) } else { none }
}

fn Builder.role(self, setup: Setup, start: Source, shot: Shot) -> Role {
  if shot.distance is none { return :points_at }
  target = @source(shot.target) else return :locates
  is_new_leg = shot.purpose == :traverse
    and setup.backsight != shot.target
    and not @legs.has((setup.station, shot.target))
    and not (start is :control(_) and target is :control(_))
  if is_new_leg { :closes(target) } else { :checks(target) }
}

fn Builder.add_course(edit self, take course: Course) {
  proved require course.looks_back(@courses.size), course.is_linked(@points)
  proved require course.role is not :locates or not @points.has(course.shot.target)

  claim every name: Text { given(@points, name) == given(old @points, name) }
  claim @courses == old @courses + [course]

  index = @courses.size
  out: Line = (course.station, course.shot.target)
  back: Line = (course.shot.target, course.station)
  if @gives_direction(course) {
    @directions[out] = :along(index, false)
    @directions[back] = :along(index, true)
  }

  if course.role is :locates {
    @points[course.shot.target] = Point {
      source: :end_of(index),
      description: course.shot.description,
    }
  }

  if course.role is :locates | :closes(_) {
    @legs.add(out)
    @legs.add(back)
  }

  @courses.push(course)
}

// Whether later setups take this line's azimuth from this course.
fn Builder.gives_direction(self, course: Course) -> Bool {
  is_only_a_check = course.shot.purpose == :side and @points.has(course.shot.target)
  if course.is_to_backsight or is_only_a_check { return false }
  earlier = @directions.get((course.station, course.shot.target)) else return true

  // A leg takes over from a mere pointing along it, so that a loop's angles run through its legs.
  course.role is :locates | :closes(_) and earlier is :along(_, false)
}
