// Lays the courses out on the grid. No position is stored apart from the ray that leads to it, so a
// point can't be left behind when its station moves.
import ./angles { Angle }
import ./book { refused }
import ./geometry { Vector }
import ./network { Course, Direction, Source }

// A course on the grid. It has no end if no distance was measured.
pub data Ray { start: Vector, azimuth: Angle, end: Vector? }

// Returns a ray for each course.
pub fn trace(courses: [Course]) -> List<Ray> {
  var rays = List<Ray>()
  for course in courses { rays.push(next_ray(rays, course)) }
  rays
}

fn next_ray(earlier: [Ray], course: Course) -> Ray {
  start = position(earlier, course.start)
  backsight = azimuth_of(earlier, course.backsight)
    else fail refused(course.setup_line, "the backsight has the same position as the station")
  azimuth = angles.wrap(backsight + course.shot.angle)
  distance = course.shot.distance else return Ray { start, azimuth, end: none }
  Ray { start, azimuth, end: start.plus(geometry.polar(azimuth, distance, course.shot.rise)) }
}

pub fn position(rays: [Ray], source: Source) -> Vector {
  match source {
    :control(given) => given
    :end_of(course) => rays[course].end else panic("only a course with a distance locates a point")
  }
}

// Returns none for a line between two points that are in the same place.
pub fn azimuth_of(rays: [Ray], direction: Direction) -> Angle? {
  match direction {
    :given(azimuth) => azimuth
    :along(course, false) => rays[course].azimuth
    :along(course, true) => angles.opposite(rays[course].azimuth)
    :between(from, to) => position(rays, to).minus(position(rays, from)).azimuth()
  }
}
