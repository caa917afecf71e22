// Lays the courses out on the grid. No position is stored apart from the ray that leads to it, so a
// point can't be left behind when its station moves.
import ./angles { Angle }
import ./book { refused }
import ./closure { Shift }
import ./geometry { Vector }
import ./network { Course, Direction, Source }

// A course on the grid. It has no end if no distance was measured.
pub data Ray { start: Vector, azimuth: Angle, end: Vector? }

// What the loops have settled about a course. Once a part is set, no later loop changes it.
pub data Fix { azimuth: Angle? = none, shift: Shift? = none }

// Returns a ray for each course.
pub fn trace(courses: [Course], fixes: [Fix]) -> List<Ray> {
  var rays = List<Ray>()
  for index, course in courses { rays.push(next_ray(rays, course, fixes[index])) }
  rays
}

pub fn next_ray(earlier: [Ray], course: Course, fix: Fix) -> Ray {
  start = position(earlier, course.start)
  azimuth = fix.azimuth else measured_azimuth(earlier, course)
  distance = course.shot.distance else return Ray { start, azimuth, end: none }
  measured = start.plus(geometry.polar(azimuth, distance, course.shot.rise))
  shift = fix.shift else Shift {}
  end = measured.plus(Vector { north: shift.north, east: shift.east, up: shift.up })
  Ray { start, azimuth, end }
}

fn measured_azimuth(earlier: [Ray], course: Course) -> Angle {
  backsight = azimuth_of(earlier, course.backsight)
    else fail refused(course.setup_line, "the backsight has the same position as the station")
  angles.wrap(backsight + course.shot.angle)
}

pub fn position(rays: [Ray], source: Source) -> Vector {
  match source {
    :control(given) => given
    :end_of(course) => rays[course].end else panic("only a course with a distance ends at a point")
  }
}

// Returns none for a line between two points that are in the same place.
pub fn azimuth_of(rays: [Ray], direction: Direction) -> Angle? {
  match direction {
    :given(azimuth) => azimuth
    :along(course, false) => rays[course].azimuth
    :along(course, true) => angles.opposite(rays[course].azimuth)
    :between(from, to) => position(rays, to).minus(position(rays, from)).azimuth()
  }
}
