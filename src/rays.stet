// Lays the courses out on the grid. No position is stored apart from the ray that leads to it, so a
// point can't be left behind when its station moves.
import ./angles { Angle }
import ./book { refused }
import ./closure { Shift }
import ./geometry { Vector }
import ./network { Course, Direction, Source }
import ./shots { Shot }

// A course on the grid. It has no end if no distance was measured.
pub data Ray { start: Vector, azimuth: Angle, end: Vector? }

// What the loops have settled about a course. Once a part is set, no later loop changes it.
pub data Fix { azimuth: Angle? = none, shift: Shift? = none }

// Returns a ray for each course.
pub fn trace(courses: [Course], fixes: [Fix]) -> List<Ray> {
  claim if succeeds { result.size == courses.size }
  claim if succeeds {
    every i, ray in result { is_at(result, courses[i].start, ray.start) }
  }

  claim if succeeds {
    every i, ray in result { reaches(ray, courses[i].shot, fixes[i].shift else Shift {}) }
  }

  var rays = List<Ray>()
  for index, course in courses { rays.push(next_ray(rays, course, fixes[index])) }
  rays
}

// Whether `position` is where these rays put the point. A control point is where the file gave it.
pub spec fn is_at(rays: [Ray], source: Source, position: Vector) -> Bool {
  match source {
    :control(given) => position == given
    :end_of(course) => course < rays.size and rays[course].end == position
  }
}

// Whether the ray's end is the shot's distance and rise from its start, apart from `shift`.
pub spec fn reaches(ray: Ray, shot: Shot, shift: Shift) -> Bool {
  distance = shot.distance else return ray.end is none
  end = ray.end else return false
  offset = geometry.polar(ray.azimuth, distance, none)
  end.north.units == ray.start.north.units + offset.north.units + shift.north.units
    and end.east.units == ray.start.east.units + offset.east.units + shift.east.units
    and if ray.start.up is some(base) and shot.rise is some(rise) {
      end.up is some(up) and up.units == base.units + rise.units + shift.up.units
    } else {
      end.up is none
    }
}

pub fn next_ray(earlier: [Ray], course: Course, fix: Fix) -> Ray {
  claim if succeeds { is_at(earlier, course.start, result.start) }
  claim if succeeds { reaches(result, course.shot, fix.shift else Shift {}) }

  start = position(earlier, course.start)
  azimuth = fix.azimuth else measured_azimuth(earlier, course)
  distance = course.shot.distance else return Ray { start, azimuth, end: none }
  measured = start.plus(geometry.polar(azimuth, distance, course.shot.rise))
  shift = fix.shift else Shift {}
  end = measured.plus(Vector { north: shift.north, east: shift.east, up: shift.up })
  Ray { start, azimuth, end }
}

fn measured_azimuth(earlier: [Ray], course: Course) -> Angle {
  backsight = azimuth_of(earlier, course.backsight)
    else fail refused(course.setup_line, "the backsight has the same position as the station")
  angles.wrap(backsight + course.shot.angle)
}

pub fn position(rays: [Ray], source: Source) -> Vector {
  match source {
    :control(given) => given
    :end_of(course) => rays[course].end else panic("only a course with a distance ends at a point")
  }
}

// Returns none for a line between two points that are in the same place.
pub fn azimuth_of(rays: [Ray], direction: Direction) -> Angle? {
  match direction {
    :given(azimuth) => azimuth
    :along(course, false) => rays[course].azimuth
    :along(course, true) => angles.opposite(rays[course].azimuth)
    :between(from, to) => position(rays, to).minus(position(rays, from)).azimuth()
  }
}
