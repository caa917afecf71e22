// Lays the courses out on the grid. No position is stored apart from the ray that leads to it, so a
// point can't be left behind when its station moves.
part proofs/rays

import ./angles { Angle }
import ./closure { Shift }
import ./geometry { Vector }
import ./network { Course, Direction, Source }
import ./problems { refused }
import ./shots { Shot }

// A course on the grid. It has no end if no distance was measured.
pub data Ray { start: Vector, azimuth: Angle, end: Vector? }

// What the loops have settled about a course. Once a part is set, no later loop changes it.
pub data Fix { azimuth: Angle? = none, shift: Shift? = none }

// Returns a ray for each course.
pub fn trace(courses: [Course], fixes: [Fix]) -> List<Ray> {
  proved require network.is_ordered(courses), fixes.size == courses.size

  claim if succeeds {
    result.size == courses.size and follow(result, courses, fixes)
  }

  var rays = List<Ray>()
  extend(edit rays, courses.size, courses, fixes)
  rays
}

// Adds rays until there are at least `count`.
pub fn extend(edit rays: List<Ray>, count: Size, courses: [Course], fixes: [Fix]) {
  proved require network.is_ordered(courses), follow(rays, courses, fixes)

  claim follow(rays, courses, fixes)
  claim if succeeds { rays.size == max(count, (old rays).size) }

  for index in rays.size..count {
    invariant rays.size == index and follow(rays, courses, fixes)

    rays.push(next_ray(rays, courses[index], fixes[index]))
  }
}

// Whether these are the rays of the first few courses, under these fixes.
pub spec fn follow(rays: [Ray], courses: [Course], fixes: [Fix]) -> Bool {
  rays.size <= courses.size
    and fixes.size == courses.size
    and every i, ray in rays { is_laid(rays, courses[i], fixes[i], ray) }
}

// Whether every point and line is where it was, under the new fixes.
pub spec fn moves_nothing(before: [Fix], after: [Fix], courses: [Course]) -> Bool {
  every rays: List<Ray> {
    if rays.size == courses.size and follow(rays, courses, before) { follow(rays, courses, after) }
  }
}

pub spec fn is_laid(rays: [Ray], course: Course, fix: Fix, ray: Ray) -> Bool {
  place(rays, course.start) == ray.start
    and reaches(ray, course.shot, fix.shift else Shift {})
    and if fix.azimuth is some(held) { ray.azimuth == held } else { keeps_angle(rays, course, ray) }
}

// Whether the ray is turned from its backsight by just the angle that was measured.
pub spec fn keeps_angle(rays: [Ray], course: Course, ray: Ray) -> Bool {
  heading(rays, course.backsight) is some(backsight)
    and ray.azimuth.units == (backsight + course.shot.angle.units) % angles.full_turn.units
}

// A line's azimuth in millionths of a second, perhaps with a whole turn too many.
pub spec fn heading(rays: [Ray], direction: Direction) -> Int? {
  match direction {
    :given(azimuth) => azimuth.units
    :along(course, false) => (try rays.get(course)).azimuth.units
    :along(course, true) => (try rays.get(course)).azimuth.units + angles.half_turn.units
    :between(from, to) => (try (try place(rays, to)).minus(try place(rays, from)).azimuth()).units
  }
}

// Where these rays put a point. A control point is where the file gave it.
pub spec fn place(rays: [Ray], source: Source) -> Vector? {
  match source {
    :control(given) => given
    :end_of(course) => (try rays.get(course)).end
  }
}

// Whether the ray's end is the shot's distance and rise from its start, apart from `shift`.
pub spec fn reaches(ray: Ray, shot: Shot, shift: Shift) -> Bool {
  distance = shot.distance else return ray.end is none
  end = ray.end else return false
  offset = geometry.polar(ray.azimuth, distance, none)
  end.north.units == ray.start.north.units + offset.north.units + shift.north.units
    and end.east.units == ray.start.east.units + offset.east.units + shift.east.units
    and if ray.start.up is some(base) and shot.rise is some(rise) {
      end.up is some(up) and up.units == base.units + rise.units + shift.up.units
    } else {
      end.up is none
    }
}

fn next_ray(earlier: [Ray], course: Course, fix: Fix) -> Ray {
  claim if succeeds { is_laid(earlier, course, fix, result) }

  start = position(earlier, course.start)
  azimuth = fix.azimuth else measured_azimuth(earlier, course)
  distance = course.shot.distance else return Ray { start, azimuth, end: none }
  measured = start.plus(geometry.polar(azimuth, distance, course.shot.rise))
  shift = fix.shift else Shift {}
  end = measured.plus(Vector { north: shift.north, east: shift.east, up: shift.up })
  Ray { start, azimuth, end }
}

fn measured_azimuth(earlier: [Ray], course: Course) -> Angle {
  backsight = azimuth_of(earlier, course.backsight)
    else fail refused(course.setup_line, "the backsight has the same position as the station")
  angles.wrap(backsight + course.shot.angle)
}

pub fn position(rays: [Ray], source: Source) -> Vector {
  match source {
    :control(given) => given
    :end_of(course) => rays[course].end else panic("only a course with a distance ends at a point")
  }
}

// Returns none for a line between two points that are in the same place.
pub fn azimuth_of(rays: [Ray], direction: Direction) -> Angle? {
  match direction {
    :given(azimuth) => azimuth
    :along(course, false) => rays[course].azimuth
    :along(course, true) => angles.opposite(rays[course].azimuth)
    :between(from, to) => position(rays, to).minus(position(rays, from)).azimuth()
  }
}
