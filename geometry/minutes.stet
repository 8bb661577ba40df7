// Places beside a great-circle leg whose latitudes and longitudes are whole minutes.

import ./degrees { sin, sin_cos }
import ./great_circle { GreatCircleLeg }
import ./leg { Leg, Mark }
import ./position { Position }
import ./view { arc_between }

pub const minutes_per_degree = 60.0

const right_angle = 90 * 60
const half_turn = 180 * 60

// Places at whole minutes that are abreast of the course and within `reach` degrees of it, in the
// order that it passes them. The poles are left out.
//
// Where the course crosses a parallel, thousands of them can lie in a row along it, so only each
// row's ends are given. A single rhumb leg joins those, and passes through all the rest.
pub fn marks_beside(course: GreatCircleLeg, reach: F64) -> List<Mark> {
  left = course.ends_of_axis().0
  lowest = minutes_from(course.lowest_latitude().degrees - reach)
  highest = minutes_up_to(course.highest_latitude().degrees + reach)

  var marks = List<Mark>()
  for north in max(lowest, 1 - right_angle)..min(highest + 1, right_angle) {
    // The circle crosses the parallel twice, as far west of its axis as east of it.
    (axis, near, far) = (left.longitude.degrees, gap(left, north, reach), gap(left, north, -reach))
    marks.append(ends_of_row(course, reach, north, axis - far, axis - near))
    marks.append(ends_of_row(course, reach, north, axis + near, axis + far))
  }

  marks.sorted_by(mark => mark.fraction)
}

// How many degrees of longitude from the left end of a circle's axis a parallel is `offset` degrees
// to the left of that circle. If it never is, this is where it comes closest to that.
fn gap(left: Position, north: Int, offset: F64) -> F64 {
  (sin_left, cos_left) = sin_cos(left.latitude.degrees)
  (sine, cosine) = sin_cos(F64(north) / minutes_per_degree)
  cos_gap = (sin(offset) - sine * sin_left) / (cosine * cos_left)
  if cos_gap >= 1.0 { 0.0 } else if cos_gap > -1.0 { cos_gap.acos().to_degrees() } else { 180.0 }
}

// The first and last marks on a parallel, between two longitudes that aren't wrapped.
fn ends_of_row(course: GreatCircleLeg, reach: F64, north: Int, west: F64, east: F64) -> List<Mark> {
  var ends = List<Mark>(), first = minutes_from(west)
  last = minutes_up_to(east)
  while first <= last and ends.is_empty() {
    if mark_at(course, reach, place_at(north, first)) is some(mark) { ends.push(mark) }
    first += 1
  }

  for minutes in reverse first..last + 1 {
    if mark_at(course, reach, place_at(north, minutes)) is some(mark) { return ends + [mark] }
  }

  ends
}

fn mark_at(course: GreatCircleLeg, reach: F64, position: Position) -> Mark? {
  fraction = try course.dip_between_ends(position)
  if arc_between(course.point(fraction), position) <= reach {
    Mark { fraction, position }
  } else {
    none
  }
}

fn place_at(north: Int, east: Int) -> Position {
  // Wrapping the degrees instead would leave them short of the nearest float.
  wrapped = half_turn - (half_turn - east).floor_mod(2 * half_turn)
  Position.computed(F64(north) / minutes_per_degree, F64(wrapped) / minutes_per_degree)
}

fn minutes_from(degrees: F64) -> Int { -minutes_up_to(-degrees) }

fn minutes_up_to(degrees: F64) -> Int {
  (degrees * minutes_per_degree).floor().to_int(-4 * half_turn, 4 * half_turn)
    else panic("an angle is within two turns of zero")
}
