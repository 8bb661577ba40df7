// Places beside a great-circle leg whose latitudes and longitudes are whole minutes.

import ./degrees { acos, sin, sin_cos }
import ./great_circle { GreatCircleLeg }
import ./leg { Leg, Mark }
import ./position { Position }
import ./view { arc_between }

pub const minutes_per_degree = 60.0

const right_angle = 90 * 60
const half_turn = 180 * 60

// An angle in whole minutes. A longitude may be a turn or so too large until it's wrapped.
type Minutes = Int where -4 * half_turn <= it <= 4 * half_turn

// Each coordinate is the float that's nearest to a whole number of sixtieths of a degree.
pub spec fn is_at_whole_minutes(place: Position) -> Bool {
  is_whole(place.latitude.degrees) and is_whole(place.longitude.degrees)
}

spec fn is_whole(degrees: F64) -> Bool {
  any minutes: Int { degrees == F64(minutes) / 60.0 }
}

proof fn sixtieths(degrees: F64, minutes: Int) {
  require degrees == F64(minutes) / 60.0

  claim is_whole(degrees)
}

pub proof fn pole_is_whole(pole: Position) {
  require pole.is_pole()

  claim is_at_whole_minutes(pole)

  sixtieths(pole.latitude.degrees, if pole.latitude.degrees > 0.0 { 5400 } else { -5400 })
}

// Places at whole minutes that are abreast of the course and within `reach` degrees of it, in the
// order that it passes them. The poles are left out.
//
// Where the course nears a parallel, thousands of them can lie in a row along it, so only each
// row's ends are given. The course bends the same way on both sides of a row, so a plan can use the
// ends if it can use the rest. That isn't so where it crosses the equator, so that row is given
// whole.
pub fn marks_beside(course: GreatCircleLeg, reach: F64) -> List<Mark> {
  claim every mark in result { is_at_whole_minutes(mark.position) }

  left = course.ends_of_axis().0
  (start, end) = (course.from().latitude.degrees, course.to().latitude.degrees)
  lowest = minutes_from(course.lowest_latitude().degrees - reach)
  highest = minutes_up_to(course.highest_latitude().degrees + reach)

  var marks = List<Mark>()
  for north in max(lowest, 1 - right_angle)..min(highest + 1, right_angle) {
    // The circle heads south to the west of its left axis, and north as far to the east of it.
    (axis, near, far) = (left.longitude.degrees, gap(left, north, reach), gap(left, north, -reach))
    rows = [
      Row {
        north,
        west: axis - far,
        east: axis - near,
        is_whole: north == 0 and start > 0.0 > end,
      },
      Row {
        north,
        west: axis + near,
        east: axis + far,
        is_whole: north == 0 and start < 0.0 < end,
      },
    ]

    for row in rows { marks.append(row.marks(course, reach)) }
  }

  marks.sorted_by(mark => mark.fraction)
}

// How many degrees of longitude from the left end of a circle's axis a parallel is `offset` degrees
// to the left of that circle. If it never is, this is where it comes closest to that.
fn gap(left: Position, north: Int, offset: F64) -> F64 {
  (sin_left, cos_left) = sin_cos(left.latitude.degrees)
  (sine, cosine) = sin_cos(F64(north) / minutes_per_degree)
  acos((sin(offset) - sine * sin_left) / (cosine * cos_left))
}

// A stretch of a parallel. Its latitude is in minutes, and its longitudes in unwrapped degrees.
data Row { north: Int, west: F64, east: F64, is_whole: Bool }

// The row's first and last marks, or all of them if it's to be given whole.
fn Row.marks(self, course: GreatCircleLeg, reach: F64) -> List<Mark> {
  claim every mark in result { is_at_whole_minutes(mark.position) }

  var marks = List<Mark>(), first: Int = minutes_from(@west)
  last = minutes_up_to(@east)
  while first <= last and (marks.is_empty() or @is_whole) {
    if mark_at(course, reach, place_at(@north, first)) is some(mark) { marks.push(mark) }
    first += 1
  }

  for east in reverse first..last + 1 {
    if mark_at(course, reach, place_at(@north, east)) is some(mark) { return marks + [mark] }
  }

  marks
}

fn mark_at(course: GreatCircleLeg, reach: F64, position: Position) -> Mark? {
  fraction = try course.dip_between_ends(position)
  if arc_between(course.point(fraction), position) <= reach {
    Mark { fraction, position }
  } else {
    none
  }
}

fn place_at(north: Int, east: Minutes) -> Position {
  claim is_at_whole_minutes(result)

  // Wrapping the degrees instead would leave them short of the nearest float.
  wrapped = half_turn - (half_turn - east).floor_mod(2 * half_turn)
  prove -180.0 < F64(wrapped) / minutes_per_degree <= 180.0
  Position.computed(F64(north) / minutes_per_degree, F64(wrapped) / minutes_per_degree)
}

fn minutes_from(degrees: F64) -> Minutes { -minutes_up_to(-degrees) }

fn minutes_up_to(degrees: F64) -> Minutes {
  (degrees * minutes_per_degree).floor().to_int(-4 * half_turn, 4 * half_turn)
    else panic("an angle is within two turns of zero")
}
