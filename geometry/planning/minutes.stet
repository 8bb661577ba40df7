// Places beside a great-circle leg whose latitudes and longitudes are whole minutes.

import ../degrees { acos, sin, sin_cos }
import ../great_circle { GreatCircleLeg }
import ../leg { Leg, share }
import ../position { Position }
import ./mark { Mark }

pub const minutes_per_degree = 60.0

const right_angle = 90 * 60
const half_turn = 180 * 60

// An angle in whole minutes. A longitude may be a turn or so too large until it's wrapped.
type Minutes = Int where -4 * half_turn <= it <= 4 * half_turn

// Each coordinate is the float that's nearest to a whole number of sixtieths of a degree.
pub spec fn is_at_whole_minutes(place: Position) -> Bool {
  is_whole(place.latitude.degrees) and is_whole(place.longitude.degrees)
}

spec fn is_whole(degrees: F64) -> Bool {
  any minutes: Int { degrees == F64(minutes) / 60.0 }
}

proof fn sixtieths(degrees: F64, minutes: Int) {
  require degrees == F64(minutes) / 60.0

  claim is_whole(degrees)
}

pub proof fn pole_is_whole(pole: Position) {
  require pole.is_pole()

  claim is_at_whole_minutes(pole)

  sixtieths(pole.latitude.degrees, if pole.latitude.degrees > 0.0 { 5400 } else { -5400 })
}

// Places at whole minutes that are abreast of the course and within `reach` degrees of it, in the
// order that it passes them. The poles are left out.
pub fn marks_beside(course: GreatCircleLeg, reach: F64) -> List<Mark> {
  claim every mark in result { is_at_whole_minutes(mark.position) }

  left = course.ends_of_axis().0
  lowest = minutes_from(course.lowest_latitude().degrees - reach)
  highest = minutes_up_to(course.highest_latitude().degrees + reach)

  var marks = List<Mark>()
  for north in max(lowest, 1 - right_angle)..min(highest + 1, right_angle) {
    // The circle heads south to the west of its left axis, and north as far to the east of it.
    (axis, near, far) = (left.longitude.degrees, gap(left, north, reach), gap(left, north, -reach))
    for (west_end, east_end) in [(axis - far, axis - near), (axis + near, axis + far)] {
      for east in minutes_from(west_end)..=minutes_up_to(east_end) {
        position = place_at(north, east)
        along = course.arc_to_abreast(position)
        if 0.0 < along < course.arc() {
          marks.push(Mark { fraction: share(along, course.arc()), position })
        }
      }
    }
  }

  marks.sorted_by(mark => mark.fraction)
}

// How many degrees of longitude from the left end of a circle's axis a parallel is `offset` degrees
// to the left of that circle. If it never is, this is where it comes closest to that.
fn gap(left: Position, north: Int, offset: F64) -> F64 {
  (sin_left, cos_left) = sin_cos(left.latitude.degrees)
  (sine, cosine) = sin_cos(F64(north) / minutes_per_degree)
  acos((sin(offset) - sine * sin_left) / (cosine * cos_left))
}

fn place_at(north: Int, east: Minutes) -> Position {
  claim is_at_whole_minutes(result)

  // Wrapping the degrees instead would leave them short of the nearest float.
  wrapped = half_turn - (half_turn - east).floor_mod(2 * half_turn)
  prove -180.0 < F64(wrapped) / minutes_per_degree <= 180.0
  Position.computed(F64(north) / minutes_per_degree, F64(wrapped) / minutes_per_degree)
}

fn minutes_from(degrees: F64) -> Minutes { -minutes_up_to(-degrees) }

fn minutes_up_to(degrees: F64) -> Minutes {
  (degrees * minutes_per_degree).floor().to_int(-4 * half_turn, 4 * half_turn)
    else panic("an angle is within two turns of zero")
}
