// How far a rhumb leg gets from a course, in degrees of arc.

import ../great_circle { GreatCircleLeg }
import ../leg { Leg }
import ../nearest
import ../position { Position }
import ../rhumb { RhumbLeg }

// The farthest that a rhumb leg gets to either side of the course's whole circle. That circle is 90
// degrees from each end of its axis, so the leg is farthest out to one side where it's nearest to
// that side's end.
//
// If the leg's ends are on the course, this is also the farthest that it gets from the course
// itself. It may curl around a pole and pass behind an end, but it's never at its farthest there.
// If its ends are only abreast of the course, as whole minutes are, use `stray_past_ends` too.
pub fn stray_sideways(course: GreatCircleLeg, leg: RhumbLeg) -> F64 {
  if not course.goes_somewhere() { return leg.arc() }
  (left, right) = course.ends_of_axis()
  max(stray_toward(left, leg), stray_toward(right, leg))
}

fn stray_toward(end_of_axis: Position, leg: RhumbLeg) -> F64 {
  90.0 - nearest.choose(leg, end_of_axis).arc
}

// A rhumb leg whose ends are only abreast of the course can be at its farthest behind an end, where
// `stray_sideways` measures too little. This is how far the course is from the points where that
// could be.
//
// Near a pole, the leg can curl behind an end, and then it's farthest where it's nearest to that
// end's opposite. If the ends are nearly opposite, it can go around the far side of the sphere, and
// then it's farthest at its middle.
pub fn stray_past_ends(course: GreatCircleLeg, leg: RhumbLeg) -> F64 {
  var farthest = nearest.choose(course, leg.point(0.5)).arc
  for end in [course.from(), course.to()] {
    opposite = Position.computed(-end.latitude.degrees, end.longitude.degrees + 180.0)
    fraction = leg.dip_between_ends(opposite) else continue
    farthest = max(farthest, nearest.choose(course, leg.point(fraction)).arc)
  }

  farthest
}
