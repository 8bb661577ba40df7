// What the two planners share. Each replaces a great-circle leg, which is its *course*, with rhumb
// legs that stay near to it. ordinary.stet turns on the course, and whole_minutes.stet beside it.

import ../leg { Leg }
import ../measures { Length, OutOfRange }
import ../position { Position }
import ../radius { Radius }
import ../rhumb { RhumbLeg }

// The least limit, as a share of the radius.
const least_limit = 1e-7

// A caller's limit, as degrees of arc.
pub fn limit_in_degrees(limit: Length, radius: Radius) -> F64 fails OutOfRange {
  // On the smallest spheres, the least limit rounds to 0.
  if limit.meters == 0.0 or limit.meters < least_limit * radius.length.meters {
    fail :limit(limit.meters)
  }

  (limit.meters / radius.length.meters).to_degrees()
}

// A planner for one course and one limit.
pub trait Planner {
  radius(self) -> Radius

  // Whether a rhumb leg stays near enough to the course.
  fits(self, leg: RhumbLeg) -> Bool
}

// The rhumb leg between two waypoints, if there's a single one and it fits.
pub fn Planner.fitting_leg(self, from: Position, to: Position) -> RhumbLeg? {
  leg = rhumb.between(from, to, @radius()) catch _ { return none }
  if @fits(leg) { leg } else { none }
}

// Adds a leg to the end of a plan. A longer leg can stray less than a shorter one, as it does
// across the equator. So the turns just before the new leg's end are dropped if they're no longer
// needed.
pub fn Planner.add(self, edit legs: List<RhumbLeg>, leg: RhumbLeg) {
  proved require @fits(leg) and every earlier in legs { @fits(earlier) }

  claim every kept in legs { @fits(kept) }
  claim legs.size >= 1 and identical(legs[legs.size - 1].to(), leg.to())
  claim legs.size <= (old legs).size + 1
  claim every at in 0..legs.size - 1 { identical(legs[at], (old legs)[at]) }

  var latest = leg
  while legs.last() is some(before) and @fitting_leg(before.from(), leg.to()) is some(merged) {
    latest = merged
    _ = legs.pop()
  }

  legs.push(latest)
}
