// Rhumb legs that stay near a great-circle leg.

import ./degrees { tolerance }
import ./great_circle { GreatCircleLeg }
import ./leg { Fraction, Leg, Mark }
import ./measures { Length, OutOfRange }
import ./nearest
import ./position { Position }
import ./radius { Radius }
import ./rhumb { RhumbLeg }

// The least limit, as a share of the radius.
const least_limit = 1e-7

// How much of the limit a rhumb leg may use. The rest is for rounding, and even at the least limit
// it's thousands of times the tolerance.
const usable_share = 0.999

// The search for a leg's end stops when it's known to this share of the leg's length.
const search_precision = 0.001

const poles = [Position.computed(90.0, 0.0), Position.computed(-90.0, 0.0)]

// How many degrees of arc a plan's legs may stray.
pub fn leeway(limit: Length, radius: Radius) -> F64 fails OutOfRange {
  // On the smallest spheres, the least limit rounds to 0.
  if limit.meters == 0.0 or limit.meters < least_limit * radius.length.meters {
    fail :limit(limit.meters)
  }

  usable_share * (limit.meters / radius.length.meters).to_degrees()
}

// The rhumb legs that have been chosen so far for a great-circle leg.
type Plan { course: GreatCircleLeg, leeway: F64, legs: List<RhumbLeg>, reached: Mark }
  claim every leg in @legs { stray(@course, leg) <= @leeway }

// Rhumb legs from one end of the course to the other, which stray from it by no more than `leeway`
// degrees. Each goes about as far as it can, and no two in a row could be one.
pub fn legs_along(course: GreatCircleLeg, leeway: F64) -> List<RhumbLeg> {
  claim every leg in result { stray(course, leg) <= leeway }
  claim result.size >= 1 and identical(result[result.size - 1].to(), course.to())

  start = Mark { fraction: 0.0, position: course.from() }
  var plan = Plan { course, leeway, legs: [], reached: start }
  if plan.fitting_leg(course.from(), course.to()) is some(whole) { return [whole] }

  // No rhumb leg passes over a pole, but one can end there.
  for pole in poles_on(course) { plan.extend_to(pole) }
  plan.extend_to(Mark { fraction: 1.0, position: course.to() })
  plan.legs
}

fn poles_on(course: GreatCircleLeg) -> List<Mark> {
  marks = poles.filter_map(pole => {
    closest = nearest.choose(course, pole)
    if closest.arc <= tolerance {
      Mark { fraction: closest.fraction, position: pole }
    } else {
      none
    }
  })

  marks.sorted_by(mark => mark.fraction)
}

fn Plan.extend_to(edit self, goal: Mark) {
  claim identical(@course, old @course) and identical(@leeway, old @leeway)
  claim @legs.size >= 1 and identical(@legs[@legs.size - 1].to(), goal.position)

  loop {
    if @fitting_leg(@reached.position, goal.position) is some(last) { return @add(last, goal) }
    (leg, end) = @longest_leg_short_of(goal)
    @add(leg, end)
  }
}

// A longer leg can stray less than a shorter one, as it does across the equator. So the legs that
// came before may turn out not to be needed.
fn Plan.add(edit self, leg: RhumbLeg, end: Mark) {
  proved require stray(@course, leg) <= @leeway

  var latest = leg
  while @legs.last() is some(before) and @fitting_leg(before.from(), leg.to()) is some(merged) {
    latest = merged
    _ = @legs.pop()
  }

  @legs.push(latest)
  @reached = end
}

fn Plan.longest_leg_short_of(self, goal: Mark) -> (RhumbLeg, Mark) {
  claim stray(@course, result.0) <= @leeway

  start = @reached.fraction
  var best: (RhumbLeg, Mark)? = none, near: Fraction = start, far: Fraction = goal.fraction
  while far - near > search_precision * (near - start) {
    invariant if best is some((found, _)) { stray(@course, found) <= @leeway }

    fraction: Fraction = (near + far) / 2.0
    if not (near < fraction < far) { break }
    end = Mark { fraction, position: @course.point(fraction) }
    if @fitting_leg(@reached.position, end.position) is some(leg) {
      best = (leg, end)
      near = fraction
    } else {
      far = fraction
    }
  }

  best else panic("a rhumb leg that's shorter than the leeway can't stray too far")
}

// The rhumb leg between two points of the course, if there's a single one and it stays near enough.
fn Plan.fitting_leg(self, from: Position, to: Position) -> RhumbLeg? {
  leg = rhumb.between(from, to, @course.radius()) catch _ { return none }
  if stray(@course, leg) <= @leeway { leg } else { none }
}

// The farthest that a rhumb leg gets from a course that both of its ends are on, in degrees.
//
// The course's circle is 90 degrees from each end of its axis, so the leg is farthest out to one
// side where it's nearest to that side's end. A leg that curls around a pole may also pass behind
// an end of the course, but it's never at its farthest there.
fn stray(course: GreatCircleLeg, leg: RhumbLeg) -> F64 {
  if not course.goes_somewhere() { return leg.arc() }
  (left, right) = course.ends_of_axis()
  90.0 - min(nearest.choose(leg, left).arc, nearest.choose(leg, right).arc)
}
