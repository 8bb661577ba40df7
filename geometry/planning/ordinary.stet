// The ordinary planner, whose turns are on the course.

import ../great_circle { GreatCircleLeg }
import ../leg { Fraction, Leg }
import ../radius { Radius }
import ../rhumb { RhumbLeg }
import ./mark { Mark, goals_along, start_of }
import ./steering { Planner }
import ./straying { stray_sideways }

// How much of the limit a leg may use. The rest is for rounding, and even at the least limit it's
// thousands of times the tolerance.
const usable_share = 0.999

// The search for a leg's end stops when it's known to this share of the leg's length.
const search_precision = 0.001

// A leg may stray by `leeway` degrees.
type OrdinaryPlanner { course: GreatCircleLeg, leeway: F64 }

OrdinaryPlanner is Planner {
  fn radius(self) -> Radius { @course.radius() }
  fn fits(self, leg: RhumbLeg) -> Bool { stray_sideways(@course, leg) <= @leeway }
}

// Rhumb legs from one end of the course to the other, which stray from it by less than `limit`
// degrees. Each goes about as far as it can, and no two in a row could be one.
pub fn legs_along(course: GreatCircleLeg, limit: F64) -> List<RhumbLeg> {
  claim every leg in result { stray_sideways(course, leg) <= usable_share * limit }
  claim result.size >= 1 and identical(result[result.size - 1].to(), course.to())

  planner = OrdinaryPlanner { course, leeway: usable_share * limit }
  if planner.fitting_leg(course.from(), course.to()) is some(whole) { return [whole] }

  var legs = List<RhumbLeg>(), reached = start_of(course)
  for goal in goals_along(course, reach: 0.0) {
    planner.extend(edit legs, reached, goal)
    reached = goal
  }

  legs
}

// Extends a plan that has got to `start`, until it gets to the goal.
fn OrdinaryPlanner.extend(self, edit legs: List<RhumbLeg>, start: Mark, goal: Mark) {
  proved require every leg in legs { @fits(leg) }

  claim every leg in legs { @fits(leg) }
  claim legs.size >= 1 and identical(legs[legs.size - 1].to(), goal.position)

  var reached = start
  loop {
    if @fitting_leg(reached.position, goal.position) is some(last) { return @add(edit legs, last) }
    (leg, end) = @longest_leg_short_of(goal, from: reached)
    @add(edit legs, leg)
    reached = end
  }
}

fn OrdinaryPlanner.longest_leg_short_of(self, goal: Mark, from: Mark) -> (RhumbLeg, Mark) {
  claim @fits(result.0)

  var best: (RhumbLeg, Mark)? = none, near: Fraction = from.fraction, far: Fraction = goal.fraction
  while far - near > search_precision * (near - from.fraction) {
    fraction: Fraction = (near + far) / 2.0
    if not (near < fraction < far) { break }
    end = Mark { fraction, position: @course.point(fraction) }
    if @fitting_leg(from.position, end.position) is some(leg) {
      best = (leg, end)
      near = fraction
    } else {
      far = fraction
    }
  }

  best else panic("a rhumb leg that's shorter than the leeway can't stray too far")
}
