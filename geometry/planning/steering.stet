// Rhumb legs that stay near a great-circle leg.

import ../degrees { tolerance }
import ../great_circle { GreatCircleLeg }
import ../leg { Fraction, Leg }
import ../measures { Length, OutOfRange }
import ../nearest
import ../position { Position }
import ../radius { Radius }
import ../rhumb { RhumbLeg }
import ./corridor { Corridor }
import ./mark { Mark }
import ./minutes { is_at_whole_minutes, minutes_per_degree }
import ./way

// The least limit, as a share of the radius.
const least_limit = 1e-7

// Where a plan may turn, and how much of the limit a rhumb leg may use. The rest is for rounding,
// and even at the least limit it's thousands of times the tolerance.
pub table Turns | usable_share: F64 {
  on_course     | 0.999
  whole_minutes | 0.9995
}

// A whole-minute plan looks for turns and for legs within these shares of its leeway, which both
// come to over the 99.9% of the limit that's promised. The gaps keep rounding from putting a turn
// outside the corridor, or from showing the search thousands of legs that then don't fit.
const turn_share = 0.9996
const sight_share = 0.9998

// How many degrees a turn may be from its course: a minute, less a little for rounding.
const farthest_turn = 0.999 / minutes_per_degree

// The search for a leg's end stops when it's known to this share of the leg's length.
const search_precision = 0.001

const poles = [Position.computed(90.0, 0.0), Position.computed(-90.0, 0.0)]

// How many degrees of arc a plan's legs may stray.
pub fn leeway(limit: Length, radius: Radius, turns: Turns) -> F64 fails OutOfRange {
  // On the smallest spheres, the least limit rounds to 0.
  if limit.meters == 0.0 or limit.meters < least_limit * radius.length.meters {
    fail :limit(limit.meters)
  }

  turns.usable_share * (limit.meters / radius.length.meters).to_degrees()
}

// The rhumb legs that have been chosen so far for a great-circle leg.
type Plan { course: GreatCircleLeg, leeway: F64, turns: Turns, legs: List<RhumbLeg>, reached: Mark }
  claim every leg in @legs { stays_near(@course, leg, @leeway, @turns) }

// Rhumb legs from one end of the course to the other, which stray from it by no more than `leeway`
// degrees. Each goes about as far as it can, and no two in a row could be one.
pub fn legs_along(course: GreatCircleLeg, leeway: F64) -> List<RhumbLeg> {
  claim every leg in result { stray(course, leg) <= leeway }
  claim result.size >= 1 and identical(result[result.size - 1].to(), course.to())

  start = Mark { fraction: 0.0, position: course.from() }
  var plan = Plan { course, leeway, turns: :on_course, legs: [], reached: start }
  if plan.fitting_leg(course.from(), course.to()) is some(whole) { return [whole] }

  // No rhumb leg passes over a pole, but one can end there.
  for pole in poles_near(course, 0.0) { plan.extend_to(pole) }
  plan.extend_to(Mark { fraction: 1.0, position: course.to() })
  plan.legs
}

// As `legs_along`, but the legs meet at whole minutes, within a minute of the course. There are
// none only if no such legs stay within `turn_share` of the leeway.
pub fn whole_minute_legs_along(course: GreatCircleLeg, leeway: F64) -> List<RhumbLeg>? {
  claim if result is some(legs) {
    every leg in legs {
      stray(course, leg) <= leeway and stray_past_ends(course, leg) <= leeway
    }
  }

  claim if result is some(legs) {
    every leg in legs {
      is_at_whole_minutes(leg.to()) or identical(leg.to(), course.to())
    }
  }

  claim if result is some(legs) {
    legs.size >= 1 and identical(legs[legs.size - 1].to(), course.to())
  }

  start = Mark { fraction: 0.0, position: course.from() }
  var plan = Plan { course, leeway, turns: :whole_minutes, legs: [], reached: start }
  if plan.fitting_leg(course.from(), course.to()) is some(whole) { return [whole] }

  reach = min(turn_share * leeway, farthest_turn)
  marks = minutes.marks_beside(course, reach)
  for pole in poles_near(course, reach) {
    proof minutes.pole_is_whole(pole.position)
    if not plan.extend_through(marks, pole) { return none }
  }

  end = Mark { fraction: 1.0, position: course.to() }
  if plan.extend_through(marks, end) { plan.legs } else { none }
}

// The poles that are on the course, or are abreast of it and within `reach` degrees.
fn poles_near(course: GreatCircleLeg, reach: F64) -> List<Mark> {
  claim every mark in result { mark.position.is_pole() }

  marks = poles.filter_map(pole => {
    closest = nearest.choose(course, pole)
    if closest.arc <= tolerance or (closest.arc <= reach and 0.0 < closest.fraction < 1.0) {
      Mark { fraction: closest.fraction, position: pole }
    } else {
      none
    }
  })

  marks.sorted_by(mark => mark.fraction)
}

fn Plan.extend_to(edit self, goal: Mark) {
  claim identical(@course, old @course) and identical(@leeway, old @leeway)
  claim @legs.size >= 1 and identical(@legs[@legs.size - 1].to(), goal.position)

  loop {
    if @fitting_leg(@reached.position, goal.position) is some(last) { return @add(last, goal) }
    (leg, end) = @longest_leg_short_of(goal)
    @add(leg, end)
  }
}

// A longer leg can stray less than a shorter one, as it does across the equator. So the legs that
// came before may turn out not to be needed.
fn Plan.add(edit self, leg: RhumbLeg, end: Mark) {
  proved require stays_near(@course, leg, @leeway, @turns)

  claim identical(@course, old @course) and identical(@leeway, old @leeway) and @turns == old @turns
  claim @legs.size >= 1 and identical(@legs[@legs.size - 1].to(), leg.to())
  claim @legs.size <= (old @legs).size + 1
  claim every at in 0..@legs.size - 1 { identical(@legs[at], (old @legs)[at]) }

  var latest = leg
  while @legs.last() is some(before) and @fitting_leg(before.from(), leg.to()) is some(merged) {
    latest = merged
    _ = @legs.pop()
  }

  @legs.push(latest)
  @reached = end
}

fn Plan.longest_leg_short_of(self, goal: Mark) -> (RhumbLeg, Mark) {
  claim stays_near(@course, result.0, @leeway, @turns)

  start = @reached.fraction
  var best: (RhumbLeg, Mark)? = none, near: Fraction = start, far: Fraction = goal.fraction
  while far - near > search_precision * (near - start) {
    invariant if best is some((found, _)) { stays_near(@course, found, @leeway, @turns) }

    fraction: Fraction = (near + far) / 2.0
    if not (near < fraction < far) { break }
    end = Mark { fraction, position: @course.point(fraction) }
    if @fitting_leg(@reached.position, end.position) is some(leg) {
      best = (leg, end)
      near = fraction
    } else {
      far = fraction
    }
  }

  best else panic("a rhumb leg that's shorter than the leeway can't stray too far")
}

// Extends the plan to a goal by way of some of the marks, and says whether it could.
fn Plan.extend_through(edit self, marks: [Mark], goal: Mark) -> Bool {
  proved require @has_whole_turns() and @may_stop_at(goal.position)
  proved require every mark in marks { is_at_whole_minutes(mark.position) }

  claim identical(@course, old @course) and identical(@leeway, old @leeway) and @turns == old @turns
  claim @has_whole_turns()
  claim if result {
    @legs.size >= 1 and identical(@legs[@legs.size - 1].to(), goal.position)
  }

  between = marks.filter(mark => @reached.fraction <= mark.fraction <= goal.fraction)
  corridor = Corridor(@course, sight_share * @leeway)
  turns = way.turns_between(@reached, goal, between, corridor, (from, to) => {
    @fitting_leg(from.position, to.position) is not none
  }) else return false

  for at in turns {
    @go_to(between.get(at) else panic("a turn is one of the marks"))
  }

  @go_to(goal)
  true
}

fn Plan.go_to(edit self, end: Mark) {
  proved require @has_whole_turns() and @may_stop_at(end.position)

  claim identical(@course, old @course) and identical(@leeway, old @leeway) and @turns == old @turns
  claim @has_whole_turns()
  claim @legs.size >= 1 and identical(@legs[@legs.size - 1].to(), end.position)

  leg = @fitting_leg(@reached.position, end.position) else panic("each leg of a way fits")
  @add(leg, end)
}

spec fn Plan.has_whole_turns(self) -> Bool {
  every leg in @legs { @may_stop_at(leg.to()) }
}

spec fn Plan.may_stop_at(self, place: Position) -> Bool {
  is_at_whole_minutes(place) or identical(place, @course.to())
}

// The rhumb leg between two waypoints, if there's a single one and it stays near enough.
fn Plan.fitting_leg(self, from: Position, to: Position) -> RhumbLeg? {
  leg = rhumb.between(from, to, @course.radius()) catch _ { return none }
  if stays_near(@course, leg, @leeway, @turns) { leg } else { none }
}

fn stays_near(course: GreatCircleLeg, leg: RhumbLeg, leeway: F64, turns: Turns) -> Bool {
  match turns {
    :on_course => stray(course, leg) <= leeway
    :whole_minutes => stray(course, leg) <= leeway and stray_past_ends(course, leg) <= leeway
  }
}

// The farthest that a rhumb leg gets from a course that both of its ends are on, in degrees.
//
// The course's circle is 90 degrees from each end of its axis, so the leg is farthest out to one
// side where it's nearest to that side's end. A leg that curls around a pole may also pass behind
// an end of the course, but it's never at its farthest there.
fn stray(course: GreatCircleLeg, leg: RhumbLeg) -> F64 {
  if not course.goes_somewhere() { return leg.arc() }
  (left, right) = course.ends_of_axis()
  max(stray_toward(left, leg), stray_toward(right, leg))
}

fn stray_toward(end_of_axis: Position, leg: RhumbLeg) -> F64 {
  90.0 - nearest.choose(leg, end_of_axis).arc
}

// A rhumb leg whose ends are only abreast of the course can be at its farthest behind an end, where
// `stray` measures too little. This is how far the course is from the points where that could be.
//
// Near a pole, the leg can curl behind an end, and then it's farthest where it's nearest to that
// end's opposite. If the ends are nearly opposite, it can go around the far side of the sphere, and
// then it's farthest at its middle.
fn stray_past_ends(course: GreatCircleLeg, leg: RhumbLeg) -> F64 {
  var farthest = nearest.choose(course, leg.point(0.5)).arc
  for end in [course.from(), course.to()] {
    opposite = Position.computed(-end.latitude.degrees, end.longitude.degrees + 180.0)
    fraction = leg.dip_between_ends(opposite) else continue
    farthest = max(farthest, nearest.choose(course, leg.point(fraction)).arc)
  }

  farthest
}
