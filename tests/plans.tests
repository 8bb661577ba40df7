// What a steering plan of either kind has to be, and the tests that apply to both kinds.

import math { tau }
import random { Rng }
import sphere { Leg, Length, NoWholeMinutePlan, OutOfRange, Position, Route, Sphere }
import ./model { rounding, unit_sphere }
import ./model_leg { ModelLeg }
import ./passages { any_route, great_circles, over_both_poles, positions }
import ./places

pub type Kind = ordinary | whole_minutes

pub const minute = (1.0 / 60.0).to_radians()

// A nautical mile on Earth, which is just under a minute. README.md says that it's always enough.
pub const ample_limit = 1852.0 / 6_371_008.8

pub fn any_limit(edit rng: Rng, least: F64) -> Length {
  Length.from_meters(2.0 * (least / 2.0).pow(rng.float()))
}

// The farthest that a search finds a rhumb leg from the shortest route between two places.
pub fn stray(course: ModelLeg, leg: any Leg) -> F64 {
  -model.least(fraction => -course.angle_to(model.vector(leg.point_at(fraction))))
}

// Checks the waypoints that stand for one great-circle leg: they keep to the limit, each turn is
// where that kind of plan may put one, and none could be left out.
pub fn expect_steered(kind: Kind, points: [Position], limit: F64) {
  course = ModelLeg(points[0], points[points.size - 1])
  for at in 1..points.size {
    expect stray(course, unit_sphere().rhumb(points[at - 1], points[at])) <= limit
  }

  for at in 1..points.size - 1 {
    match kind {
      :ordinary => expect_turn_on_course(course, points[at - 1], points[at])
      :whole_minutes => expect_turn_at_whole_minutes(course, points[at - 1], points[at])
    }

    expect is_turn_needed(course, points[at - 1], points[at + 1], limit)
  }

  expect points.size == 2 or is_turn_needed(course, course.from, course.to, limit)
}

fn expect_turn_on_course(course: ModelLeg, before: Position, turn: Position) {
  expect course.angle_to(model.vector(turn)) <= slack_at(turn)
  expect model.angle(course.from, before) <= model.angle(course.from, turn) + slack_at(turn)
}

fn expect_turn_at_whole_minutes(course: ModelLeg, before: Position, turn: Position) {
  expect is_whole(turn.latitude.degrees) and is_whole(turn.longitude.degrees)
  expect course.angle_to(model.vector(turn)) <= minute

  slack = slack_at(turn)
  expect course.run_to(before) - slack <= course.run_to(turn) <= course.arc() + slack
}

// A pole is on a leg if it's within the tolerance.
fn slack_at(turn: Position) -> F64 {
  if turn.is_pole() { model.tolerance + rounding } else { rounding }
}

fn is_whole(degrees: F64) -> Bool { degrees == (degrees * 60.0).round() / 60.0 }

fn is_turn_needed(course: ModelLeg, from: Position, to: Position, limit: F64) -> Bool {
  stray(course, unit_sphere().rhumb(from, to) catch _ { return true }) > 0.99 * limit
}

fn plan_of(kind: Kind, route: Route, limit: Length) -> Route {
  match kind {
    :ordinary => route.steering_plan(limit)
    :whole_minutes => route.steering_plan_in_whole_minutes(limit)
  }
}

// The plan for one great-circle leg.
pub fn checked_plan(
  kind: Kind,
  globe: Sphere,
  from: Position,
  to: Position,
  limit: Length,
) -> Route {
  plan = plan_of(kind, globe.route(from, [:great_circle(to)]), limit)
  expect plan.from() == from and plan.to() == to and plan.legs().all(leg => leg is :rhumb(_))
  expect_steered(kind, plan.waypoints(), limit.meters / globe.radius().meters)
  plan
}

pub fn plan_on_earth(kind: Kind, from: (F64, F64), to: (F64, F64), limit: Length) -> Route {
  checked_plan(kind, Sphere.earth(), Position(from.0, from.1), Position(to.0, to.1), limit)
}

// Checks the plan between any two places on the unit sphere. Only a whole-minute plan can be
// refused, and only if its limit is tight.
pub fn expect_plan(kind: Kind, from: Position, to: Position, limit: Length) {
  if from.is_opposite(to) { return }
  _ = checked_plan(kind, unit_sphere(), from, to, limit) catch NoWholeMinutePlan(_) {
    expect kind is :whole_minutes and limit.meters < ample_limit
  }
}

test "a plan of either kind turns at both poles, if its route passes over them" {
  plan = plan_of(each(Kind.all), over_both_poles(), Length.from_meters(100.0))
  expect plan.waypoints() == positions([
    (80.0, 0.0),
    (90.0, 0.0),
    (80.0, 180.0),
    (-80.0, 180.0),
    (-90.0, 0.0),
    (-80.0, 0.0),
  ])
}

test "a plan of either kind that's too long to hold is out of range" {
  globe = Sphere(Length.from_meters((F64.max_value() / tau).nextafter(0.0)))
  route = great_circles(globe, List.filled_by(7, at => (60.0, 170.0 * F64(at % 2))))
  expect plan_of(each(Kind.all), route, globe.radius()) fails OutOfRange.length(_)
}

test "every leg between extreme places has a plan of either kind" {
  set_time_limit(120s)
  kind = each(Kind.all)
  for from in places.extreme_places() {
    for to in places.extreme_places() { expect_plan(kind, from, to, Length.from_meters(0.1)) }
  }
}

fn expect_route_steered(kind: Kind, route: Route, limit: Length) {
  plan = plan_of(kind, route, limit)
  expect plan.legs().all(leg => leg is :rhumb(_))

  var start = 0
  for leg in route.legs() {
    count =
      plan.legs()[start..].find_where(each => each.to() == leg.to()) else panic("a lost waypoint")
    points = plan.waypoints()[start..=start + count + 1]
    expect points[0] == leg.from()
    if leg is :rhumb(_) {
      expect points.size == 2
    } else {
      expect_steered(kind, points, limit.meters)
    }

    start += count + 1
  }

  expect start == plan.legs().size
  expect plan_of(kind, plan, limit).waypoints() == plan.waypoints()
}

test "any route's plans keep its waypoints and rhumb legs, and steer the rest" (seed: u32) {
  var rng = random.new(seed)
  (route, limit) = (any_route(edit rng), any_limit(edit rng, least: 1e-3))
  for kind in Kind.all { expect_route_steered(kind, route, limit) }
}
