import math { tau }
import random { Rng }
import sphere { Leg, Length, Position, RhumbLeg, Route, Sphere }
import ./model { rounding, unit_sphere }
import ./passages { any_route, great_circles, route_a, route_b }
import ./places
import ./model_leg { ModelLeg }

pub fn miles(count: F64) -> Length { Length.from_nautical_miles(count) }

// The farthest that a search finds a rhumb leg from the shortest route between two places.
pub fn stray(course: ModelLeg, leg: any Leg) -> F64 {
  -model.least(fraction => -course.angle_to(model.vector(leg.point_at(fraction))))
}

// Checks all that the ticket asks of the waypoints that stand for one great-circle leg.
fn expect_steered(points: [Position], limit: F64) {
  course = ModelLeg(points[0], points[points.size - 1])
  for at in 1..points.size {
    expect stray(course, unit_sphere().rhumb(points[at - 1], points[at])) <= limit
  }

  // A pole is on a leg if it's within the tolerance.
  for at in 1..points.size - 1 {
    slack = if points[at].is_pole() { model.tolerance + rounding } else { rounding }
    expect course.angle_to(model.vector(points[at])) <= slack
    expect model.angle(course.from, points[at - 1]) <= model.angle(course.from, points[at]) + slack
    expect is_turn_needed(course, points[at - 1], points[at + 1], limit)
  }

  expect points.size == 2 or is_turn_needed(course, course.from, course.to, limit)
}

pub fn is_turn_needed(course: ModelLeg, from: Position, to: Position, limit: F64) -> Bool {
  stray(course, unit_sphere().rhumb(from, to) catch _ { return true }) > 0.99 * limit
}

fn checked_plan(globe: Sphere, from: Position, to: Position, limit: Length) -> Route {
  plan = globe.route(from, [:great_circle(to)]).steering_plan(limit)
  expect plan.from() == from and plan.to() == to and plan.legs().all(leg => leg is :rhumb(_))
  expect_steered(plan.waypoints(), limit.meters / globe.radius().meters)
  plan
}

fn plan_on_earth(from: (F64, F64), to: (F64, F64), limit: Length) -> Route {
  checked_plan(Sphere.earth(), Position(from.0, from.1), Position(to.0, to.1), limit)
}

test "a dozen legs cross the Pacific within five miles of the great circle" {
  yokohama = (35.4, 139.7)
  san_francisco = (37.8, -122.5)
  shortest = great_circles(Sphere.earth(), [yokohama, san_francisco])
  expect shortest.length().nautical_miles().round_to(1) == 4471.6

  plan = plan_on_earth(yokohama, san_francisco, miles(5.0))
  expect plan.legs().size == 12 and plan.length().nautical_miles() < 4475.0
}

test "eighteen legs go from New York to Hong Kong" {
  expect plan_on_earth((40.6, -73.8), (22.3, 113.9), miles(5.0)).legs().size == 18
}

test "a plan over a pole turns at the pole" {
  plan = plan_on_earth((80.0, 0.0), (80.0, 180.0), each(miles(5.0), miles(1e4)))
  expect plan.waypoints() == [Position(80.0, 0.0), Position(90.0, 0.0), Position(80.0, 180.0)]
  expect plan.runs()[..2].map(run => plan.heading_after(run).degrees) == [0.0, 180.0]
}

test "the equator or a meridian needs no turn" {
  to = each((0.0, 90.0), (60.0, 0.0), (-90.0, 0.0), (0.0, 0.0))
  expect plan_on_earth((0.0, 0.0), to, each(miles(5.0), Length.from_meters(0.7))).legs().size == 1
}

test "a rhumb leg can stray though its middle is on the great circle" {
  (from, to) = (Position(-40.0, -50.0), Position(40.0, 50.0))
  farthest = stray(ModelLeg(from, to), unit_sphere().rhumb(from, to))
  expect (farthest * Sphere.earth().radius().nautical_miles()).round_to(1) == 157.2
  expect checked_plan(Sphere.earth(), from, to, miles(each(200.0, 159.0))).legs().size == 1
  expect checked_plan(Sphere.earth(), from, to, miles(each(150.0, 157.1))).legs().size > 1
}

test "a limit under a ten-millionth of the radius is out of range, whatever the legs" {
  route = Sphere.earth().route(Position(50.0, 0.0), [
    each(:rhumb(Position(50.0, 1.0)), :great_circle(Position(50.0, 1.0))),
  ])
  radius = Sphere.earth().radius().meters
  expect route.steering_plan(Length.from_meters(each(0.0, 0.6, 0.6371008))) fails :limit(_)
  expect route.steering_plan(Length.from_meters(each(0.7, radius / 1e7, radius * 1e-7))) succeeds
}

test "an ocean's width is steered within 0.7 m" {
  set_time_limit(120s)
  expect plan_on_earth((35.4, 139.7), (37.8, -122.5), Length.from_meters(0.7)).legs().size > 1000
}

test "the smallest sphere refuses a limit of 0, and takes any other" {
  route = great_circles(Sphere(Length.from_meters(5e-324)), [(80.0, 0.0), (80.0, 180.0)])
  expect route.steering_plan(Length.from_meters(0.0)) fails :limit(_)
  expect route.steering_plan(Length.from_meters(each(5e-324, F64.max_value()))).legs().size == 2
}

test "a plan that's too long to hold is out of range" {
  globe = Sphere(Length.from_meters((F64.max_value() / tau).nextafter(0.0)))
  route = great_circles(globe, List.filled_by(7, at => (60.0, 170.0 * F64(at % 2))))
  expect route.steering_plan(globe.radius()) fails :length(_)
}

pub fn any_limit(edit rng: Rng, least: F64) -> Length {
  Length.from_meters(2.0 * (least / 2.0).pow(rng.float()))
}

fn expect_plan(from: Position, to: Position, limit: Length) {
  if not from.is_opposite(to) { _ = checked_plan(unit_sphere(), from, to, limit) }
}

test "any great circle's plan stays within its limit, and has no turn to spare" (seed: u32) {
  var rng = random.new(seed)
  for _ in 0..3 {
    (from, to) = places.leg_ends(edit rng)
    expect_plan(from, to, any_limit(edit rng, least: 1e-4))
  }
}

test "so does any plan that crosses the equator, where straying rises and falls" (seed: u32) {
  var rng = random.new(seed)
  from = Position(-60.0 * rng.float(), 0.0)
  to = Position(60.0 * rng.float(), 179.0 * rng.float())
  whole = stray(ModelLeg(from, to), unit_sphere().rhumb(from, to))
  for _ in 0..5 {
    expect_plan(from, to, Length.from_meters(1e-7 + 1.1 * whole * rng.float()))
  }
}

test "so does any plan over or beside a pole, down to the least limit" (seed: u32) {
  var rng = random.new(seed)
  (from, to) = places.polar_pair(edit rng)
  expect_plan(from, to, any_limit(edit rng, least: 1e-7))

  // This one passes the pole by anything from a few meters on Earth down to nothing.
  across = from.longitude.degrees + 180.0 + rng.float() * 10.0.powi(-5 - rng.below(11))
  far = Position(from.latitude.degrees.sign() * 90.0 * rng.float(), across)
  start = if rng.chance(0.5) {
    from
  } else {
    Position(far.latitude.degrees, from.longitude.degrees)
  }

  expect_plan(start, far, any_limit(edit rng, least: 1e-7))
  expect_plan(far, start, any_limit(edit rng, least: 1e-7))
}

test "every leg between extreme places has a plan" {
  for from in places.extreme_places() {
    for to in places.extreme_places() { expect_plan(from, to, Length.from_meters(0.1)) }
  }
}

test "any route's plan keeps its waypoints and rhumb legs, and steers the rest" (seed: u32) {
  var rng = random.new(seed)
  (route, limit) = (any_route(edit rng), any_limit(edit rng, least: 1e-3))
  plan = route.steering_plan(limit)
  expect plan.legs().all(leg => leg is :rhumb(_))

  var start = 0
  for leg in route.legs() {
    count =
      plan.legs()[start..].find_where(each => each.to() == leg.to()) else panic("a lost waypoint")
    points = plan.waypoints()[start..=start + count + 1]
    expect points[0] == leg.from()
    if leg is :rhumb(_) { expect points.size == 2 } else { expect_steered(points, limit.meters) }
    start += count + 1
  }

  expect start == plan.legs().size
  expect plan.steering_plan(limit).waypoints() == plan.waypoints()
}
