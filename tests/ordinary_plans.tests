// Ordinary steering plans, whose turns are on the route.

import random
import sphere { Length, Position, Sphere }
import ./lengths { miles }
import ./model { unit_sphere }
import ./model_leg { ModelLeg }
import ./passages { great_circles }
import ./places
import ./plans { any_limit, checked_plan, expect_plan, plan_on_earth, stray }

test "a dozen legs cross the Pacific within five miles of the great circle" {
  yokohama = (35.4, 139.7)
  san_francisco = (37.8, -122.5)
  shortest = great_circles(Sphere.earth(), [yokohama, san_francisco])
  expect shortest.length().nautical_miles().round_to(1) == 4471.6

  plan = plan_on_earth(:ordinary, yokohama, san_francisco, miles(5.0))
  expect plan.legs().size == 12 and plan.length().nautical_miles() < 4475.0
}

test "eighteen legs go from New York to Hong Kong" {
  expect plan_on_earth(:ordinary, (40.6, -73.8), (22.3, 113.9), miles(5.0)).legs().size == 18
}

test "a plan over a pole turns at the pole" {
  plan = plan_on_earth(:ordinary, (80.0, 0.0), (80.0, 180.0), each(miles(5.0), miles(1e4)))
  expect plan.waypoints() == [Position(80.0, 0.0), Position(90.0, 0.0), Position(80.0, 180.0)]
  expect plan.runs()[..2].map(run => plan.heading_after(run).degrees) == [0.0, 180.0]
}

test "the equator or a meridian needs no turn" {
  to = each((0.0, 90.0), (60.0, 0.0), (-90.0, 0.0), (0.0, 0.0))
  expect plan_on_earth(:ordinary, (0.0, 0.0), to, each(miles(5.0), Length.from_meters(0.7)))
      .legs().size
    == 1
}

test "a rhumb leg can stray though its middle is on the great circle" {
  (from, to) = (Position(-40.0, -50.0), Position(40.0, 50.0))
  farthest = stray(ModelLeg(from, to), unit_sphere().rhumb(from, to))
  expect (farthest * Sphere.earth().radius().nautical_miles()).round_to(1) == 157.2
  expect checked_plan(:ordinary, Sphere.earth(), from, to, miles(each(200.0, 159.0))).legs().size
    == 1
  expect checked_plan(:ordinary, Sphere.earth(), from, to, miles(each(150.0, 157.1))).legs().size
    > 1
}

test "a limit under a ten-millionth of the radius is out of range, whatever the legs" {
  route = Sphere.earth().route(Position(50.0, 0.0), [
    each(:rhumb(Position(50.0, 1.0)), :great_circle(Position(50.0, 1.0))),
  ])
  radius = Sphere.earth().radius().meters
  expect route.steering_plan(Length.from_meters(each(0.0, 0.6, 0.6371008))) fails :limit(_)
  expect route.steering_plan(Length.from_meters(each(0.7, radius / 1e7, radius * 1e-7))) succeeds
}

test "an ocean's width is steered within 0.7 m" {
  set_time_limit(120s)
  expect plan_on_earth(:ordinary, (35.4, 139.7), (37.8, -122.5), Length.from_meters(0.7))
      .legs().size
    > 1000
}

test "the smallest sphere refuses a limit of 0, and takes any other" {
  route = great_circles(Sphere(Length.from_meters(5e-324)), [(80.0, 0.0), (80.0, 180.0)])
  expect route.steering_plan(Length.from_meters(0.0)) fails :limit(_)
  expect route.steering_plan(Length.from_meters(each(5e-324, F64.max_value()))).legs().size == 2
}

test "any great circle's plan keeps to its limit, with no turn to spare" (seed: u32) {
  var rng = random.new(seed)
  for _ in 0..3 {
    (from, to) = places.leg_ends(edit rng)
    expect_plan(:ordinary, from, to, any_limit(edit rng, least: 1e-4))
  }
}

test "any plan across the equator keeps to its limit, though straying rises and falls" (seed: u32) {
  var rng = random.new(seed)
  from = Position(-60.0 * rng.float(), 0.0)
  to = Position(60.0 * rng.float(), 179.0 * rng.float())
  whole = stray(ModelLeg(from, to), unit_sphere().rhumb(from, to))
  for _ in 0..5 {
    expect_plan(:ordinary, from, to, Length.from_meters(1e-7 + 1.1 * whole * rng.float()))
  }
}

test "any plan over or beside a pole keeps to its limit, down to the least one" (seed: u32) {
  var rng = random.new(seed)
  (from, to) = places.polar_pair(edit rng)
  expect_plan(:ordinary, from, to, any_limit(edit rng, least: 1e-7))

  // This one passes the pole by anything from a few meters on Earth down to nothing.
  across = from.longitude.degrees + 180.0 + rng.float() * 10.0.powi(-5 - rng.below(11))
  far = Position(from.latitude.degrees.sign() * 90.0 * rng.float(), across)
  start = if rng.chance(0.5) {
    from
  } else {
    Position(far.latitude.degrees, from.longitude.degrees)
  }

  expect_plan(:ordinary, start, far, any_limit(edit rng, least: 1e-7))
  expect_plan(:ordinary, far, start, any_limit(edit rng, least: 1e-7))
}
