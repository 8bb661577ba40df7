// Building a route, and what it says of itself as a whole.

import math { tau }
import random
import sphere { Leg, Length, NoSingleLeg, OutOfRange, Position, Sphere }
import ./model { rounding }
import ./passages { any_route, great_circles, positions, rhumbs, route_a, route_b }

test "a route gives its waypoints unchanged, its legs, and each waypoint's run" {
  route = route_a()
  expect route.waypoints() == positions([(0.0, 0.0), (0.0, 90.0), (60.0, 90.0), (60.0, 150.0)])
  expect route.legs() is [:great_circle(_), :rhumb(_), :rhumb(_)]
  expect route.from() == Position(0.0, 0.0) and route.to() == Position(60.0, 150.0)
  expect route.runs().map(run => run.kilometers().round_to(12)) == [0.0, 90.0, 150.0, 180.0]
  expect route.length() == route.runs()[3]
  expect route.lowest_latitude().degrees == 0.0 and route.highest_latitude().degrees == 60.0
}

test "a great circle in a route is shorter, and bows toward the pole" {
  expect route_b().length().kilometers().round_to(6) == 178.955024
  expect route_b().highest_latitude().degrees.round_to(6) == 63.434949
}

test "a route may go nowhere" {
  expect great_circles(Sphere.earth(), [(5.0, 5.0), (5.0, 5.0)]).length().meters == 0.0
}

test "one waypoint is too few" {
  expect Sphere.earth().route(Position(0.0, 0.0), []) fails OutOfRange.waypoints(1)
}

test "a route fails with the reason of its first leg that has no single answer" {
  expect great_circles(Sphere.earth(), [
    (0.0, 0.0),
    (10.0, 20.0),
    (-10.0, -160.0),
  ]) fails NoSingleLeg { leg: 1, reason: :opposite_ends }
  expect rhumbs(Sphere.earth(), [(10.0, 0.0), (20.0, 180.0), (-20.0, 0.0)]) fails NoSingleLeg {
    leg: 0,
    reason: :east_or_west,
  }
}

test "a route that's too long to hold is out of range, unless a leg fails too" {
  globe = Sphere(Length.from_meters((F64.max_value() / tau).nextafter(0.0)))
  there_and_back: List<(F64, F64)> = [(0.0, 0.0), (0.0, 170.0), (0.0, 0.0)]
  expect great_circles(globe, there_and_back).length().meters > 0.9 * F64.max_value()
  expect great_circles(globe, there_and_back + [(0.0, 30.0)]) fails OutOfRange.length(_)
  expect great_circles(globe, there_and_back + [(0.0, 30.0), (0.0, -150.0)]) fails NoSingleLeg {
    leg: 3,
    ..,
  }
}

test "any route's legs join its waypoints, and its runs add up their lengths" (seed: u32) {
  var rng = random.new(seed)
  for _ in 0..50 {
    route = any_route(edit rng)
    (waypoints, runs) = (route.waypoints(), route.runs())
    expect runs[0].meters == 0.0
    for at, leg in route.legs() {
      expect leg.from() == waypoints[at] and leg.to() == waypoints[at + 1]
      expect runs[at].meters <= runs[at + 1].meters
      expect (runs[at + 1].meters - runs[at].meters).is_near(leg.length().meters, 2.0 * rounding)
    }
  }
}

test "any route's latitudes are the farthest that its legs reach" (seed: u32) {
  var rng = random.new(seed)
  for _ in 0..50 {
    route = any_route(edit rng)
    reached = route.legs().flat_map(leg => [leg.lowest_latitude(), leg.highest_latitude()])
    (lowest, highest) = (route.lowest_latitude(), route.highest_latitude())
    expect reached.has(lowest) and reached.has(highest)
    expect reached.all(latitude => lowest.degrees <= latitude.degrees <= highest.degrees)
  }
}
