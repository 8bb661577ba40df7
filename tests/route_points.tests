// Points along a route, and distances at its end.

import random
import sphere { Leg, Length, Position, Route, Sphere, Stage }
import ./lengths { in_every_unit, moved }
import ./model { rounding, unit_sphere }
import ./passages { any_route, any_sphere, great_circles, positions, route_a }

test "a route is divided evenly across its legs" {
  expected = positions([
    (0.0, 0.0),
    (0.0, 30.0),
    (0.0, 60.0),
    (0.0, 90.0),
    (30.0, 90.0),
    (60.0, 90.0),
    (60.0, 150.0),
  ])

  points = route_a().divide(6)
  expect points.size == 7 and points[0] == expected[0] and points[6] == expected[6]
  for at, point in points { expect model.angle(point, expected[at]) <= rounding }
}

test "a waypoint's run gives that waypoint" {
  expect route_a().point_after(route_a().runs()[1]) == Position(0.0, 90.0)
}

test "a route of three legs has three times a leg's allowance" {
  route = route_a()
  expect route.point_after(moved(route.length(), each(2e-9, 2.9e-9))) == Position(60.0, 150.0)
  too_far = moved(route.length(), each(3.1e-9, 4e-9))
  expect route.point_after(too_far) fails :past_the_end(meters) and meters == too_far.meters
}

test "a leg that goes nowhere adds to the allowance too, to the last digit" {
  route = great_circles(unit_sphere(), [(5.0, 5.0), (5.0, 5.0), (5.0, 5.0)])
  allowance = 2.0 * model.tolerance
  expect route.point_after(moved(route.length(), allowance)) == route.to()
  expect route.point_after(moved(route.length(), allowance.nextafter(1.0))) fails :past_the_end(_)
  expect route.divide(3) == List.filled(4, Position(5.0, 5.0))
}

test "points that aren't on the route are refused" {
  expect route_a().point_at(each(-0.001, 1.0000000000000002, F64.nan())) fails :fraction(_)
  expect route_a().divide(each(0, -1)) fails :parts(_)
}

// The first and last legs are too short to change the run.
test "a route's ends are unchanged when other waypoints have the same runs" {
  route = great_circles(unit_sphere(), [(5e-324, 0.0), (0.0, 0.0), (0.0, 90.0), (1e-20, 90.0)])
  expect route.runs()[0] == route.runs()[1] and route.runs()[2] == route.runs()[3]
  expect route.point_at(0.0) == route.from() and route.point_at(1.0) == route.to()
  expect route.point_after(route.runs()[0]) == route.from()
  expect route.point_after(route.length()) == route.to()
}

test "a route is divided alike on the smallest sphere" {
  corner: List<(F64, F64)> = [(0.0, 0.0), (0.0, 10.0), (5.0, 10.0)]
  tiny = great_circles(Sphere(Length.from_meters(5e-324)), corner)
  expect tiny.divide(7) == great_circles(unit_sphere(), corner).divide(7)
}

// Takes each leg's length off a distance until it runs out.
fn walk(route: Route, meters: F64) -> Position {
  var left = meters
  for leg in route.legs() {
    if left < leg.length().meters { return leg.point_after(Length.from_meters(left)) }
    left -= leg.length().meters
  }

  route.to()
}

test "any route's points are where a walk along its legs ends up" (seed: u32) {
  var rng = random.new(seed)
  for _ in 0..20 {
    (route, parts) = (any_route(edit rng), 1 + rng.below(12))
    points = route.divide(parts)
    expect points.size == parts + 1 and points[0] == route.from() and points[parts] == route.to()

    slack = rounding * F64(route.legs().size)
    for part, point in points {
      fraction = F64(part) / F64(parts)
      meters = fraction * route.length().meters
      expect point == route.point_at(fraction)
      expect model.angle(point, walk(route, meters)) <= slack
      expect model.angle(route.point_after(Length.from_meters(meters)), point) <= slack
      expect route.lowest_latitude().degrees
        <= point.latitude.degrees
        <= route.highest_latitude().degrees
    }
  }
}

test "any waypoint's run gives a waypoint that has that run, unchanged" (seed: u32) {
  var rng = random.new(seed)
  for _ in 0..50 {
    globe = any_sphere(edit rng)
    route = any_route(edit rng, globe)
    for run in route.runs() {
      point = route.point_after(run)
      expect any at in 0..route.runs().size {
        route.runs()[at] == run and route.waypoints()[at] == point
      }
    }
  }
}

fn reversed(globe: Sphere, route: Route) -> Route {
  stages = route.legs().reversed().map(leg => match leg {
    :great_circle(_) => Stage.great_circle(leg.from())
    :rhumb(_) => Stage.rhumb(leg.from())
  })

  globe.route(route.to(), stages)
}

fn expect_arrival(globe: Sphere, route: Route) {
  for length in [route.length(), reversed(globe, route).length()] {
    for kept in in_every_unit(length) {
      expect model.angle(route.point_after(kept), route.to()) <= rounding * F64(route.legs().size)
    }
  }
}

test "any route's length reaches its end, however it was measured and kept" (seed: u32) {
  var rng = random.new(seed)
  for _ in 0..50 {
    globe = any_sphere(edit rng)
    expect_arrival(globe, any_route(edit rng, globe))
  }
}

// A plain sum would round each short leg the same way, and by far more after the long legs than
// before them.
test "the length of a route of thousands of legs reaches its end" {
  long = List.filled_by(2000, at => (0.0, 170.0 * F64(at % 2)))
  short = List.filled_by(2000, at => (0.0, 0.3 * F64(at % 2)))
  expect_arrival(Sphere.earth(), great_circles(Sphere.earth(), each(long + short, short + long)))
}
