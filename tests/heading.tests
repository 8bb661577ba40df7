import random
import sphere { Bearing, Leg, Length, Position, Route, Sphere }
import vectors { vec3 }
import ./lengths { in_every_unit, kept_in_kilometers, kept_in_miles, km, miles, moved }
import ./model { rounding, unit_sphere }
import ./passages {
  any_route, any_sphere, great_circles, over_both_poles, rhumbs, route_a, route_b, small_sphere,
}
import ./places
import ./model_leg { ModelLeg }

fn heading(route: Route, run: Length) -> F64 { route.heading_after(run).degrees.round_to(6) }

fn headings_at_waypoints(route: Route) -> List<F64> { route.runs().map(run => heading(route, run)) }

test "the heading turns at each waypoint, and along a great circle" {
  route = route_b()
  expect headings_at_waypoints(route) == [90.0, 0.0, 63.434949, 116.565051]
  expect heading(route, km(150.0 + route.legs()[2].length().kilometers() / 2.0)) == 90.0
  expect heading(route, km(89.999999)) == 90.0 and heading(route, km(149.999999)) == 0.0
}

test "a turn's run gives the new heading after it's been kept in other units" {
  route = rhumbs(Sphere.earth(), [(20.0, 0.0), (20.0, 10.0), (0.0, 10.0)])
  turn = route.runs()[1]
  expect heading(route, turn) == 180.0 and heading(route, kept_in_miles(turn)) == 180.0
  expect heading(route, moved(turn, -1e-6)) == 90.0

  longer = rhumbs(Sphere.earth(), [(2.0, 0.0), (2.0, 37.0), (-18.0, 37.0)])
  expect heading(longer, kept_in_kilometers(longer.runs()[1])) == 180.0
}

test "each run of a plan across the Atlantic gives the same heading in nautical miles" {
  plan = great_circles(Sphere.earth(), [(49.7, -6.5), (40.5, -69.4)])
    .steering_plan_in_whole_minutes(miles(5.0))
  for run in plan.runs() {
    expect plan.heading_after(kept_in_miles(run)) == plan.heading_after(run)
  }
}

test "a run that loses several digits in other units still gives its waypoint's heading" {
  globe = Sphere(Length.from_meters(1.4e-298))
  route = great_circles(globe, [(90.0 - 4e-12, 0.0), (90.0 - 1e-12, 0.0), (80.0, 100.0)])
  for run in in_every_unit(route.runs()[1]) {
    expect route.heading_after(run) == bearing_from_waypoint(route, 1)
  }
}

test "a leg that's shorter than the allowance keeps its own heading" {
  route = rhumbs(Sphere.earth(), [(0.0, 0.0), (0.0, 1.0), (1.5e-12, 1.0), (1.5e-12, 2.0)])
  expect headings_at_waypoints(route) == [90.0, 0.0, 90.0, 90.0]
}

test "of waypoints that have the same run, the last gives the heading, except at the start" {
  // After so long a run, the step to the north is too short to change it.
  long = List.filled_by(1001, at => (0.0, 170.0 * F64(at % 2)))
  route = rhumbs(Sphere.earth(), long + [(2e-12, 0.0), (2e-12, 1.0)])
  expect route.runs()[1000] == route.runs()[1001]
  expect heading(route, moved(route.runs()[1000], each(0.0, -1e-5))) == 90.0

  tiny = rhumbs(Sphere(Length.from_meters(5e-324)), [(0.0, 0.0), (1.0, 0.0), (1.0, 1.0)])
  expect tiny.length().meters == 0.0 and heading(tiny, tiny.length()) == 0.0
}

test "a heading is refused for the same distances as a point" {
  route = route_a()
  expect heading(route, moved(route.length(), 2e-9)) == 90.0
  expect heading(route, moved(route.length(), 4e-9)) fails :past_the_end(_)
}

test "a waypoint belongs to the next leg that goes somewhere, or else the last" {
  // A leg that's within the tolerance goes nowhere, though it has a length.
  hair = each(0.0, 9e-13)
  corner: List<(F64, F64)> = [
    (hair, 0.0),
    (0.0, 0.0),
    (0.0, 10.0),
    (-hair, 10.0),
    (20.0, 10.0),
    (20.0, 10.0 - hair),
  ]
  route = each(great_circles(small_sphere(), corner), rhumbs(small_sphere(), corner))
  expect headings_at_waypoints(route) == [90.0, 90.0, 0.0, 0.0, 0.0, 0.0]
  expect heading(route, km(hair / 2.0)) == 90.0
}

test "waypoints that repeat at the end have the last great circle's final bearing" {
  route = great_circles(small_sphere(), [(60.0, 90.0), (60.0, 150.0), (60.0, 150.0)])
  expect headings_at_waypoints(route) == [63.434949, 116.565051, 116.565051]
}

test "a route that goes nowhere has no heading" {
  still: List<(F64, F64)> = each([(5.0, 5.0), (5.0, 5.0)], [(0.0, 0.0), (9e-13, 0.0), (0.0, 0.0)])
  route = each(great_circles(Sphere.earth(), still), rhumbs(Sphere.earth(), still))
  expect route.heading_after(each(km(0.0), route.length())) fails :same_place
  expect route.heading_after(km(1.0)) fails :past_the_end(_)
}

test "every way into a pole or out of it is due north or due south" {
  (pole, inward, outward) = each((90.0, 0.0, 180.0), (-90.0, 180.0, 0.0))
  turn: List<(F64, F64)> = [(0.0, 30.0), (pole, 0.0), (0.0, 100.0), (pole, 0.0)]
  route = each(great_circles(small_sphere(), turn), rhumbs(small_sphere(), turn))
  expect headings_at_waypoints(route) == [inward, outward, inward, inward]
  expect [45.0, 135.0].map(run => heading(route, km(run))) == [inward, outward]

  // The route's allowance is 3e-9 m.
  expect [-3.1e-9, -2.9e-9].map(meters => heading(route, moved(route.runs()[1], meters)))
    == [inward, outward]
}

test "a great circle over a pole leaves it on the far side's heading" {
  (side, inward, outward) = each((1.0, 0.0, 180.0), (-1.0, 180.0, 0.0))
  for latitude in 1..90 {
    ends = [(side * F64(latitude), 10.0), (side * F64(latitude), -170.0)]
    route = great_circles(small_sphere(), ends)
    half = route.length().kilometers() / 2.0
    expect heading(route, km(half - 1e-9)) == inward and heading(route, km(half + 1e-9)) == outward
    middle = Length.from_meters(route.length().meters / 2.0)
    if route.point_after(middle).is_pole() { expect heading(route, middle) == outward }
  }
}

test "a route over both poles turns south at the first, and north at the second" {
  runs = [5.0, 10.0, 15.0, 100.0, 185.0, 190.0, 195.0]
  expect runs.map(run => over_both_poles().heading_after(km(run)).degrees)
    == [0.0, 180.0, 180.0, 180.0, 180.0, 0.0, 0.0]
}

test "a ship at a pole gets the heading that the route leaves it on" {
  (side, inward, outward) = each((1.0, 0.0, 180.0), (-1.0, 180.0, 0.0))
  route = great_circles(Sphere.earth(), [(side * 71.0, 0.0), (side * 86.0, 180.0)])
  at_pole = route.progress(Position(side * 90.0, 0.0)).run
  for run in in_every_unit(at_pole) { expect heading(route, run) == outward }
  expect heading(route, moved(at_pole, -1e-3)) == inward
}

test "a great circle that ends at a pole doesn't leave it" {
  route = great_circles(Sphere.earth(), [(71.0, 0.0), (90.0, 0.0)])
  expect heading(route, moved(route.length(), each(-1e-6, -1e-7, 0.0, 1e-7))) == 0.0
}

test "a great circle passes over a pole that it only misses by rounding" {
  (start, end, expected) = each((0.1, -179.9, 180.0), (0.8, -179.2, 180.0), (0.0, 179.999999, 90.0))
  route = great_circles(Sphere.earth(), [(10.0, start), (10.0, end)])
  halfway = Length.from_meters(route.length().meters / 2.0)
  expect route.heading_after(halfway).degrees.round_to(4) == expected
}

test "a waypoint that's within the allowance of a pole keeps its own heading" {
  hair = each(2e-14, 5e-13, 1.5e-12)
  before = great_circles(Sphere.earth(), [(-80.0, 90.0), (90.0 - hair, 0.0), (80.0, 180.0)])
  for run in in_every_unit(before.runs()[1]) { expect heading(before, run) == 0.0 }
  expect heading(before, moved(before.runs()[1], 2e-7)) == 180.0

  after = great_circles(Sphere.earth(), [(-80.0, 0.0), (90.0 - hair, 180.0), (80.0, -100.0)])
  for run in in_every_unit(after.runs()[1]) { expect heading(after, run) == 100.0 }
}

test "a pole that's within the allowance of a waypoint keeps its own heading" {
  (beside, beyond) = each((0.0, 180.0), (180.0, -100.0))
  route = great_circles(Sphere.earth(), [(-80.0, 0.0), (90.0 - 1.5e-12, beside), (80.0, beyond)])
  at_pole = route.progress(Position(90.0, 0.0)).run
  for run in in_every_unit(at_pole) { expect heading(route, run) == 180.0 }
}

test "any route leaves a pole due south or north, if it passes within the tolerance" (seed: u32) {
  var rng = random.new(seed)
  for _ in 0..20 {
    (side, outward) = if rng.chance(0.5) { (1.0, 180.0) } else { (-1.0, 0.0) }
    pole = Position(side * 90.0, 0.0)
    from = Position(side * (1.0 + 88.0 * rng.float()), 360.0 * rng.float())
    across = from.longitude.degrees + 180.0 + 2e-11 * (rng.float() - 0.5).powi(3)
    to = Position(side * (1.0 + 88.0 * rng.float()), across)

    // Legs along the equator add to the run and to the allowance.
    lead_in = List.filled_by(rng.below(4), _ => Position(0.0, 100.0 * rng.float()))
    points = lead_in + [from, to]
    globe = any_sphere(edit rng)
    route = globe.route(points[0], points[1..].map(point => :great_circle(point)))
    allowance = globe.radius().meters * model.tolerance * F64(route.legs().size)
    at_pole = route.progress(pole).run

    miss = ModelLeg(from, to).angle_to(model.vector(pole))
    if miss < model.tolerance - rounding {
      nearby = moved(at_pole, 1.8 * allowance * (rng.float() - 0.5))
      for run in in_every_unit(at_pole) + [nearby] {
        expect route.heading_after(run).degrees == outward
      }
    } else if miss > model.tolerance + rounding {
      expect heading(route, at_pole).floor_mod(180.0).is_near(90.0, 30.0)
    }

    // Short of the allowance, it's still closing in.
    expect side * heading(route, moved(at_pole, -1.1 * allowance)).to_radians().cos() > 0.0
  }
}

test "the heading along any great circle is the way that it's going" (seed: u32) {
  var rng = random.new(seed)
  for _ in 0..20 {
    (from, to) = places.leg_ends(edit rng)
    route = unit_sphere().route(from, [:great_circle(to)]) catch _ { continue }
    run = Length.from_meters(rng.float() * route.length().meters)
    bearing = route.heading_after(run) catch :same_place { continue }
    if is_leaving_pole(route, run, bearing) { continue }

    // Just short of the end, the heading is the end's.
    is_at_end = route.length().meters - run.meters <= min(model.tolerance, run.meters)
    here = model.vector(if is_at_end { to } else { route.point_after(run) })

    // Rounding a point moves north by more, the nearer the point is to a pole.
    east = vec3(-here.y, here.x, 0.0)
    angle = bearing.degrees.to_radians()
    given = east.scale(angle.sin()) + here.cross(east).scale(angle.cos())
    expect (given - ModelLeg(from, to).heading(here).scale(east.length())).length() <= rounding
  }
}

// Whether a one-leg route is within the allowance of a pole that it passes over, and heads away.
fn is_leaving_pole(route: Route, run: Length, bearing: Bearing) -> Bool {
  pole = Position(if bearing.degrees == 180.0 { 90.0 } else { -90.0 }, 0.0)
  (course, slack) = (ModelLeg(route.from(), route.to()), model.tolerance + rounding)
  bearing.degrees.floor_mod(180.0) == 0.0
    and course.angle_to(model.vector(pole)) <= slack
    and course.run_to(pole).is_near(run.meters, slack)
}

test "any waypoint's run, in any unit, gives the first heading from it" (seed: u32) {
  var rng = random.new(seed)
  for _ in 0..50 {
    globe = any_sphere(edit rng)
    for route in [any_route(edit rng), any_route(edit rng, globe)] {
      for at, run in route.runs() {
        expected = bearing_from_waypoint(route, at)
        for kept in in_every_unit(run) {
          expect (route.heading_after(kept) catch :same_place { none }) == expected
        }
      }
    }
  }
}

test "any distance takes the nearest turn if it's short of it within the allowance" (seed: u32) {
  var rng = random.new(seed)

  // Steps to the east and to the north in turn, most of which are about as long as the allowance.
  var corners: List<(F64, F64)> = [(0.0, 0.0)]
  for at in 0..1 + rng.below(6) {
    ((north, east), step) = (corners[at], if rng.chance(0.2) { 1.0 } else { 1e-11 * rng.float() })
    corners.push(if at % 2 == 0 { (north, east + step) } else { (north + step, east) })
  }

  route = rhumbs(unit_sphere(), corners)
  (runs, allowance) = (route.runs(), model.tolerance * F64(route.legs().size))
  for _ in 0..50 {
    meters = runs[rng.below(runs.size)].meters - 2.0 * allowance * rng.float()
    if meters < 0.0 { continue }
    passed = runs.find_last_where(run => run.meters <= meters) else panic("runs start at 0")
    short_by = (runs.get(passed + 1) else runs[passed]).meters - meters
    has_turned = 0.0 < short_by <= allowance and short_by <= meters - runs[passed].meters
    expect (route.heading_after(Length.from_meters(meters)) catch :same_place { none })
      == bearing_from_waypoint(route, if has_turned { passed + 1 } else { passed })
  }
}

fn bearing_from_waypoint(route: Route, waypoint: Int) -> Bearing? {
  for leg in route.legs()[waypoint..] {
    return match leg {
      :great_circle(shortest) => shortest.initial_bearing()
      :rhumb(steady) => steady.bearing()
    } catch :same_place {
      continue
    }
  }

  for leg in reverse route.legs() {
    return match leg {
      :great_circle(shortest) => shortest.final_bearing()
      :rhumb(steady) => steady.bearing()
    } catch :same_place {
      continue
    }
  }

  none
}
