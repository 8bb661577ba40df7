// Steering plans whose turns are at whole minutes.

import random { Rng }
import sphere { Length, NoWholeMinutePlan, OutOfRange, Position, Route, Sphere }
import ./lengths { miles }
import ./model { unit_sphere }
import ./model_leg { ModelLeg }
import ./passages { great_circles, positions }
import ./places
import ./plans {
  ample_limit, any_limit, checked_plan, expect_plan, expect_steered, minute, plan_on_earth, stray,
}

fn atlantic() -> Route { great_circles(Sphere.earth(), [(49.7, -6.5), (40.5, -69.4)]) }

test "one turn crosses the Atlantic, and the ordinary plan's turn isn't rounded" {
  expect plan_on_earth(:whole_minutes, (49.7, -6.5), (40.5, -69.4), miles(100.0)).legs().size == 2

  ordinary = atlantic().steering_plan(miles(100.0))
  [_, turn, _] = ordinary.waypoints() else panic("the ordinary plan has two legs")
  expect turn.latitude.degrees.round_to(6) == 48.765797
  expect turn.longitude.degrees.round_to(6) == -45.43894
}

fn at_minutes(north: Int, east: Int) -> Position { Position(F64(north) / 60.0, F64(east) / 60.0) }

test "each kind of plan has its own three turns across the Atlantic, within twenty miles" {
  expect atlantic().steering_plan_in_whole_minutes(miles(20.0)).waypoints() == [
    atlantic().from(),
    at_minutes(50 * 60 + 56, -(24 * 60 + 9)),
    at_minutes(49 * 60 + 26, -(41 * 60 + 54)),
    at_minutes(44 * 60 + 59, -(59 * 60 + 7)),
    atlantic().to(),
  ]

  expect atlantic().steering_plan(miles(20.0)).waypoints().map(point => {
    (point.latitude.degrees.round_to(6), point.longitude.degrees.round_to(6))
  })
    == [
      (49.7, -6.5),
      (50.925714, -24.03211),
      (49.476282, -41.535509),
      (45.205828, -58.442544),
      (40.5, -69.4),
    ]
}

test "a plan of either kind is its own whole-minute plan, however tight the limit" {
  plan = each(
    atlantic().steering_plan(miles(20.0)),
    atlantic().steering_plan_in_whole_minutes(miles(20.0)),
  )

  expect plan.steering_plan_in_whole_minutes(Length.from_meters(1.0)).waypoints()
    == plan.waypoints()
}

test "a plan may go beyond its route's highest latitude" {
  pacific = great_circles(Sphere.earth(), [(35.4, 139.7), (37.8, -122.5)])
  expect pacific.highest_latitude().degrees.round_to(6) == 48.526184
  expect pacific.steering_plan_in_whole_minutes(miles(0.5)).highest_latitude().degrees
    == F64(48 * 60 + 32) / 60.0
}

test "a plan doesn't go back to a pole that's behind its start" {
  from = (89.9995, 0.0)
  to = (-70.0, 20.008)
  expect plan_on_earth(:whole_minutes, from, to, Length.from_meters(80.0)) fails NoWholeMinutePlan {
    leg: 0,
  }

  expect plan_on_earth(:whole_minutes, from, to, Length.from_meters(120.0)).waypoints()
    == positions([from, (F64(89 * 60 + 59) / 60.0, 20.0), to])
}

test "a route's own waypoints aren't rounded" {
  own = positions([(35.4123, 139.7456), (34.7071, 140.0123), (37.8123, -122.5456)])
  route = Sphere.earth().route(own[0], [:rhumb(own[1]), :great_circle(own[2])])
  plan = route.steering_plan_in_whole_minutes(miles(50.0))
  expect plan.legs().size == 5
  expect plan.waypoints()[0] == own[0] and plan.waypoints()[1] == own[1] and plan.to() == own[2]
  expect_steered(
    :whole_minutes,
    plan.waypoints()[1..],
    miles(50.0).meters / Sphere.earth().radius().meters,
  )
}

test "a plan's runs, headings and progress are those between its waypoints" {
  plan = plan_on_earth(:whole_minutes, (-34.5, 18.3), (-32.0, 115.5), miles(100.0))
  expect plan.legs().size == 3

  by_hand = Sphere.earth().route(plan.from(), plan.waypoints()[1..].map(to => :rhumb(to)))
  expect by_hand.runs() == plan.runs() and by_hand.length() == plan.length()
  expect plan.runs().all(run => by_hand.heading_after(run) == plan.heading_after(run))
  expect by_hand.progress(Position(-44.0, 70.0)) == plan.progress(Position(-44.0, 70.0))
}

test "a whole-minute plan over a pole turns at the pole" {
  limit = each(miles(5.0), miles(1e4), Length.from_meters(0.7))
  expect plan_on_earth(:whole_minutes, (80.123, 0.0), (80.456, 180.0), limit).waypoints()
    == positions([(80.123, 0.0), (90.0, 0.0), (80.456, 180.0)])
}

test "a whole-minute plan turns at a pole that its leg passes within a minute of" {
  expect plan_on_earth(:whole_minutes, (-80.0, 0.0), (-80.0, 179.9), miles(5.0)).waypoints()
    == positions([(-80.0, 0.0), (-90.0, 0.0), (-80.0, 179.9)])
}

test "a leg that needs no turn gets none, however tight the limit" {
  limit = each(miles(5.0), Length.from_meters(0.7))
  expect plan_on_earth(:whole_minutes, (0.0, 0.123), (0.0, 90.456), limit).legs().size == 1
  expect plan_on_earth(:whole_minutes, (0.123, 0.456), (60.789, 0.456), limit).legs().size == 1
  expect plan_on_earth(:whole_minutes, (-40.0, -50.0), (40.0, 50.0), miles(200.0)).legs().size == 1
}

test "the limits that are out of range are an ordinary plan's" {
  route = great_circles(Sphere.earth(), [(0.0, 0.0), (0.0, 10.0)])
  limit = Length.from_meters(each(0.0, 0.6))
  expect route.steering_plan_in_whole_minutes(limit) fails OutOfRange.limit(_)
}

test "a limit that whole minutes can't keep to is refused, at the first such leg" {
  route = great_circles(Sphere.earth(), [(0.0, 0.0), (35.4, 0.0), (37.8, 97.8), (35.4, 0.0)])
  expect route.steering_plan_in_whole_minutes(
    Length.from_meters(each(0.7, 10.0))
  ) fails NoWholeMinutePlan { leg: 1 }
}

test "a limit under a minute has a plan if whole minutes lie near enough" {
  // This great circle peaks at 48°31.571′N, which is 0.429 nautical miles from a whole minute.
  yokohama = (35.4, 139.7)
  san_francisco = (37.8, -122.5)
  expect plan_on_earth(:whole_minutes, yokohama, san_francisco, miles(0.431)) succeeds
  expect plan_on_earth(
    :whole_minutes,
    yokohama,
    san_francisco,
    miles(0.429),
  ) fails NoWholeMinutePlan { leg: 0 }
}

test "a shallow crossing of the equator may have to turn in the middle of it" {
  plan = plan_on_earth(:whole_minutes, (-0.010785, 0.8138), (0.00824, 85.11), miles(0.027))
  expect plan.waypoints().map(point => point.latitude.degrees) == [-0.010785, 0.0, 0.00824]
}

test "a long leg that's almost due south has a plan, if a meridian lies near enough" {
  expect plan_on_earth(
    :whole_minutes,
    (89.0, 48.25),
    (-75.0, 48.2825),
    Length.from_meters(277.8),
  ) succeeds
}

test "a long leg that's almost along a meridian is refused if no turns keep to the limit" {
  (from, to, meters) = each(
    ((52.0, -29.9855), (-77.0, -29.9665), 160.0),
    (
      (-89.77223754514814, -179.99992624418402),
      (89.77223629520017, 7.375849903235077e-05),
      27.756730060056235,
    ),
    ((85.0, 10.002), (-55.0, -170.004), 60.0),
  )

  expect plan_on_earth(
    :whole_minutes,
    from,
    to,
    Length.from_meters(meters),
  ) fails NoWholeMinutePlan { leg: 0 }
}

test "a leg that comes near a pole has a plan, if some turns keep to the limit" {
  (from, to, meters) = each(
    ((85.0, 10.002), (-55.0, -170.004), 100.0),
    ((89.999, 0.0), (-42.0, 20.011), 185.2),
    ((89.999, 0.0), (-46.0, 40.013), 150.0),
    ((-89.99, -73.414), (0.0, -75.3745), 50.0),
    ((79.0, 10.012), (-52.0, -169.983), 185.2),
    ((89.98166385892382, -107.67792542251675), (-89.98166389691505, 72.32206607487926), 190.1),
  )

  expect plan_on_earth(:whole_minutes, from, to, Length.from_meters(meters)) succeeds
}

test "a minute is the same angle on a sphere of any size" {
  radius = each(1e-300, 1.0, 1e300)
  globe = Sphere(Length.from_meters(radius))
  limit = Length.from_meters(radius / 1024.0)
  (from, to) = (Position(35.4, 139.7), Position(37.8, -122.5))
  expect checked_plan(:whole_minutes, globe, from, to, limit).waypoints()
    == checked_plan(:whole_minutes, unit_sphere(), from, to, Length.from_meters(1.0 / 1024.0))
      .waypoints()
}

test "any great circle's whole-minute plan keeps to its limit, with no turn to spare" (seed: u32) {
  var rng = random.new(seed)
  (from, to) = places.leg_ends(edit rng)
  expect_plan(:whole_minutes, from, to, any_limit(edit rng, least: ample_limit))
  expect_plan(:whole_minutes, from, to, Length.from_meters(ample_limit))
}

test "any whole-minute plan keeps to a limit that's just too tight for one leg" (seed: u32) {
  var rng = random.new(seed)
  (from, to) = places.leg_ends(edit rng)
  whole = stray(ModelLeg(from, to), unit_sphere().rhumb(from, to) catch _ { return })
  expect_plan(
    :whole_minutes,
    from,
    to,
    Length.from_meters(1e-7 + whole * (1.001 - 10.0.powi(-rng.below(8)) / 2.0)),
  )
}

test "any whole-minute plan within a few minutes of a pole keeps to its limit" (seed: u32) {
  var rng = random.new(seed)
  for _ in 0..5 {
    [from, to] = List.filled_by(2, _ => {
      Position(90.0 - 0.2 * rng.float().powi(3), 360.0 * rng.float())
    }) else panic("two ends")

    expect_plan(:whole_minutes, from, to, Length.from_meters(minute * (0.01 + 2.0 * rng.float())))
  }
}

test "any whole-minute plan over or beside a pole keeps to even the least limit" (seed: u32) {
  var rng = random.new(seed)
  (from, to) = places.polar_pair(edit rng)
  expect_plan(:whole_minutes, from, to, any_limit(edit rng, least: 1e-7))

  across = from.longitude.degrees + 180.0 + rng.float() * 10.0.powi(-rng.below(16))
  far = Position(180.0 * rng.float() - 90.0, across)
  expect_plan(:whole_minutes, from, far, any_limit(edit rng, least: 1e-7))
  expect_plan(:whole_minutes, far, from, any_limit(edit rng, least: 1e-7))
}

// Waypoints that run down a meridian at whole minutes, from beside a pole or from beyond it. Their
// ends are a little off that meridian.
fn any_way_from_pole(edit rng: Rng) -> List<Position> {
  (side, meridian) = (if rng.chance(0.5) { 1.0 } else { -1.0 }, F64(rng.below(21_600)) / 60.0)
  off = (rng.float() - 0.5) / 60.0
  start = if rng.chance(0.5) {
    Position(side * (90.0 - 0.002 * rng.float()), 360.0 * rng.float())
  } else {
    Position(side * (90.0 - 20.0 * rng.float()), meridian + 180.0 + off * rng.float())
  }

  turn = Position(side * F64(5399 - rng.below(4)) / 60.0, meridian)
  end = Position(side * (60.0 - 125.0 * rng.float()), meridian + off)
  pole = Position(side * 90.0, 0.0)
  way: List<Position> = if ModelLeg(start, end).run_to(pole) > 0.0 {
    [start, pole, turn, end]
  } else {
    [start, turn, end]
  }

  if rng.chance(0.5) { way } else { way.reversed() }
}

test "a leg is never refused a limit that some turns keep within 99.9% of" (seed: u32) {
  var rng = random.new(seed)
  way = any_way_from_pole(edit rng)
  course = ModelLeg(way[0], way[way.size - 1])
  var farthest = 1e-7
  for at in 1..way.size {
    farthest = max(farthest, stray(course, unit_sphere().rhumb(way[at - 1], way[at])))
  }

  for spare in [0.0, rng.float()] {
    limit = Length.from_meters((1.0 + spare) * farthest / 0.999)
    expect checked_plan(:whole_minutes, unit_sphere(), course.from, course.to, limit) succeeds
  }
}
