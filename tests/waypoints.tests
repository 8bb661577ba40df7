import random
import sphere { Leg, Length, Position, Sphere }
import ./model { rounding, unit_sphere }
import ./places

test "dividing a leg gives one more point than parts, with the ends unchanged" {
  (from, to) = (Position(51.4775, -0.461389), Position(40.639722, -73.778889))
  parts = each(1, 2, 7, 1000)
  points = Sphere.earth().great_circle(from, to).divide(parts)
  expect points.size == parts + 1 and points[0] == from and points[parts] == to
}

test "a leg along the equator is divided evenly across the 180th meridian" {
  points = unit_sphere().great_circle(Position(0.0, 150.0), Position(0.0, -120.0)).divide(3)
  for at, longitude in [150.0, 180.0, -150.0, -120.0] {
    expect model.angle(points[at], Position(0.0, longitude)) <= rounding
  }
}

test "a leg from a pole follows the other end's meridian" {
  leg = unit_sphere().great_circle(Position(each(90.0, -90.0), 11.0), Position(0.0, 77.0))
  halfway = Position(leg.from().latitude.degrees / 2.0, 77.0)
  expect model.angle(leg.point_at(0.5), halfway) <= rounding
}

test "every point of a leg that goes nowhere is its one place" {
  for latitude in -90..=90 {
    place = Position(F64(latitude), 12.3)
    leg = unit_sphere().great_circle(place, place)
    expect leg.divide(3) == [place, place, place, place]
    expect leg.point_after(leg.length()) == place
  }
}

test "a point can be found by its distance along the leg" {
  leg = unit_sphere().great_circle(Position(0.0, 0.0), Position(0.0, 100.0))
  expect leg.point_after(Length.from_meters(1.0)).longitude.degrees.is_near(57.29577951308, 1e-11)
  expect leg.point_after(Length.from_meters(0.0)) == leg.from()
  expect leg.point_after(leg.length()) == leg.to()
}

test "points that aren't on the leg are refused" {
  leg = unit_sphere().great_circle(Position(0.0, 0.0), Position(0.0, 100.0))
  expect leg.point_at(each(-0.001, 1.001, F64.nan())) fails :fraction(_)
  expect leg.point_after(Length.from_meters(2.0)) fails :past_the_end(_)
  expect leg.divide(each(0, -1)) fails :parts(_)
}

test "a great-circle leg's parts are equal, and add up to the shortest distance" (seed: u32) {
  var rng = random.new(seed)
  for _ in 0..50 {
    (from, to) = places.any_pair(edit rng)
    if from.is_opposite(to) { continue }
    parts = 1 + rng.below(12)
    points = unit_sphere().great_circle(from, to).divide(parts)
    step = model.angle(from, to) / F64(parts)
    for at in 0..parts {
      expect model.angle(points[at], points[at + 1]).is_near(step, rounding)
    }
  }
}

test "the point after a distance is that far along a leg of either kind" (seed: u32) {
  var rng = random.new(seed)
  earth = Sphere.earth()
  slack = rounding * earth.radius().meters
  for _ in 0..20 {
    (from, to) = places.leg_ends(edit rng)
    shortest = earth.great_circle(from, to) catch :opposite_ends { continue }
    short_way = Length.from_meters(rng.float() * shortest.length().meters)
    covered = earth.distance(from, shortest.point_after(short_way))
    expect covered.meters.is_near(short_way.meters, slack)

    steady = earth.rhumb(from, to) catch :east_or_west { continue }
    long_way = Length.from_meters(rng.float() * steady.length().meters)
    sailed = earth.rhumb_distance(from, steady.point_after(long_way))
    expect sailed.meters.is_near(long_way.meters, slack)
  }
}
