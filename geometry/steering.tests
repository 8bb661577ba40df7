// The search seldom picks a leg that passes behind an end of its course, so these try such legs
// on the check itself.

fn expect_measured_past_ends(ends: [(F64, F64)]) {
  [from, to, first, second] = ends.map(((north, east)) => Position(north, east))
    else panic("a course's ends, and then a leg's")
  radius = Radius(Length.from_meters(1.0))
  (course, leg) = (great_circle.between(from, to, radius), rhumb.between(first, second, radius))
  for turn in [first, second] {
    abreast = course.nearest_point(turn)
    expect 0.0 < abreast.fraction < 1.0 and abreast.distance.meters.to_degrees() < 1.0 / 60.0
  }

  arcs = leg.divide(1000).map(point => nearest.choose(course, point).arc)
  farthest = arcs.max() else panic("a leg has points")
  expect stray(course, leg) < 0.99 * farthest
  expect not stays_near(course, leg, 0.9999 * farthest, :whole_minutes)
  expect stays_near(course, leg, 1.0001 * farthest, :whole_minutes)
}

test "a leg that curls around a pole can be farthest from its course behind an end" {
  expect_measured_past_ends([(89.991, 60.0), (89.994, 2.0), (89.993, -162.0), (89.982, 11.0)])
}

test "so can a leg that goes around the far side of the sphere" {
  expect_measured_past_ends([(0.0, 0.0), (0.001, 179.999), (0.005, -0.004), (0.004, 180.001)])
}
