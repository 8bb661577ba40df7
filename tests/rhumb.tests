import math { pi }
import random
import sphere { Leg, Position, Sphere }
import vectors { vec2 }
import ./model { rounding, unit_sphere }
import ./places

// The answers were worked out separately, in 60-digit arithmetic. The last two legs run almost due
// east, and spiral in close to a pole.
test "lengths, bearings and halfway longitudes" {
  (from, to, meters, bearing, halfway) = each(
    (Position(51.5, -0.1), Position(40.7, -74.0), 5796892.2808, 258.043798349, -38.866363663),
    (Position(-33.9, 151.2), Position(-33.4, -70.6), 12792252.2411, 89.750980956, -139.599649712),
    (Position(35.7, 139.7), Position(-34.6, -58.4), 18560217.7896, 114.908501090, -139.085825128),
    (Position(1.3, 103.8), Position(61.2, -149.9), 11392812.4993, 54.223111424, 147.687099942),
    (Position(50.0, 0.0), Position(50.000000001, 170.0), 12150719.3714, 89.999999999, 85.000000000),
    (Position(10.0, 0.0), Position(89.999999999, 170.0), 8956621.9950, 6.691642368, 5.614795722),
  )

  leg = Sphere.earth().rhumb(from, to)
  expect leg.length().meters.is_near(meters, 1e-4)
  expect leg.bearing().degrees.is_near(bearing, 1e-9)
  expect leg.point_at(0.5).longitude.degrees.is_near(halfway, 1e-9)
}

// These were worked out in the same way. On Earth, the legs are 4 micrometers and 39 cm long.
test "lengths and bearings right beside a pole" {
  (from, to, radians, bearing) = each(
    (
      Position(89.99999999999, 0.0),
      Position(89.99999999997, 100.0),
      6.552926947042453e-13,
      122.1775742510158,
    ),
    (
      Position(-89.999999, 10.0),
      Position(-89.999997, -80.0),
      6.090503208882744e-8,
      304.9688764739954,
    ),
  )

  leg = unit_sphere().rhumb(from, to)
  expect leg.bearing().degrees.is_near(bearing, 1e-12)
  expect (leg.length().meters / radians).is_near(1.0, rounding)
}

test "a leg along a parallel stays on it, and goes the short way" {
  leg = unit_sphere().rhumb(Position(60.0, -150.0), Position(60.0, 120.0))
  expect leg.bearing().degrees == 270.0 and leg.length().meters.is_near(pi / 4.0, rounding)
  expect leg.divide(9).all(point => point.latitude.degrees == 60.0)
}

test "a leg to or from a pole follows the other end's meridian" {
  (pole, toward, away) = each((Position(90.0, 5.0), 0.0, 180.0), (Position(-90.0, 5.0), 180.0, 0.0))
  inward = unit_sphere().rhumb(Position(0.0, 180.0), pole)
  outward = unit_sphere().rhumb(pole, Position(0.0, 180.0))
  expect inward.bearing().degrees == toward and outward.bearing().degrees == away
  for leg in [inward, outward] {
    expect leg.length().meters == pi / 2.0
    expect leg.point_at(0.5) == Position(pole.latitude.degrees / 2.0, 180.0)
  }
}

test "where two headings are equally short, there's a distance but no leg" {
  globe = unit_sphere()
  expect globe.rhumb(Position(90.0, 0.0), Position(-90.0, 0.0)) fails :opposite_ends
  expect globe.rhumb(Position(20.0, 10.0), Position(-20.0, -170.0)) fails :opposite_ends
  expect globe.rhumb(Position(60.0, 10.0), Position(60.0, -170.0)) fails :east_or_west
  expect globe.rhumb_distance(Position(90.0, 0.0), Position(-90.0, 0.0)).meters == pi

  around = globe.rhumb_distance(Position(60.0, 10.0), Position(60.0, -170.0))
  expect around.meters.is_near(pi / 2.0, rounding)
}

test "a leg that goes nowhere has a length but no bearing" {
  place = each(Position(-90.0, 0.0), Position(12.0, 180.0))
  leg = unit_sphere().rhumb(place, place)
  expect leg.length().meters == 0.0 and leg.divide(2) == [place, place, place]
  expect leg.bearing() fails :same_place
}

test "every part of a leg has the leg's heading on a chart" (seed: u32) {
  var rng = random.new(seed)
  leg = unit_sphere().rhumb(places.ordinary_place(edit rng), places.ordinary_place(edit rng))
  points = leg.divide(8)
  for at in 0..8 {
    expect model.chart_bearing(points[at], points[at + 1]).is_near(leg.bearing().degrees, 1e-8)
  }
}

test "holding a leg's bearing passes all of its points, even close to a pole" (seed: u32) {
  var rng = random.new(seed)
  for _ in 0..50 {
    (from, to) = places.leg_ends(edit rng)
    if from.is_pole() or to.is_pole() { continue }  // A pole isn't on the chart.
    leg = unit_sphere().rhumb(from, to) catch _ { continue }
    bearing = leg.bearing() catch :same_place { continue }

    // The chart is up to 73 radians high, and magnifies the bearing's rounding by as much.
    expect leg.divide(4).all(point => model.off_course(from, bearing.degrees, point) <= 1e-13)
  }
}

// On the ground, any heading nearly hits the end of a tiny leg. The chart magnifies one by a pole.
test "a leg's bearing and length are those of its line on a chart" (seed: u32) {
  var rng = random.new(seed)
  for _ in 0..50 {
    (from, to) = if rng.chance(0.5) {
      places.polar_pair(edit rng)
    } else {
      places.any_pair(edit rng)
    }

    if from.is_pole() or to.is_pole() { continue }  // A pole isn't on the chart.
    leg = unit_sphere().rhumb(from, to) catch _ { continue }
    bearing = (leg.bearing() catch :same_place { continue }).degrees.to_radians()
    line = model.chart_offset(from, to).scale(1.0.to_radians())
    expect (vec2(bearing.sin(), bearing.cos()).scale(line.length()) - line).length() <= 1e-13

    // A leg makes the same share of its way northward on the sphere as it does on the chart.
    rise = (to.latitude.degrees - from.latitude.degrees).to_radians()
    expect (rise / leg.length().meters * line.length()).is_near(line.y, 1e-13)
  }
}

test "a leg's parts are equal, and it's never shorter than the great circle" (seed: u32) {
  var rng = random.new(seed)
  for _ in 0..50 {
    (from, to) = places.any_pair(edit rng)
    length = unit_sphere().rhumb_distance(from, to).meters
    expect length >= model.angle(from, to) - rounding

    leg = unit_sphere().rhumb(from, to) catch _ { continue }
    parts = 1 + rng.below(12)
    points = leg.divide(parts)
    expect leg.length().meters == length and points[0] == from and points[parts] == to
    for at in 0..parts {
      part = unit_sphere().rhumb_distance(points[at], points[at + 1])
      expect part.meters.is_near(length / F64(parts), rounding)
    }
  }
}
