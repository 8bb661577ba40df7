// Legs whose ends are almost opposite. The tiny offset from opposite is all that steers one, so any
// rounding of that offset swings the middle of the leg a long way.

import random
import sphere { Leg, Position }
import ./model { rounding, unit_sphere }
import ./places

// The answers were worked out separately, in 60-digit arithmetic, from the ends as floats.
test "bearings and halfway points of nearly opposite legs" {
  (from, to, initial, final, halfway) = each(
    (
      Position(30.0, 0.1),
      Position(-29.999999999, -179.899999999),
      319.10626301459,
      220.89373698491,
      Position(40.8931378969715, -119.899700456262),
    ),
    (
      Position(0.0, 10.3),
      Position(1e-10, -169.7000000001),
      45.0015289957799,
      134.99847100422,
      Position(44.9984710042201, 100.2999999999),
    ),
    (
      Position(89.999999, 12.3),
      Position(-89.999998, 57.0),
      149.846235197586,
      165.453764802414,
      Position(5.3560506023025e-7, 42.4537648024143),
    ),
  )

  leg = unit_sphere().great_circle(from, to)
  expect leg.initial_bearing().degrees.is_near(initial, 1e-11)
  expect leg.final_bearing().degrees.is_near(final, 1e-11)
  expect model.angle(leg.point_at(0.5), halfway) <= model.tolerance
}

test "a leg from a pole almost to the other one is halfway on its end's meridian" {
  leg = unit_sphere().great_circle(Position(90.0, 0.0), Position(-89.999999999, 57.0))
  expect leg.point_at(0.5).longitude.degrees.is_near(57.0, rounding.to_degrees())
}

test "a leg from a pole almost to the other one overlaps a piece of its meridian" {
  long = unit_sphere().great_circle(Position(90.0, 0.0), Position(-89.99, 57.0))
  short = unit_sphere().great_circle(Position(23.8, 57.0), Position(28.8, 57.0))
  expect long.crossing(short) fails :overlap
  expect short.crossing(long) fails :overlap
}

fn expect_on_meridian(leg: any Leg, longitude: F64) {
  (first, last) = (leg.from().latitude.degrees, leg.to().latitude.degrees)
  for at, point in leg.divide(8) {
    latitude = first + (last - first) * F64(at) / 8.0
    expect model.angle(point, Position(latitude.clamp(-90.0, 90.0), longitude)) <= rounding
  }
}

test "a leg of either kind from or to a pole follows the other end's meridian" (seed: u32) {
  var rng = random.new(seed)
  pole = Position(each(90.0, -90.0), 0.0)
  for digits in 0..=11 {
    longitude = places.any_place(edit rng).longitude.degrees
    short_of_opposite = (1.0 + rng.float()) * 10.0.powi(-digits)
    end = Position(pole.latitude.degrees.sign() * (short_of_opposite - 90.0), longitude)
    for (from, to) in [(pole, end), (end, pole)] {
      expect_on_meridian(unit_sphere().great_circle(from, to), longitude)
      expect_on_meridian(unit_sphere().rhumb(from, to), longitude)
    }
  }
}

test "a nearly opposite leg along a meridian meets every leg that reaches it" (seed: u32) {
  var rng = random.new(seed)
  globe = unit_sphere()
  for digits in 0..=11 {
    middle = places.ordinary_place(edit rng)
    (latitude, longitude) = (middle.latitude.degrees, middle.longitude.degrees)
    north = Position(90.0 - F64(rng.below(2)) * 10.0.powi(-digits), longitude)
    south = Position((1.0 + rng.float()) * 10.0.powi(-digits) - 90.0, longitude)
    aside = Position(latitude, longitude + 1.0 + 170.0 * rng.float())
    for long in [globe.great_circle(north, south), globe.great_circle(south, north)] {
      expect long.crossing(globe.great_circle(aside, middle)) == middle
      expect long.crossing(
        globe.great_circle(middle, Position(latitude + 1.0, longitude))
      ) fails :overlap
    }
  }
}
