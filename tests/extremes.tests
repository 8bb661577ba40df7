// Every combination of coordinates at the limits of what a float can hold. A NaN anywhere in the
// package would be a panic.

import math { tau }
import sphere { Leg, Length, Position, Sphere }
import ./model { rounding, unit_sphere }
import ./places { extreme_places }

fn expect_sound(leg: any Leg) {
  slack = rounding.to_degrees()
  (lowest, highest) = (leg.lowest_latitude().degrees, leg.highest_latitude().degrees)
  expect (highest - lowest).to_radians() <= leg.length().meters + rounding

  points = leg.divide(4)
  expect points.all(point => lowest - slack <= point.latitude.degrees <= highest + slack)
  for bystander in extreme_places() {
    nearest = leg.nearest_point(bystander) catch :equally_near(first) { first }
    limit = nearest.distance.meters - model.tolerance - rounding
    expect points.all(point => model.angle(point, bystander) >= limit)
  }
}

test "great-circle legs between extreme places are sound" {
  for from in extreme_places() {
    for to in extreme_places() {
      leg = unit_sphere().great_circle(from, to) catch :opposite_ends { continue }
      expect_sound(leg)
      expect leg.crossing(unit_sphere().great_circle(to, Position(10.0, 20.0))) is not none
    }
  }
}

test "rhumb legs between extreme places are sound" {
  for from in extreme_places() {
    for to in extreme_places() {
      expect_sound(unit_sphere().rhumb(from, to) catch _ { continue })
    }
  }
}

fn expect_finite_lengths(leg: any Leg) {
  halfway = leg.point_after(Length.from_meters(leg.length().meters / 2.0))
  nearest = leg.nearest_point(model.opposite(halfway)) catch :equally_near(first) { first }
  expect leg.length().meters.is_finite() and nearest.distance.meters.is_finite()
}

test "no length overflows on the smallest sphere or the largest" {
  largest = (F64.max_value() / tau).nextafter(0.0)
  expect Sphere(Length.from_meters(largest * 1.000001)) fails :radius(_)

  globe = Sphere(Length.from_meters(each(5e-324, largest)))

  // No rhumb leg is much longer than this one.
  expect_finite_lengths(globe.rhumb(Position(72.0, 0.0), Position(-72.0, 179.999)))
  for from in extreme_places() {
    for to in extreme_places() {
      expect_finite_lengths(globe.great_circle(from, to) catch :opposite_ends { continue })
      expect_finite_lengths(globe.rhumb(from, to) catch :east_or_west { continue })
    }
  }
}
