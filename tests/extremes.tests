// Every combination of coordinates at the limits of what a float can hold. A NaN anywhere in the
// package would be a panic.

import sphere { Leg, Position }
import ./model { rounding, unit_sphere }

fn extreme_places() -> List<Position> {
  latitudes = [-90.0, -89.99999999999999, -5e-324, 0.0, 1e-160, 1e-99, 89.99999999999999, 90.0]
  longitudes = [-179.99999999999997, -5e-324, 0.0, 1e-160, 90.0, 180.0]
  latitudes.flat_map(latitude => longitudes.map(longitude => Position(latitude, longitude)))
}

fn expect_sound(leg: any Leg) {
  slack = rounding.to_degrees()
  (lowest, highest) = (leg.lowest_latitude().degrees, leg.highest_latitude().degrees)
  expect (highest - lowest).to_radians() <= leg.length().meters + rounding

  points = leg.divide(4)
  expect points.all(point => lowest - slack <= point.latitude.degrees <= highest + slack)
  for bystander in extreme_places() {
    nearest = leg.nearest_point(bystander) catch :equally_near(first) { first }
    limit = nearest.distance.meters - model.tolerance - rounding
    expect points.all(point => model.angle(point, bystander) >= limit)
  }
}

test "great-circle legs between extreme places are sound" {
  for from in extreme_places() {
    for to in extreme_places() {
      leg = unit_sphere().great_circle(from, to) catch :opposite_ends { continue }
      expect_sound(leg)
      expect leg.crossing(unit_sphere().great_circle(to, Position(10.0, 20.0))) is not none
    }
  }
}

test "rhumb legs between extreme places are sound" {
  for from in extreme_places() {
    for to in extreme_places() {
      expect_sound(unit_sphere().rhumb(from, to) catch _ { continue })
    }
  }
}
