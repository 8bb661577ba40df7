import math { pi }
import random
import sphere { Leg, Position, Sphere }
import ./model { rounding, unit_sphere }
import ./places
import ./model_leg { ModelLeg }

// The answers were worked out separately, in 60-digit arithmetic.
test "lengths and bearings between cities" {
  (from, to, meters, initial, final) = each(
    (Position(51.5, -0.1), Position(40.7, -74.0), 5572812.6362, 288.336063555, 231.207868958),
    (Position(-33.9, 151.2), Position(-33.4, -70.6), 11352490.8979, 145.313443231, 34.457193654),
    (Position(35.7, 139.7), Position(-34.6, -58.4), 18367291.0104, 91.024137386, 99.455084603),
    (Position(1.3, 103.8), Position(61.2, -149.9), 10743748.5544, 27.742200226, 104.983489160),
  )

  leg = Sphere.earth().great_circle(from, to)
  expect leg.length().meters.is_near(meters, 1e-4)
  expect leg.initial_bearing().degrees.is_near(initial, 1e-9)
  expect leg.final_bearing().degrees.is_near(final, 1e-9)
}

fn bearings(from: Position, to: Position) -> (F64, F64) {
  leg = unit_sphere().great_circle(from, to)
  (leg.initial_bearing().degrees, leg.final_bearing().degrees)
}

test "bearings at a pole are due north or due south" {
  place = Position(10.0, each(0.0, 77.0, 180.0, -120.0))
  expect bearings(Position(90.0, 5.0), place) == (180.0, 180.0)
  expect bearings(place, Position(90.0, 5.0)) == (0.0, 0.0)
  expect bearings(Position(-90.0, 5.0), place) == (0.0, 0.0)
  expect bearings(place, Position(-90.0, 5.0)) == (180.0, 180.0)
}

test "a leg goes the short way, over a pole or the 180th meridian" {
  expect bearings(Position(60.0, 10.0), Position(70.0, -170.0)) == (0.0, 180.0)
  expect bearings(Position(0.0, 170.0), Position(0.0, -170.0)) == (90.0, 90.0)
  expect bearings(Position(0.0, -170.0), Position(0.0, 170.0)) == (270.0, 270.0)
}

test "a leg that goes nowhere has a length but no bearing" {
  place = each(Position(90.0, 0.0), Position(12.0, 180.0))
  leg = unit_sphere().great_circle(place, place)
  expect leg.length().meters == 0.0
  expect leg.initial_bearing() fails :same_place
  expect leg.final_bearing() fails :same_place
}

test "opposite ends have no unique route, even when their decimals were rounded" {
  expect bearings(Position(90.0, 1.0), Position(-90.0, 2.0)) fails :opposite_ends
  for tenths in 0..1800 {
    from = Position(40.4, F64(tenths) / 10.0)
    expect bearings(from, Position(-40.4, F64(tenths + 1800) / 10.0)) fails :opposite_ends
    expect bearings(from, Position(-40.4, F64(tenths - 1800) / 10.0)) fails :opposite_ends
  }
}

test "ends that are a hair from opposite have a route" {
  expect bearings(Position(30.0, 0.0), Position(-29.99999999999, 180.0)) == (0.0, 180.0)
  expect bearings(Position(30.0, 0.0), Position(-30.00000000001, 180.0)) == (180.0, 0.0)
  expect bearings(Position(0.0, 0.0), Position(0.0, 179.99999999999)) == (90.0, 90.0)
}

test "following a leg's bearing for its length reaches its other end" (seed: u32) {
  var rng = random.new(seed)
  for _ in 0..100 {
    (from, to) = places.any_pair(edit rng)
    arc = model.angle(from, to)
    (initial, final) = bearings(from, to) catch reason {
      expect arc.is_near(if reason is :opposite_ends { pi } else { 0.0 }, 3e-14)
      continue
    }

    expect unit_sphere().great_circle(from, to).length().meters.is_near(arc, rounding)
    expect from.is_pole() or model.is_at(model.travel(from, initial, arc), to)
    expect to.is_pole() or model.is_at(model.travel(to, final, -arc), from)
  }
}

// Reaching the other end says little about a nearly opposite leg, since any bearing nearly does.
test "a leg's points and bearings are those of the true shortest route" (seed: u32) {
  var rng = random.new(seed)
  for _ in 0..10 {
    (from, to) = places.leg_ends(edit rng)
    leg = unit_sphere().great_circle(from, to) catch :opposite_ends { continue }
    truth = ModelLeg(from, to)
    for fraction in [0.5, rng.float()] {
      expect model.is_at(truth.point_at(fraction), leg.point_at(fraction))
    }

    (initial, final) = bearings(from, to) catch :same_place { continue }
    for (end, bearing) in [(from, initial), (to, final)] {
      heading = truth.heading(model.vector(end))
      expect end.is_pole() or (model.travel(end, bearing, pi / 2.0) - heading).length() <= rounding
    }
  }
}
