// Distances at a leg's end, and just past it.

import sphere { Leg, Length, Position, Sphere }
import ./model { unit_sphere }

const origin = Position(0.0, 0.0)

fn past_the_end(leg: any Leg, meters: F64) -> Length {
  Length.from_meters(leg.length().meters + meters)
}

test "a leg's length reaches its end when it's measured from that end" {
  (london, lisbon) = (Position(51.5, -0.1), Position(38.7, -9.1))
  leg = Sphere.earth().great_circle(london, lisbon)
  expect leg.point_after(Sphere.earth().distance(lisbon, london)) == lisbon
}

test "a leg's length reaches its end when it's kept in kilometers" {
  leg = Sphere.earth().great_circle(Position(35.7, 139.7), Position(37.8, -122.4))
  expect leg.point_after(Length.from_kilometers(leg.length().kilometers()))
    == Position(37.8, -122.4)
}

test "a leg's length reaches its end when it's kept in nautical miles" {
  leg = Sphere.earth().rhumb(Position(40.7, -74.0), Position(-22.9, -43.2))
  expect leg.point_after(Length.from_nautical_miles(leg.length().nautical_miles()))
    == Position(-22.9, -43.2)
}

fn expect_allowance(leg: any Leg, allowed: F64, refused: F64) {
  expect leg.point_after(past_the_end(leg, allowed)) == leg.to()
  expect leg.point_after(past_the_end(leg, refused)) fails :past_the_end(meters)
    and meters == past_the_end(leg, refused).meters
}

test "the allowance past the end is an arc of the leg's own sphere" {
  (globe, allowed, refused) = each((Sphere.earth(), 5e-8, 3e-7), (unit_sphere(), 1e-14, 1e-13))
  expect_allowance(globe.great_circle(origin, Position(0.0, 90.0)), allowed, refused)
  expect_allowance(globe.rhumb(origin, Position(0.0, 90.0)), allowed, refused)
}

test "a leg that goes nowhere has the allowance too" {
  place = Position(10.0, 10.0)
  expect_allowance(Sphere.earth().great_circle(place, place), allowed: 5e-8, refused: 0.001)
  expect_allowance(Sphere.earth().rhumb(place, place), allowed: 5e-8, refused: 0.001)
}

fn expect_separate_ends(leg: any Leg) {
  expect leg.point_after(Length.from_meters(0.0)) == leg.from()
  expect leg.point_after(Length.from_meters(5e-8)) == leg.to()
}

test "a leg that's shorter than the allowance still starts at its start" {
  expect_separate_ends(Sphere.earth().great_circle(origin, Position(0.0, 1e-13)))
  expect_separate_ends(Sphere.earth().rhumb(origin, Position(0.0, 1e-13)))
}

test "a fraction has no allowance" {
  leg = Sphere.earth().great_circle(origin, Position(0.0, 90.0))
  expect leg.point_at(1.0000000000000002) fails :fraction(_)
}
