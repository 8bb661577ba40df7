// Distances at a leg's end, and just past it.

import random { Rng }
import sphere { Leg, Length, Position, Sphere }
import ./lengths { in_every_unit, kept_in_kilometers, kept_in_miles, moved }
import ./model { rounding, unit_sphere }
import ./passages { any_sphere }
import ./places

const origin = Position(0.0, 0.0)

test "a leg's length reaches its end when it's measured from that end" {
  (london, lisbon) = (Position(51.5, -0.1), Position(38.7, -9.1))
  leg = Sphere.earth().great_circle(london, lisbon)
  expect leg.point_after(Sphere.earth().distance(lisbon, london)) == lisbon
}

test "a leg's length reaches its end when it's kept in kilometers" {
  leg = Sphere.earth().great_circle(Position(35.7, 139.7), Position(37.8, -122.4))
  expect leg.point_after(kept_in_kilometers(leg.length())) == Position(37.8, -122.4)
}

test "a leg's length reaches its end when it's kept in nautical miles" {
  leg = Sphere.earth().rhumb(Position(40.7, -74.0), Position(-22.9, -43.2))
  expect leg.point_after(kept_in_miles(leg.length())) == Position(-22.9, -43.2)
}

fn expect_allowance(leg: any Leg, allowed: F64, refused: F64) {
  expect leg.point_after(moved(leg.length(), allowed)) == leg.to()
  expect leg.point_after(moved(leg.length(), refused)) fails :past_the_end(meters)
    and meters == moved(leg.length(), refused).meters
}

test "the allowance past the end is an arc of the leg's own sphere" {
  (globe, allowed, refused) = each((Sphere.earth(), 5e-8, 3e-7), (unit_sphere(), 1e-14, 1e-13))
  expect_allowance(globe.great_circle(origin, Position(0.0, 90.0)), allowed, refused)
  expect_allowance(globe.rhumb(origin, Position(0.0, 90.0)), allowed, refused)
}

test "a leg that goes nowhere has the allowance past its end" {
  place = Position(10.0, 10.0)
  expect_allowance(Sphere.earth().great_circle(place, place), allowed: 5e-8, refused: 0.001)
  expect_allowance(Sphere.earth().rhumb(place, place), allowed: 5e-8, refused: 0.001)
}

fn expect_separate_ends(leg: any Leg) {
  expect leg.point_after(Length.from_meters(0.0)) == leg.from()
  expect leg.point_after(Length.from_meters(5e-8)) == leg.to()
}

test "a leg that's shorter than the allowance still starts at its start" {
  expect_separate_ends(Sphere.earth().great_circle(origin, Position(0.0, 1e-13)))
  expect_separate_ends(Sphere.earth().rhumb(origin, Position(0.0, 1e-13)))
}

test "a fraction has no allowance" {
  leg = Sphere.earth().great_circle(origin, Position(0.0, 90.0))
  expect leg.point_at(1.0000000000000002) fails :fraction(_)
}

// One leg fits on a larger sphere than a route does.
fn sphere_for_one_leg(edit rng: Rng) -> Sphere {
  if rng.chance(0.5) { Sphere.earth() } else { any_sphere(edit rng, highest_power: 307) }
}

fn any_ends(edit rng: Rng) -> (Position, Position) {
  if rng.chance(0.2) { places.polar_pair(edit rng) } else { places.leg_ends(edit rng) }
}

// A length as it comes back from each of the ways that a caller might keep it.
fn as_kept(length: Length) -> List<Length> {
  added_up = Length.from_meters(List.filled(7, length.meters / 7.0).sum())
  in_every_unit(length) + [added_up]
}

fn expect_arrival(leg: any Leg, measured_back: Length) {
  for distance in as_kept(leg.length()) + as_kept(measured_back) {
    expect model.angle(leg.point_after(distance), leg.to()) <= rounding
  }
}

fn expect_both_kinds_arrive(globe: Sphere, from: Position, to: Position) {
  shortest = globe.great_circle(from, to) catch :opposite_ends { return }
  expect_arrival(shortest, globe.distance(to, from))
  steady = globe.rhumb(from, to) catch :east_or_west { return }
  expect_arrival(steady, globe.rhumb_distance(to, from))
}

test "any leg's length reaches its end, however it was measured and kept" (seed: u32) {
  var rng = random.new(seed)
  for _ in 0..50 {
    (from, to) = any_ends(edit rng)
    expect_both_kinds_arrive(sphere_for_one_leg(edit rng), from, to)
  }
}

test "the length of a leg between extreme places reaches its end" {
  for from in places.extreme_places() {
    for to in places.extreme_places() { expect_both_kinds_arrive(Sphere.earth(), from, to) }
  }
}

test "any leg allows an overshoot within the tolerance, and no more" (seed: u32) {
  var rng = random.new(seed)
  for _ in 0..50 {
    (from, to) = any_ends(edit rng)
    globe = sphere_for_one_leg(edit rng)

    // The longest legs round an overshoot by up to 3% of the allowance.
    allowance = model.tolerance * globe.radius().meters
    allowed = allowance * (0.05 + 0.9 * rng.float())
    refused = allowance * 1.05 * 10.0.powi(rng.below(14))
    expect_allowance(
      globe.great_circle(from, to) catch :opposite_ends { continue },
      allowed,
      refused,
    )
    expect_allowance(globe.rhumb(from, to) catch :east_or_west { continue }, allowed, refused)
  }
}

test "the allowance holds to the last digit" {
  still = unit_sphere().great_circle(origin, origin)
  expect_allowance(still, allowed: model.tolerance, refused: model.tolerance.nextafter(1.0))

  // Adding the tolerance to this leg's length rounds up, to a distance that's past it.
  quarter = unit_sphere().great_circle(origin, Position(0.0, 90.0))
  too_far = moved(quarter.length(), model.tolerance)
  expect too_far.meters - quarter.length().meters > model.tolerance
  expect quarter.point_after(too_far) fails :past_the_end(_)
  expect quarter.point_after(Length.from_meters(too_far.meters.nextafter(0.0))) == quarter.to()
}

// Floats that are this small have few digits, so a change of units can add far more than the
// tolerance. The leg can't tell such a distance from any other that's too long.
test "on a sphere that's too small for other units, an overshoot is still refused" {
  leg = Sphere(Length.from_meters(1e-320)).great_circle(origin, Position(0.0, 90.0))
  kept = kept_in_miles(leg.length())
  expect kept.meters > 1.1 * leg.length().meters
  expect leg.point_after(kept) fails :past_the_end(_)
  expect leg.point_after(leg.length()) == leg.to()
}
