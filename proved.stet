// Laws that tie several of the package's calls together. This file is only here for its proofs, and
// users can't import it.

import math { tau }
import ./sphere { GreatCircleLeg, Latitude, Leg, Length, Position, RhumbLeg, Sphere }

// A method that both kinds of leg share is only proved for the kinds that something calls it on.
pub fn call_shared_methods(shortest: GreatCircleLeg, steady: RhumbLeg, distance: Length) {
  _ = (shortest.point_after(distance), steady.point_after(distance))
}

// A leg's length is the sphere's distance between its ends.
pub fn great_circle_lengths(globe: Sphere, from: Position, to: Position) -> (Length, Length) {
  claim if succeeds { identical(result.0, result.1) }

  (globe.great_circle(from, to).length(), globe.distance(from, to))
}

pub fn rhumb_lengths(globe: Sphere, from: Position, to: Position) -> (Length, Length) {
  claim if succeeds { identical(result.0, result.1) }

  (globe.rhumb(from, to).length(), globe.rhumb_distance(from, to))
}

// A leg refuses just the distances that are past its end by over 1e-12 degrees of its own sphere.
pub fn great_circle_arrival(globe: Sphere, from: Position, to: Position, run: Length) -> Position? {
  claim if succeeds {
    (result is none) == overshoots(globe, globe.distance(from, to), run)
  }

  leg = globe.great_circle(from, to)
  leg.point_after(run) catch :past_the_end(_) { return none }
}

pub fn rhumb_arrival(globe: Sphere, from: Position, to: Position, run: Length) -> Position? {
  claim if succeeds {
    (result is none) == overshoots(globe, globe.rhumb_distance(from, to), run)
  }

  leg = globe.rhumb(from, to)
  leg.point_after(run) catch :past_the_end(_) { return none }
}

// A length that's kept in kilometers or nautical miles never comes back too long for its leg. The
// prover only follows rounding on numbers of moderate size.
pub fn round_trips(globe: Sphere, length: Length) -> (Length, Length) {
  spec radius = globe.radius().meters

  claim if 1e-50 <= radius <= 1e50 and length.meters <= tau * radius {
    succeeds and not overshoots(globe, length, result.0) and not overshoots(globe, length, result.1)
  }

  prove if 1e-50 <= radius <= 1e50 and length.meters <= tau * radius {
    length.meters / 1000.0 * 1000.0 - length.meters <= radius * 1e-12.to_radians()
  }

  prove if 1e-50 <= radius <= 1e50 and length.meters <= tau * radius {
    length.meters / 1852.0 * 1852.0 - length.meters <= radius * 1e-12.to_radians()
  }

  (Length.from_kilometers(length.kilometers()), Length.from_nautical_miles(length.nautical_miles()))
}

spec fn overshoots(globe: Sphere, length: Length, run: Length) -> Bool {
  run.meters - length.meters > globe.radius().meters * 1e-12.to_radians()
}

// A leg of either kind measures to its nearest point just as the sphere that it came from would.
pub fn great_circle_clearances(
  globe: Sphere,
  from: Position,
  to: Position,
  bystander: Position,
) -> (Length, Length) {
  claim if succeeds { identical(result.0, result.1) }

  nearest = globe.great_circle(from, to).nearest_point(bystander) catch :equally_near(first) {
    first
  }

  (nearest.distance, globe.distance(nearest.position, bystander))
}

pub fn rhumb_clearances(
  globe: Sphere,
  from: Position,
  to: Position,
  bystander: Position,
) -> (Length, Length) {
  claim if succeeds { identical(result.0, result.1) }

  nearest = globe.rhumb(from, to).nearest_point(bystander) catch :equally_near(first) { first }
  (nearest.distance, globe.distance(nearest.position, bystander))
}

// A great-circle leg stays between its lowest and highest latitudes, even by rounding.
pub fn great_circle_latitudes(
  leg: GreatCircleLeg,
  fraction: F64,
) -> (Latitude, Latitude, Latitude) {
  claim succeeds == (0.0 <= fraction <= 1.0)
  claim if succeeds { result.0.degrees <= result.1.degrees <= result.2.degrees }

  (leg.lowest_latitude(), leg.point_at(fraction).latitude, leg.highest_latitude())
}

// A rhumb leg stays between its lowest and highest latitudes, and reaches both.
pub fn rhumb_latitudes(leg: RhumbLeg, fraction: F64) -> (Latitude, Latitude, Latitude) {
  spec ends = [leg.from().latitude, leg.to().latitude]

  claim if succeeds { result.0.degrees <= result.1.degrees <= result.2.degrees }
  claim if succeeds { ends.has(result.0) and ends.has(result.2) }

  (leg.lowest_latitude(), leg.point_at(fraction).latitude, leg.highest_latitude())
}

// A rhumb leg that starts or ends at a pole follows the other end's meridian.
pub fn rhumb_point(leg: RhumbLeg, fraction: F64) -> Position {
  claim if succeeds and not result.is_pole() and leg.from().is_pole() {
    result.longitude == leg.to().longitude
  }

  claim if succeeds and not result.is_pole() and leg.to().is_pole() {
    result.longitude == leg.from().longitude
  }

  leg.point_at(fraction)
}
