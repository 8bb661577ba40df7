// Compares the two ways to sail from Yokohama to San Francisco.

import sphere { Bearing, Leg, Length, Position, Sphere }

fn main() {
  earth = Sphere.earth()
  yokohama = Position(35.4, 139.7)
  san_francisco = Position(37.8, -122.5)
  honolulu = Position(21.3, -157.9)
  anchorage = Position(61.2, -149.9)

  shortest = earth.great_circle(yokohama, san_francisco)
  (initial, final) = (shortest.initial_bearing(), shortest.final_bearing())
  Console.print("Great circle, turning from {compass(initial)} to {compass(final)}")
  describe(shortest, honolulu)

  steady = earth.rhumb(yokohama, san_francisco)
  Console.print("Rhumb line, holding {compass(steady.bearing())}")
  describe(steady, honolulu)

  if shortest.crossing(earth.great_circle(honolulu, anchorage)) is some(point) {
    Console.print("The great circle crosses Honolulu to Anchorage at {rounded(point)}")
  }

  _ = earth.great_circle(yokohama, Position(-35.4, -40.3)) catch reason {
    Console.print("To the far side of the world: {reason}")
  }
}

// Takes either kind of leg.
fn describe(leg: any Leg, honolulu: Position) {
  nearest = leg.nearest_point(honolulu)
  Console.print("  Length            {miles(leg.length())}")
  Console.print("  Highest latitude  {leg.highest_latitude().degrees.to_fixed(1)}°")
  Console.print("  Nearest Honolulu  {rounded(nearest.position)}, {miles(nearest.distance)} off")
  Console.print("  Waypoints         {leg.divide(3).map(point => "{rounded(point)}").join(", ")}")
}

fn compass(bearing: Bearing) -> Text { "{bearing.degrees.to_fixed(1)}°" }
fn miles(length: Length) -> Text { "{length.nautical_miles().to_fixed(0)} nautical miles" }

fn rounded(place: Position) -> Position {
  Position(place.latitude.degrees.round_to(1), place.longitude.degrees.round_to(1))
}
