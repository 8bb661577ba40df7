// Compares the two ways to sail from Yokohama to San Francisco, and then plans and follows a
// passage between them, with its turns in whole minutes.

import sphere { Bearing, Leg, Length, Position, Route, Sphere }

fn main() {
  earth = Sphere.earth()
  yokohama = Position(35.4, 139.7)
  san_francisco = Position(37.8, -122.5)
  honolulu = Position(21.3, -157.9)
  anchorage = Position(61.2, -149.9)

  shortest = earth.great_circle(yokohama, san_francisco)
  (initial, final) = (shortest.initial_bearing(), shortest.final_bearing())
  Console.print("Great circle, turning from {compass(initial)} to {compass(final)}")
  describe(shortest, honolulu)

  steady = earth.rhumb(yokohama, san_francisco)
  Console.print("Rhumb line, holding {compass(steady.bearing())}")
  describe(steady, honolulu)

  if shortest.crossing(earth.great_circle(honolulu, anchorage)) is some(point) {
    Console.print("The great circle crosses Honolulu to Anchorage at {rounded(point)}")
  }

  _ = earth.great_circle(yokohama, Position(-35.4, -40.3)) catch reason {
    Console.print("To the far side of the world: {reason}")
  }

  off_the_cape = Position(34.7, 140.0)
  passage = earth.route(yokohama, [:rhumb(off_the_cape), :great_circle(san_francisco)])
  plan = passage.steering_plan_in_whole_minutes(Length.from_nautical_miles(20.0))
  Console.print("A passage of {miles(passage.length())}, steered in {miles(plan.length())}")
  for at, leg in plan.legs() {
    heading = plan.heading_after(plan.runs()[at])
    Console.print(
      "  From {charted(leg.from())}, steer {compass(heading)} for {miles(leg.length())}"
    )
  }

  for ship in [Position(40.0, 150.0), Position(47.5, -170.0), san_francisco] { report(plan, ship) }
}

fn report(plan: Route, ship: Position) {
  here = plan.progress(ship) catch :equally_near_on_route(first) { first }
  heading = plan.heading_after(here.run)
  Console.print(
    "At {ship}, on leg {here.leg + 1} of {plan.legs().size}, heading {compass(heading)}"
  )
  Console.print("  {miles(here.distance)} off, with {miles(here.to_go)} to go")
}

// Takes either kind of leg.
fn describe(leg: any Leg, honolulu: Position) {
  nearest = leg.nearest_point(honolulu)
  Console.print("  Length            {miles(leg.length())}")
  Console.print("  Highest latitude  {leg.highest_latitude().degrees.to_fixed(1)}°")
  Console.print("  Nearest Honolulu  {rounded(nearest.position)}, {miles(nearest.distance)} off")
  Console.print("  Waypoints         {leg.divide(3).map(point => "{rounded(point)}").join(", ")}")
}

fn compass(bearing: Bearing) -> Text { "{bearing.degrees.to_fixed(1)}°" }
fn miles(length: Length) -> Text { "{length.nautical_miles().to_fixed(0)} nautical miles" }

fn rounded(place: Position) -> Position {
  Position(place.latitude.degrees.round_to(1), place.longitude.degrees.round_to(1))
}

// A position as it's written in a passage plan, such as 48°46′N 45°26′W.
fn charted(place: Position) -> Text {
  latitude = degrees_and_minutes(place.latitude.degrees, "N", "S")
  "{latitude} {degrees_and_minutes(place.longitude.degrees, "E", "W")}"
}

fn degrees_and_minutes(degrees: F64, positive: Str, negative: Str) -> Text {
  minutes = (degrees.abs() * 60.0).round().to_int() else panic("a coordinate is finite")
  "{minutes / 60}°{(minutes % 60).zero_pad(2)}′{if degrees < 0.0 { negative } else { positive }}"
}
