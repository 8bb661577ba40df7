// What a user reads when a call fails. Each message comes from a real call, so these also check the
// number that it quotes.

import sphere { Bearing, Leg, Length, Position, Sphere }
import ./lengths { km }
import ./model { unit_sphere }
import ./passages { small_sphere }

fn message_of<T, E: Shown>(call: fn() -> T fails E) -> Text {
  _ = call() catch failure { return "{failure}" }
  "no failure"
}

test "a number that's out of range is quoted, with its limits" {
  leg = unit_sphere().great_circle(Position(0.0, 0.0), Position(0.0, 100.0))
  expect message_of(() => Position(-91.0, 0.0))
    == "a latitude must be from -90 to 90 degrees, not -91"
  expect message_of(() => Position(0.0, F64.nan())) == "a longitude must be finite, not NaN"
  expect message_of(() => Bearing(F64.nan())) == "a bearing must be finite, not NaN"
  expect message_of(() => Length.from_kilometers(-2.0))
    == "a length must be finite and at least 0, not -2000 m"
  expect message_of(() => Sphere(Length.from_meters(0.0)))
    == "a radius must be over 0 and give a finite circumference, not 0 m"
  expect message_of(() => leg.point_at(1.5)) == "a fraction of a leg must be from 0 to 1, not 1.5"
  expect message_of(() => leg.point_after(Length.from_meters(2.0))) == "the leg is shorter than 2 m"
  expect message_of(() => leg.divide(-3)) == "a leg must be divided into at least 1 part, not -3"
}

test "a question with no single answer says why" {
  globe = unit_sphere()
  (origin, pole) = (Position(0.0, 0.0), Position(90.0, 0.0))
  leg = globe.great_circle(origin, Position(0.0, 100.0))
  expect message_of(() => globe.great_circle(origin, Position(0.0, 180.0)))
    == "the ends are exactly opposite, so there is no unique shortest route"
  expect message_of(() => globe.rhumb(origin, Position(10.0, 180.0)))
    == "the ends are on opposite meridians, so east and west are equally short"
  expect message_of(() => globe.rhumb(pole, pole).bearing())
    == "the ends are the same place, so the leg has no bearing"
  expect message_of(() => leg.nearest_point(pole)) == "several points of the leg are equally near"
  expect message_of(() => leg.crossing(leg))
    == "the legs overlap, so they meet at more than one point"
}

test "a route that can't be built says why, and which leg is at fault" {
  (globe, origin) = (unit_sphere(), Position(0.0, 0.0))
  expect message_of(() => globe.route(origin, []))
    == "a route must have at least 2 waypoints, not 1"
  expect message_of(() => globe.route(origin, [:rhumb(origin), :rhumb(Position(10.0, 180.0))]))
    == "on the leg at index 1, the ends are on opposite meridians, so east and west are equally short"
}

test "a route refuses a distance, a fraction or a number of parts in a leg's words" {
  route = small_sphere()
    .route(Position(0.0, 0.0), [:great_circle(Position(0.0, 10.0)), :rhumb(Position(10.0, 10.0))])

  expect message_of(() => route.point_after(km(21.0))) == "the leg is shorter than 21000 m"
  expect message_of(() => route.heading_after(km(21.0))) == "the leg is shorter than 21000 m"
  expect message_of(() => route.point_at(1.5)) == "a fraction of a leg must be from 0 to 1, not 1.5"
  expect message_of(() => route.divide(0)) == "a leg must be divided into at least 1 part, not 0"
}

test "a route that passes a ship twice says so" {
  origin = Position(0.0, 0.0)
  route = unit_sphere().route(origin, [:rhumb(Position(0.0, 10.0)), :rhumb(origin)])
  expect message_of(() => route.progress(origin)) == "several points of the route are equally near"
}

test "a limit that's too tight is quoted" {
  route = Sphere.earth().route(Position(0.0, 0.0), [:great_circle(Position(0.0, 10.0))])
  expect message_of(() => route.steering_plan(Length.from_meters(0.6)))
    == "a limit must be at least a ten-millionth of the radius, not 0.6 m"
}

test "a plan that can't be in whole minutes says which leg is at fault" {
  route = Sphere.earth().route(Position(50.0, 0.0), [:great_circle(Position(50.0, 60.0))])
  expect message_of(() => route.steering_plan_in_whole_minutes(Length.from_meters(1.0)))
    == "on the leg at index 0, the limit is too tight for turns at whole minutes"
}
