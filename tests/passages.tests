// Routes for the other tests to use: some that can be worked out by hand, and random ones.

import math { pi }
import random { Rng }
import sphere { Length, Position, Route, Sphere, Stage }
import ./model { unit_sphere }
import ./places

// On this sphere, a degree of arc is a kilometer.
pub fn small_sphere() -> Sphere { Sphere(Length.from_kilometers(180.0 / pi)) }

// East along the equator, north up a meridian, and then east along a parallel.
pub fn route_a() -> Route { route_ending_with(:rhumb(Position(60.0, 150.0))) }

// The same, but its last leg bows to the north.
pub fn route_b() -> Route { route_ending_with(:great_circle(Position(60.0, 150.0))) }

fn route_ending_with(last: Stage) -> Route {
  small_sphere().route(Position(0.0, 0.0), [
    :great_circle(Position(0.0, 90.0)),
    :rhumb(Position(60.0, 90.0)),
    last,
  ])
}

// It passes over the North Pole after 10 km, and over the South Pole after 190 km.
pub fn over_both_poles() -> Route {
  great_circles(small_sphere(), [(80.0, 0.0), (80.0, 180.0), (-80.0, 180.0), (-80.0, 0.0)])
}

pub fn great_circles(globe: Sphere, coordinates: [(F64, F64)]) -> Route {
  points = positions(coordinates)
  globe.route(points[0], points[1..].map(to => Stage.great_circle(to)))
}

pub fn rhumbs(globe: Sphere, coordinates: [(F64, F64)]) -> Route {
  points = positions(coordinates)
  globe.route(points[0], points[1..].map(to => Stage.rhumb(to)))
}

pub fn positions(coordinates: [(F64, F64)]) -> List<Position> {
  coordinates.map(((north, east)) => Position(north, east))
}

// A sphere whose radius is from 1e-300 m to about ten to the highest power. By default it's small
// enough for the length of `any_route` to fit in a float.
pub fn any_sphere(edit rng: Rng, highest_power: Int = 305) -> Sphere {
  Sphere(Length.from_meters((1.0 + rng.float()) * 10.0.powi(rng.below(301 + highest_power) - 300)))
}

// Up to six legs of both kinds. Its waypoints often repeat, straight away or later.
pub fn any_route(edit rng: Rng, globe: Sphere = unit_sphere()) -> Route {
  var visited: List<Position> = [places.any_place(edit rng)], stages = List<Stage>()
  count = 1 + rng.below(6)
  while stages.size < count {
    from = visited[stages.size]
    to = match rng.below(8) {
      0 => from
      1 => visited[rng.below(visited.size)]
      else => places.related_place(edit rng, from)
    }

    stage: Stage = if rng.chance(0.5) { :great_circle(to) } else { :rhumb(to) }
    _ = unit_sphere().route(from, [stage]) catch _ { continue }
    visited.push(to)
    stages.push(stage)
  }

  globe.route(visited[0], stages)
}
