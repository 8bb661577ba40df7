// Textbook geometry on unit vectors, to judge the package by. It calls none of the package's
// geometry, and its angles are in radians.

import sphere { Length, Position, Sphere }
import vectors { Vec2, Vec3, vec2, vec3 }

// What rounding may add to an angle, in the package and in this model together.
pub const rounding = 4e-15

// How close README.md says that two things must be to count as the same.
pub const tolerance = 1e-12.to_radians()

// On this sphere, a length in meters is an angle in radians.
pub fn unit_sphere() -> Sphere { Sphere(Length.from_meters(1.0)) }

pub fn vector(place: Position) -> Vec3<F64> {
  latitude = place.latitude.degrees.to_radians()
  longitude = place.longitude.degrees.to_radians()
  vec3(latitude.cos() * longitude.cos(), latitude.cos() * longitude.sin(), latitude.sin())
}

pub fn position(point: Vec3<F64>) -> Position {
  Position(point.z.atan2(point.x.hypot(point.y)).to_degrees(), point.y.atan2(point.x).to_degrees())
}

pub fn angle(a: Position, b: Position) -> F64 { angle_between(vector(a), vector(b)) }

pub fn angle_between(a: Vec3<F64>, b: Vec3<F64>) -> F64 { a.cross(b).length().atan2(a.dot(b)) }

pub fn opposite(place: Position) -> Position {
  Position(-place.latitude.degrees, place.longitude.degrees + 180.0)
}

pub fn is_at(point: Vec3<F64>, place: Position) -> Bool {
  (point - vector(place)).length() <= rounding
}

// Where someone ends up who sets off on a bearing, in degrees, and never turns.
pub fn travel(from: Position, bearing: F64, arc: F64) -> Vec3<F64> {
  up = vector(from)
  east = vec3(-up.y, up.x, 0.0).normalize_or_zero()
  ahead = east.scale(bearing.to_radians().sin()) + up.cross(east).scale(bearing.to_radians().cos())
  up.scale(arc.cos()) + ahead.scale(arc.sin())
}

// How far north a latitude is on a Mercator chart whose equator is 360 long.
fn mercator(place: Position) -> F64 {
  // Measuring from the nearer pole keeps the digits of a place that's close to it.
  from_pole = 90.0 - place.latitude.degrees.abs()
  -place.latitude.degrees.sign() * (from_pole / 2.0).to_radians().tan().ln().to_degrees()
}

// How far east and north one place is from another on that chart.
pub fn chart_offset(from: Position, to: Position) -> Vec2<F64> {
  east = (to.longitude.degrees - from.longitude.degrees + 180.0).floor_mod(360.0) - 180.0
  vec2(east, mercator(to) - mercator(from))
}

// The direction of the straight line between two places on a Mercator chart, in degrees.
pub fn chart_bearing(from: Position, to: Position) -> F64 {
  offset = chart_offset(from, to)
  offset.x.atan2(offset.y).to_degrees().floor_mod(360.0)
}

// The angle from a place to the track of someone who sets off on a bearing and holds it.
pub fn off_course(from: Position, bearing: F64, place: Position) -> F64 {
  heading = vec2(bearing.to_radians().sin(), bearing.to_radians().cos())
  on_chart = heading.cross(chart_offset(from, place)).abs()
  on_chart.to_radians() * place.latitude.degrees.to_radians().cos()
}

// The least value that a search from 0 to 1 finds, by closing in on the best of some even steps.
pub fn least(value_at: fn(F64) -> F64) -> F64 {
  var best = 0.0, least_value = value_at(0.0), step = 1.0 / 64.0, steps = 64
  while step > 1e-17 {
    center = best
    for count in -steps..=steps {
      fraction = center + F64(count) * step
      if not (0.0 <= fraction <= 1.0) { continue }
      value = value_at(fraction)
      if value < least_value {
        best = fraction
        least_value = value
      }
    }

    step /= 2.0
    steps = 1
  }

  least_value
}

// Where two shortest routes cross. It's only right for routes that are in no special relation.
pub fn crossing(a: Position, b: Position, c: Position, d: Position) -> Vec3<F64>? {
  (first, second) = (vector(a).cross(vector(b)), vector(c).cross(vector(d)))
  line = first.cross(second).normalize_or_zero()
  for point in [line, -line] {
    if is_between(a, point, b) and is_between(c, point, d) { return point }
  }

  none
}

fn is_between(from: Position, point: Vec3<F64>, to: Position) -> Bool {
  axis = vector(from).cross(vector(to))
  vector(from).cross(point).dot(axis) >= 0.0 and point.cross(vector(to)).dot(axis) >= 0.0
}
