// The strip between two walls on either side of a great-circle leg, drawn on a Mercator chart.
// Rhumb legs are straight there, so one that stays in the strip is a line of sight, and it takes
// only a few multiplications to test one. whole_minutes.stet says how the search uses that.
//
// A place in the strip is known in two ways. Its position on the chart settles what's in line with
// what, and the angle at which it's abreast of the course settles what comes first. The chart is of
// a sphere whose radius is 1, so its equator is 2π long. It's flipped if need be, so that the
// course runs toward a greater x.

import math { pi }
import vectors { Vec2, vec2 }
import ../bisection { around_sign_change }
import ../degrees { acos, sin_cos }
import ../great_circle { GreatCircleLeg }
import ../leg { Leg }
import ../position { Position }
import ./mark { Mark }

// An angle around the course's circle from its top, where it's farthest north. It has a type of its
// own so that it can't be mixed with a distance on the chart.
type Degrees = distinct F64

pub type Corridor {
  // Where the course starts on its circle, and its length.
  start: Degrees,
  arc: Degrees,
  top_longitude: F64,
  // 1 if the course heads east, and -1 if it heads west.
  eastward: F64,
  // The angle by which the circle misses the poles.
  sin_miss: F64,
  cos_miss: F64,
  // The angle from the circle to either wall.
  sin_width: F64,
  cos_width: F64,
}

// The course has to go somewhere.
pub fn Corridor.new(course: GreatCircleLeg, width: F64) -> Corridor {
  (left, right) = course.ends_of_axis()
  is_eastward = left.latitude.degrees >= 0.0
  northern = if is_eastward { left } else { right }
  (sin_miss, cos_miss) = sin_cos(northern.latitude.degrees)

  // At a right angle, the strip already covers the sphere.
  (sin_width, cos_width) = sin_cos(min(width, 90.0))
  Corridor {
    start: Degrees(-course.arc_to_abreast(Position.computed(90.0, 0.0))),
    arc: Degrees(course.arc()),
    top_longitude: northern.longitude.degrees + 180.0,
    eastward: if is_eastward { 1.0 } else { -1.0 },
    sin_miss,
    cos_miss,
    sin_width,
    cos_width,
  }
}

// A place in the strip. A pole's y is infinite.
pub type Point { abreast: Degrees, on_chart: Vec2<F64> }

pub fn Corridor.point_of(self, mark: Mark) -> Point {
  abreast = @start + mark.fraction * @arc
  Point { abreast, on_chart: @chart(mark.position, near: abreast) }
}

// A longitude is unwrapped to be within half a turn of `near`, so that the strip is in one piece.
fn Corridor.chart(self, place: Position, near: Degrees) -> Vec2<F64> {
  longitude = @eastward * (place.longitude.degrees - @top_longitude)
  lead = if place.is_pole() { 0.0 } else { longitude - F64(near) }
  unwrapped = F64(near) + lead - 360.0 * (lead / 360.0).round()
  (sine, cosine) = sin_cos(place.latitude.degrees)
  vec2(unwrapped.to_radians(), (sine / cosine.abs()).asinh())
}

// A rectangle of the chart that holds some points, and where the earliest of them is abreast.
pub type Patch { earliest: Degrees, corners: [Vec2<F64>; 4] }

pub fn Patch.around(points: [Point]) -> Patch {
  first = points.first() else panic("a patch has a point")
  var earliest = first.abreast, low = first.on_chart, high = first.on_chart
  for point in points {
    earliest = min(earliest, point.abreast)
    low = low.min(point.on_chart)
    high = high.max(point.on_chart)
  }

  Patch { earliest, corners: [low, vec2(low.x, high.y), vec2(high.x, low.y), high] }
}

// A point of a wall, and the direction there that leads straight out of the strip.
data Tangent {
  point: Point,
  outward: Vec2<F64>,
  // If a pole is in the strip, the wall doubles back on the chart as it gets near to that pole.
  is_doubling_back: Bool,
}

// Over 0 for a place on the strip's side of the tangent, and under 0 for one behind it.
fn Tangent.clearance(self, on_chart: Vec2<F64>) -> F64 {
  (@point.on_chart - on_chart).dot(@outward)
}

// Whether the wall hides a target from a line of sight that grazes it here.
fn Tangent.hides(self, target: Point) -> Bool {
  target.abreast > @point.abreast and @shades(target.on_chart)
}

// Every point of a patch is past the tangent if its earliest is. The shade is convex, so it covers
// the whole rectangle if it covers the corners.
fn Tangent.hides_all(self, patch: Patch) -> Bool {
  patch.earliest > @point.abreast and patch.corners.all(corner => @shades(corner))
}

// Whether a place is in the part of the chart where the wall hides what comes after the tangent.
fn Tangent.shades(self, on_chart: Vec2<F64>) -> Bool {
  (not @is_doubling_back or on_chart.x < @point.on_chart.x) and @clearance(on_chart) < 0.0
}

// What can be seen from a point, looking ahead. Each edge is where a wall turns out of its sight.
pub type Sight { from: Point, edges: List<Tangent> }

pub fn Sight.has(self, target: Point) -> Bool {
  // Over half a turn, a rhumb leg would go around the other side of a pole. A plan needs no such
  // leg: either the pole is too far from the course, or the plan can turn at it.
  not @edges.any(edge => edge.hides(target)) and (target.on_chart.x - @from.on_chart.x).abs() < pi
}

// If this is true, none of the patch's points is in sight. If it's false, they may or may not be.
pub fn Sight.hides_all(self, patch: Patch) -> Bool { @edges.any(edge => edge.hides_all(patch)) }

// A wall only hides anything where it bulges into the strip. The northern one does so once between
// each two tops of the circle, and the southern one between each two bottoms. So a bulge starts at
// each half turn, and lasts for up to a whole one.
pub fn Corridor.sight_from(self, from: Point) -> Sight {
  half_turns = (F64(from.abreast) / 180.0).floor()
  edges = [-1.0, 0.0, 1.0].filter_map(later => @edge_of_bulge(half_turns + later, from))
  Sight { from, edges }
}

// Where the bulge that starts at some half turn goes out of a point's sight, if it does so before
// the course ends. A bulge is convex, so the part that faces the point is all in one piece.
fn Corridor.edge_of_bulge(self, half_turns: F64, from: Point) -> Tangent? {
  if @cos_width <= 0.0 { return none }

  // The wall curves away from the strip for this far at each end, unless a pole is in the strip.
  hollow = acos(@sin_width * @cos_miss / (@cos_width * @sin_miss))

  // The part that's level with the point is sure to face it.
  height = hemisphere(half_turns) * from.on_chart.y.tanh()
  level = max(hollow, acos((height - @sin_miss * @sin_width) / (@cos_miss * @cos_width)))
  first = if F64(from.abreast) - 180.0 * half_turns < 180.0 { level } else { 360.0 - level }
  last = min(360.0 - hollow, F64(@start + @arc) - 180.0 * half_turns)
  if last <= first or @tangent(half_turns, last).clearance(from.on_chart) >= 0.0 { return none }

  (facing, _) = around_sign_change(fraction => {
    @tangent(half_turns, first + fraction * (last - first)).clearance(from.on_chart)
  })

  @tangent(half_turns, first + facing * (last - first))
}

// 1 for a bulge of the northern wall, and -1 for one of the southern wall, which is its mirror.
fn hemisphere(half_turns: F64) -> F64 {
  if half_turns.floor_mod(2.0) == 0.0 { 1.0 } else { -1.0 }
}

// The tangent to a bulge, some degrees after the half turn that it starts at.
fn Corridor.tangent(self, half_turns: F64, past: F64) -> Tangent {
  (sine, cosine) = sin_cos(past)

  // The wall's point on the unit sphere: toward the bulge's middle meridian, across it, and up.
  middle = @cos_miss * @sin_width - @sin_miss * @cos_width * cosine
  across = -@cos_width * sine
  up = @sin_miss * @sin_width + @cos_miss * @cos_width * cosine

  side = hemisphere(half_turns)
  x = pi * (half_turns + 1.0) + across.atan2(middle)
  y = side * (up / middle.hypot(across)).asinh()
  northward = @sin_miss * @cos_width - @cos_miss * @sin_width * cosine
  Tangent {
    point: Point { abreast: Degrees(180.0 * half_turns + past), on_chart: vec2(x, y) },
    outward: vec2(@cos_miss * sine, side * northward),
    is_doubling_back: past > 180.0 and northward < 0.0,
  }
}
