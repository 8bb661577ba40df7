// The strip between two walls on either side of a great-circle leg, drawn on a Mercator chart.
// Rhumb legs are straight there, so one that stays in the strip is a line of sight, and it takes
// only a few multiplications to test one.
//
// The chart is in radians, and is flipped if need be so that the course runs toward a greater x.
// Angles around the course's circle are in degrees from its top, where it's farthest north.

import math { pi }
import vectors { Vec2, vec2 }
import ../bisection { around_sign_change }
import ../degrees { acos, sin_cos }
import ../great_circle { GreatCircleLeg }
import ../leg { Leg }
import ../position { Position }
import ./mark { Mark }

pub type Corridor {
  // The angle of the course's start, and the course's length.
  start: F64,
  arc: F64,
  top_longitude: F64,
  // 1 if the course heads east, and -1 if it heads west.
  eastward: F64,
  // The angle by which the circle misses the poles.
  sin_miss: F64,
  cos_miss: F64,
  // The angle from the circle to either wall.
  sin_width: F64,
  cos_width: F64,
}

// The course has to go somewhere.
pub fn Corridor.new(course: GreatCircleLeg, width: F64) -> Corridor {
  (left, right) = course.ends_of_axis()
  is_eastward = left.latitude.degrees >= 0.0
  northern = if is_eastward { left } else { right }
  (sin_miss, cos_miss) = sin_cos(northern.latitude.degrees)

  // At a right angle, the strip already covers the sphere.
  (sin_width, cos_width) = sin_cos(min(width, 90.0))
  Corridor {
    start: -course.arc_to_abreast(Position.computed(90.0, 0.0)),
    arc: course.arc(),
    top_longitude: northern.longitude.degrees + 180.0,
    eastward: if is_eastward { 1.0 } else { -1.0 },
    sin_miss,
    cos_miss,
    sin_width,
    cos_width,
  }
}

// A place in the strip, and the angle at which it's abreast. A pole's y is infinite.
pub data Point { angle: F64, at: Vec2<F64> }

pub fn Corridor.point_of(self, mark: Mark) -> Point {
  angle = @start + mark.fraction * @arc
  longitude = @eastward * (mark.position.longitude.degrees - @top_longitude)

  // The longitude is unwrapped to keep up with the angle, so that the strip is in one piece.
  lead = if mark.position.is_pole() { 0.0 } else { longitude - angle }
  x = angle + lead - 360.0 * (lead / 360.0).round()
  (sine, cosine) = sin_cos(mark.position.latitude.degrees)
  Point { angle, at: vec2(x.to_radians(), (sine / cosine.abs()).asinh()) }
}

// A point of a wall, and the direction there that leads straight out of the strip.
data Tangent {
  point: Point,
  outward: Vec2<F64>,
  // If a pole is in the strip, the wall doubles back on the chart as it gets near to that pole.
  is_doubling_back: Bool,
}

// Over 0 for a point on the strip's side of the tangent, and under 0 for one behind it.
fn Tangent.clearance(self, other: Point) -> F64 { (@point.at - other.at).dot(@outward) }

// Whether the wall hides a target from a line of sight that grazes it here.
fn Tangent.hides(self, target: Point) -> Bool {
  is_past = target.angle > @point.angle and (not @is_doubling_back or target.at.x < @point.at.x)
  is_past and @clearance(target) < 0.0
}

// What can be seen from a point, looking ahead. Each edge is where a wall turns out of its sight.
pub type Sight { from: Point, edges: List<Tangent> }

pub fn Sight.has(self, target: Point) -> Bool {
  // Over half a turn, a rhumb leg would go around the other side of a pole. A plan needs no such
  // leg: either the pole is too far from the course, or the plan can turn at it.
  not @edges.any(edge => edge.hides(target)) and (target.at.x - @from.at.x).abs() < pi
}

// Whether one edge hides all of some points, and so everything that's between them.
pub fn Sight.hides_all(self, corners: [Point]) -> Bool {
  @edges.any(edge => corners.all(corner => edge.hides(corner)))
}

// A wall only hides anything where it bulges into the strip. The northern one does so once between
// each two tops of the circle, and the southern one between each two bottoms. So a bulge starts at
// each half turn, and lasts for up to a whole one.
pub fn Corridor.sight_from(self, from: Point) -> Sight {
  half_turns = (from.angle / 180.0).floor()
  edges = [-1.0, 0.0, 1.0].filter_map(later => @edge_of_bulge(half_turns + later, from))
  Sight { from, edges }
}

// Where the bulge that starts at some half turn goes out of a point's sight, if it does so before
// the course ends. A bulge is convex, so the part that faces the point is all in one piece.
fn Corridor.edge_of_bulge(self, half_turns: F64, from: Point) -> Tangent? {
  if @cos_width <= 0.0 { return none }

  // The wall curves away from the strip for this far at each end, unless a pole is in the strip.
  hollow = acos(@sin_width * @cos_miss / (@cos_width * @sin_miss))

  // The part that's level with the point is sure to face it.
  height = hemisphere(half_turns) * from.at.y.tanh()
  level = max(hollow, acos((height - @sin_miss * @sin_width) / (@cos_miss * @cos_width)))
  first = if from.angle - 180.0 * half_turns < 180.0 { level } else { 360.0 - level }
  last = min(360.0 - hollow, @start + @arc - 180.0 * half_turns)
  if last <= first or @tangent(half_turns, last).clearance(from) >= 0.0 { return none }

  (facing, _) = around_sign_change(fraction => {
    @tangent(half_turns, first + fraction * (last - first)).clearance(from)
  })

  @tangent(half_turns, first + facing * (last - first))
}

// 1 for a bulge of the northern wall, and -1 for one of the southern wall, which is its mirror.
fn hemisphere(half_turns: F64) -> F64 {
  if half_turns.floor_mod(2.0) == 0.0 { 1.0 } else { -1.0 }
}

// The tangent to a bulge, some degrees after the half turn that it starts at.
fn Corridor.tangent(self, half_turns: F64, past: F64) -> Tangent {
  (sine, cosine) = sin_cos(past)

  // The wall's point on the unit sphere: toward the bulge's middle meridian, across it, and up.
  middle = @cos_miss * @sin_width - @sin_miss * @cos_width * cosine
  across = -@cos_width * sine
  up = @sin_miss * @sin_width + @cos_miss * @cos_width * cosine

  side = hemisphere(half_turns)
  x = pi * (half_turns + 1.0) + across.atan2(middle)
  y = side * (up / middle.hypot(across)).asinh()
  northward = @sin_miss * @cos_width - @cos_miss * @sin_width * cosine
  Tangent {
    point: Point { angle: 180.0 * half_turns + past, at: vec2(x, y) },
    outward: vec2(@cos_miss * sine, side * northward),
    is_doubling_back: past > 180.0 and northward < 0.0,
  }
}
