// What great-circle and rhumb legs have in common. Each kind gives its own curve, and the rules
// about ends are written once, here.

import ./degrees { tolerance }
import ./measures { Bearing, Latitude, Length, OutOfRange }
import ./nearest { Nearest }
import ./position { Position }
import ./radius { Radius }
import ./reason { NoSingleAnswer }
import ./view { arc_between }

// A share of a leg's length.
pub type Fraction = F64 where 0.0 <= it <= 1.0

pub trait Leg {
  from(self) -> Position
  to(self) -> Position
  length(self) -> Length
  internal radius(self) -> Radius

  // The leg's length in degrees.
  internal arc(self) -> F64

  // Whether the ends are more than the tolerance apart, so that the leg has a heading.
  internal goes_somewhere(self) -> Bool

  internal heading_at(self, fraction: Fraction) -> Bearing fails NoSingleAnswer

  // The point at a fraction of the length that's strictly between 0 and 1.
  internal point_between_ends(self, fraction: Fraction) -> Position

  // The latitude at which the leg stops heading north and starts south, or the reverse. No leg is
  // long enough to do both.
  internal turning_latitude(self) -> Latitude?

  // How fast the cosine of the arc to the bystander grows, for each radian along the leg. It's over
  // 0 where the leg is getting nearer.
  internal closing_rate(self, fraction: Fraction, bystander: Position) -> F64

  // Where the leg stops getting nearer to the bystander and starts to draw away. No leg does so
  // twice.
  internal dip_between_ends(self, bystander: Position) -> Fraction?
    claim if @closing_rate(0.0, bystander) > 0.0 and @closing_rate(1.0, bystander) < 0.0 {
      result is not none
    }
}

// The point at a fraction of the leg's length, from 0 to 1.
pub fn Leg.point_at(self, fraction: F64) -> Position fails OutOfRange {
  claim succeeds == (0.0 <= fraction <= 1.0)
  claim if succeeds and fraction == 0.0 { identical(result, @from()) }
  claim if succeeds and fraction == 1.0 { identical(result, @to()) }

  if not (0.0 <= fraction <= 1.0) { fail :fraction(fraction) }
  @point(fraction)
}

// The point that's reached after covering a distance along the leg. A distance that's past the end
// by no more than 1e-12 degrees of arc gives the end, since rounding alone can put it there.
pub fn Leg.point_after(self, distance: Length) -> Position fails OutOfRange {
  spec covered = distance.meters
  spec whole = @length().meters
  spec allowance = @radius().length.meters * 1e-12.to_radians()

  claim if covered - whole <= allowance { succeeds } else { fails :past_the_end(_) }
  claim if covered <= whole { succeeds }
  claim if covered == 0.0 { succeeds and identical(result, @from()) }
  claim if 0.0 < covered < whole { succeeds and identical(result, @point_at(covered / whole)) }
  claim if 0.0 < covered and covered >= whole and succeeds { identical(result, @to()) }

  length = @length()
  if distance.meters == 0.0 { return @from() }
  if distance.meters < length.meters { return @point(share(distance.meters, length.meters)) }

  // Adding the tolerance to the length instead could round up, and allow too much.
  overshoot = distance.meters - length.meters
  if overshoot > @radius().length_of(tolerance).meters { fail :past_the_end(distance.meters) }
  @to()
}

// The points that cut the leg into parts of equal length, including both of its ends.
pub fn Leg.divide(self, parts: Int) -> List<Position> fails OutOfRange {
  claim succeeds == (parts >= 1)
  claim if succeeds { result.size == parts + 1 }
  claim if succeeds {
    identical(result[0], @from()) and identical(result[parts], @to())
  }

  claim if succeeds {
    every part in 1..parts { identical(result[part], @point_at(F64(part) / F64(parts))) }
  }

  if parts < 1 { fail :parts(parts) }
  var points: List<Position> = [@from()]
  for part in 1..parts { points.push(@point(share(F64(part), F64(parts)))) }
  points.push(@to())
  points
}

// The point of the leg that's nearest to a bystander, which may be an end. If several are equally
// near, it fails with `:equally_near` and the first of them.
pub fn Leg.nearest_point(self, bystander: Position) -> Nearest fails NoSingleAnswer {
  claim if succeeds {
    identical(result.position, @point_at(result.fraction))
  } else {
    fails :equally_near(first) and identical(first.position, @point_at(first.fraction))
  }

  claim if succeeds {
    @has_true_distance(result, bystander)
  } else {
    fails :equally_near(first) and @has_true_distance(first, bystander)
  }

  claim if succeeds {
    @is_as_near_as_ends(result.position, bystander)
  } else {
    fails :equally_near(first) and @is_as_near_as_ends(first.position, bystander)
  }

  choice = nearest.choose(self, bystander)
  found = Nearest {
    position: @point(choice.fraction),
    fraction: choice.fraction,
    distance: @radius().length_of(choice.arc),
  }

  if choice.is_tied { fail :equally_near(found) }
  found
}

spec fn Leg.has_true_distance(self, found: Nearest, bystander: Position) -> Bool {
  identical(found.distance, @radius().length_of(arc_between(found.position, bystander)))
}

spec fn Leg.is_as_near_as_ends(self, point: Position, bystander: Position) -> Bool {
  arc_between(point, bystander) <= arc_between(@from(), bystander) + 1e-12
    and arc_between(point, bystander) <= arc_between(@to(), bystander) + 1e-12
}

// The farthest north that the leg gets.
pub fn Leg.highest_latitude(self) -> Latitude {
  claim result.degrees >= @from().latitude.degrees and result.degrees >= @to().latitude.degrees

  @farthest_latitude((a, b) => a.degrees > b.degrees)
}

// The farthest south that the leg gets.
pub fn Leg.lowest_latitude(self) -> Latitude {
  claim result.degrees <= @from().latitude.degrees and result.degrees <= @to().latitude.degrees

  @farthest_latitude((a, b) => a.degrees < b.degrees)
}

fn Leg.farthest_latitude(self, is_beyond: fn(Latitude, Latitude) -> Bool) -> Latitude {
  (first, last) = (@from().latitude, @to().latitude)
  end = if is_beyond(first, last) { first } else { last }
  if @turning_latitude() is some(turn) and is_beyond(turn, end) { turn } else { end }
}

// The ends are returned as they were given, since working them out again would round them.
internal fn Leg.point(self, fraction: Fraction) -> Position {
  if fraction == 1.0 { return @to() }
  if fraction == 0.0 or @from() == @to() { return @from() }
  point = @point_between_ends(fraction)

  // Rounding mustn't carry the point beyond the latitudes that the leg is said to reach.
  latitude = point.latitude.degrees.clamp(@lowest_latitude().degrees, @highest_latitude().degrees)
  Position.computed(latitude, point.longitude.degrees)
}

internal fn share(part: F64, whole: F64) -> Fraction {
  Fraction.of(part / whole) else panic("a part is no more than its whole")
}
