// What great-circle and rhumb legs have in common. Each kind gives its own curve, and the rules
// about ends are written once, here.

import ./measures { Latitude, Length, OutOfRange }
import ./position { Position }

pub trait Leg {
  from(self) -> Position
  to(self) -> Position
  length(self) -> Length

  // The point at a fraction of the length that's strictly between 0 and 1.
  internal point_between_ends(self, fraction: F64) -> Position

  // The latitude at which the leg stops heading north and starts south, or the reverse. No leg is
  // long enough to do both.
  internal turning_latitude(self) -> Latitude?
}

// The point at a fraction of the leg's length, from 0 to 1.
pub fn Leg.point_at(self, fraction: F64) -> Position fails OutOfRange {
  claim succeeds == (0.0 <= fraction <= 1.0)
  claim if succeeds and fraction == 0.0 { identical(result, @from()) }
  claim if succeeds and fraction == 1.0 { identical(result, @to()) }

  if not (0.0 <= fraction <= 1.0) { fail :fraction(fraction) }
  @point(fraction)
}

// The point that's reached after covering a distance along the leg.
pub fn Leg.point_after(self, distance: Length) -> Position fails OutOfRange {
  if distance.meters > @length().meters { fail :past_the_end(distance.meters) }
  @point(if distance.meters == 0.0 { 0.0 } else { distance.meters / @length().meters })
}

// The points that cut the leg into parts of equal length, including both of its ends.
pub fn Leg.divide(self, parts: Int) -> List<Position> fails OutOfRange {
  claim succeeds == (parts >= 1)
  claim if succeeds { result.size == parts + 1 }
  claim if succeeds {
    identical(result[0], @from()) and identical(result[parts], @to())
  }

  if parts < 1 { fail :parts(parts) }
  var points: List<Position> = [@from()]
  for part in 1..parts { points.push(@point(F64(part) / F64(parts))) }
  points.push(@to())
  points
}

// The farthest north that the leg gets.
pub fn Leg.highest_latitude(self) -> Latitude {
  claim result.degrees >= @from().latitude.degrees and result.degrees >= @to().latitude.degrees

  @farthest_latitude((a, b) => a.degrees > b.degrees)
}

// The farthest south that the leg gets.
pub fn Leg.lowest_latitude(self) -> Latitude {
  claim result.degrees <= @from().latitude.degrees and result.degrees <= @to().latitude.degrees

  @farthest_latitude((a, b) => a.degrees < b.degrees)
}

fn Leg.farthest_latitude(self, is_beyond: fn(Latitude, Latitude) -> Bool) -> Latitude {
  (first, last) = (@from().latitude, @to().latitude)
  end = if is_beyond(first, last) { first } else { last }
  if @turning_latitude() is some(turn) and is_beyond(turn, end) { turn } else { end }
}

// The ends are returned as they were given, since working them out again would round them.
internal fn Leg.point(self, fraction: F64) -> Position {
  if fraction == 1.0 { return @to() }
  if fraction == 0.0 or @from() == @to() { return @from() }
  @point_between_ends(fraction)
}
