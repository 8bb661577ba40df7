// A sphere's size. The geometry is done in degrees of arc, and only becomes a length here.

import math { tau }
import ./measures { Length, OutOfRange }

pub type Radius { pub readonly length: Length }
  claim @length.meters > 0.0 and (tau * @length.meters).is_finite()

pub fn Radius.new(length: Length) -> Radius fails OutOfRange {
  // No leg is longer than the circumference, so if that's finite, every answer is.
  if length.meters == 0.0 or not (tau * length.meters).is_finite() { fail :radius(length.meters) }
  Radius { length }
}

pub fn Radius.length_of(self, arc: F64) -> Length {
  @length_of_many_turns(arc) catch _ { panic("an arc is from 0 to 360 degrees") }
}

// An arc that's more than once around the sphere may be too long to hold.
pub fn Radius.length_of_many_turns(self, arc: F64) -> Length fails OutOfRange {
  Length.from_meters(@length.meters * arc.to_radians())
}
