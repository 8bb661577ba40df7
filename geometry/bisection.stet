// A search for the point of a leg, or of any other span, at which a value changes its sign.

import ./leg { Fraction }

const float_precision_bits = 53

// The fractions just before and after a value stops being over 0. It has to start over 0 and end
// under it.
pub fn around_sign_change(value_at: fn(Fraction) -> F64) -> (Fraction, Fraction) {
  var before: Fraction = 0.0, after: Fraction = 1.0
  for _ in 0..float_precision_bits {
    invariant 0.0 <= before <= 1.0 and 0.0 <= after <= 1.0

    middle: Fraction = (before + after) / 2.0
    if value_at(middle) > 0.0 { before = middle } else { after = middle }
  }

  (before, after)
}
