// Lengths for the other tests to use.

import sphere { Length }

pub fn km(kilometers: F64) -> Length { Length.from_kilometers(kilometers) }
pub fn miles(count: F64) -> Length { Length.from_nautical_miles(count) }

pub fn moved(length: Length, meters: F64) -> Length { Length.from_meters(length.meters + meters) }

// A length as it comes back from a caller who kept it in some unit.
pub fn kept_in_kilometers(length: Length) -> Length { km(length.kilometers()) }
pub fn kept_in_miles(length: Length) -> Length { miles(length.nautical_miles()) }

pub fn in_every_unit(length: Length) -> List<Length> {
  [length, kept_in_kilometers(length), kept_in_miles(length)]
}
