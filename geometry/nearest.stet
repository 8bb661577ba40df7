// The point of a leg that's nearest to a bystander.

import ./degrees { tolerance }
import ./leg { Fraction, Leg }
import ./measures { Length }
import ./position { Position }
import ./view { Arc, arc_between, are_apart }

pub data Nearest {
  position: Position,
  // How much of the leg comes before the point.
  fraction: Fraction,
  // The shortest distance from the point to the bystander.
  distance: Length,
}

// A point that may be the nearest. It's a dip if no small step along the leg gets any nearer.
pub data Candidate { fraction: Fraction, arc: Arc, is_dip: Bool }

// Where on the leg the first nearest point is, and whether another is as near.
pub data Choice { fraction: Fraction, arc: Arc, is_tied: Bool }

pub fn choose(leg: any Leg, bystander: Position) -> Choice {
  claim identical(result.arc, arc_between(leg.point(result.fraction), bystander))
  claim result.arc <= arc_between(leg.from(), bystander) + 1e-12
  claim result.arc <= arc_between(leg.to(), bystander) + 1e-12

  candidates = candidates_on(leg, bystander)
  (chosen, dips) = nearest_of(candidates)
  prove chosen.arc <= candidates[0].arc + 1e-12
  prove chosen.arc <= candidates[candidates.size - 1].arc + 1e-12
  is_tied = dips.any(dip => are_apart(leg.point(dip.fraction), leg.point(chosen.fraction)))
  Choice { fraction: chosen.fraction, arc: chosen.arc, is_tied }
}

// The first of the nearest candidates, and all the dips that are as near.
fn nearest_of(candidates: [Candidate]) -> (Candidate, List<Candidate>) {
  claim any each in candidates { identical(each, result.0) }
  claim every each in candidates { result.0.arc <= each.arc + 1e-12 }

  least = candidates.min_by(each => each.arc) else panic("a leg's ends are always candidates")

  // Distance barely changes around a dip, so an end that's centimeters from one can look as near.
  // Preferring dips keeps that end from being chosen, or from counting as a tie.
  dips = candidates.filter(each => each.is_dip and each.arc <= least.arc + tolerance)

  // Rounding could hide one of a rhumb leg's dips right at an end, and then that end is the least.
  (dips.first() else least, dips)
}

// Whether a place is within the tolerance of a leg.
pub fn is_on(leg: any Leg, place: Position) -> Bool {
  claim if result { passes(leg, place) }
  claim if place == leg.from() or place == leg.to() { result }

  if place == leg.from() or place == leg.to() { return true }
  candidates_on(leg, place).any(each => each.arc <= tolerance)
}

// The place is an end, or is within 1e-12 degrees of a point that `point_at` gives.
pub spec fn passes(leg: any Leg, place: Position) -> Bool {
  place == leg.from()
    or place == leg.to()
    or any fraction: Fraction { arc_between(leg.point_at(fraction), place) <= 1e-12 }
}

// The ends, and any dip between them, in the order that the leg passes them.
pub fn candidates_on(leg: any Leg, bystander: Position) -> List<Candidate> {
  claim result.size >= 2 and result[0].fraction == 0.0 and result[result.size - 1].fraction == 1.0
  claim every each in result {
    identical(each.arc, arc_between(leg.point(each.fraction), bystander))
  }

  // Every leg stops getting nearer somewhere, if only at an end.
  claim any each in result { each.is_dip }

  leaving = leg.closing_rate(0.0, bystander)
  arriving = leg.closing_rate(1.0, bystander)

  // On a leg that circles the bystander, the signs of those rates are only rounding.
  is_circling = max(leaving.abs(), arriving.abs()) <= tolerance.to_radians()
  is_start_a_dip = is_circling or not (leaving > 0.0)
  is_end_a_dip = is_circling or not (arriving < 0.0)

  var candidates: List<Candidate> = [candidate(leg, 0.0, bystander, is_start_a_dip)]
  if leg.dip_between_ends(bystander) is some(fraction) {
    candidates.push(candidate(leg, fraction, bystander, true))
  }

  candidates.push(candidate(leg, 1.0, bystander, is_end_a_dip))
  candidates
}

pub fn candidate(leg: any Leg, fraction: Fraction, bystander: Position, is_dip: Bool) -> Candidate {
  Candidate { fraction, arc: arc_between(leg.point(fraction), bystander), is_dip }
}
