// The point of a leg that's nearest to a bystander.

import ./degrees { tolerance }
import ./leg { Fraction, Leg }
import ./measures { Length }
import ./position { Position }
import ./view { arc_between, are_apart }

pub data Nearest {
  position: Position,
  // How much of the leg comes before the point.
  fraction: Fraction,
  // The shortest distance from the point to the bystander.
  distance: Length,
}

// A point that may be the nearest. It's a dip if no small step along the leg gets any nearer.
data Candidate { fraction: Fraction, arc: F64, is_dip: Bool }

// Where on the leg the first nearest point is, and whether another is as near.
pub data Choice { fraction: Fraction, arc: F64, is_tied: Bool }

pub fn choose(leg: any Leg, bystander: Position) -> Choice {
  candidates = candidates_on(leg, bystander)
  least = candidates.min_by(each => each.arc) else panic("a leg's ends are always candidates")

  // Distance barely changes around a dip, so an end that's centimeters from one can look as near.
  // Preferring dips keeps that end from being chosen, or from counting as a tie.
  dips = candidates.filter(each => each.is_dip and each.arc <= least.arc + tolerance)

  // Rounding could hide a dip that's right at an end, and then that end is the least.
  chosen = dips.first() else least
  is_tied = dips.any(dip => are_apart(leg.point(dip.fraction), leg.point(chosen.fraction)))
  Choice { fraction: chosen.fraction, arc: chosen.arc, is_tied }
}

// Whether a place is within the tolerance of a leg.
pub fn is_on(leg: any Leg, place: Position) -> Bool {
  candidates_on(leg, place).any(each => each.arc <= tolerance)
}

// The ends, and any dip between them, in the order that the leg passes them.
fn candidates_on(leg: any Leg, bystander: Position) -> List<Candidate> {
  leaving = leg.closing_rate(0.0, bystander)
  arriving = leg.closing_rate(1.0, bystander)

  // On a leg that circles the bystander, the signs of those rates are only rounding.
  is_circling = max(leaving.abs(), arriving.abs()) <= tolerance.to_radians()

  var candidates: List<Candidate> = [candidate(leg, 0.0, bystander, is_circling or leaving <= 0.0)]
  if leg.dip_between_ends(bystander) is some(fraction) {
    candidates.push(candidate(leg, fraction, bystander, true))
  }

  candidates.push(candidate(leg, 1.0, bystander, is_circling or arriving >= 0.0))
  candidates
}

fn candidate(leg: any Leg, fraction: Fraction, bystander: Position, is_dip: Bool) -> Candidate {
  Candidate { fraction, arc: arc_between(leg.point(fraction), bystander), is_dip }
}
