// Laws that tie several of the package's calls together. This file is only here for its proofs, and
// users can't import it.

import ./sphere { GreatCircleLeg, Leg, Length, Position, RhumbLeg }

// A method that both kinds of leg share is only proved for the kinds that something calls it on.
pub fn call_shared_methods(shortest: GreatCircleLeg, steady: RhumbLeg, distance: Length) {
  _ = (shortest.point_after(distance), steady.point_after(distance))
  _ = (shortest.lowest_latitude(), steady.lowest_latitude())
}
