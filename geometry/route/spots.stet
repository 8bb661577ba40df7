// Finding the Spot at a distance along a route, and what lies at a Spot.

part of route

spec fn Route.is_overshot_by(self, distance: Length) -> Bool {
  distance.meters - @length().meters > @radius.length.meters * 1e-12.to_radians() * F64(@legs.size)
}

// How many meters a distance may be off by rounding alone.
fn Route.allowance(self) -> F64 { @radius.length_of(tolerance).meters * F64(@legs.size) }

fn Route.spot_after(self, distance: Length) -> Spot fails OutOfRange {
  if distance.meters - @length().meters > @allowance() { fail :past_the_end(distance.meters) }
  spot_among(@runs, distance.meters, run => run.meters)
}

// Where an amount falls among a route's runs or arcs, which are its totals at each waypoint. An
// amount that's equal to a total gives that waypoint exactly.
fn spot_among<Total>(totals: [Total], amount: F64, amount_of: fn(Total) -> F64) -> Spot {
  require totals.size >= 2

  claim result.leg < totals.size - 1

  if amount == 0.0 { return Spot { leg: 0, fraction: 0.0 } }
  ends = totals[1..]
  if amount >= amount_of(ends[ends.size - 1]) { return Spot { leg: ends.size - 1, fraction: 1.0 } }
  leg = ends.partition_point(end => amount_of(end) <= amount)
  (start, end) = (amount_of(totals[leg]), amount_of(ends[leg]))
  Spot { leg, fraction: share(amount - start, end - start) }
}

fn Route.position_of(self, spot: Spot) -> Position {
  require spot.leg < @legs.size

  @legs[spot.leg].point(spot.fraction)
}

fn Route.owner_of(self, spot: Spot) -> Size {
  require spot.leg < @legs.size

  @owners[if spot.fraction == 1.0 { spot.leg + 1 } else { spot.leg }]
}

// A spot's run, in meters.
fn run_of(runs: [Length], spot: Spot) -> F64 {
  require spot.leg < runs.size - 1

  (start, end) = (runs[spot.leg].meters, runs[spot.leg + 1].meters)

  // Rounding mustn't change a waypoint's run, or carry a point past the next waypoint.
  if spot.fraction == 1.0 { end } else { min(start + spot.fraction * (end - start), end) }
}
