// The heading at any distance along a route.

part of route

// A pole's run in meters, and the heading that the route leaves it on.
data PolePassed { run: F64, heading: Bearing }

fn poles_passed(legs: [RouteLeg], runs: [Length]) -> List<PolePassed> {
  require runs.size == legs.size + 1

  var poles = List<PolePassed>()
  for index, leg in legs {
    :great_circle(course) = leg else continue
    (fraction, heading) = course.over_pole() else continue
    poles.push(PolePassed { run: run_of(runs, Spot { leg: index, fraction }), heading })
  }

  poles
}

// The heading after covering a distance along the route. At a waypoint, it's that of the leg that
// the waypoint belongs to, and so it is just short of one, by up to 1e-12 degrees of arc for each
// leg. That near to either side of a pole that a great circle passes over, it's the heading on
// leaving the pole. It fails with `:same_place` if the route goes nowhere.
pub fn Route.heading_after(self, distance: Length) -> Bearing fails OutOfRange | NoSingleAnswer {
  claim (fails OutOfRange.past_the_end(_)) == @is_overshot_by(distance)

  waypoint = @nearest_run(distance)

  // A run can come back from other units too long, as well as too short. Beside a pole, a last
  // digit is enough to swing a great circle's heading.
  if waypoint.may_come_back_as(distance) { return @heading_at(waypoint) }

  short_by = waypoint.meters - distance.meters
  is_turning = 0.0 <= short_by <= @allowance()
  if @nearest_pole(distance) is some(pole) {
    gap = (pole.run - distance.meters).abs()
    if gap <= @allowance() and not (is_turning and short_by <= gap) { return pole.heading }
  }

  @heading_at(if is_turning { waypoint } else { distance })
}

fn Route.nearest_pole(self, distance: Length) -> PolePassed? {
  passed = @poles.partition_point(pole => pole.run <= distance.meters)
  @poles[max(passed - 1, 0)..].first_items(2).min_by(pole => (pole.run - distance.meters).abs())
}

// The waypoint's run that's nearest to a distance. A tie goes to the later one.
fn Route.nearest_run(self, distance: Length) -> Length fails OutOfRange {
  leg = @spot_after(distance).leg
  (start, end) = (@runs[leg], @runs[leg + 1])
  if distance.meters - start.meters < end.meters - distance.meters { start } else { end }
}

fn Route.heading_at(self, distance: Length) -> Bearing fails NoSingleAnswer {
  spot = spot_among(@runs, distance.meters, run => run.meters)
  owner = @owner_of(spot)

  // If another leg owns the spot, the spot is at that leg's nearer end.
  fraction: Fraction = if owner == spot.leg {
    spot.fraction
  } else if owner > spot.leg {
    0.0
  } else {
    1.0
  }

  @legs[owner].heading_at(fraction)
}
