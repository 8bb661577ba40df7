// The heading at any distance along a route.

part of route

// A pole's run in meters, and the heading that the route leaves it on.
data PolePassed { run: F64, heading: Bearing }

fn poles_passed(legs: [RouteLeg], runs: [Length]) -> List<PolePassed> {
  require runs.size == legs.size + 1

  var poles = List<PolePassed>()
  for index, leg in legs {
    :great_circle(course) = leg else continue
    (fraction, heading) = course.over_pole() else continue
    poles.push(PolePassed { run: run_of(runs, Spot { leg: index, fraction }), heading })
  }

  poles
}

// A waypoint or a pole that a distance counts as being at: how many meters it's off by, and the
// heading that the route leaves on.
data Turn { gap: F64, heading: Bearing }

// The heading after covering a distance along the route. At a waypoint, it's that of the leg that
// the waypoint belongs to, and so it is just short of one, by up to 1e-12 degrees of arc for each
// leg. That near to either side of a pole that a great circle passes over, it's the heading on
// leaving the pole. It fails with `:same_place` if the route goes nowhere.
pub fn Route.heading_after(self, distance: Length) -> Bearing fails OutOfRange | NoSingleAnswer {
  claim (fails OutOfRange.past_the_end(_)) == @is_overshot_by(distance)

  spot = @spot_after(distance)
  match (@turn_at_waypoint(distance, spot.leg), @turn_at_pole(distance)) {
    (some(waypoint), some(pole)) if waypoint.gap <= pole.gap => waypoint.heading
    (some(waypoint), none) => waypoint.heading
    (_, some(pole)) => pole.heading
    (none, none) => @heading_at(spot)
  }
}

// A distance is at the nearest waypoint if it's that waypoint's run in any unit, or is short of
// that run by no more than the allowance.
fn Route.turn_at_waypoint(self, distance: Length, leg: Size) -> Turn? fails NoSingleAnswer {
  require leg < @legs.size

  waypoint = @nearest_waypoint(distance, leg)
  run = @runs[waypoint]

  // A run can come back from other units too long, as well as too short. Beside a pole, a last
  // digit is enough to swing a great circle's heading.
  gap = if run.may_come_back_as(distance) { 0.0 } else { run.meters - distance.meters }
  if 0.0 <= gap <= @allowance() { Turn { gap, heading: @heading_from(waypoint) } } else { none }
}

// A distance is at the nearest pole if it's within the allowance on either side.
fn Route.turn_at_pole(self, distance: Length) -> Turn? {
  passed = @poles.partition_point(pole => pole.run <= distance.meters)
  pole = try @poles[max(passed - 1, 0)..].first_items(2)
    .min_by(each => (each.run - distance.meters).abs())
  gap = (pole.run - distance.meters).abs()
  if gap <= @allowance() { Turn { gap, heading: pole.heading } } else { none }
}

// The index of the waypoint whose run is nearest to a distance that falls on some leg. A tie goes
// to the last of them, except at the route's start.
fn Route.nearest_waypoint(self, distance: Length, leg: Size) -> Size {
  require leg < @legs.size

  claim result <= @legs.size

  (start, end) = (@runs[leg].meters, @runs[leg + 1].meters)
  if distance.meters == 0.0 or distance.meters - start < end - distance.meters { return leg }
  leg + 1 + @runs[leg + 2..].partition_point(run => run.meters <= end)
}

// The heading of the leg that a waypoint belongs to, at the end that's nearer to it.
fn Route.heading_from(self, waypoint: Size) -> Bearing fails NoSingleAnswer {
  require waypoint <= @legs.size

  owner = @owners[waypoint]
  @legs[owner].heading_at(if owner >= waypoint { 0.0 } else { 1.0 })
}

fn Route.heading_at(self, spot: Spot) -> Bearing fails NoSingleAnswer {
  require spot.leg < @legs.size

  if spot.fraction == 1.0 { return @heading_from(spot.leg + 1) }

  // A leg that doesn't own its start goes nowhere, so all of it is at that waypoint.
  if @owners[spot.leg] != spot.leg { return @heading_from(spot.leg) }
  @legs[spot.leg].heading_at(spot.fraction)
}
