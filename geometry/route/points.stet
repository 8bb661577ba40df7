// Points along a route, and the one that a ship has got to.

part of route

// The point at a fraction of the route's length, from 0 to 1.
pub fn Route.point_at(self, fraction: F64) -> Position fails OutOfRange {
  claim succeeds == (0.0 <= fraction <= 1.0)
  claim if succeeds and fraction == 0.0 { identical(result, @from()) }
  claim if succeeds and fraction == 1.0 { identical(result, @to()) }

  if not (0.0 <= fraction <= 1.0) { fail :fraction(fraction) }
  @point(fraction)
}

// The point that's reached after covering a distance along the route. A distance that's past the
// end by no more than 1e-12 degrees of arc for each leg gives the end.
pub fn Route.point_after(self, distance: Length) -> Position fails OutOfRange {
  claim if @is_overshot_by(distance) { fails :past_the_end(_) } else { succeeds }

  @position_of(@spot_after(distance))
}

// The points that cut the route into parts of equal length, including both of its ends.
pub fn Route.divide(self, parts: Int) -> List<Position> fails OutOfRange {
  claim succeeds == (parts >= 1)
  claim if succeeds { result.size == parts + 1 }
  claim if succeeds {
    identical(result[0], @from()) and identical(result[parts], @to())
  }

  claim if succeeds {
    every part in 1..parts { identical(result[part], @point_at(F64(part) / F64(parts))) }
  }

  if parts < 1 { fail :parts(parts) }
  var points: List<Position> = [@from()]
  for part in 1..parts { points.push(@point(share(F64(part), F64(parts)))) }
  points.push(@to())
  points
}

fn Route.point(self, fraction: Fraction) -> Position {
  if fraction == 0.0 { return @from() }
  if fraction == 1.0 { return @to() }
  @position_of(spot_among(@arcs, fraction * @arcs[@legs.size], arc => arc))
}

// How far along the route a ship has got, going by the route's nearest point to it. If several
// points are equally near, it fails with `:equally_near_on_route` and the first of them.
pub fn Route.progress(self, ship: Position) -> Progress fails NoSingleAnswer {
  (stop, is_tied) = progress.choose(@legs, ship)
  run = run_of(@runs, stop.spot)
  found = Progress {
    position: stop.position,
    leg: @owner_of(stop.spot),
    run: along_route(run),
    to_go: along_route(@length().meters - run),
    distance: @radius.length_of(stop.arc),
  }

  if is_tied { fail :equally_near_on_route(found) }
  found
}

fn along_route(meters: F64) -> Length {
  Length.from_meters(meters) catch _ { panic("a run is from 0 to the route's length") }
}
