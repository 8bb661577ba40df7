// Several legs, end to end.

import math { ExactSum }
import ./degrees { tolerance }
import ./leg { Fraction, Leg, share }
import ./measures { Bearing, Latitude, Length, OutOfRange }
import ./planning/minutes { is_at_whole_minutes }
import ./planning/ordinary
import ./planning/steering { limit_in_degrees }
import ./planning/whole_minutes
import ./position { Position }
import ./progress { Progress }
import ./radius { Radius }
import ./reason { NoSingleAnswer, NoSingleLeg, NoWholeMinutePlan }
import ./route_leg { RouteLeg, Spot, Stage }

pub type Route {
  radius: Radius,
  // Each leg starts at the waypoint that has the same index.
  legs: List<RouteLeg>,
  waypoints: List<Position>,
  runs: List<Length>,
  // The runs in degrees, which keep their digits on a sphere of any size.
  arcs: List<F64>,
  // The index of the leg that each waypoint belongs to.
  owners: List<Size>,
  // The poles that its great circles pass over, in order.
  poles: List<PolePassed>,
}
  claim @legs.size >= 1 and @waypoints.size == @legs.size + 1
  claim @runs.size == @waypoints.size and @arcs.size == @waypoints.size
  claim @owners.size == @waypoints.size and every owner in @owners { owner < @legs.size }
  claim every at, leg in @legs { identical(@waypoints[at + 1], leg.to()) }

// A pole's run in meters, and the heading that the route leaves it on.
data PolePassed { run: F64, heading: Bearing }

pub fn through(start: Position, stages: [Stage], radius: Radius) -> Route
    fails OutOfRange | NoSingleLeg {
  claim if stages.is_empty() { fails OutOfRange.waypoints(_) }
  claim if succeeds {
    identical(result.from(), start) and result.legs.size == stages.size
  }

  claim if succeeds {
    every at, stage in stages {
      stage.is_taken_by(result.legs[at])
        and identical(result.waypoints[at + 1], result.legs[at].to())
    }
  }

  var legs = List<RouteLeg>(), from = start
  for index, stage in stages {
    invariant legs.size == index and every at in 0..index { stages[at].is_taken_by(legs[at]) }

    leg = stage.leg_from(from, radius) catch reason { fail NoSingleLeg { leg: index, reason } }
    from = leg.to()
    legs.push(leg)
  }

  joining(start, legs, radius)
}

fn joining(start: Position, take legs: List<RouteLeg>, radius: Radius) -> Route fails OutOfRange {
  claim if succeeds {
    identical(result.from(), start) and identical(result.legs, old legs)
  }

  claim never (fails :limit(_))

  if legs.is_empty() { fail :waypoints(1) }

  // A plain sum's rounding grows faster than the allowance past the end does, so a long route could
  // refuse the length of the same route in reverse.
  var total = ExactSum.new(), waypoints: List<Position> = [start], arcs: List<F64> = [0.0]
  for leg in legs {
    total.add(leg.arc())
    waypoints.push(leg.to())
    arcs.push(total.value())
  }

  runs = arcs.map(arc => radius.length_of_many_turns(arc))
  owners = owners_of_waypoints(legs)
  poles = poles_passed(legs, runs)
  Route { radius, legs, waypoints, runs, arcs, owners, poles }
}

fn poles_passed(legs: [RouteLeg], runs: [Length]) -> List<PolePassed> {
  require runs.size == legs.size + 1

  var poles = List<PolePassed>()
  for index, leg in legs {
    :great_circle(course) = leg else continue
    (fraction, heading) = course.over_pole() else continue
    poles.push(PolePassed { run: run_of(runs, Spot { leg: index, fraction }), heading })
  }

  poles
}

// A waypoint belongs to the next leg that goes somewhere, or else to the last one that does, or
// else to the first leg.
fn owners_of_waypoints(legs: [RouteLeg]) -> List<Size> {
  var owners = List<Size>(), latest: Size = 0
  for index, leg in legs {
    if leg.goes_somewhere() {
      owners.grow_to(index + 1, index)
      latest = index
    }
  }

  owners.grow_to(legs.size + 1, latest)
  owners
}

pub fn Route.legs(self) -> [RouteLeg] { @legs }
pub fn Route.waypoints(self) -> [Position] { @waypoints }

// Each waypoint's distance along the route.
pub fn Route.runs(self) -> [Length] { @runs }

pub fn Route.from(self) -> Position { @waypoints[0] }
pub fn Route.to(self) -> Position { @waypoints[@legs.size] }
pub fn Route.length(self) -> Length { @runs[@legs.size] }

// The point at a fraction of the route's length, from 0 to 1.
pub fn Route.point_at(self, fraction: F64) -> Position fails OutOfRange {
  claim succeeds == (0.0 <= fraction <= 1.0)
  claim if succeeds and fraction == 0.0 { identical(result, @from()) }
  claim if succeeds and fraction == 1.0 { identical(result, @to()) }

  if not (0.0 <= fraction <= 1.0) { fail :fraction(fraction) }
  @point(fraction)
}

// The point that's reached after covering a distance along the route. A distance that's past the
// end by no more than 1e-12 degrees of arc for each leg gives the end.
pub fn Route.point_after(self, distance: Length) -> Position fails OutOfRange {
  claim if @is_overshot_by(distance) { fails :past_the_end(_) } else { succeeds }

  @position_of(@spot_after(distance))
}

// The heading after covering a distance along the route. At a waypoint, it's that of the leg that
// the waypoint belongs to, and so it is just short of one, by up to 1e-12 degrees of arc for each
// leg. That near to either side of a pole that a great circle passes over, it's the heading on
// leaving the pole. It fails with `:same_place` if the route goes nowhere.
pub fn Route.heading_after(self, distance: Length) -> Bearing fails OutOfRange | NoSingleAnswer {
  claim (fails OutOfRange.past_the_end(_)) == @is_overshot_by(distance)

  waypoint = @nearest_run(distance)

  // A run can come back from other units too long, as well as too short. Beside a pole, a last
  // digit is enough to swing a great circle's heading.
  if waypoint.may_come_back_as(distance) { return @heading_at(waypoint) }

  short_by = waypoint.meters - distance.meters
  is_turning = 0.0 <= short_by <= @allowance()
  if @nearest_pole(distance) is some(pole) {
    gap = (pole.run - distance.meters).abs()
    if gap <= @allowance() and not (is_turning and short_by <= gap) { return pole.heading }
  }

  @heading_at(if is_turning { waypoint } else { distance })
}

fn Route.nearest_pole(self, distance: Length) -> PolePassed? {
  passed = @poles.partition_point(pole => pole.run <= distance.meters)
  @poles[max(passed - 1, 0)..].first_items(2).min_by(pole => (pole.run - distance.meters).abs())
}

// The waypoint's run that's nearest to a distance. A tie goes to the later one.
fn Route.nearest_run(self, distance: Length) -> Length fails OutOfRange {
  leg = @spot_after(distance).leg
  (start, end) = (@runs[leg], @runs[leg + 1])
  if distance.meters - start.meters < end.meters - distance.meters { start } else { end }
}

fn Route.heading_at(self, distance: Length) -> Bearing fails NoSingleAnswer {
  spot = spot_among(@runs, distance.meters, run => run.meters)
  owner = @owner_of(spot)

  // If another leg owns the spot, the spot is at that leg's nearer end.
  fraction: Fraction = if owner == spot.leg {
    spot.fraction
  } else if owner > spot.leg {
    0.0
  } else {
    1.0
  }

  @legs[owner].heading_at(fraction)
}

spec fn Route.is_overshot_by(self, distance: Length) -> Bool {
  distance.meters - @length().meters > @radius.length.meters * 1e-12.to_radians() * F64(@legs.size)
}

// The points that cut the route into parts of equal length, including both of its ends.
pub fn Route.divide(self, parts: Int) -> List<Position> fails OutOfRange {
  claim succeeds == (parts >= 1)
  claim if succeeds { result.size == parts + 1 }
  claim if succeeds {
    identical(result[0], @from()) and identical(result[parts], @to())
  }

  claim if succeeds {
    every part in 1..parts { identical(result[part], @point_at(F64(part) / F64(parts))) }
  }

  if parts < 1 { fail :parts(parts) }
  var points: List<Position> = [@from()]
  for part in 1..parts { points.push(@point(share(F64(part), F64(parts)))) }
  points.push(@to())
  points
}

// How far along the route a ship has got, going by the route's nearest point to it. If several
// points are equally near, it fails with `:equally_near_on_route` and the first of them.
pub fn Route.progress(self, ship: Position) -> Progress fails NoSingleAnswer {
  (stop, is_tied) = progress.choose(@legs, ship)
  run = run_of(@runs, stop.spot)
  found = Progress {
    position: stop.position,
    leg: @owner_of(stop.spot),
    run: along_route(run),
    to_go: along_route(@length().meters - run),
    distance: @radius.length_of(stop.arc),
  }

  if is_tied { fail :equally_near_on_route(found) }
  found
}

// A route of rhumb legs that keeps this one's waypoints and rhumb legs, and is never farther than
// `limit` from its great-circle legs. It adds no waypoint that it could do without. The limit must
// be at least a ten-millionth of the radius.
pub fn Route.steering_plan(self, limit: Length) -> Route fails OutOfRange {
  claim (fails :limit(_)) == (limit.meters == 0.0 or limit.meters < 1e-7 * @radius.length.meters)
  claim if succeeds {
    every leg in result.legs { leg is :rhumb(_) }
  }

  degrees = limit_in_degrees(limit, @radius)
  var legs = List<RouteLeg>()
  for leg in @legs {
    match leg {
      :great_circle(course) => for steady in ordinary.legs_along(course, degrees) {
        legs.push(:rhumb(steady))
      }
      :rhumb(_) => legs.push(leg)
    }
  }

  joining(@from(), legs, @radius)
}

// A steering plan whose added waypoints are at whole minutes of latitude and longitude, within a
// minute of their legs. It fails with NoWholeMinutePlan if no such plan keeps to the limit, which
// takes a limit that's under a nautical mile on Earth.
pub fn Route.steering_plan_in_whole_minutes(self, limit: Length) -> Route
    fails OutOfRange | NoWholeMinutePlan {
  claim (fails OutOfRange.limit(_))
    == (limit.meters == 0.0 or limit.meters < 1e-7 * @radius.length.meters)
  claim if succeeds {
    every leg in result.legs { leg is :rhumb(_) }
  }

  // Every turn that's added is at whole minutes.
  claim if succeeds {
    every waypoint in result.waypoints { is_at_whole_minutes(waypoint) or @has_waypoint(waypoint) }
  }

  // None of the route's own waypoints is lost or moved.
  claim if succeeds {
    identical(result.from(), @from()) and identical(result.to(), @to())
  }

  claim if succeeds {
    every waypoint in @waypoints { result.has_waypoint(waypoint) }
  }

  degrees = limit_in_degrees(limit, @radius)
  var legs = List<RouteLeg>()

  // The index of the last of the plan's legs for each of the route's.
  spec var ends = List<Int>()
  for index, leg in @legs {
    invariant ends.size == index and (index == 0 or ends[index - 1] == legs.size - 1)
    invariant every at, end in ends {
      0 <= end < legs.size and identical(legs[end].to(), @waypoints[at + 1])
    }

    invariant every kept in legs { is_at_whole_minutes(kept.to()) or @has_waypoint(kept.to()) }

    match leg {
      :great_circle(course) => {
        steered = whole_minutes.legs_along(course, degrees)
          else fail NoWholeMinutePlan { leg: index }
        legs.append(steered.map(steady => :rhumb(steady)))
      }
      :rhumb(_) => legs.push(leg)
    }

    spec ends += [legs.size - 1]
  }

  joining(@from(), legs, @radius)
}

spec fn Route.has_waypoint(self, place: Position) -> Bool {
  any waypoint in @waypoints { identical(waypoint, place) }
}

fn along_route(meters: F64) -> Length {
  Length.from_meters(meters) catch _ { panic("a run is from 0 to the route's length") }
}

fn Route.point(self, fraction: Fraction) -> Position {
  if fraction == 0.0 { return @from() }
  if fraction == 1.0 { return @to() }
  @position_of(spot_among(@arcs, fraction * @arcs[@legs.size], arc => arc))
}

fn Route.position_of(self, spot: Spot) -> Position {
  require spot.leg < @legs.size

  @legs[spot.leg].point(spot.fraction)
}

fn Route.owner_of(self, spot: Spot) -> Size {
  require spot.leg < @legs.size

  @owners[if spot.fraction == 1.0 { spot.leg + 1 } else { spot.leg }]
}

// A spot's run, in meters.
fn run_of(runs: [Length], spot: Spot) -> F64 {
  require spot.leg < runs.size - 1

  (start, end) = (runs[spot.leg].meters, runs[spot.leg + 1].meters)

  // Rounding mustn't change a waypoint's run, or carry a point past the next waypoint.
  if spot.fraction == 1.0 { end } else { min(start + spot.fraction * (end - start), end) }
}

// How many meters a distance may be off by rounding alone.
fn Route.allowance(self) -> F64 { @radius.length_of(tolerance).meters * F64(@legs.size) }

fn Route.spot_after(self, distance: Length) -> Spot fails OutOfRange {
  if distance.meters - @length().meters > @allowance() { fail :past_the_end(distance.meters) }
  spot_among(@runs, distance.meters, run => run.meters)
}

// Where an amount falls among a route's rising marks, which it has one of for each waypoint. An
// amount that's equal to a mark gives that waypoint exactly.
fn spot_among<Mark>(marks: [Mark], amount: F64, amount_of: fn(Mark) -> F64) -> Spot {
  require marks.size >= 2

  claim result.leg < marks.size - 1

  if amount == 0.0 { return Spot { leg: 0, fraction: 0.0 } }
  ends = marks[1..]
  if amount >= amount_of(ends[ends.size - 1]) { return Spot { leg: ends.size - 1, fraction: 1.0 } }
  leg = ends.partition_point(end => amount_of(end) <= amount)
  (start, end) = (amount_of(marks[leg]), amount_of(ends[leg]))
  Spot { leg, fraction: share(amount - start, end - start) }
}

// The farthest north that the route gets.
pub fn Route.highest_latitude(self) -> Latitude {
  claim every leg in @legs { leg.highest_latitude().degrees <= result.degrees }
  claim any leg in @legs { leg.highest_latitude() == result }

  peaks = @legs.map(leg => leg.highest_latitude())
  peaks.max_by(peak => peak.degrees) else panic("a route has a leg")
}

// The farthest south that the route gets.
pub fn Route.lowest_latitude(self) -> Latitude {
  claim every leg in @legs { leg.lowest_latitude().degrees >= result.degrees }
  claim any leg in @legs { leg.lowest_latitude() == result }

  troughs = @legs.map(leg => leg.lowest_latitude())
  troughs.min_by(trough => trough.degrees) else panic("a route has a leg")
}
