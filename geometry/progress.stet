// The point of a route that's nearest to a ship.

import ./degrees { tolerance }
import ./leg { Leg }
import ./measures { Length }
import ./nearest { Candidate, candidate, candidates_on }
import ./position { Position }
import ./route_leg { RouteLeg, Spot }
import ./view { Arc, arc_between, are_apart }

pub data Progress {
  // The route's nearest point to the ship.
  position: Position,
  // The index of the leg that the point is on. For a waypoint, that's the leg that it belongs to.
  leg: Int,
  // The distances along the route from its start to the point, and from the point to its end.
  run: Length,
  to_go: Length,
  // The shortest distance from the point to the ship.
  distance: Length,
}

// A point that may be the nearest. It's a dip if no small step along the route gets any nearer.
pub data Stop { spot: Spot, position: Position, arc: Arc, is_dip: Bool }

// The first of the route's nearest points, and whether another is as near.
pub fn choose(legs: [RouteLeg], ship: Position) -> (Stop, Bool) {
  require legs.size >= 1

  claim result.0.spot.leg < legs.size

  stops = stops_on(legs, ship)
  least = stops.min_by(stop => stop.arc) else panic("a route's ends are always stops")

  // As on a leg, only dips can tie, and the least stands in for a dip that rounding hid.
  first = stops.find_where(stop => is_dip_as_near(stop, least)) else return (least, false)
  last = stops.find_last_where(stop => is_dip_as_near(stop, least)) else first

  // Dips at one place are still two points if the route goes anywhere else between them.
  chosen = stops[first]
  (chosen, stops[first..=last].any(stop => are_apart(stop.position, chosen.position)))
}

fn is_dip_as_near(stop: Stop, least: Stop) -> Bool {
  stop.is_dip and stop.arc <= least.arc + tolerance
}

// The waypoints, and the dips between them, in the order that the route passes them. A waypoint is
// a dip only if it's one both for the leg that arrives and for the leg that leaves.
fn stops_on(legs: [RouteLeg], ship: Position) -> List<Stop> {
  require legs.size >= 1

  claim every stop in result { stop.spot.leg < legs.size }

  var stops = List<Stop>(), joint = stop_at(legs, 0, candidate(legs[0], 0.0, ship, true))
  for index, leg in legs {
    // A leg that goes nowhere is one point with the waypoint before it, and the nearest part of
    // them stands for it all.
    if not leg.goes_somewhere() {
      for repeat in candidates_on(leg, ship) {
        if repeat.arc < joint.arc {
          joint = Stop { ..stop_at(legs, index, repeat), is_dip: joint.is_dip }
        }
      }

      continue
    }

    (start, dip, end) = candidates_for_joining(leg, ship)
    stops.push(Stop { ..joint, is_dip: joint.is_dip and start.is_dip })
    if dip is some(between) { stops.push(stop_at(legs, index, between)) }
    joint = stop_at(legs, index, end)
  }

  stops.push(joint)
  stops
}

fn stop_at(legs: [RouteLeg], index: Size, found: Candidate) -> Stop {
  require index < legs.size

  Stop {
    spot: Spot { leg: index, fraction: found.fraction },
    position: legs[index].point(found.fraction),
    arc: found.arc,
    is_dip: found.is_dip,
  }
}

// A leg's start, any dip between its ends, and its end. Rounding can move a dip off a waypoint and
// onto either leg or both, which would name the wrong leg or make a tie. So an end takes the place
// of a dip that it can't be told from.
fn candidates_for_joining(leg: RouteLeg, ship: Position) -> (Candidate, Candidate?, Candidate) {
  candidates = candidates_on(leg, ship)
  (start, end) = (candidates[0], candidates[candidates.size - 1])
  [_, dip, _] = candidates else return (start, none, end)
  is_at_start = is_as_good_as(leg, start, dip, ship)
  is_at_end = is_as_good_as(leg, end, dip, ship)
  (
    Candidate { ..start, is_dip: start.is_dip or is_at_start },
    Candidate { ..dip, is_dip: not (is_at_start or is_at_end) },
    Candidate { ..end, is_dip: end.is_dip or is_at_end },
  )
}

fn is_as_good_as(leg: RouteLeg, end: Candidate, dip: Candidate, ship: Position) -> Bool {
  // The more nearly a leg circles the ship, the farther rounding moves its dip.
  is_abreast = leg.closing_rate(end.fraction, ship).abs() <= tolerance.to_radians()
  is_beside = arc_between(leg.point(end.fraction), leg.point(dip.fraction)) <= tolerance
  (is_abreast or is_beside) and end.arc <= dip.arc + tolerance
}
