// A route's steering plans. Each great-circle leg is planned by itself, in geometry/planning.

part of route

// A route of rhumb legs that keeps this one's waypoints and rhumb legs, and is never farther than
// `limit` from its great-circle legs. It adds no waypoint that it could do without. The limit must
// be at least a ten-millionth of the radius.
pub fn Route.steering_plan(self, limit: Length) -> Route fails OutOfRange {
  claim (fails :limit(_)) == (limit.meters == 0.0 or limit.meters < 1e-7 * @radius.length.meters)
  claim if succeeds {
    every leg in result.legs { leg is :rhumb(_) }
  }

  degrees = limit_in_degrees(limit, @radius)
  joining(@from(), @steered_legs((course, _) => ordinary.legs_along(course, degrees)), @radius)
}

// A steering plan whose added waypoints are at whole minutes of latitude and longitude, within a
// minute of their legs. It fails with NoWholeMinutePlan if no such plan keeps to the limit, which
// takes a limit that's under a nautical mile on Earth.
pub fn Route.steering_plan_in_whole_minutes(self, limit: Length) -> Route
    fails OutOfRange | NoWholeMinutePlan {
  claim (fails OutOfRange.limit(_))
    == (limit.meters == 0.0 or limit.meters < 1e-7 * @radius.length.meters)
  claim if succeeds {
    every leg in result.legs { leg is :rhumb(_) }
  }

  // Every turn that's added is at whole minutes.
  claim if succeeds {
    every waypoint in result.waypoints { is_at_whole_minutes(waypoint) or @has_waypoint(waypoint) }
  }

  // None of the route's own waypoints is lost or moved.
  claim if succeeds {
    identical(result.from(), @from()) and identical(result.to(), @to())
  }

  claim if succeeds {
    every waypoint in @waypoints { result.has_waypoint(waypoint) }
  }

  degrees = limit_in_degrees(limit, @radius)
  legs = @steered_legs((course, index) => {
    whole_minutes.legs_along(course, degrees) else fail NoWholeMinutePlan { leg: index }
  })

  joining(@from(), legs, @radius)
}

// The route's legs, with each great circle replaced by the rhumb legs that `steer` gives for it and
// its index.
fn Route.steered_legs<E>(
  self,
  steer: fn(GreatCircleLeg, Int) -> List<RhumbLeg> fails E,
) -> List<RouteLeg> fails E {
  var legs = List<RouteLeg>()

  // The index of the last of the plan's legs for each of the route's.
  spec var ends = List<Int>()
  for index, leg in @legs {
    invariant ends.size == index and (index == 0 or ends[index - 1] == legs.size - 1)
    invariant every at, end in ends {
      0 <= end < legs.size and identical(legs[end].to(), @waypoints[at + 1])
    }

    match leg {
      :great_circle(course) => legs.append(steer(course, index).map(steady => :rhumb(steady)))
      :rhumb(_) => legs.push(leg)
    }

    spec ends += [legs.size - 1]
  }

  legs
}

spec fn Route.has_waypoint(self, place: Position) -> Bool {
  any waypoint in @waypoints { identical(waypoint, place) }
}
