// Fails if a leg takes more than a few seconds to be planned in whole minutes, or to be refused.
// It's a script because a test's clock is simulated.

import random { Rng }
import sphere { Length, NoWholeMinutePlan, Position, Sphere }

const patience = 3s

// A great circle's ends in degrees north and east, and a limit in meters.
data Request { from: (F64, F64), to: (F64, F64), limit: F64 }

// Each of these has been slow.
const known = [
  Request { from: (-63.4657, 111.10265), to: (-24.3506, -68.882215), limit: 686.0 },
  Request {
    from: (89.24664500570876, -124.8067342786598),
    to: (-89.24664466934618, 55.19326602289047),
    limit: 865.9,
  },
  Request { from: (52.0, -29.9855), to: (-77.0, -29.9665), limit: 160.0 },
  Request { from: (89.0, 48.25), to: (-75.0, 48.2825), limit: 277.8 },
  Request { from: (79.0, 10.012), to: (-52.0, -169.983), limit: 185.2 },
  Request { from: (85.0, 10.002), to: (-55.0, -170.004), limit: 60.0 },
  Request {
    from: (89.98166385892382, -107.67792542251675),
    to: (-89.98166389691505, 72.32206607487926),
    limit: 190.1,
  },
  Request {
    from: (-89.77223754514814, -179.99992624418402),
    to: (89.77223629520017, 7.375849903235077e-05),
    limit: 27.756730060056235,
  },
]

fn main() {
  var rng = random.new(1)
  for _ in 0..24 {
    (from, to) = long_leg(edit rng)

    // The search is longest where a limit only just has a plan, or only just hasn't.
    var refused = 1.0, planned = 1852.0
    for _ in 0..10 {
      limit = (refused + planned) / 2.0
      if has_plan_in_time(Request { from, to, limit }) { planned = limit } else { refused = limit }
    }
  }

  for request in known { _ = has_plan_in_time(request) }
}

// Ends whose great circle has many whole minutes beside it, because it's close to a meridian or to
// the equator, or passes a pole.
fn long_leg(edit rng: Rng) -> ((F64, F64), (F64, F64)) {
  (east, drift) = (rng.float(), 0.05 * rng.float())
  (north, south) = (90.0 - 40.0 * rng.float().powi(4), 40.0 * rng.float().powi(4) - 90.0)
  match rng.below(4) {
    0 => ((drift, east), (-0.05 * rng.float(), 179.0))
    1 => ((north, east), (south / 2.0, east + 180.0 + drift))
    else => ((north, east), (south, east + drift))
  }
}

data TooSlow { request: Request, took: Duration }

fn has_plan_in_time(request: Request) -> Bool {
  (from, to) = (Position(request.from.0, request.from.1), Position(request.to.0, request.to.1))
  route = Sphere.earth().route(from, [:great_circle(to)])
  started = Clock.monotonic()
  plan = route.steering_plan_in_whole_minutes(
    Length.from_meters(request.limit)
  ) catch NoWholeMinutePlan(_) {
    none
  }

  took = Clock.monotonic() - started
  if took > patience { fail TooSlow { request, took } }
  plan is not none
}
