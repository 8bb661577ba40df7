import random
import sphere { Leg, Position, Progress, Route, Stage }
import ./model { rounding, unit_sphere }
import ./passages { any_route, great_circles, rhumbs, route_a, small_sphere }
import ./places
import ./model_leg { ModelLeg }

// The leg, and then the kilometers run, to go and off the route, to six places.
fn figures(found: Progress) -> (Int, List<F64>) {
  (found.leg, [found.run, found.to_go, found.distance].map(each => each.kilometers().round_to(6)))
}

fn any_progress(route: Route, ship: Position) -> Progress {
  route.progress(ship) catch :equally_near_on_route(first) { first }
}

// On the equator or a meridian, both kinds of leg take the same route.
fn either_kind(coordinates: [(F64, F64)]) -> Route {
  each(great_circles(small_sphere(), coordinates), rhumbs(small_sphere(), coordinates))
}

test "a ship beside a leg is abreast of its nearest point" {
  found = route_a().progress(Position(30.0, 91.0))
  expect found.position.latitude.degrees.round_to(6) == 30.003779
  expect found.position.longitude.degrees == 90.0
  expect figures(found) == (1, [120.003779, 59.996221, 0.866014])
}

test "a ship outside a corner is nearest to that one waypoint, on the next leg" {
  found = route_a().progress(Position(-1.0, 91.0))
  expect found.position == Position(0.0, 90.0) and found.run == route_a().runs()[1]
  expect figures(found) == (1, [90.0, 90.0, 1.414178])
}

test "a ship inside a corner is equally near both legs" {
  route = either_kind([(0.0, -10.0), (0.0, 0.0), (10.0, 0.0)])
  ship = Position(1.0.to_radians().sin().atan().to_degrees(), -1.0)
  expect route.progress(ship) fails :equally_near_on_route(first)
    and figures(first) == (0, [9.0, 11.0, 0.999848])
}

test "a repeated waypoint is one point, and doesn't tie with a point just beside it" {
  route = either_kind([(0.0, 0.0), (0.0, 10.0), (0.0, 10.0), (0.0, 20.0)])
  (east, leg) = each((10.0000001, 2), (10.0, 2), (9.9999999, 0))
  found = route.progress(Position(1.0, east))
  expect found.leg == leg and found.run.kilometers().is_near(east, 1e-12)
  expect found.distance.kilometers().is_near(1.0, 1e-12)
}

test "a place that the route comes back to is two points, but its turn is one" {
  route = either_kind([(0.0, 0.0), (0.0, 10.0), (0.0, 0.0)])
  expect route.progress(Position(1.0, 4.0)) fails :equally_near_on_route(first)
    and model.angle(first.position, Position(0.0, 4.0)) <= rounding
    and figures(first) == (0, [4.0, 16.0, 1.0])
  expect route.progress(Position(0.0, each(0.0, -1.0, 9.9999999999))) fails :equally_near_on_route(
    _
  )

  turn = route.progress(each(Position(0.0, 11.0), Position(1.0, 10.0)))
  expect turn.position == Position(0.0, 10.0) and figures(turn) == (1, [10.0, 10.0, 1.0])
}

test "two passes are equally near only within the tolerance" {
  (south, is_tied) = each((0.9e-12, true), (1.1e-12, false))
  route = either_kind([(0.0, 0.0), (-10.0, 0.0), (south, 0.0)])
  ship = Position(5.0, 0.0)
  expect (route.progress(ship) fails :equally_near_on_route(_)) == is_tied
  expect any_progress(route, ship).position == if is_tied { route.from() } else { route.to() }
}

test "a leg that circles the ship is a tie, unless the route gets nearer elsewhere" {
  (pole, circling) = (Position(90.0, 0.0), [(60.0, 0.0), (70.0, 0.0), (70.0, 100.0)])
  expect rhumbs(small_sphere(), circling + [(60.0, 100.0)])
      .progress(pole) fails :equally_near_on_route(first)
    and first.position == Position(70.0, 0.0)
    and first.leg == 1
  expect rhumbs(small_sphere(), circling + [(80.0, 100.0)]).progress(pole).to_go.meters == 0.0
}

test "the last waypoint belongs to the last leg that goes somewhere, or else to the first leg" {
  ship = Position(0.0, 12.0)
  moving = either_kind([(0.0, 0.0), (0.0, 0.0), (0.0, 10.0), (0.0, 10.0)])
  expect figures(moving.progress(ship)) == (1, [10.0, 0.0, 2.0])
  still = either_kind([(0.0, 5.0), (0.0, 5.0), (0.0, 5.0)])
  expect figures(still.progress(ship)) == (0, [0.0, 0.0, 7.0])
}

test "a ship abreast of a waypoint on a straight route is at it, however far off" (seed: u32) {
  var rng = random.new(seed)
  for _ in 0..50 {
    (from, to) = (places.ordinary_place(edit rng), places.ordinary_place(edit rng))
    truth = ModelLeg(from, to)
    if not (0.5 < truth.arc() < 2.5) { continue }
    joint = unit_sphere().great_circle(from, to).point_at(0.5)
    route = unit_sphere().route(from, [:great_circle(joint), :great_circle(to)])
    aside = (90.0 - 90.0 * 10.0.pow(-6.0 * rng.float())).to_radians()
    ship = model.position(model.vector(joint).scale(aside.cos()) + truth.axis.scale(aside.sin()))
    found = route.progress(ship)
    expect found.position == joint and found.leg == 1 and found.run == route.runs()[1]
  }
}

test "a ship at any waypoint that's passed once is at it, on the next leg" (seed: u32) {
  var rng = random.new(seed)
  for _ in 0..50 {
    (from, joint) = places.any_pair(edit rng)
    to = places.ordinary_place(edit rng)
    if model.angle(from, joint) <= 2.0 * model.tolerance { continue }
    first = if rng.chance(0.5) { Stage.rhumb(joint) } else { Stage.great_circle(joint) }
    route = unit_sphere().route(from, [first, :great_circle(to)]) catch _ { continue }
    found = route.progress(joint)
    expect found.position == joint and found.leg == 1 and found.distance.meters == 0.0
    expect route.progress(to).to_go.meters == 0.0
  }
}

test "a search along any route finds nothing nearer, and the figures agree" (seed: u32) {
  var rng = random.new(seed)
  for _ in 0..10 {
    route = any_route(edit rng)
    waypoint = route.waypoints()[rng.below(route.waypoints().size)]
    beside = if rng.chance(0.5) { waypoint } else { route.point_at(rng.float()) }
    ship = places.related_place(edit rng, beside)
    found = any_progress(route, ship)
    for leg in route.legs() {
      searched = model.least(fraction => model.angle(leg.point_at(fraction), ship))
      expect found.distance.meters <= searched + model.tolerance + rounding
    }

    slack = rounding * F64(route.legs().size)
    expect found.distance.meters.is_near(model.angle(found.position, ship), rounding)
    expect model.angle(route.point_after(found.run), found.position) <= slack
    expect (found.run.meters + found.to_go.meters).is_near(route.length().meters, slack)

    // Legs that go nowhere may lie between a waypoint and the leg that it belongs to.
    on_leg = route.legs()[found.leg].nearest_point(found.position)
    expect on_leg.distance.meters <= model.tolerance * F64(route.legs().size) + rounding
  }
}

test "any route that's sailed out and back ties, except at its turn" (seed: u32) {
  var rng = random.new(seed)
  for _ in 0..50 {
    (home, away) = (places.ordinary_place(edit rng), places.ordinary_place(edit rng))
    is_rhumb = rng.chance(0.5)
    stages = [away, home].map(to => if is_rhumb { Stage.rhumb(to) } else { Stage.great_circle(to) })
    route = unit_sphere().route(home, stages)
    ship = places.any_place(edit rng)
    outward = route.legs()[0].nearest_point(ship)
    if outward.fraction == 1.0 {
      expect route.progress(ship).position == away
    } else {
      expect route.progress(ship) fails :equally_near_on_route(first)
        and first.leg == 0
        and first.position == outward.position
    }
  }
}
