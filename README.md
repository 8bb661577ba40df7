# sphere
Distances, bearings, waypoints and crossings for routes on a sphere. A *great-circle leg* is the shortest route between two positions, and a *rhumb leg* holds one compass heading. A *route* joins legs of either kind, and its *steering plan* follows it closely with rhumb legs alone.

Add it to a Stet program with `stet add DIR geo/sphere`, where DIR is this folder.

```stet
import geo/sphere { Leg, Position, Sphere }  // Leg brings the methods that both kinds of leg have.

fn main() {
  earth = Sphere.earth()
  london = Position(51.5, -0.1)  // Degrees north, then degrees east.
  leg = earth.great_circle(london, Position(40.7, -74.0))

  Console.print(leg.length().kilometers().to_fixed(0))  // 5573
  Console.print(leg.initial_bearing().degrees.to_fixed(1))  // 288.3
  for point in leg.divide(4) { Console.print("{point}") }  // Five points, from 51.5°N 0.1°W.

  nearest = leg.nearest_point(Position(64.1, -21.9)) catch :equally_near(first) { first }
  Console.print("{nearest.distance.kilometers().to_fixed(0)} km from Reykjavik")

  _ = earth.great_circle(london, Position(-51.5, 179.9)) catch reason { Console.print("{reason}") }
}
```

This plans a passage, and follows it:

```stet
import geo/sphere { Length, Position, Sphere }

fn main() {
  // A start, and then each waypoint with the kind of leg that leads to it.
  passage = Sphere.earth().route(
    Position(35.4, 139.7),
    [:rhumb(Position(34.7, 140.0)), :great_circle(Position(37.8, -122.5))],
  )

  plan = passage.steering_plan(Length.from_nautical_miles(5.0))  // It strays no more than this.
  for at in 0..plan.legs().size {
    Console.print("Steer {plan.heading_after(plan.runs()[at])} from {plan.waypoints()[at]}")
  }

  here = plan.progress(Position(47.5, -170.0)) catch :equally_near_on_route(first) { first }
  Console.print("{here.distance} off the plan, with {here.to_go} to go")
}
```

To turn only at whole minutes, such as 48°46′N 45°26′W, ask for the plan this way:

```stet
plan = passage.steering_plan_in_whole_minutes(Length.from_nautical_miles(5.0))
```

demo/main.stet is a longer example.

## Calls
| On | Call | Answer |
|-|-|-|
| A sphere | `Sphere(radius)`, `Sphere.earth()` | A sphere whose radius is a Length, or Earth's mean of 6,371.0088 km |
| | `great_circle(from, to)`, `rhumb(from, to)` | A GreatCircleLeg or a RhumbLeg, the short way around |
| | `distance(from, to)`, `rhumb_distance(from, to)` | That leg's Length, even where there's no single leg |
| | `route(start, stages)` | A Route. Each Stage is `:great_circle(to)` or `:rhumb(to)`, and waypoints may repeat |
| Any leg | `from()`, `to()`, `length()` | Its ends and its Length |
| | `point_at(fraction)`, `point_after(length)` | A Position along it |
| | `divide(parts)` | `parts + 1` evenly spaced Positions, with the ends unchanged |
| | `nearest_point(bystander)` | The `position` on the leg, its `fraction` of the way along, and its shortest `distance` to the bystander |
| | `highest_latitude()`, `lowest_latitude()` | The farthest north and the farthest south that it gets |
| A great-circle leg | `initial_bearing()`, `final_bearing()` | Its Bearing at each end |
| | `crossing(other)` | The Position where two legs cross or touch, or none if they don't meet |
| A rhumb leg | `bearing()` | The Bearing that it holds |
| A route | `legs()` | Its RouteLegs. Each is `:great_circle(leg)` or `:rhumb(leg)`, and has the calls of any leg |
| | `waypoints()`, `runs()` | Its waypoints, unchanged, and each one's *run*, which is its Length along the route |
| | `from()`, `to()`, `length()`, `point_at(fraction)`, `point_after(length)`, `divide(parts)`, `highest_latitude()`, `lowest_latitude()` | As for a leg, with the same failures |
| | `heading_after(length)` | The Bearing at that run. It refuses the distances that `point_after` does |
| | `progress(ship)` | The nearest `position` on the route, the index of its `leg`, its `run`, the length `to_go`, and its `distance` to the ship |
| | `steering_plan(limit)` | A Route of rhumb legs that strays from this one by no more than a Length |
| | `steering_plan_in_whole_minutes(limit)` | The same, with each turn that it adds at whole minutes of latitude and longitude |

A Position has a `latitude` and a `longitude`, and answers `is_pole()` and `is_opposite(other)`. A Latitude, a Longitude and a Bearing each have `degrees`, and bearings run clockwise from true north. A Length comes from `Length.from_meters`, `from_kilometers` or `from_nautical_miles`, and has `meters`, `kilometers()` and `nautical_miles()`.

A number that makes no sense, such as a latitude of 91, a NaN or a fraction over 1, fails with `OutOfRange`. So does a route with no stages, a route or a plan that's too long for a float, and a limit under a ten-millionth of the radius, which is about 0.64 m on Earth. A question that has several answers fails with `NoSingleAnswer`:

| Reason | When |
|-|-|
| `:opposite_ends` | A leg's ends are exactly opposite |
| `:east_or_west` | A rhumb leg's ends are 180 degrees of longitude apart |
| `:same_place` | You ask for the bearing of a leg that goes nowhere, or the heading of such a route |
| `:equally_near(first)` | Several points of a leg are nearest. It holds the one that the leg passes first |
| `:overlap` | Two legs share a stretch, or are nearly opposite and touch at both ends |
| `:equally_near_on_route(first)` | Several points of a route are nearest. It holds the Progress for the one that the route passes first |

If a route's leg has no single answer, `route` fails with `NoSingleLeg`, which has the first such `leg` and its `reason`. Legs are counted from 0.

If a limit is too tight for any turns at whole minutes, `steering_plan_in_whole_minutes` fails with `NoWholeMinutePlan`, which has the first such `leg`. It never strays past the limit, or leaves a turn unrounded, to give you a plan. A limit of a nautical mile on Earth, or that same angle on another sphere, is enough for any route. A tighter one gets a plan if the legs need no turns, or if any turns at whole minutes that are abreast of them and in order keep within 99.9% of it. Any one leg is planned or refused within a few seconds, whatever the limit.

## Routes and plans
- A waypoint's run gives that waypoint unchanged, unless another has the same run.
- A waypoint belongs to the next leg that goes somewhere, or else to the last one that does, or else to the first leg. That leg gives its heading, and is the one that `progress` names.
- A waypoint's run gives its heading, even after it's been kept in other units. So does a distance that's short of the run by no more than the route's allowance, which is 1e-12 degrees of arc for each leg, unless it's nearer to an earlier waypoint's run.
- A great-circle leg passes over a pole if it comes within 1e-12 degrees of it between its ends. At the pole's run, or within the allowance either side of it, the heading is the one that the route leaves on: 180° at the North Pole, and 0° at the South. A waypoint's own run still gives that waypoint's heading.
- Only points where the route stops getting nearer can tie. A waypoint that joins legs is one point, even if it's repeated straight away. A place that the route leaves and comes back to is two.
- A plan keeps the route's waypoints and rhumb legs. The waypoints that it adds lie on the great-circle legs, in order. It adds none where one rhumb leg would stay within 99% of the limit, and leaving one out would stray more than that, or leave no single rhumb leg.
- A whole-minute plan is the same, except that the waypoints it adds are within a minute of arc of their legs, and needn't be on them. Each of their coordinates is the float that's nearest to a whole number of sixtieths of a degree, and a pole counts. The route's own waypoints are never rounded. The plan's legs, runs, headings, length and progress all come from the waypoints that it gives.
- **A plan may go beyond its route's highest or lowest latitude,** within its limit. If you keep to an ice limit, check the plan's own `highest_latitude()` and `lowest_latitude()`, and not just the route's.

## Poles, wrapping and rounding
- A longitude is wrapped to be over -180 and at most 180, and a pole's is always 0. So `Position(10.0, -180.0) == Position(10.0, 180.0)`, though `==` makes no allowance for rounding.
- A leg of either kind that starts or ends at a pole follows the other end's meridian. Its bearing at the pole is due north or due south.
- Anything within 1e-12 degrees counts as exact when deciding whether ends are opposite or the same, whether points are equally near, and whether legs touch. For opposite ends, that applies to each coordinate. On Earth, that's about a ten-thousandth of a millimeter.
- `point_after` gives the leg's end, unchanged, for a distance that's past it by no more than 1e-12 degrees of arc on the leg's own sphere. That's about 0.00000011 m on Earth, however long the leg is. It covers a length that was measured from the other end, kept in other units or added up from a few stages. Anything farther fails with `:past_the_end`. `point_at` has no such allowance, and refuses any fraction over 1. A route's allowance is a leg's times its number of legs.
- The real Earth is flattened, so its lengths differ from a sphere's by up to about 0.6%.

## What's proved
The proofs are about calls that don't panic, and they take the trigonometry as it comes. So a "distance" here is the one that the package works out, and that it's the true one is only tested. The *tolerance* is 1e-12 degrees, as above. Laws that take several calls are in proved.stet.

- **Legs.** Ends that are within the tolerance of opposite are refused, and all others get a great-circle leg. They get a rhumb leg too, unless they're on opposite meridians and neither is a pole. A leg keeps the ends that it was given, and its length is the sphere's `distance` or `rhumb_distance` between them.
- **Dividing.** One or more parts give one more point than that. The first and last are the leg's ends, unchanged, and the rest are what `point_at` gives at even fractions.
- **A point after a distance.** It's refused exactly when that's past the end by more than the tolerance, on the leg's own sphere. A distance of 0 gives the start, one that's short of the length gives `point_at` for its share of it, and any other that's allowed gives the end, unchanged. A length of up to a circumference comes back from kilometers or nautical miles no more than the tolerance longer, if the radius is from 1e-50 m to 1e50 m. That a leg's own length is never refused, whichever end it's measured from and however it's kept, is only tested.
- **The nearest point,** even in a tie, is the one that `point_at` gives for its `fraction`, and its `distance` is the sphere's distance from its `position` to the bystander. Neither end is nearer by more than the tolerance. That no point between the ends is nearer, which of two almost equally near points is the true one, and when there's a tie, are only tested.
- **Crossings.** Legs that have an end in common are never said to miss. If legs are found to touch at an end, and don't overlap, the answer is an unchanged end at that place, to within twice the tolerance. `:overlap` is only reported if two separate ends are on both legs. Finding that an end touches the middle of the other leg, or that two legs cross between their ends, is only tested.
- **Latitudes.** No point that a leg's `point_at` gives is above its highest latitude or below its lowest, since each is held within them. A rhumb leg reaches both. That a great-circle leg reaches them, and that they're those of its true route, are only tested.
- **Poles.** A rhumb leg that starts or ends at a pole follows the other end's meridian. For a great-circle leg, that's only tested.
- **A route** has one leg for each stage, of the kind that was asked for, and keeps its waypoints unchanged. With no stages, it's refused. When else it's refused is only tested.
- **Points on a route.** One or more parts give one more point than that, with the route's ends unchanged and the rest from `point_at`. A point or a heading is refused as past the end exactly when its distance is over the route's length by more than the tolerance times its number of legs. Where the points fall, what the headings and runs are, that a route's own length is never refused, and all of `progress`, are only tested.
- **A route's latitudes** are the highest and lowest of its legs'.
- **Steering plans** of both kinds have rhumb legs only. A limit is out of range exactly when it's 0, or under a ten-millionth of the radius. That an ordinary plan keeps the route's ends and waypoints, and that either kind keeps its rhumb legs, are only tested.
- **A whole-minute plan,** if you get one, starts and ends where its route does, and has every one of the route's waypoints, unchanged. Each of its other waypoints is at whole minutes. That they come in order, and that a turn is within a minute of its leg, are only tested. So are that you get a plan whenever there is one, and how long that takes.

For routes and plans alike, it's only tested that each leg starts where the one before it ends, and that they keep their sphere's radius.

## What's checked on every call
- A crossing is within the tolerance of both legs. It's proved that no point is returned without passing that check. One that fails it gives none.
- A plan of either kind measures how far each new rhumb leg strays at its farthest, and keeps it only if that's within the limit. It's proved that the search along a great circle only gives legs that pass that check. The rest of the promise never to stray is only tested: that the measure is the true one, that the search is given your limit as the right angle, and that the plan is made of the legs that it gives. So is that an ordinary plan is always found.
- Every latitude, longitude, bearing and length is in range, and is never a NaN. It's proved that an angle, a radius or a length in meters is refused exactly when it makes no sense. A number that the package works out or wraps is checked, and would panic if it were out of range.

## What's only tested
All of the trigonometry: lengths, bearings, where waypoints fall, that a great-circle leg is the shortest and a rhumb leg holds its heading, and the parts named above. So are the other rules for routes and plans, the wording of failures, and that no call panics.

The tests compare the package with 60-digit reference values, with textbook vector and chart formulas, and with searches along the leg. Great-circle waypoints, bearings, latitudes, nearest points and crossings are also compared with a model that finds each leg's plane to about 50 digits, so that it can judge nearly opposite legs. Plans are judged by searching each rhumb leg for its farthest point from that model. Refusals of whole-minute plans are compared with trying every turn, on legs of a few degrees that are away from the poles. Long legs near a pole are drawn from turns that are known to work, and must get a plan. A script times long legs at limits on the edge of a refusal. Random places lean toward the poles, the 180th meridian, and ends that are nearly the same or nearly opposite.
