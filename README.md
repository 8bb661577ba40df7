# sphere
This Stet package plans and follows routes on a sphere, such as a ship's passage across an ocean. A *great-circle leg* is the shortest way between two positions, and a *rhumb leg* holds one compass heading. A *route* joins legs of either kind, and its *steering plan* follows it closely with rhumb legs alone. The real Earth is flattened, so its lengths differ from a sphere's by up to about 0.6%.

## Plan a passage
In your own project, run `stet add DIR geo/sphere`, where DIR is this folder. Then save this as passage.stet, and run `stet run passage.stet`.

```stet
import geo/sphere { Leg, Length, Position, Sphere }  // Leg brings the methods of a route's legs.

fn main() {
  // Positions are degrees north, then degrees east. Each stage is a kind of leg and its end.
  passage = Sphere.earth().route(Position(49.7, -6.5), [:great_circle(Position(40.5, -69.4))])

  // The plan strays from the great circle by no more than 20 nautical miles.
  plan = passage.steering_plan_in_whole_minutes(Length.from_nautical_miles(20.0))
  for at, leg in plan.legs() {
    heading = plan.heading_after(plan.runs()[at]).degrees.to_fixed(0).pad_start(3, '0')
    Console.print("From {charted(leg.from())}, steer {heading}° for {miles(leg.length())}")
  }

  ship = Position(50.0, -35.0)
  here = plan.progress(ship) catch :equally_near_on_route(first) { first }
  Console.print("The ship is {miles(here.distance)} off the plan, with {miles(here.to_go)} to go")
}

fn miles(length: Length) -> Text { "{length.nautical_miles().to_fixed(0)} NM" }

fn charted(place: Position) -> Text {
  "{angle(place.latitude.degrees, "N", "S")} {angle(place.longitude.degrees, "E", "W")}"
}

fn angle(degrees: F64, positive: Str, negative: Str) -> Text {
  minutes = (degrees.abs() * 60.0).round().to_int() else panic("an angle is finite")
  "{minutes / 60}°{(minutes % 60).zero_pad(2)}′{if degrees < 0.0 { negative } else { positive }}"
}
```

It prints:

```text
From 49°42′N 6°30′W, steer 276° for 681 NM
From 50°56′N 24°09′W, steer 262° for 688 NM
From 49°26′N 41°54′W, steer 249° for 751 NM
From 44°59′N 59°07′W, steer 239° for 527 NM
The ship is 1 NM off the plan, with 1548 NM to go
```

demo/main.stet is a longer example, which also compares single legs and crosses them.

**A plan may go beyond its route's highest or lowest latitude,** within its limit. If you keep to an ice limit, check the plan's own `highest_latitude()` and `lowest_latitude()`, and not just the route's.

## Calls
| On | Call | Answer |
|-|-|-|
| A sphere | `Sphere(radius)`, `Sphere.earth()` | A sphere whose radius is a Length, or Earth's mean of 6,371.0088 km |
| | `great_circle(from, to)`, `rhumb(from, to)` | A GreatCircleLeg or a RhumbLeg, the short way around |
| | `distance(from, to)`, `rhumb_distance(from, to)` | That leg's Length, even where there's no single leg |
| | `route(start, stages)` | A Route. Each stage is `:great_circle(to)` or `:rhumb(to)`, and waypoints may repeat |
| A leg or a route | `from()`, `to()`, `length()` | Its ends and its Length |
| | `point_at(fraction)`, `point_after(length)` | A Position along it |
| | `divide(parts)` | `parts + 1` evenly spaced Positions |
| | `highest_latitude()`, `lowest_latitude()` | The farthest north and south that it gets |
| A leg | `nearest_point(bystander)` | The nearest `position`, its `fraction` of the way along, and its `distance` |
| A great-circle leg | `initial_bearing()`, `final_bearing()` | Its Bearing at each end |
| | `crossing(other)` | The Position where two legs cross or touch, or none |
| A rhumb leg | `bearing()` | The Bearing that it holds |
| A route | `legs()`, `waypoints()`, `runs()` | Its legs, as `:great_circle(leg)` or `:rhumb(leg)`, its waypoints, and each waypoint's *run*, which is its Length along the route |
| | `heading_after(length)` | The Bearing at that run. At a waypoint or a pole, it's the one that the route leaves on |
| | `progress(ship)` | The nearest `position`, its `leg` and `run`, the length `to_go`, and the ship's `distance` |
| | `steering_plan(limit)` | A Route of rhumb legs that keeps this one's waypoints, and adds turns on its great circles to stay within a Length of them |
| | `steering_plan_in_whole_minutes(limit)` | The same, but the added turns are at whole minutes, beside the great circles |

A Position has a `latitude` and a `longitude`, and answers `is_pole()` and `is_opposite(other)`. Each angle has `degrees`, and bearings run clockwise from true north. A Length comes from `Length.from_meters`, `from_kilometers` or `from_nautical_miles`, and has `meters`, `kilometers()` and `nautical_miles()`. Legs are counted from 0.

The *tolerance* is 1e-12 degrees, or about a ten-thousandth of a millimeter on Earth. Anything within it counts as exact when deciding whether ends are the same, whether each of their coordinates is opposite, whether points are equally near, and whether legs touch. [NOTES.md](NOTES.md) has the finer rules about poles, waypoints and rounding.

## Failures
- `OutOfRange` is for a number that makes no sense, such as a latitude of 91, a NaN, a fraction over 1 or a distance that's `:past_the_end`. It's also for a route with no stages, a route or a plan that's too long for a float, and a limit under a ten-millionth of the radius, which is about 0.64 m on Earth.
- `NoSingleAnswer` is for a question with several answers, and is one of the reasons below. If a route's leg has no single answer, `route` fails with `NoSingleLeg`, which has the first such `leg` and its `reason`.
- `NoWholeMinutePlan` has the first `leg` for which the limit is too tight for turns at whole minutes. A nautical mile on Earth, or that angle on another sphere, is enough for any route.

| Reason | When |
|-|-|
| `:opposite_ends` | A leg's ends are opposite |
| `:east_or_west` | A rhumb leg's ends are 180 degrees of longitude apart |
| `:same_place` | You ask for the bearing or heading of a leg or route that goes nowhere |
| `:equally_near(first)`, `:equally_near_on_route(first)` | Several points of a leg or a route are nearest. It holds the answer for the first |
| `:overlap` | Two legs share a stretch, or are nearly opposite and touch at both ends |

## What's proved
The proofs cover calls that don't panic, and they take the trigonometry as it comes. So a "distance" here is the one that the package works out.

- **Numbers.** An angle, a radius or a length in meters is refused exactly when it makes no sense.
- **Legs.** A leg is refused exactly when its ends are opposite or, for a rhumb leg, on opposite meridians with neither at a pole. It keeps its ends, and its length is the sphere's distance of that kind. A rhumb leg from or to a pole follows the other end's meridian.
- **Routes.** A route needs a stage, has one leg of the right kind for each, and keeps its waypoints unchanged.
- **Dividing.** A leg or a route gives one more point than parts: its unchanged ends, and what `point_at` gives at even fractions.
- **Distances along.** A distance is refused exactly when it's past the end by more than the tolerance for each leg. On a single leg, any other gives `point_at` for its share of the length, or the end. A length of up to a circumference gains no more than the tolerance from being kept in other units, if the radius is from 1e-50 m to 1e50 m.
- **A leg's nearest point** is on the leg, at the distance given, and neither end is nearer by more than the tolerance.
- **Crossings.** Legs with an end in common never miss. Legs that are found to touch at an end give an unchanged end there, or overlap, which takes two separate ends that are on both.
- **Latitudes.** No point of a leg is beyond its highest or lowest latitude, since each is held within them. A rhumb leg reaches both, and a route's are the farthest of its legs'.
- **Plans** have only rhumb legs, and a limit is out of range exactly when it's 0 or under a ten-millionth of the radius. A whole-minute plan keeps its route's ends and waypoints, and its other waypoints are at whole minutes.

Three more rules are checked on every call. No angle or length is ever a NaN or out of range, or the call would panic. A crossing is only returned if it's within the tolerance of both legs. A planner measures how far each new leg strays, and only gives those that are within the limit. It's proved that those last two checks are never skipped.

## What's only tested
Everything else is only tested, and these are the main parts of it:
- **All of the trigonometry,** so that lengths, bearings, points and latitudes are the true ones, a great-circle leg is the shortest, and a rhumb leg holds its heading.
- **Searching a leg:** that no point between the ends is nearer than the nearest, when points tie, and that legs which meet away from a shared end are found to.
- **Following a route:** that its legs join up, its runs, points and headings, all of `progress`, and that a leg's or a route's own length is never refused.
- **That a plan never strays past its limit.** The check above needs the measure to be true, the limit to be converted correctly, and the plan to be made of the legs that were measured.
- **The rest of planning:** that an ordinary plan keeps its route's waypoints, that turns are in order, near their leg and needed, and that a plan is found whenever there is one, within a few seconds for each leg.
- **The wording of failures,** and that no call panics.

The tests compare the package with 60-digit reference values, textbook formulas, a model that finds a leg's plane to about 50 digits, and searches along each leg. Refusals of short whole-minute plans are compared with trying every turn. Random places lean toward the poles, the 180th meridian, and ends that are nearly the same or nearly opposite.

To check all of this, run `stet prove --thorough` and then `stet test --thorough --scripts`.
