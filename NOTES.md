# Notes

## Open questions
- May a whole-minute plan go backward to avoid a refusal? Rule 15 is read as being about turns that are abreast of the leg and in order along it, since a plan has only ever had those. So the great circle from (89.9995, 0) to (-70, 20.008) is refused a limit of 80 m, though first going back to the North Pole, which is behind its start, would stray only 56 m.

## Rules that must always hold
1. Exactly opposite endpoints are reported as having no unique shortest route, and any other two get one.
2. Dividing a leg into n parts gives n + 1 points, and the first and last are my endpoints, unchanged.
3. The nearest point is on the leg itself, and no other point of the leg is nearer.
4. A crossing is on both legs, and legs that meet are never said to miss each other.
5. A great-circle leg is the shortest route, and a rhumb leg holds one heading all the way.
6. No point of a leg is above its highest latitude, and the leg does reach it.
7. I never get a NaN or an angle that's out of range, even at a pole or across the 180th meridian.
8. A leg's own length brings me to its end or to within rounding of it, and is never refused, whichever end I measured it from and whichever of the package's units I kept it in.
9. A distance that's past the end by more than the tolerance is always refused. It's never clamped or carried on around the sphere.
10. A steering plan never strays from my route by more than my limit, anywhere along it.
11. A route keeps a leg's promises about dividing, the nearest point, latitudes and reaching its end. Those are rules 2, 3, 6, 8 and 9, with the tolerance past the end taken once for each leg.
12. Every turn that a whole-minute plan adds is at whole minutes of latitude and longitude.
13. My own waypoints come back unchanged.
14. A waypoint's run gives me the heading that I leave it on, whichever of the package's units I kept it in. So does the run of a pole that I pass over.
15. A whole-minute plan is only refused if no turns at whole minutes keep within 99.9% of my limit.

## Other rules
- A radius must be over 0, and small enough that its circumference is a finite float.
- On a sphere whose radius is under about 1e-306 m, a float has so few digits that rounding can put a leg's own length past its end by more than the tolerance. There rule 9 outranks rule 8, and the distance is refused. Nor can rule 14 hold there, since a run may come back from other units as another waypoint's.
- Legs that only touch meet at the end that touches, which is returned unchanged.
- Only points where the leg stops getting nearer can tie for nearest. The points beside one don't, however little farther they are. But if the rate of getting nearer is within the tolerance of 0 at both ends, the ends tie. That happens if the leg circles the bystander, or is very short and almost does.
- A nearly opposite leg follows its ends exactly as the floats give them, so a change in an end's last digit can move its middle a long way.
- A crossing ignores the radius, so its legs may come from different spheres.
- Only memory limits how many parts a leg or a route is divided into, and how many legs a route has.
- A route with a leg that has no single answer fails for that reason, even if it's also too long to hold.
- A route refuses a fraction, a distance or a number of parts with a leg's own failures, so their messages say "leg".
- A leg goes somewhere if it has a bearing, so its ends are more than the tolerance apart. Waypoints that are joined by legs that don't are one point of the route.
- If a ship's nearest point is within the tolerance of a waypoint, or the route's rate of getting nearer at that waypoint is within the tolerance of 0, the waypoint is given in its place.
- A distance that's within the allowance of a pole's run, and short of a waypoint's run by no more than that, gets the heading of the nearer one. A waypoint's own run, in any unit, always gets the waypoint's.
- A leg that goes nowhere passes over no pole, and nor does one that's nearest to the pole at an end.
- A steering plan counts a pole as on a leg if it's within the tolerance, and may turn there.
- A steering plan has no turn to spare, but another choice of waypoints may have fewer.
- A whole-minute plan's turns are within a minute of arc of their great-circle leg. Each is abreast of the leg, and not behind its start or past its end, and they come in order along it.
- Rule 15 is about such turns. If the best of them stray between 99.9% of the limit and all of it, the leg may get either a plan or a refusal.
- A whole-minute plan turns at a pole that a leg passes within both a minute and the limit, unless it can do without that turn.
- The owner has settled these readings of the spec:
  - The highest latitude is the farthest north, and not the farthest from the equator.
  - Equally near points have no single answer, and the reason carries the first of them.
  - Coordinates within 1e-12 degrees of opposite count as opposite.
  - Nearly opposite legs that touch at both ends are an `:overlap`, however far apart their middles are. They get no reason of their own.
  - A limit that no turns at whole minutes can keep to is refused.
  - A plan may go beyond its route's highest or lowest latitude, within its limit.
