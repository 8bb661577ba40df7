# Notes

## Rules that must always hold
1. Exactly opposite endpoints are reported as having no unique shortest route, and any other two get one.
2. A great-circle leg is the shortest route, and a rhumb leg holds one heading all the way.
3. Dividing a leg or a route into n parts gives n + 1 points, and the first and last are my endpoints, unchanged.
4. The nearest point is on the leg or the route itself, and no other point of it is nearer.
5. A crossing is on both legs, and legs that meet are never said to miss each other.
6. No point of a leg or a route is above its highest latitude, and it does reach that latitude.
7. I never get a NaN or an angle that's out of range, even at a pole or across the 180th meridian.
8. A leg's or a route's own length brings me to its end or to within rounding of it, and is never refused, whichever end I measured it from and whichever of the package's units I kept it in.
9. A distance that's past the end by more than the tolerance, taken once for each leg, is always refused. It's never clamped or carried on around the sphere.
10. My own waypoints come back unchanged.
11. A waypoint's run gives me the heading that I leave it on, whichever of the package's units I kept it in. So does the run of a pole that I pass over.
12. A steering plan never strays from my route by more than my limit, anywhere along it.
13. Every turn that a whole-minute plan adds is at whole minutes of latitude and longitude, and is within a minute of arc of its great-circle leg. The plan never goes backward, so its turns are abreast of the leg, neither behind its start nor past its end, and come in order along it.
14. A whole-minute plan is only refused if no turns that rule 13 allows keep within 99.9% of my limit. If the best of them stray between that and the whole limit, I may get either a plan or a refusal.

## Other rules
### Spheres and legs
- A radius must be over 0, and small enough that its circumference is a finite float.
- On a sphere whose radius is under about 1e-306 m, a float has so few digits that rounding can put a leg's own length past its end by more than the tolerance. There rule 9 outranks rule 8, and the distance is refused. Nor can rule 11 hold there, since a run may come back from other units as another waypoint's.
- A nearly opposite leg follows its ends exactly as the floats give them, so a change in an end's last digit can move its middle a long way.
- A crossing ignores the radius, so its legs may come from different spheres. Legs that only touch meet at the end that touches, which is returned unchanged.
- Only memory limits how many parts a leg or a route is divided into, and how many legs a route has.

### Nearest points
- Only points where a leg or a route stops getting nearer can tie for nearest. The points beside one don't, however little farther they are. But if the rate of getting nearer is within the tolerance of 0 at both ends of a leg, those ends tie. That happens if the leg circles the bystander, or is very short and almost does.
- If a ship's nearest point is within the tolerance of a waypoint, or the route's rate of getting nearer at that waypoint is within the tolerance of 0, the waypoint is given in its place.

### Routes
- A route with a leg that has no single answer fails for that reason, even if it's also too long to hold.
- A route refuses a fraction, a distance or a number of parts with a leg's own failures, so their messages say "leg".
- A leg goes somewhere if it has a bearing, so its ends are more than the tolerance apart. Waypoints that are joined by legs that don't are one point of the route.
- A leg that goes nowhere passes over no pole, and nor does one that's nearest to the pole at an end.
- A distance that's within the allowance of a pole's run, and short of a waypoint's run by no more than that, gets the heading of the nearer one, unless rule 11 gives it the waypoint's.

### Plans
- A plan has no turn to spare, but another choice of waypoints may have fewer.
- An ordinary plan counts a pole as on a leg if it's within the tolerance, and may turn there. A whole-minute plan turns at a pole that a leg passes within both a minute and the limit, unless it can do without that turn.
