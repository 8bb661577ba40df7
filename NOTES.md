# Notes

## Rules that must always hold
1. Exactly opposite endpoints are reported as having no unique shortest route, and any other two get one.
2. A great-circle leg is the shortest route, and a rhumb leg holds one heading all the way.
3. Dividing a leg or a route into n parts gives n + 1 points, and the first and last are my endpoints, unchanged.
4. The nearest point is on the leg or the route itself, and no other point of it is nearer.
5. A crossing is on both legs, and legs that meet are never said to miss each other.
6. No point of a leg or a route is above its highest latitude, and it does reach that latitude.
7. I never get a NaN or an angle that's out of range, even at a pole or across the 180th meridian.
8. A leg's or a route's own length brings me to its end or to within rounding of it, and is never refused, whichever end I measured it from and whichever of the package's units I kept it in.
9. A distance that's past the end by more than the *allowance*, which is the tolerance taken once for each leg, is always refused. It's never clamped or carried on around the sphere.
10. My own waypoints come back unchanged.
11. A waypoint's run gives me the heading that I leave it on, whichever of the package's units I kept it in. So does the run of a pole that I pass over.
12. A steering plan never strays from my route by more than my limit, anywhere along it.
13. Every turn that a whole-minute plan adds is at whole minutes of latitude and longitude, and is within a minute of arc of its great-circle leg. The plan never goes backward, so its turns are abreast of the leg, neither behind its start nor past its end, and come in order along it.
14. A whole-minute plan is only refused if no turns that rule 13 allows keep within 99.9% of my limit. If the best of them stray between that and the whole limit, I may get either a plan or a refusal.

## Other rules
### Spheres and legs
- A radius must be over 0, and small enough that its circumference is a finite float.
- A longitude is wrapped to be over -180 and at most 180, and a pole's is always 0. So `Position(10.0, -180.0) == Position(10.0, 180.0)`, though `==` makes no allowance for rounding.
- A leg of either kind that starts or ends at a pole follows the other end's meridian. Its bearing at the pole is due north or due south.
- A distance that's past the end by no more than the allowance gives the end, unchanged. That's an arc of the leg's own sphere, however long the leg is, and it covers a length that was added up from a few stages. A fraction has no allowance.
- On a sphere whose radius is under about 1e-306 m, a float has so few digits that rounding can put a leg's own length past its end by more than the tolerance. There rule 9 outranks rule 8, and the distance is refused. Nor can rule 11 hold there, since a run may come back from other units as another waypoint's.
- A nearly opposite leg follows its ends exactly as the floats give them, so a change in an end's last digit can move its middle a long way.
- A crossing ignores the radius, so its legs may come from different spheres. Legs that only touch meet at the end that touches, which is returned unchanged.
- Only memory limits how many parts a leg or a route is divided into, and how many legs a route has.

### Nearest points
- Only points where a leg or a route stops getting nearer can tie for nearest. The points beside one don't, however little farther they are. But if the rate of getting nearer is within the tolerance of 0 at both ends of a leg, those ends tie. That happens if the leg circles the bystander, or is very short and almost does.
- If a ship's nearest point is within the tolerance of a waypoint, or the route's rate of getting nearer at that waypoint is within the tolerance of 0, the waypoint is given in its place.

### Routes
- A route with a leg that has no single answer fails for that reason, even if it's also too long to hold.
- A route refuses a fraction, a distance or a number of parts with a leg's own failures, so their messages say "leg". A heading is refused for the same distances as a point.
- A leg *goes somewhere* if its ends are more than the tolerance apart. Waypoints that are joined by legs that don't are one point of the route, but a place that the route leaves and comes back to is two.
- A waypoint belongs to the next leg that goes somewhere, or else to the last one that does, or else to the first leg. That leg gives its heading, and is the one that `progress` names.
- A waypoint's run gives that waypoint, unless another has the same run.

### Headings
- A distance is at a waypoint if it's that waypoint's run in any unit. So is one that's short of the run by no more than the allowance, unless it's nearer to an earlier waypoint's.
- A distance is at a pole if it's within the allowance, on either side, of where a great-circle leg passes over it. The heading there is 180° at the North Pole, and 0° at the South. A leg passes over a pole if it goes somewhere, and is nearest to the pole between its ends and within the tolerance.
- A distance that's at both gets the heading of the nearer one, but a waypoint's own run, in any unit, always gets the waypoint's.

### Plans
- A plan keeps its route's rhumb legs. Its own legs, runs, headings, length and progress all come from the waypoints that it gives.
- A plan has no turn to spare, though another choice of waypoints may have fewer. It adds none where one rhumb leg would stay within 99% of the limit, and leaving one out would stray more than that, or leave no single rhumb leg.
- A coordinate is at whole minutes if it's the float that's nearest to a whole number of sixtieths of a degree, and a pole counts.
- An ordinary plan's turns come in order along their leg. It counts a pole as on the leg if it's within the tolerance, and may turn there. A whole-minute plan turns at a pole that a leg passes within both a minute and the limit, unless it can do without that turn.
