# Reviews
Bugs 1 to 3 below were fixed on 2027-01-07, and the three questions for the owner are settled. README.md and NOTES.md say what holds now.

## 2027-01-06, at d2b42e0
Two bugs, both in `steering_plan_in_whole_minutes` with a limit well under a nautical mile. Each input is a route of one great circle on Earth, in degrees north and then degrees east.

### Bug 1: a plan is refused though there is one
- **Input:** (85, 10.002) to (-55, -170.004), with a limit of 100 m. It passes 67 m from the North Pole.
- **Right answer:** a plan. Turning at the North Pole and at 89°59′N 170°01′W gives three rhumb legs that stray at most 66.7 m, 66.7 m and 92.5 m, by a separate 50-digit calculation. Both turns are abreast of the leg, in order and within 67 m of it. NOTES.md says that a plan is only refused if no such turns keep within 99.9% of the limit, and README.md only if the limit is "too tight for any turns at whole minutes".
- **What it did:** failed with `NoWholeMinutePlan { leg: 0 }`, "the limit is too tight for turns at whole minutes". It does so at 110 m too.

These two are refused as well, though one turn is enough, and it isn't at the pole. Every wrong refusal that I found was of a leg that comes very near a pole.

| From | To | Limit | A turn that works | It strays |
|-|-|-|-|-|
| (89.999, 0) | (-42, 20.011) | 185.2 m, or 0.1 nautical miles | 89°57′N 20°01′E | 144.2 m |
| (89.999, 0) | (-46, 40.013) | 150 m | 89°59′N 40°00′E | 96.2 m |

### Bug 2: one leg can take nearly two minutes to plan
- **Input:** (89, 48.25) to (-75, 48.2825), with a limit of 277.8 m, which is 0.15 nautical miles.
- **Right answer:** a plan in a second or so at most. The same leg's ordinary plan takes 0.3 ms, and its whole-minute plan with a limit of 400 m takes 23 ms.
- **What it did:** took 106 s in a program made by `stet build`, and then gave a plan with one turn, at 77°20′N 48°17′E. With a limit of 266 m it took 104 s to 119 s.

Refusals can be slow too, and the leg needn't come near a pole. All of the slow legs were long, and ran almost due north or south.

| From | To | Limit | Refused after |
|-|-|-|-|
| (89.98166385892382, -107.67792542251675) | (-89.98166389691505, 72.32206607487926) | 190.1 m | 114 s |
| (79, 10.012) | (-52, -169.983) | 185.2 m | 20 s |
| (52, -29.9855) | (-77, -29.9665) | 160 m | 15 s |

### For the owner to decide
- **Should a tight limit be refused in whole minutes?** This is NOTES.md's open question. The ticket on routes promised a plan for any limit from 0.64 m, and the latest ticket says "in all else it's a steering plan like any other". A caller with a limit under about half a nautical mile may get none. I saw no refusal above 930 m.
- **May a plan go beyond its route's highest latitude?** (35.4, 139.7) to (37.8, -122.5) reaches 48.5262°N, and its whole-minute plan at 1 nautical mile reaches 48.5333°N, about 800 m farther north. The ticket allows that, but someone who keeps to an ice limit has to check the plan's latitudes, and not just the route's.

### What I tried
I called the package from a separate program, and judged its answers by my own vector and chart formulas. Nothing else was wrong.
- **Plans:** about 12,800 in whole minutes and 10,800 ordinary ones, with limits from 1 m (100 m for ordinary plans) to 25,000 km. The legs were random, short, nearly opposite, almost along a meridian or the equator, and over or beside a pole. None strayed past its limit, or had a turn that was spare, out of order or too far from its leg.
- **Refusals:** about 2,500, each compared with a search of every whole minute beside the leg. That found bug 1. With a limit of 1 nautical mile, none of 8,000 more legs was refused as too tight, and the slowest took 0.2 s.
- **Routes:** about 25,000 that mix both kinds of leg, with poles and repeated waypoints. I checked lengths, points, headings, latitudes and progress, and about as many pairs of legs for crossings. About 20,000 legs that were built to touch another all met it.
- **Sizes:** a route of 200,000 legs that are all equally near the ship (0.4 s), plans for 2,000 long legs (10 s, or 22 s in whole minutes), New York to Hong Kong at the least limit (0.6 s), and plans on spheres from 5e-324 m to 1e307 m.

## 2027-01-06, second review, at 9684c9a
One small bug. The code hasn't changed since the review above, so its two bugs are still open. Inputs are on Earth, in degrees north and then degrees east.

### Bug 3: the heading at a pole can be due north, east or west where the route leaves due south
- **Input:** a route of one great circle from (71, 0) to (86, 180), with a ship at the North Pole. Ask for `here = route.progress(ship)` and then `route.heading_after(here.run)`, as the demo does.
- **Right answer:** 180°. NOTES.md says that where a great circle passes over a pole, its heading at the pole is the one that it leaves on. The same passage gives 180° if it's two rhumb legs that meet at the pole.
- **What it did:** `progress` gave exactly 90°N 0°E, 0 m from the ship, with a run of 2112706.524437125 m. The heading at that run was 0°, which is due north from the North Pole.

Of the 7,921 routes from (a, 0) to (b, 180), for whole degrees from 1 to 89, 299 give 0°. In 94 of those, `progress` gives the pole exactly. As many give 180° at the South Pole.

The heading can also be sideways. Halfway along (10, 0.1) to (10, -179.9) it's 90°, and halfway along (10, 0.8) to (10, -179.2) it's 270°. As floats, those legs miss the pole by nanometers, so this is less clear-cut. But that's well within the tolerance, and the first one's steering plan turns at the pole.

### For the owner to decide
- **Should a waypoint's run still give its heading after it's been kept in other units?** Take rhumb legs through (20, 0), (20, 10) and (0, 10). The heading at the second waypoint's run is 180°. If that run is taken out in nautical miles and put back, it's a ten-billionth of a meter short, and the heading is 90°, which is the leg before's. That happened on 92 of 3,481 such routes. No rule forbids it, since only a route's end has an allowance. But a caller who keeps the runs in nautical miles would list the old heading at some turns, with no warning.

### What I tried
I added the package to a separate project, as README.md says to, and ran README.md's two programs there. Nothing else was wrong.
- **Single legs:** about 49,000, of both kinds, against my own 60-digit formulas. Lengths, points and nearest distances were within the tolerance, as were bearings and great circles' latitudes. So were the crossings of about 27,000 pairs, and none was missed.
- **Odd floats:** about 520,000 requests for legs, crossings, headings, progress and plans. Their places were from 5e-324 to 0.1 degrees off a pole, the equator, the 180th meridian, each other or each other's opposites. None panicked, and no leg refused its own length, measured backward and kept in nautical miles.
- **Known answers:** 60,000 routes that go out and back, 60,000 legs whose ends tie, 120,000 legs split in two, 60,000 overlaps and 30,000 legs that touch.
- **One change at a time:** 2,400 whole-minute requests with limits from 30 m to 930 m, on legs that start within 80 degrees of the equator. Each was also reversed, mirrored both ways, moved 137 degrees east and given a tenth more limit. Only the larger limit ever changed whether there was a plan, and it never lost one. The slowest took 1.6 s. Of 1,200 more legs that cross the equator at a shallow angle, the slowest took 0.3 s.
- **Plans at the extremes:** about 39,000 of both kinds, leaning toward ends that are as little as 1e-14 degrees from a pole, or are barely not opposite, and limits near a quarter of the circumference. None strayed past its limit or had a turn to spare.
