# starspot
A library for C that makes fake stars for testing a planet search. It grows and shears spots, triggers flares, moves planets across the dimmer-edged disk and mixes in a neighboring star. It returns a brightness sample for each exposure, and apart from those, the truth about what caused every dip.

## Build it, and try the demo

    stet release starspot.stet --lib c -o out
    cc -O2 -iquote out hosts/c/demo.c out/libstarspot.a -pthread -lm -o out/demo
    out/demo

The demo runs a naive search on four weeks of a busy star, and asks the truth what each dip was. `out/demo --csv` prints the light curve, for plotting.

```text
   day   depth  true cause
  2.09   0.91%  planet
  3.99   0.61%  neighbor
  7.41   1.36%  planet
 10.55   0.42%  flare
```

## Call it
```c
#include <stdio.h>
#include "starspot.h"

int main(void) {
  starspot_Planet planet = {
      .radius = 0.1,
      .orbit = {.period = 4, .transit_time = 1, .semi_major_axis = 10, .inclination = 90}};
  starspot_Setup setup = {
      .seed = 42,
      .star = {.limb = {0.4, 0.26}, .spot_contrast = 0.3,
               .rotation = {.period = 12, .inclination = 90, .shear = 0.2}},
      .spot_activity = {.count = 6, .lifetime = 30, .radius = {2, 8}, .latitude = {5, 35}},
      .planets = {.data = &planet, .size = 1}};
  starspot_SystemOrProblem system = starspot_System_new(&setup);
  if (system.kind == starspot_SystemOrProblem_failed) return 1;  // system.failed says why.

  starspot_Exposure exposure = {.time = {0.99, 1.01}, .noise = 1e-4};
  starspot_ObservationOrProblem seen =
      starspot_System_observe(&system.ok, (starspot_ExposureSlice){&exposure, 1}, 0);
  if (seen.kind == starspot_ObservationOrProblem_failed) return 1;

  printf("flux %.5f\n", seen.ok.samples.data[0].flux);
  starspot_ShareList shares = seen.ok.truth.shares.data[0];
  for (size_t i = 0; i < shares.size; i++) {
    if (shares.data[i].cause.kind != starspot_Cause_crossing) continue;
    printf("a crossing changed it by %.5f\n", shares.data[i].change);
  }

  starspot_drop_Observation(&seen.ok);
  starspot_drop_System(&system.ok);
}
```
out/starspot.h describes every field. Times are in days, angles in degrees, and lengths in radii of the star. Spots, flares, planets and the neighbor are off if you leave them zero. **Set both inclinations,** since zero means pole-on for the star and face-on for an orbit.

- **Samples** are averages over their exposures. The flux is 1 for the unspotted star plus its neighbor.
- **The truth** lists the spots, flares and crossings from the first exposure to the last, gaps included. For each sample it has a *share* for each event that changed it, and one for the noise. The flux is 1 plus its shares.
- **Bad input** comes back as a `Problem`, such as `planets[1].orbit.eccentricity` `must be from 0 to 0.99, but is 1.5`. Free it with `starspot_drop_Problem`. The ranges are in model/checks.stet.
- **Threads** may share a system. A schedule can be cut into pieces, and gives the same samples to the bit.

| To fool a search with | Use |
|-|-|
| A dip that comes once a turn | `placed_spots`, or `spot_activity` |
| A bump in a transit, or transits of uneven depth | A spot in the planet's path |
| A transit that's filled in, or a false dip beside a flare | `placed_flares`, or `flare_activity` |
| A planet that looks too small | `neighbor.brightness` |
| A planet that isn't there | `neighbor.companion`, an eclipsing binary |
| A wrong period | Gaps in the schedule. `is_observed` says which crossings were missed |

## Time and memory
On one core, a star with ten spots and a hot Jupiter takes about 0.5 s for a month of two-minute exposures, and 8 s for four years of half-hour ones. A million exposures take 30 s and 300 MB. Overlapping spots cost the most, and a thousand at once take 0.2 s an exposure.

The truth grows with the time that the schedule spans, so don't mix Julian dates with days from zero. Running out of memory aborts the process, unless you call inside `starspot_TRY` with a heap limit (see out/starspot_rt.h).

## What's proved
- A crossing in the truth is marked as observed exactly when an exposure overlaps it. Finding the crossings and their times is only tested.
- Every exposure gets a sample, whose flux is exactly 1 plus the sum of its shares. The size of each share, and which event it names, are only tested.
- A planet whose position is behind the star has no silhouette, and hides no light at that instant. Working out the position is only tested.
- Light is added up along rings. On each ring, a planet is charged once for each point of its arc that the nearer planets' arcs don't cover, and for no other point. The same goes for a spot and the earlier spots. Finding the arcs, choosing which bodies are nearer and close enough to matter, and adding up the rings are only tested.
- A schedule is refused exactly when an exposure's times, length or noise are out of range. No planet is accepted whose orbit is open, has no period or runs into the star. The other refusals, and that good setups are accepted, are only tested.

## What's only tested
- That a schedule never changes the history or another exposure's sample, on generated schedules and from four C threads at once.
- The brightness itself, against closed forms and against a plain picture of the star that shares none of the geometry. The integrals are numerical. Tests hold a transit of an unspotted star to 1 part per million, and crowds of large spots to 10.
- The statistics of the random spots, flares and noise.
- That systems at the ends of the ranges don't panic. Indexes and sums are checked at run time.

The Stet tests are beside each module and in tests/. test/hosts.sh builds and runs the C programs in hosts/c/.
