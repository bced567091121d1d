# starspot
A library for C that makes fake stars for testing a planet search. It grows and shears spots, triggers flares, lets the surface flicker, moves planets across the dimmer-edged disk and mixes in a neighboring star. It returns a brightness sample for each exposure, and apart from those, the truth about what caused every dip.

## Build it, and try the demo

    stet release starspot.stet --lib c -o out
    cc -O2 -iquote out hosts/c/demo.c out/libstarspot.a -pthread -lm -o out/demo
    out/demo

The demo runs a naive search on four weeks of a busy star, and asks the truth what each dip was. `out/demo --csv` prints the light curve, for plotting.

```text
   day   depth  true cause
  2.07   0.87%  planet
  2.99   0.20%  flare
  3.99   0.60%  neighbor
  5.16   0.22%  granulation
   ...
 19.70   0.21%  pulsation
```

## Call it
```c
#include <stdio.h>
#include "starspot.h"

int main(void) {
  starspot_Planet planet = {
      .radius = 0.1,
      .orbit = {.period = 4, .transit_time = 1, .semi_major_axis = 10, .inclination = 90}};
  starspot_Setup setup = {
      .seed = 42,
      .star = {.limb = {0.4, 0.26}, .spot_contrast = 0.3,
               .rotation = {.period = 12, .inclination = 90, .shear = 0.2}},
      .spot_activity = {.count = 6, .lifetime = 30, .radius = {2, 8}, .latitude = {5, 35}},
      .planets = {.data = &planet, .size = 1}};
  starspot_SystemOrProblem system = starspot_System_new(&setup);
  if (system.kind == starspot_SystemOrProblem_failed) return 1;  // system.failed says why.

  starspot_Exposure exposure = {.time = {0.99, 1.01}, .noise = 1e-4};
  starspot_ObservationOrProblem seen =
      starspot_System_observe(&system.ok, (starspot_ExposureSlice){&exposure, 1}, 0);
  if (seen.kind == starspot_ObservationOrProblem_failed) return 1;

  printf("flux %.5f\n", seen.ok.samples.data[0].flux);
  starspot_ShareList shares = seen.ok.truth.shares.data[0];
  for (size_t i = 0; i < shares.size; i++) {
    if (shares.data[i].cause.kind != starspot_Cause_crossing) continue;
    printf("a crossing changed it by %.5f\n", shares.data[i].change);
  }

  starspot_drop_Observation(&seen.ok);
  starspot_drop_System(&system.ok);
}
```
out/starspot.h describes every field. Times are in days, angles in degrees, and lengths in radii of the star. Spots, flares, planets, granulations, pulsations and the neighbor are off if you leave them zero. **Set both inclinations,** since zero means pole-on for the star and face-on for an orbit.

- **Samples** are averages over their exposures. The flux is 1 for the unspotted star plus its neighbor.
- **The truth** lists the spots, flares and crossings from the first exposure to the last, gaps included. For each sample it has a *share* for each event that changed it, one for each granulation and pulsation, by its position in the setup, and one for the noise. The flux is 1 plus its shares.
- **A patch is darkened once,** whichever spots and planets cover it. Where spots overlap, the oldest is charged, and where planets do, the nearest is. Where two planets are equally near, to within rounding, either may be charged for the patch, and which one may change from sample to sample.
- **Bad input** comes back as a `Problem`, such as `planets[1].orbit.eccentricity` `must be from 0 to 0.99, but is 1.5`. Free it with `starspot_drop_Problem`. The ranges are in model/checks.stet.
- **Threads** may share a system. A schedule can be cut into pieces, and gives the same samples to the bit.

| To fool a search with | Use |
|-|-|
| A dip that comes once a turn | `placed_spots`, or `spot_activity` |
| A bump in a transit, or transits of uneven depth | A spot in the planet's path |
| A transit that's filled in, or a false dip beside a flare | `placed_flares`, or `flare_activity` |
| A planet that looks too small | `neighbor.brightness` |
| A planet that isn't there | `neighbor.companion`, an eclipsing binary |
| A false dip in a quiet star, or an Earth that's lost in the scatter | `granulations`. Each has an `amplitude`, its standard deviation at an instant, and a `timescale` over which it stays alike |
| A dip that repeats like a short orbit's | `pulsations`. Each is a cosine, with an `amplitude`, a `period` and a `peak_time` |
| A wrong period | Gaps in the schedule. `is_observed` says which crossings were missed |

A flare's `width` is the time scale of the template of Davenport and others (2014). A flare is above half its height for 0.913 widths.

Granulations and pulsations, together the *flicker*, scale the light that spots and planets leave, so they fade in an eclipse. These bring a Sun-like star to about 12 parts per million over 6.5 hours. Nearly all of that is the granulation's, since five-minute waves average out.

```c
starspot_Granulation granulation = {.amplitude = 8e-5, .timescale = 0.003};
starspot_Pulsation pulsation = {.amplitude = 4e-6, .period = 0.0035, .peak_time = 0};
setup.granulations = (starspot_GranulationList){.data = &granulation, .size = 1};
setup.pulsations = (starspot_PulsationList){.data = &pulsation, .size = 1};
```

An exposure has two noises, and each is 0 if you leave it out. `noise` is a standard deviation that doesn't depend on the light. `photon_noise` is the one that counting photons gives to a flux of 1, so **a flux of 1 made of N photons has a photon noise of 1 / sqrt(N).**

```c
// A flux of 1 is a million photons.
starspot_Exposure exposure = {.time = {0.99, 1.01}, .noise = 1e-4, .photon_noise = 1e-3};
```

Together they make one share, whose standard deviation is `sqrt(noise² + photon_noise² × light)`. So it grows in a flare and shrinks in an eclipse. The light is the flux that the exposure would have without noise or flicker, the neighbor's light included. The flicker is left out so that turning it on changes no other share. That costs little on most stars, since the photon part of the standard deviation is off by about half of the flicker, or 0.004% for a Sun-like star. But with the largest pulsation, it's 18% too small at the peak and 41% too large at the trough.

Two exposures with the same times get the same draw, even if their noises differ. So **each camera needs a call with its own noise seed.**

## Time and memory
On one core, a star with ten spots and a hot Jupiter takes about 0.5 s for a month of two-minute exposures, and 12 s for four years of half-hour ones. A million exposures take 30 s and 300 MB. Placing the spots from a star's truth takes about as long as drawing them at random, or less, in whatever order they're listed. Overlapping spots cost the most, and a thousand at once take 0.2 s an exposure. Two granulations and five pulsations add about 10% to that star's time, and 170 bytes to each exposure. They double the time of a star with one spot.

The truth grows with the time that the schedule spans, so don't mix Julian dates with days from zero. Running out of memory aborts the process, unless you call inside `starspot_TRY` with a heap limit (see out/starspot_rt.h).

## What's proved
These hold for every call that returns. That no call panics is only tested.

- **A schedule never changes the history.** The setup alone fixes one list of all the spots, flares and crossings that there ever are. The truth has exactly those that overlap the time that the schedule spans, in order of their starts. So two schedules list the same events wherever they both reach. That the random events have the right rates, sizes and places is only tested.
- **An exposure gets the same sample in any schedule,** to the bit, and the same share from each event, given the same noise seed. Every share but the noise's, the flicker's included, is also the same with any other noise. That the sample is the right one is only tested.
- **The flicker changes no spot, flare or crossing** in the truth. That it changes no other share is only tested.
- **Photon noise changes no share but the noise's,** to the bit, and no spot, flare or crossing. Without it, the formula for the standard deviation gives exactly `noise`. The size of the noise that a sample then gets, with photon noise or without, is only tested.
- **A crossing is marked as observed exactly when an exposure overlaps it,** and none that an exposure overlaps is left out of the truth. That goes for the planets' transits and the neighbor's eclipses, in every orbit. Whether an orbit crosses its star at all, and when its contacts are, are only tested.
- **Every exposure gets a sample, whose flux is exactly 1 plus the sum of its shares.** Each share names the noise, the flicker, or an event in the truth that overlaps the exposure. The size of each share, and that it goes to the right event, granulation or pulsation, are only tested.
- **A planet whose position is behind the star has no silhouette,** hides no light at that instant and shields nothing from another planet. Working out the position is only tested, and so is that such a planet hides no flare.
- **Two steps of darkening a patch only once are proved,** but the whole rule isn't.
  - Where several planets hide a point at an instant, exactly one of them counts as the nearest, so long as they go by the same distances. It doesn't matter how those were rounded.
  - Light is added up along rings. On each ring, a planet is charged once for the arc that it covers, less the nearer planets' arcs. The same goes for a spot and the spots before it.
  - The rest is only tested: which bodies are looked at, where their arcs are, adding up the rings, that the planets all go by the same distances and that those are the true ones, and that the oldest spot is the one charged.
  - For a spot behind a planet, the rule is only tested.
- **A setup is accepted exactly when all of it is within the ranges** in model/possible.stet, and a schedule exactly when each exposure's times, length, noise and photon noise are in range. No planet is accepted whose orbit is open, has no period or runs into the star, and no star that has no period or whose spots are brighter than it is. The field and the reason that a refusal gives are only tested.

The main claims are in starspot.stet, proofs/schedules.stet and model/layers.stet. `stet prove --list-claims` lists them all.

## What's checked as it runs
The prover can't follow a logarithm, a cube root or a sine. So the proofs about the history rest on checks that are made on every call, and that would panic rather than lose an event: no wait between random events is negative, no random flare is noticeably wider than the brightest could be, and the times, periods and lifetimes that are worked with are within bounds. Indexes and sums are checked at run time too.

## What's only tested
- The brightness itself, against closed forms and against a plain picture of the system that shares none of the geometry. The picture checks each cause's share, and a scan of it checks the crossings' times. The integrals are numerical. Tests hold these to 1 part per million: a transit or an eclipse of an unspotted star by a body of any size, a flare that goes behind a planet or the star's edge, and some long exposures. At an instant, they hold each one's charge to half a part per million where the edges of spots, planets and the star graze, and the same for the total of a crowd of large spots.
- That planets at the same distance hide the same light however their orbits are written, and take at most three times as long as when they're written alike.
- That a long list of placed spots is quick, in any order and with lives of any length.
- That a refusal's limit or sum is what the caller's decimals make.
- That a share of the flicker is its value times the light that's left at each instant, and is the mean of its pieces' shares to a thousandth of the amplitude.
- That photon noise only sizes the draw, follows the light, and leaves the flux a number when the star is all dark.
- That one long exposure takes about as much work as the same time in pieces, and that two granulations and five pulsations at most triple the time of a spotted star with a hot Jupiter.
- The statistics of the random spots, flares, granulations and noise, and that flares erupt from spots.
- That four C threads can share a system.
- That systems at the ends of the ranges don't panic.

The Stet tests are beside each module and in tests/. test/hosts.sh and test/replay.sh build and run the C programs in hosts/c/.
