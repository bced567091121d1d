# starspot
This is a library for C that makes fake stars for testing a planet search. You describe a star, its planets and when your telescope looks at it. The library grows and shears dark spots, triggers flares, moves the planets across the dimmer-edged disk and mixes in a neighboring star's light. It returns the brightness that the telescope would measure, along with a separate record of what caused every dip. So you can run your search on the first, and mark it against the second.

This page uses a few words in a fixed way.

- A **setup** describes the star, its planets and its neighbor. The library checks it, and makes a **system** from it.
- An **exposure** is one opening of the shutter, and a **schedule** is a list of them.
- A **sample** is what one exposure measures. Its **flux** is the mean brightness over the exposure, and is 1 for the unspotted star plus its neighbor.
- A **crossing** is a planet's transit of the star, or an eclipse of the neighbor or of its companion. Spots, flares and crossings are the **events**.
- The **flicker** is the star's own wavering. It's made of **granulations**, which are random, and **pulsations**, which are regular.
- A **share** is what one cause adds to one sample's flux, and is negative if it takes light away. The cause may be an event, a granulation, a pulsation or the noise. The flux is 1 plus its shares.
- The **truth** is the record that a search isn't shown. It lists the events from the first exposure to the last, gaps included, and each sample's shares.

## Build it, and try the demo
You need `stet` and a C compiler. Run these in this folder. The first proves the claims and runs the tests before it builds the library, which takes a few minutes.

```sh
stet release starspot.stet --lib c -o out
cc -O2 -iquote out hosts/c/demo.c out/libstarspot.a -pthread -lm -o out/demo
out/demo
```

The demo runs a naive search on four weeks of a busy star, and asks the truth what each dip was. Part of what it prints is below. `out/demo --csv` prints the light curve instead, for plotting.

```text
   day   depth  true cause
  2.07   0.87%  planet
  2.99   0.20%  flare
  3.99   0.60%  neighbor
  5.16   0.22%  granulation
   ...
 19.70   0.21%  pulsation
```

## Call it
This program takes one exposure of a spotted star while a planet crosses it.

```c
#include <stdio.h>
#include "starspot.h"

int main(void) {
  starspot_Planet planet = {
      .radius = 0.1,
      .orbit = {.period = 4, .transit_time = 1, .semi_major_axis = 10, .inclination = 90}};
  starspot_Setup setup = {
      .seed = 42,
      .star = {.limb = {0.4, 0.26}, .spot_contrast = 0.3,
               .rotation = {.period = 12, .inclination = 90, .shear = 0.2}},
      .spot_activity = {.count = 6, .lifetime = 30, .radius = {2, 8}, .latitude = {5, 35}},
      .planets = {.data = &planet, .size = 1}};
  starspot_SystemOrProblem system = starspot_System_new(&setup);
  if (system.kind == starspot_SystemOrProblem_failed) return 1;  // system.failed says why.

  starspot_Exposure exposure = {.time = {0.99, 1.01}, .noise = 1e-4};
  starspot_ObservationOrProblem seen =
      starspot_System_observe(&system.ok, (starspot_ExposureSlice){&exposure, 1}, 0);
  if (seen.kind == starspot_ObservationOrProblem_failed) return 1;

  printf("flux %.5f\n", seen.ok.samples.data[0].flux);
  starspot_ShareList shares = seen.ok.truth.shares.data[0];
  for (size_t i = 0; i < shares.size; i++) {
    if (shares.data[i].cause.kind != starspot_Cause_crossing) continue;
    printf("a crossing changed it by %.5f\n", shares.data[i].change);
  }

  starspot_drop_Observation(&seen.ok);
  starspot_drop_System(&system.ok);
}
```

Save it as example.c in this folder. Once the library is built, these commands compile it and run it.

```sh
cc -O2 -iquote out example.c out/libstarspot.a -pthread -lm -o out/example
out/example
```

It prints:

```text
flux 0.98631
a crossing changed it by -0.01211
```

out/starspot.h describes every field. Times are in days, angles are in degrees, and lengths are in radii of the star. Spots, flares, planets, granulations, pulsations and the neighbor are off if you leave them zero. **Set the inclination of both the star and each orbit,** since zero means pole-on for the star and face-on for an orbit.

- **A share names its cause by a kind and a position.** For an event, that's a position in the truth's list, and for a granulation or a pulsation, it's one in the setup's. The kinds' numbers are fixed, so you may save them.
- **A patch is darkened once,** whichever spots and planets cover it. Where spots overlap, the patch goes in the share of the oldest, and where planets do, in that of the nearest. Where two planets are equally near, to within rounding, either may get it, and which one may change from sample to sample.
- **Bad input comes back as a `Problem`,** which has a field such as `planets[1].orbit.eccentricity` and a reason such as `must be from 0 to 0.99, but is 1.5`. Free it with `starspot_drop_Problem`. The ranges are in model/checks.stet.
- **Threads may share a system.** A schedule that's cut into pieces gives the same samples, to the bit.

NOTES.md has the finer rules, such as what the physics leaves out.

## Fool a search
| To fool a search with | Use |
|-|-|
| A dip that comes once a turn | `placed_spots`, or `spot_activity` |
| A bump in a transit, or transits of uneven depth | A spot in the planet's path |
| A transit that's filled in, or a false dip beside a flare | `placed_flares`, or `flare_activity` |
| A planet that looks too small | `neighbor.brightness` |
| A planet that isn't there | `neighbor.companion`, an eclipsing binary |
| A false dip in a quiet star, or an Earth that's lost in the scatter | `granulations`. Each has an `amplitude`, its standard deviation at an instant, and a `timescale` over which it stays alike |
| A dip that repeats like a short orbit's | `pulsations`. Each is a cosine, with an `amplitude`, a `period` and a `peak_time` |
| A wrong period | Gaps in the schedule. `is_observed` says which crossings were missed |

A flare's `width` is the time scale of the template of Davenport and others (2014). A flare is above half its height for 0.913 widths.

The flicker scales the light that spots and planets leave, so it fades as the star is covered. If you add these lines to the example before it makes the system, they give it a Sun-like scatter of about 12 parts per million over 6.5 hours. Nearly all of that is the granulation's, since five-minute waves average out.

```c
starspot_Granulation granulation = {.amplitude = 8e-5, .timescale = 0.003};
starspot_Pulsation pulsation = {.amplitude = 4e-6, .period = 0.0035, .peak_time = 0};
setup.granulations = (starspot_GranulationList){.data = &granulation, .size = 1};
setup.pulsations = (starspot_PulsationList){.data = &pulsation, .size = 1};
```

## Add noise
An exposure has two noises, and each is 0 if you leave it out. `noise` is a standard deviation that doesn't depend on the light. `photon_noise` is the one that counting photons gives to a flux of 1, so **a flux of 1 made of N photons has a photon noise of 1 / sqrt(N).**

```c
// A flux of 1 is a million photons.
starspot_Exposure exposure = {.time = {0.99, 1.01}, .noise = 1e-4, .photon_noise = 1e-3};
```

Together they make one share, whose standard deviation is `sqrt(noise² + photon_noise² × light)`. So it grows in a flare and shrinks in an eclipse. The light is the flux that the exposure would have without noise or flicker, the neighbor's light included.

The flicker is left out of that light so that turning it on changes no other share. That costs little on most stars, since the photon part of the standard deviation is off by about half of the flicker, or 0.004% for a Sun-like star. But with the largest pulsation, it's 18% too small at the peak and 41% too large at the trough.

The last argument of `starspot_System_observe` is the noise seed. With one seed, two exposures that have the same times get the same draw, even if their noises differ. So **each camera needs a call with its own noise seed.**

## Time and memory
These times are for one core, and varied by about a quarter from run to run. The star turns in 12 days with a shear of 0.2, and has a hot Jupiter and ten spots at a time.

| Schedule | Time | Memory |
|-|-|-|
| A month of two-minute exposures | 1 to 2 s | 10 MB |
| Four years of half-hour exposures | 10 s | 20 MB |
| A million two-minute exposures | 45 s | 260 MB |

Spots cost the most, and more so when they overlap or shear winds them up. A thousand at once take 0.1 to 0.2 s an exposure, and the month takes 30 s if the star turns in half a day. Placing the spots from a star's truth takes about as long as drawing them at random, or less, in whatever order they're listed.

Two granulations and five pulsations add about 10% to that star's time, and 180 bytes to each exposure. They can double the time of a star with one spot.

The truth grows with the time that the schedule spans, so **don't mix Julian dates with days from zero.** With two flares a day, one exposure of each kind lists 6 million events, and takes 10 s and 480 MB. Running out of memory aborts the process, unless you call inside `starspot_TRY` with a heap limit (see out/starspot_rt.h).

## What's proved
Stet's prover has shown that the rules below hold for every input, on every call that returns. The proofs are about the bookkeeping, and say nothing of how bright a sample should be. The last two sections say what they rest on and what they leave to tests.

**A schedule never changes the history.** The setup alone fixes one list of all the events that there ever are. The truth has exactly those that overlap the time that the schedule spans, in order of their starts. So two schedules list the same events wherever they both reach.

**An exposure measures the same in any schedule.** Given the same noise seed, it gets the same sample, and the same share from each cause, to the bit. Another noise seed, or other noises, can change only the noise's share.

**Neither the noise nor the flicker changes an event in the truth.** That goes for photon noise too. When there's no photon noise, the formula for the standard deviation gives exactly `noise`.

**A crossing is marked as observed exactly when an exposure overlaps it.** No crossing that an exposure overlaps is left out of the truth, whether it's a transit or an eclipse, and whichever orbit it's in.

**Every sample is explained.** Each exposure gets a sample, whose flux is exactly 1 plus the sum of its shares. Each share names the noise, the flicker, or an event in the truth that overlaps the exposure.

**A planet whose position is behind the star hides nothing.** At that instant it takes none of the surface's light, and shields none from another planet.

**Three steps of darkening a patch only once are proved, though the whole rule isn't.** First, the planets are put in order for each short piece of time, by the mean of their true distances at two moments in it. One that's nearer than another at both moments, by a billionth of the star's radius or more, always comes in front of it. Second, where several planets hide a point, exactly one of them is the nearest in that order, however a tie was rounded. Third, light is added up along rings, and on each ring a planet counts the arc that it covers just once, less the arcs of the nearer planets. A spot does the same, less the arcs of the spots before it.

**Impossible input is refused.** A setup is accepted exactly when all of it is within the ranges in model/possible.stet, and a schedule exactly when each exposure's times, length and two noises are in range. No planet is accepted whose orbit is open, has no period or runs into the star. No star is accepted that has no period, or whose spots are brighter than it is.

The main claims are in starspot.stet, proofs/schedules.stet, model/layers.stet and model/proofs/layers.stet. `stet prove --list-claims` lists them all.

## What's checked as it runs
The prover can't follow a logarithm, a cube root or a sine. So the proofs about the history rest on three checks that are made on every call. They check that no wait between random events is negative, that no random flare is noticeably wider than the brightest could be, and that the times, periods and lifetimes in use are within bounds. If one failed, the library would panic, which stops the call, and so wouldn't lose an event silently. Indexes and sums are checked in the same way.

## What's only tested
**The brightness is only tested.** The tests compare it with closed forms, and with a slow, plain picture of the system that shares none of the library's geometry. They check how large each share is, and that it goes to the right event, granulation or pulsation. They also check where each planet is, whether its orbit crosses the star at all, and when each crossing begins and ends.

**The integrals are numerical, and aim for 1 part per million.** Tests hold them to that for a transit or an eclipse of an unspotted star by a body of any size, for a flare that goes behind a planet or the star's edge, and for some long exposures. At an instant, they hold each share to half of that where the edges of spots, planets and the star graze, and they do the same for the total of a crowd of large spots. model/accuracy.stet says how the tolerances add up.

**The rest of darkening a patch only once is tested.** That covers which spots and planets are looked at, where their arcs are, and how the rings are added up. It covers cutting time wherever one planet passes another, and giving all of the planets the same order in each piece. Tests also check that a spot behind a planet is darkened once, that the oldest spot gets a shared patch, and that planets at the same distance hide the same light however their orbits are written. That a planet behind the star hides no flare is only tested too.

**The random draws are tested by their statistics.** The tests check the rates, sizes and places of the spots and flares, that flares erupt from spots, and how the granulations and the noise scatter.

**Most rules of the flicker and the noise are tested.** A share of the flicker is its value times the light that's left at each instant, and is the mean of its pieces' shares to a thousandth of the amplitude. Turning the flicker on changes no other share. Photon noise only sizes the draw, follows the light, and leaves the flux a number when the star is all dark.

**The wording of a refusal is tested.** It names the right field, and a limit or a sum in its reason is what the caller's decimals make.

**Speed and sturdiness are tested.** One long exposure takes about as much work as the same time in pieces, and a long list of placed spots is quick in any order and with lives of any length. Two granulations and five pulsations at most triple the time of a spotted star with a hot Jupiter. Writing two equal orbits differently at most triples the time too. Four C threads can share a system. That no call panics isn't proved, but tests try systems at the ends of the ranges.

To check a change, run `stet prove --thorough` and then `stet test --thorough --scripts`. The Stet tests are beside each module and in tests/. The scripts in test/ build and run the C programs in hosts/c/, and the example on this page.
