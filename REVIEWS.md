# Reviews

## 2027-01-09, at 7761a46
One bug was found. Everything was tried from C, against a release build.

### Bug: the edge of a spot behind a planet is darkened twice
**Input.** An evenly lit star with black spots turns in 1e7 days, at inclination 90 and without shear. It has one placed spot of radius 30 at latitude 0 and longitude 0, which lives from day -100,000 to day 100,000 and peaks on day 0. A planet of radius 1 has a circular orbit with period 365, `transit_time` 0, `semi_major_axis` 215, inclination 90 and obliquity 9. The exposure is from 0.4028 to 0.4042, without noise.

**The right answer** is a flux of 0.603095, with -0.146906 from the crossing. The spot is a disk of radius 0.5 at the star's center, so that comes from the areas that circles share. For the same reason the obliquity can't matter, and with obliquity 0 the library gives those numbers.

**The library gives** a flux of 0.602905, which is 191 parts per million too low, with -0.147096 from the crossing. That's what the crossing gets on a star without the spot, and the spot still takes its whole -0.25. So the patch that's both in the spot and behind the planet is counted twice, which rule 1 in NOTES.md forbids. The false dip is deeper than an Earth's transit, and the truth charges it to the planet.

It lasts a few minutes, when a spot's edge and a body's barely overlap, and it shrinks with their sizes. These change the input above only where they say:

| Planet's radius, period, distance and obliquity | Spot's radius | Exposure | Right flux | Library's |
|-|-|-|-|-|
| 1, 20, 30, 9 | 30 | 0.1581 to 0.1595 | 0.604152 | 0.604066 |
| 0.3, 100, 90, 8 | 30 | 0.1404 to 0.1418 | 0.670970 | 0.670934 |
| 0.2, 365, 215, 9 | 20 | 0.1451 to 0.1465 | 0.843051 | 0.843039 |
| 0.1, 365, 215, 9 | 10 | 0.0734 to 0.0748 | 0.959848 | 0.959846 |

An ordinary star has it too. Take limb darkening 0.4 and 0.26, contrast 0.3, a 25-day turn, the spot at latitude 10 and living from day -100 to 100, and the first row's planet with obliquity 0. The exposure from 0.1606 to 0.162 gives 0.674942, where a fine integral over the sky gives 0.675000.

### For the owner to decide
README.md or NOTES.md names each of these, so they aren't counted as bugs.
- **Photon noise doesn't follow the flicker,** though its ticket says that it follows the whole flux. With a pulsation of amplitude 0.5 and period 10, the light is 1.5 at the peak and 0.5 at the trough. The ticket's ratios there are 1.2247 and 0.7071, and the library's are both 1. A search that weights samples by their flux will weight such a star's wrongly.
- **Two exposures with the same times get the same draw,** even with different noises. With noise 0.001 on one and photon noise 0.002 on the other, the second's share is exactly twice the first's. So two cameras in one schedule have the same noise, and averaging them gains nothing. Each needs a call with its own noise seed.
- **An orbit whose inclination is left out in C is face-on.** It's accepted, and the planet never crosses, so a search that misses it gets no hint of why.
- **One stray time can exhaust memory.** Two exposures, on days 0 and 2,459,000, of a star with ten spots and two flares a day, list 6 million events and take 6 s and 470 MB. That grows with the rate of flares, and running out aborts the process. With 100 flares a day, `starspot_TRY` and a heap limit did stop the call cleanly.

### What else was tried
- **Brightness:** 240,000 instants with up to three planets and six spots, against an integral that shares no code with the library. The only errors over 10 parts per million had both a spot and a body of radius over 0.15. 100 stars with sheared random spots and two eccentric planets agreed with a scan of the sky to 9.
- **The ends of the ranges:** 12,000 systems, at dates out to -9.9 million. None panicked. Each kind of cause's share was the mean of 37 pieces' (the flicker's to a thousandth of the amplitude, and the others' to 20 parts per million), and the crossings matched a scan of the orbits. One, with black spots over half the star that lived for ten minutes, had a flux of -2e-5 before noise.
- **Dark stars:** a planet over a black spot got a share of 1e-10 at most. A wholly covered star with ten spots kept up to 4e-7 of its light, and so 0.0006 of its photon noise.
- **Seeds:** over 100,000 consecutive ones, the noise, a granulation and the number of spots were as asked, and neighboring seeds' noise and spots were unrelated.
- **From C:** the README's example, the demo, an empty schedule, and changing the setup's arrays after making a system.
- **Time:** four years took 13 s in half-hour exposures, and 12 s as one. Shear is costly: a month of two-minute exposures took 22 s when the star turned in half a day with shear 0.2, and 1.4 s when it turned in 12.

## 2027-01-09, at 5d91782
This review looked where the one above didn't. It found one new bug, and a larger case of the one above, which is still there. Everything was tried from C, against a release build.

### Bug: two planets at the same distance can leave a patch that both hide undarkened, and take minutes
**Input.** The star is evenly lit and has no spots, and there's no noise. Both planets have circular orbits with period 4, `semi_major_axis` 10 and inclination 90. The first has radius 0.5 and `transit_time` 1. The second has radius 0.3, obliquity 30 and `transit_time` 13, which is three orbits later. The exposure is from 4.9644 to 4.9658.

**The right answer** is a flux of 0.74551, by a scan of the sky. The header says that `transit_time` is any one of the conjunctions, so 13 and 1 are the same orbit, and with 1 the library gives 0.745510. NOTES.md accepts planets that would collide, and its rule 1 has the patch that both hide darkened once.

**The library gives** 0.765107, which is too bright by 2% of the star's light. That's brighter than the first planet leaves the star on its own, so adding a planet adds light. The first planet's share is -0.224372 where it should be -0.243969, and the second's is -0.010521 either way.

It takes two planets that overlap at the same distance from the observer, whose orbits are written differently. That could be a test of rule 1 with twins, or one planet listed twice with two epochs. Only some exposures are wrong, so they look like spikes in the transit. Each row here has twins of radius 0.1 on the same star, with distance 10 and inclination 90. The right flux is one twin's alone, from the area that two circles share.

| Period | The twins differ only in | Exposure | Right flux | Library's |
|-|-|-|-|-|
| 4, with `transit_time` 0 | `periastron`, 0 and 60, which can't matter to a circle | 19.9416 to 19.943 | 0.990117 | 0.990858 |
| The same | The same | -0.0596 to -0.0582 | 0.990721 | 0.990906 |
| 3.7 | `transit_time`, 1 and 12.1 | 15.7458 to 15.7472 | 0.990166 | 0.990674 |

Over four weeks, 9 of the first pair's 708 exposures in transit were off by more than 10 parts per million. The first row comes out right if the second twin's distance is 10.000001.

**Such pairs are also over 1,000 times slower.** For the last row's twins, 20,000 exposures of 0.0014 days from day 0 take 70 s, and 0.04 s when both have `transit_time` 1. The pair at the top took 110 s against 0.07 s, on a star with limb darkening 0.4 and 0.26.

### The earlier bug reaches 1,000 parts per million with two bodies
README.md gives 190 as the most that trials found for a spot behind a planet. This looks like the same bug, and needs no tie.

**Input.** An evenly lit star with black spots turns in 12 days, at inclination 30 and without shear. It has one placed spot of radius 60 at latitude 30 and longitude 0, which lives from day -12 to day 12 and peaks on day 0. Two planets have circular orbits with period 4 and `transit_time` 0. One has radius 1, distance 10, inclination 87.134 and obliquity 90. The other has radius 0.5, distance 5 and inclination 95.739. The exposure is from -0.0007 to 0.0007.

**The right answer** is 0.10664, by a scan of the sky. **The library gives** 0.105592. The smaller planet's share is -0.046600 with the spot or without it, though some of what it alone hides is in the spot.

### For the owner to decide
- **A flare is 9% narrower than its `width`.** The header calls that its full width at half its height. A flare of width 1 and amplitude 1, facing the observer, is above half its height for 0.913 days. The code follows a published template, so it may be the header that should change.
- **A long list of placed spots is slow with random flares.** A century of daily exposures with 20 flares a day took 3 s with random spots. With the same 36,603 spots placed, it gave the same samples in 34 s. With 160,000 placed spots over 146 years, five flares a day took a call from 8 s to 164 s. Without flares, one more spot that lived throughout took it to 45 s.

### What else was tried
- **Flares:** 3,000 exposures on tilted, sheared stars with two planets, at day 0 and at Julian dates. A planet hid the flare in 301. All agreed with a separate integral to 6 millionths of the amplitude.
- **The neighbor:** 1,500 binaries with companions of radius 0.01 to 100 and eccentricities up to 0.95. Both kinds of eclipse matched a scan of the orbit, and a secondary had its primary's number. 4,054 fluxes agreed with a separate integral to 5 parts per million.
- **Round numbers:** 12,000 instants where poles, centers and edges coincide, with up to three spots and two planets, against a scan of the sky. Two were off by more than 100 parts per million: the one that the case above comes from, and another with spots and two large bodies, by 280.
- **Other ties:** twins that are written alike, and pairs that differ only in obliquity, gave no trouble. Pairs with mirrored inclinations weren't slow.
- **Replaying the truth:** placing a star's random spots and flares gave the same samples to the bit. Over 20,000 days, the numbers of spots and flares, and the part of the flares that were bright, were as asked.
- **Refusals:** NaN, both infinities and -1e300 were refused in each of a setup's 54 kinds of number, and NaN's refusal named the right field each time.
- **Memory:** it didn't grow over 20,000 refusals and 20,000 observations, each of which was made on a new thread and freed on another.
