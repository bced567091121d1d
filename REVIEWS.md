# Reviews

## 2027-01-09, at 7761a46
One bug was found. Everything was tried from C, against a release build.

### Bug: the edge of a spot behind a planet is darkened twice
**Input.** An evenly lit star with black spots turns in 1e7 days, at inclination 90 and without shear. It has one placed spot of radius 30 at latitude 0 and longitude 0, which lives from day -100,000 to day 100,000 and peaks on day 0. A planet of radius 1 has a circular orbit with period 365, `transit_time` 0, `semi_major_axis` 215, inclination 90 and obliquity 9. The exposure is from 0.4028 to 0.4042, without noise.

**The right answer** is a flux of 0.603095, with -0.146906 from the crossing. The spot is a disk of radius 0.5 at the star's center, so that comes from the areas that circles share. For the same reason the obliquity can't matter, and with obliquity 0 the library gives those numbers.

**The library gives** a flux of 0.602905, which is 191 parts per million too low, with -0.147096 from the crossing. That's what the crossing gets on a star without the spot, and the spot still takes its whole -0.25. So the patch that's both in the spot and behind the planet is counted twice, which rule 1 in NOTES.md forbids. The false dip is deeper than an Earth's transit, and the truth charges it to the planet.

It lasts a few minutes, when a spot's edge and a body's barely overlap, and it shrinks with their sizes. These change the input above only where they say:

| Planet's radius, period, distance and obliquity | Spot's radius | Exposure | Right flux | Library's |
|-|-|-|-|-|
| 1, 20, 30, 9 | 30 | 0.1581 to 0.1595 | 0.604152 | 0.604066 |
| 0.3, 100, 90, 8 | 30 | 0.1404 to 0.1418 | 0.670970 | 0.670934 |
| 0.2, 365, 215, 9 | 20 | 0.1451 to 0.1465 | 0.843051 | 0.843039 |
| 0.1, 365, 215, 9 | 10 | 0.0734 to 0.0748 | 0.959848 | 0.959846 |

An ordinary star has it too. Take limb darkening 0.4 and 0.26, contrast 0.3, a 25-day turn, the spot at latitude 10 and living from day -100 to 100, and the first row's planet with obliquity 0. The exposure from 0.1606 to 0.162 gives 0.674942, where a fine integral over the sky gives 0.675000.

### For the owner to decide
README.md or NOTES.md names each of these, so they aren't counted as bugs.
- **Photon noise doesn't follow the flicker,** though its ticket says that it follows the whole flux. This is the open question in NOTES.md. With a pulsation of amplitude 0.5 and period 10, the light is 1.5 at the peak and 0.5 at the trough. The ticket's ratios there are 1.2247 and 0.7071, and the library's are both 1. A search that weights samples by their flux will weight such a star's wrongly.
- **Two exposures with the same times get the same draw,** even with different noises. With noise 0.001 on one and photon noise 0.002 on the other, the second's share is exactly twice the first's. So two cameras in one schedule have the same noise, and averaging them gains nothing. Each needs a call with its own noise seed.
- **An orbit whose inclination is left out in C is face-on.** It's accepted, and the planet never crosses, so a search that misses it gets no hint of why.
- **One stray time can exhaust memory.** Two exposures, on days 0 and 2,459,000, of a star with ten spots and two flares a day, list 6 million events and take 6 s and 470 MB. That grows with the rate of flares, and running out aborts the process. With 100 flares a day, `starspot_TRY` and a heap limit did stop the call cleanly.

### What else was tried
- **Brightness:** 240,000 instants with up to three planets and six spots, against an integral that shares no code with the library. The only errors over 10 parts per million had both a spot and a body of radius over 0.15. 100 stars with sheared random spots and two eccentric planets agreed with a scan of the sky to 9.
- **The ends of the ranges:** 12,000 systems, at dates out to -9.9 million. None panicked. Each kind of cause's share was the mean of 37 pieces' (the flicker's to a thousandth of the amplitude, and the others' to 20 parts per million), and the crossings matched a scan of the orbits. One, with black spots over half the star that lived for ten minutes, had a flux of -2e-5 before noise.
- **Dark stars:** a planet over a black spot got a share of 1e-10 at most. A wholly covered star with ten spots kept up to 4e-7 of its light, and so 0.0006 of its photon noise.
- **Seeds:** over 100,000 consecutive ones, the noise, a granulation and the number of spots were as asked, and neighboring seeds' noise and spots were unrelated.
- **From C:** the README's example, the demo, an empty schedule, and changing the setup's arrays after making a system.
- **Time:** four years took 13 s in half-hour exposures, and 12 s as one. Shear is costly: a month of two-minute exposures took 22 s when the star turned in half a day with shear 0.2, and 1.4 s when it turned in 12.
