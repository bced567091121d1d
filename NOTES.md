# Notes

## Rules that must always hold
1. A patch is darkened exactly once, whichever spots and planets cover it, however thin it is and however their orbits are written.
2. A planet behind the star hides nothing.
3. Changing the observing schedule never changes the star's history, which includes its flicker. An exposure that two schedules both have measures the same in each, to the bit, and another noise seed changes only its noise.
4. A crossing counts as observed if an exposure overlaps it, however faint the dip, and only then. Touching isn't overlapping, so an exposure that ends at the instant of first contact hasn't observed it.
5. The recorded causes of a sample add up to it, so no dip goes unexplained.
6. An impossible star, orbit or exposure is refused with a reason, and never turned into a light curve.
7. However an exposure is cut into pieces, its share from a granulation or a pulsation is the mean of theirs, weighted by length, to a thousandth of the amplitude.
8. Turning on the flicker or the photon noise changes no spot, flare or crossing, and no share but its own. The photon noise's own share is the noise's.
9. Each kind of cause has a fixed number in C, since a pipeline may have saved it.

## Other rules that a user would notice

### Shares
- The library sets no threshold for a dip. It splits every sample's departure from 1 among its causes, and so explains whatever the search calls a dip.
- A spot's share ignores planets, so the bump from crossing a spot shows in the planet's share.
- A share that comes to exactly 0 is left out, even if it's an observed crossing's. No other is, so that the faintest true cause is kept. So the arithmetic can leave a share, of 7e-10 at most in trials, to a planet that's wholly behind another or over a black spot. It can also leave the flicker a share, within its thousandth of the amplitude, when the star is all dark and no one planet covers it. Go by a share's size, and not by whether it's there.

### Spots and flares
- Shear both moves a spot and stretches it. Each latitude of a spot turns at its own rate.
- All spots have one contrast, and the same limb darkening as the clear surface. There are no bright regions and no activity cycle.
- A random spot spends a fifth of its life growing. The star has been active forever, so no date is special.
- A random flare erupts from the center of a spot, chosen by area, or from anywhere if there's no spot. So changing the spots moves the flares, and keeps their times and amplitudes.
- A flare is a point. It's foreshortened, and unseen on the far side or behind a planet. What a planet hides of it comes off the flare's share.

### Planets
- Planets give no light and don't pull on each other or on the star, and light takes no time to travel. The same goes for the neighbor's companion, except that it may shine.
- Each planet is checked alone. Two that would collide are accepted, and so are two whose periods and distances imply different masses for the star.

### The flicker
- A granulation is Gaussian, with mean zero. Two instants d days apart are correlated by exp(-d / timescale). For exposures of any length, the scatter is within 3% of what that gives, and correlations are within 0.03. It never repeats, favors no period and has no special date.
- The star's seed and a granulation's position in the list decide it. Different stars' are independent, and so are two in one list. Adding one to the list's end leaves the others as they were, and changing an amplitude only scales it.
- At time t, a pulsation is amplitude × cos(2π (t - peak_time) / period).
- The effects of granulations and pulsations add. One's share is the mean, over the exposure, of its value times the main star's surface light that spots and planets leave at that instant, diluted by the neighbor. So a star that's wholly covered doesn't flicker. They don't scale flares, the neighbor, its companion or the noise.

### Noise
- Noise is Gaussian, and can take a flux below zero. Its draw depends on the star's seed, the noise seed and the exposure's start and end, and on nothing else.
- If the arithmetic leaves a dark star's light below zero, the photon noise counts it as zero.

### Refusals
- A planet under 0.001 of its star's radius is refused, and so is limb darkening with a negative linear term.
- An exposure's two noises are each from 0 to 1,000.
- No amplitude may be negative. The granulations' may add up to 0.02 and the pulsations' to 0.5, and a refusal names the entry that takes the sum over. Decimals that add up to just the limit are accepted, even if rounding takes their sum past it. A timescale, or a pulsation's period, is from 0.0001 to 10,000 days.
- Some ranges come from the arithmetic and not from physics. Times are within 10 million days of zero, an exposure lasts at least 1e-9 days, eccentricity is at most 0.99, and the equator may lap the poles at most 1,000 times in a spot's life.
- A refusal shows a number that the caller gave exactly. A limit or a sum that's worked out from the input is shown without rounding dust, but is never rounded so far that what's refused seems allowed.
