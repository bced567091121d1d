# Notes

## Rules that must always hold
1. A patch is darkened exactly once, whichever spots and planets cover it, however thin it is and however their orbits are written.
2. A planet behind the star hides nothing.
3. Changing the observing schedule never changes the star's history, or what an exposure that both schedules have measures.
4. A crossing counts as observed if an exposure overlaps it, and only then.
5. The recorded causes of a sample add up to it, so no dip goes unexplained.
6. An impossible star, orbit or exposure is refused with a reason, and never turned into a light curve.
7. However an exposure is cut into pieces, its share from a granulation or a pulsation is the mean of theirs, weighted by length, to a thousandth of the amplitude.
8. The flicker is part of the star's history. An exposure gets the same share of it, to the bit, in any schedule and with any noise seed.
9. Turning the flicker on changes no spot, flare or crossing, and no other share.
10. Photon noise changes no share but the noise's, and no spot, flare or crossing.

## Other rules that a user would notice
- The library sets no threshold for a dip, since detection belongs to the pipeline. It splits every sample's departure from 1 among its causes, and so explains whatever the search calls a dip.
- Touching isn't overlapping. An exposure that ends at the instant of first contact hasn't observed the crossing. Any longer overlap has, however faint the dip.
- Where planets overlap, the nearest is charged for the patch. Where spots overlap, the oldest is.
- A spot's share ignores planets, so the bump from crossing a spot shows in the planet's share.
- Shear both moves a spot and stretches it. Each latitude of a spot turns at its own rate.
- All spots have one contrast, and the same limb darkening as the clear surface. There are no bright regions and no activity cycle.
- A random spot spends a fifth of its life growing. The star has been active forever, so no date is special.
- A random flare erupts from the center of a spot, chosen by area, or from anywhere if there's no spot. So changing the spots moves the flares, and keeps their times and amplitudes.
- A flare is a point. It's foreshortened, and unseen on the far side or behind a planet. What a planet hides of it comes off the flare's share.
- Planets give no light and don't pull on each other or on the star, and light takes no time to travel. The same goes for the neighbor's companion, except that it may shine.
- Each planet is checked alone. Two that would collide are accepted, and so are two whose periods and distances imply different masses for the star.
- A granulation is Gaussian, with mean zero, and its amplitude is its standard deviation at an instant. Two instants d days apart are correlated by exp(-d / timescale). For exposures of any length, the scatter is within 3% of what that gives, and correlations are within 0.03. It never repeats, favors no period and has no special date.
- The star's seed and a granulation's position in the list decide it. Different stars' are independent, and so are two in one list. Adding one to the list's end leaves the others as they were, and changing an amplitude only scales it.
- At time t, a pulsation is amplitude × cos(2π (t - peak_time) / period).
- Granulations and pulsations, together the flicker, each scale the light of the main star's whole surface, spots included, and their effects add. One's share is the mean, over the exposure, of its value times the surface light that spots and planets leave at that instant, diluted by the neighbor. So a star that's wholly covered doesn't flicker. They don't scale flares, the neighbor, its companion or the noise.
- A share of the flicker names its kind and its position in the setup. The older kinds of cause keep their numbers.
- Noise is Gaussian, and depends on the two seeds and the exposure's start and end. Two exposures with the same times get the same draw. Noise can take a flux below zero.
- The noise's standard deviation is sqrt(noise² + photon_noise² × light), and all of it is one share. The light is the flux that the exposure would have without noise or flicker, the neighbor's light included. If the arithmetic leaves a dark star's light below zero, it counts as zero. Both noises are from 0 to 1,000, and they only size the draw.
- A share that comes to exactly 0 is left out, even if it's an observed crossing's. No other is, so that the faintest true cause is kept. So the arithmetic can leave a share, of 7e-10 at most in trials, to a planet that's wholly behind another or over a black spot. It can also leave the flicker a share, within its thousandth of the amplitude, when the star is all dark and no one planet covers it. Go by a share's size, and not by whether it's there.
- A planet under 0.001 of its star's radius is refused, and so is limb darkening with a negative linear term.
- No amplitude may be negative. The granulations' may add up to 0.02 and the pulsations' to 0.5, and a refusal names the entry that takes the sum over. Decimals that add up to just the limit are accepted, even if rounding takes their sum past it. A timescale, or a pulsation's period, is from 0.0001 to 10,000 days.
- A refusal shows a number that the caller gave exactly. A limit or a sum that's worked out from the input is shown without rounding dust, but is never rounded so far that what's refused seems allowed.
- Ranges that come from the arithmetic and not from physics: times are within 10 million days of zero, an exposure lasts at least 1e-9 days, eccentricity is at most 0.99, and the equator may lap the poles at most 1,000 times in a spot's life.
