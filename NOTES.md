# Notes

## Open questions about the spec
- **What is a dip?** Detection belongs to the pipeline, so the library sets no threshold. It splits every sample's departure from 1 among its causes, and so explains whatever the search calls a dip.
- **Does touching count as overlapping?** No. An exposure that ends at the instant of first contact hasn't observed the crossing. Any longer overlap has, however faint the dip.
- **Does shear move a spot, or stretch it?** Both. Each latitude of a spot turns at its own rate.
- **Must the planets be possible together?** No, each is checked alone. Two that would collide are accepted, and so are two whose periods and distances imply different masses for the star.
- **Are the ranges wide enough?** A planet under 0.001 of its star's radius is refused, which rules out an Earth at a giant of ten solar radii. So is limb darkening with a negative linear term, which some fits give.
- **Should a negligible share be dropped?** None is, so that the faintest true cause is kept. But then the arithmetic can leave a share, of 3e-10 at most in trials, to a planet that's wholly behind another or over a black spot. Go by a share's size, and not by whether it's there.

## Rules that must always hold
1. A patch hidden by two planets is darkened only once. So is one that lies in two spots, or in a spot behind a planet.
2. A planet behind the star hides nothing.
3. Changing the observing schedule never changes the star's history, or what an exposure that both schedules have measures.
4. A crossing counts as observed if an exposure overlaps it, and only then.
5. The recorded causes of a sample add up to it, so no dip goes unexplained.
6. An impossible star, orbit or exposure is refused with a reason, and never turned into a light curve.

## Other rules that a user would notice
- Where planets overlap, the nearest is charged for the patch. Where spots overlap, the oldest is.
- A spot's share ignores planets, so the bump from crossing a spot shows in the planet's share.
- All spots have one contrast, and the same limb darkening as the clear surface. There are no bright regions and no activity cycle.
- A random spot spends a fifth of its life growing. The star has been active forever, so no date is special.
- A random flare erupts from the center of a spot, chosen by area, or from anywhere if there's no spot. So changing the spots moves the flares, and keeps their times and amplitudes.
- A flare is a point. It's foreshortened, and unseen on the far side or behind a planet. What a planet hides of it comes off the flare's share.
- Planets give no light and don't pull on each other or on the star, and light takes no time to travel. The same goes for the neighbor's companion, except that it may shine.
- Noise is Gaussian, and depends on the two seeds and the exposure's start and end. Two exposures with the same times get the same draw. Noise can take a flux below zero.
- A share that comes to exactly 0 is left out, even if it's an observed crossing's.
- Ranges that come from the arithmetic and not from physics: times are within 10 million days of zero, an exposure lasts at least 1e-9 days, eccentricity is at most 0.99, and the equator may lap the poles at most 1,000 times in a spot's life.
