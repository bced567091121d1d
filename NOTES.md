# Notes

## Open questions about the spec
- **What is a dip?** Detection belongs to the pipeline, so the library sets no threshold. It splits every sample's departure from 1 among its causes, and so explains whatever the search calls a dip.
- **Does touching count as overlapping?** No. An exposure that ends at the instant of first contact hasn't observed the crossing. Any longer overlap has, however faint the dip.
- **Does shear move a spot, or stretch it?** Both. Each latitude of a spot turns at its own rate.

## Rules that must always hold
1. A patch hidden by two planets is darkened only once. So is one that lies in two spots, or in a spot behind a planet.
2. A planet behind the star hides nothing.
3. Changing the observing schedule never changes the star's history, or what an exposure that both schedules have measures.
4. A crossing counts as observed if an exposure overlaps it, and only then.
5. The recorded causes of a sample add up to it, so no dip goes unexplained.
6. An impossible star, orbit or exposure is refused with a reason, and never turned into a light curve.
