// How the tolerances make up the part per million that README.md gives for a flux. Errors here are
// parts of the star's whole light.
//
// A share is an integral over time, of an integral over the star's face at each instant. The errors
// of the two add, and each is allowed about half of the part per million.
//
// These are aims and not bounds, since an error is only estimated, and a sample with many shares
// has an error from each. What holds them is the tests, in face.tests and tests/averages.tests.
// The flicker has a looser rule of its own, which is rule 7 in NOTES.md.

// ---- Over the face, at one instant ----

// The error that's aimed for in each band of rings or latitudes. An instant has from one band to a
// few dozen, where edges cross, and fifty of them would use up the face's half.
//
// A flare is a point and needs no bands. Its mean over time aims for this error too.
pub const light_tolerance = 1e-8

// A band this thin, in radii or radians, has about as much light as that error. So it isn't worth
// an integral of its own, and is taken along with the next.
pub const least_band = light_tolerance / 2.0

// Edges that cross by less than this, in a measure such as a patch's depth, have next to no light
// between them. So the bands needn't be cut there.
pub const edge_tolerance = 1e-8

// ---- Over time ----

// The error that's aimed for in the mean of what a body hides over a step. An exposure's mean is
// the mean of its steps', so this doesn't grow with their number. It's the other half.
pub const mean_tolerance = 5e-7

// Enough to notice a planet pass over a spot or another planet. Within a step, the integral closes
// in on whatever is quicker, such as a giant covering the star.
pub const steps_per_transit = 100.0

// The spots' integral doesn't check its error, so the next two take the place of a tolerance.

// Enough for an error of under a part per million as a spot goes over the star's edge.
pub const steps_per_turn = 200.0

// Enough to follow a spot that grows or decays faster than the star turns.
pub const steps_per_stage = 50.0
