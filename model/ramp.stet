// How an integral over time reports the shape of the light, so that the flicker can be weighed by
// it without working the light out again.

import ./interval { Interval }

// A straight line that stands in for a function over a short stretch, and has the same integral.
// It's `rise` higher at the end than at the start.
pub data Ramp { over: Interval, mean: F64, rise: F64 }

pub fn Ramp.at(self, x: F64) -> F64 { @mean + @rise * ((x - @over.middle()) / @over.length()) }
