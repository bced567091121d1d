// What the caller supplies. Times are in days, on any scale, such as Julian dates. Angles are in
// degrees.

import ./interval { Interval }
import ./limb { LimbDarkening }
import ./orbit { Planet }

// Everything that decides a system's history.
pub data Setup { limb: LimbDarkening, planets: List<Planet> = [] }

// One opening of the shutter.
pub data Exposure { time: Interval }
