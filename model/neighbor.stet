// Another star whose light falls on the same pixels. It makes every dip shallower, and if it's an
// eclipsing binary, its own deep eclipses are diluted until they look like a planet's.

import ./crossing { Crossing, crossings_during, crossings_of }
import ./interval { Interval }
import ./limb { LimbDarkening }
import ./orbit { Planet }

// A star without spots or flares.
pub data Neighbor {
  // Its light in the aperture, as a multiple of the main star's without spots. 0 means none.
  brightness: F64 = 0.0,
  limb: LimbDarkening = LimbDarkening { linear: 0.0, quadratic: 0.0 },
  companion: Companion? = none,
}

// A body that orbits the neighbor.
pub data Companion {
  // On the same scale as the neighbor's. At 0 it's a planet, and has no secondary eclipses.
  brightness: F64,
  limb: LimbDarkening,
  // Its radius and orbit, in radii of the neighbor.
  body: Planet,
}

// Returns all the light in the aperture when nothing is happening, as a multiple of the main
// star's.
pub fn Neighbor.blended_light(self) -> F64 { 1.0 + @brightness + (@companion?.brightness else 0.0) }

// An eclipse is a transit of one star by the other.
pub data Eclipse { in_front: Planet, limb: LimbDarkening, brightness: F64 }

pub fn Neighbor.primary_eclipse(self) -> Eclipse? {
  companion = try @companion
  Eclipse { in_front: companion.body, limb: @limb, brightness: @brightness }
}

pub fn Neighbor.secondary_eclipse(self) -> Eclipse? {
  companion = try @companion
  if companion.brightness == 0.0 { return none }
  Eclipse {
    in_front: companion.body.swapped_with_star(),
    limb: companion.limb,
    brightness: companion.brightness,
  }
}

// Every eclipse that there ever is. Only a companion that shines has secondary ones.
pub spec fn Neighbor.all_eclipses(self) -> List<Crossing> {
  companion = @companion else return []
  primaries = crossings_of(companion.body, :primary_eclipse)
  if companion.brightness == 0.0 { return primaries }
  primaries + crossings_of(companion.body.swapped_with_star(), :secondary_eclipse)
}

pub fn Neighbor.eclipses_during(self, span: Interval) -> List<Crossing> {
  claim identical(result, @all_eclipses().filter(crossing => crossing.time.overlaps(span)))

  var found = List<Crossing>()
  if @primary_eclipse() is some(eclipse) {
    found.append(crossings_during(eclipse.in_front, :primary_eclipse, span))
  }

  if @secondary_eclipse() is some(eclipse) {
    found.append(crossings_during(eclipse.in_front, :secondary_eclipse, span))
  }

  found
}
