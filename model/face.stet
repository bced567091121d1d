// The spotted face of the star at one instant.

import ./accuracy { least_band, light_tolerance }
import ./cuts { each_step, split_into_bands }
import ./edges { abrupt_latitudes }
import ./integrals { integrate_rounded }
import ./interval { Interval, times_counted }
import ./limb { LimbDarkening }
import ./patch { Patch }
import ./ring { Arc, uncovered }
import ./rotation { Parallel, Rotation, Tilt }
import ./shadow { Shadow, hidden_latitudes }
import ./silhouette { Silhouette, clear_light_behind }
import ./spots { Spot }

pub data Star {
  limb: LimbDarkening,
  rotation: Rotation,
  // A spot's brightness, as a part of the clear surface's. 0 is black.
  spot_contrast: F64 = 0.0,
}

pub type Face { star: Star, tilt: Tilt, patches: List<Patch> }

// Where spots overlap, the one that's earlier in the list is charged for the patch.
pub fn Face.new(star: Star, spots: [Spot], time: F64) -> Face {
  Face {
    star,
    tilt: star.rotation.tilt(),
    patches: spots.map(spot => Patch(spot, star.rotation, time)),
  }
}

// Returns the part of the star's light that one of the spots takes away.
pub fn Face.spot_loss(self, at: Size) -> F64 {
  patch = @patches[at]
  if not patch.may_be_visible() { return 0.0 }
  @loss_within(at, patch.latitudes(), [], parallel => {
    if patch.may_reach_far_side() { [parallel.far_side()] } else { [] }
  })
}

// Returns the part of the star's light that a body hides, apart from what the nearer ones do. Light
// that a spot has already taken isn't there to be hidden, so the dip is shallower over one.
pub fn Face.spotted_light_behind(self, body: Silhouette, nearer: [Silhouette]) -> F64 {
  // The two are added up along different rings, so over a black spot they don't cancel exactly.
  max(clear_light_behind(@star.limb, body, nearer) - @spot_loss_behind(body, nearer), 0.0)
}

fn Face.spot_loss_behind(self, body: Silhouette, nearer: [Silhouette]) -> F64 {
  if not @patches.any(patch => patch.may_be_behind(body)) { return 0.0 }
  latitudes = hidden_latitudes(body, @tilt) else return 0.0

  touching = nearer.filter(other => other.touches(body))
  bodies = touching + [body]

  var loss = 0.0
  for at, patch in @patches {
    if not (patch.may_be_behind(body) and patch.latitudes().overlaps(latitudes)) { continue }
    loss += @loss_within(at, patch.latitudes().shared_with(latitudes), bodies, parallel => {
      var left_out = Shadow(body, parallel).outside
      left_out.push(parallel.far_side())
      for other in touching { left_out.append(Shadow(other, parallel).inside) }
      left_out
    })
  }

  loss
}

// Returns the parts of a circle of latitude whose light this patch is the one to take.
fn darkened_parts(
  patch: Patch,
  earlier: [Patch],
  parallel: Parallel,
  take left_out: List<Arc>,
) -> List<Interval> {
  // **Darkened once.** A point is counted once if this patch covers it, no earlier one does, and it
  // isn't left out. Otherwise it isn't counted at all.
  claim every angle: F64 {
    times_counted(result, angle) == Int(
      patch.arc(parallel).angles().has(angle)
        and not earlier.any(other => other.arc(parallel).covers(angle))
        and not left_out.any(arc => arc.covers(angle))
    )
  }

  uncovered(patch.arc(parallel), left_out + earlier.map(other => other.arc(parallel)))
}

// Shear can wind a spot into a thin spiral, which an integral would miss parts of if it took too
// many latitudes at once. This is how far a spot may slide across those, in radians.
const max_slide = 0.5

// Returns what one of the spots takes away at these latitudes, apart from the arcs that are left
// out, which have to include any of it that's on the far side. The others may only end at the
// bodies' outlines.
fn Face.loss_within(
  self,
  at: Size,
  latitudes: Interval,
  bodies: [Silhouette],
  left_out: fn(Parallel) -> List<Arc>,
) -> F64 {
  patch = @patches[at]
  earlier = @patches[..at].filter(other => other.may_touch(patch))

  var lag = patch.lag.abs()
  for other in earlier { lag = max(lag, other.lag.abs()) }

  marks = abrupt_latitudes(patch, earlier, bodies, @tilt)
  var light = 0.0
  for band in split_into_bands(latitudes, marks, least_band) {
    each_step(band, max_slide / lag, step => {
      light += integrate_rounded(step, light_tolerance, latitude => {
        parallel = @tilt.parallel(latitude)
        darkened_parts(patch, earlier, parallel, left_out(parallel))
          .sum(part => parallel.light(@star.limb, part))
      })
    })
  }

  // A sliver on the very edge can round to just below 0.
  (1.0 - @star.spot_contrast) * max(light, 0.0)
}
