// What the truth says of one sample: each cause that changed it, and by how much.

// Each number is a position in the truth's list of that kind of event, or for the flicker, in the
// setup's list. Callers in C keep the cases' numbers, so a new one goes at the end.
pub type Cause =
  // What the spot takes, whether or not a planet is in front of it.
  | spot(Int)
  // What arrives of the flare's light.
  | flare(Int)
  // What the crossing hides of the light that the spots have left.
  | crossing(Int)
  | noise
  // What arrives of the granulation, in the light that spots and planets leave.
  | granulation(Int)
  // Likewise, what arrives of the pulsation.
  | pulsation(Int)

pub fn Cause.is_flicker(self) -> Bool { self is :granulation(_) | :pulsation(_) }

// What one cause adds to a sample's flux. It's negative if the cause takes light away.
pub data Share { cause: Cause, change: F64 }
