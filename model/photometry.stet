// Works out what each event does to the light of one exposure.

import ./history { History }
import ./interval { Interval }
import ./setup { Exposure, Setup }
import ./silhouette { hidden_light }
import ./timeline { Timeline }
import ./transit { Transit, mean_hidden }

// Each number is a position in the truth's list of that kind of event.
pub type Cause = | crossing(Int)

// What one cause adds to a sample's flux. It's negative if the cause takes light away.
pub data Share { cause: Cause, change: F64 }

// A history, made ready for many exposures.
pub type Photometer { setup: read Setup, history: read History, crossings: Timeline }

pub fn Photometer.new(setup: Setup, history: History) -> Photometer {
  Photometer {
    setup,
    history,
    crossings: Timeline(history.crossings.map(crossing => crossing.time)),
  }
}

// Returns a share for each cause that changes the exposure's light. Only the events that overlap it
// are looked at, so the answer doesn't depend on what else the history has.
pub fn Photometer.shares(self, exposure: Exposure) -> List<Share> {
  var shares = @transit_shares(exposure.time)
  shares.retain(share => share.change != 0.0)
  shares
}

fn Photometer.transit_shares(self, exposure: Interval) -> List<Share> {
  positions = @crossings.overlapping(exposure)
  transits = positions.map(at => {
    crossing = @history.crossings[at]
    :transit(planet) = crossing.kind
    Transit { planet: @setup.planets[planet], time: crossing.time }
  })

  hidden = mean_hidden(
    transits,
    exposure,
    F64.infinity(),
    (_, body, nearer) => hidden_light(@setup.limb, body, nearer),
  )
  List.filled_by(positions.size, at => Share {
    cause: :crossing(positions[at]),
    change: -hidden[at],
  })
}
