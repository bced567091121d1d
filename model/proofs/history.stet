part of history

// To a proof, this is none if the call wouldn't return.
fn try_flare_of(setup: Setup, eruption: Eruption) -> Flare? { flare_of(setup, eruption) }

spec fn sited(setup: Setup, eruption: Eruption) -> Flare {
  claim identical(result.time(), eruption.time())

  try_flare_of(setup, eruption) else Flare {
    peak_time: eruption.peak_time,
    width: eruption.width,
    amplitude: eruption.amplitude,
    latitude: 0.0,
    longitude: 0.0,
  }
}

proof fn siting_keeps_times(setup: Setup, eruptions: [Eruption], span: Interval) {
  claim identical(
    eruptions.map(each => sited(setup, each)).filter(flare => flare.time().overlaps(span)),
    eruptions.filter(eruption => eruption.time().overlaps(span)).map(each => sited(setup, each)),
  )
}
