// The systems whose answers tests.c checks, and whose times speed.c does.
#ifndef INPUTS_H
#define INPUTS_H

#include "support.h"

// It hides 1% of an evenly lit star, for 0.07 days on each side of days 1, 5, 9 and so on.
static const starspot_Planet jupiter = {
    .radius = 0.1,
    .orbit = {.period = 4, .transit_time = 1, .semi_major_axis = 10, .inclination = 90},
};

static inline starspot_Setup with_planets(starspot_Planet *planets, size_t count) {
  return (starspot_Setup){
      .star = {.rotation = {.period = 10, .inclination = 90}},
      .planets = {planets, count, 0},
  };
}

static starspot_Granulation granulations[] = {
    {.amplitude = 8e-5, .timescale = 0.003}, {.amplitude = 2e-5, .timescale = 1}};
static starspot_Pulsation pulsations[] = {
    {.amplitude = 0.01, .period = 0.1, .peak_time = 0}, {.amplitude = 1e-3, .period = 1.3, .peak_time = 2},
    {.amplitude = 4e-6, .period = 0.0035, .peak_time = 0}, {.amplitude = 3e-6, .period = 0.0033, .peak_time = 1},
    {.amplitude = 1e-6, .period = 1e-4, .peak_time = 0}};

static inline starspot_Setup with_flicker(starspot_Setup setup) {
  setup.granulations = (starspot_GranulationList){granulations, COUNT(granulations), 0};
  setup.pulsations = (starspot_PulsationList){pulsations, COUNT(pulsations), 0};
  return setup;
}

enum { BUSY_DAYS = 60 };

// In BUSY_DAYS, each kind of event comes hundreds of times, and only a few are under way at once.
static inline void for_each_busy_system(void (*test)(starspot_Setup)) {
  starspot_Setup spots = with_planets(NULL, 0);
  spots.spot_activity = (starspot_SpotActivity){.count = 5, .lifetime = 1, .radius = {2, 8}, .latitude = {5, 35}};
  test(spots);

  starspot_Planet quick = jupiter;
  quick.orbit.period = 0.4;
  starspot_Setup transits = with_planets(&quick, 1);
  test(transits);

  starspot_Setup eclipses = with_planets(NULL, 0);
  eclipses.neighbor = (starspot_Neighbor){
      .brightness = 1, .companion = {.is_some = true, .value = {.brightness = 0.01, .body = quick}}};
  test(eclipses);

  starspot_Setup busy = transits;
  busy.flare_activity = (starspot_FlareActivity){.per_day = 20, .amplitude = {0.001, 0.1}, .width = 0.002};
  test(busy);

  busy.spot_activity = spots.spot_activity;
  test(busy);
  test(with_flicker(busy));
}

// Twins are one planet listed twice, with its orbit written differently.
static inline void for_each_pair_of_twins(void (*test)(starspot_Planet, starspot_Planet)) {
  // The second's transit time is three orbits later.
  starspot_Planet first = jupiter;
  first.orbit.period = 3.7;
  starspot_Planet later = first;
  later.orbit.transit_time = 12.1;
  test(first, later);

  // Rounding grows with the speed, the eccentricity and the time since the transit that's given.
  const starspot_Orbit orbits[] = {
      {.period = 3.7, .semi_major_axis = 10, .inclination = 88},
      {.period = 3.7, .semi_major_axis = 30, .inclination = 90, .eccentricity = 0.9, .periastron = 200},
      {.period = 0.25, .semi_major_axis = 30, .inclination = 90}};
  for (size_t at = 0; at < COUNT(orbits); at++) {
    starspot_Planet planet = {.radius = 0.1, .orbit = orbits[at]}, turned = planet, distant = planet;
    turned.orbit.periastron -= planet.orbit.eccentricity == 0 ? 60 : 360;
    turned.orbit.obliquity = 360;
    distant.orbit.transit_time = planet.orbit.period * round(2457000 / planet.orbit.period);
    test(planet, turned);
    test(planet, distant);
  }
}

// The two-minute exposures that twins are observed with.
static inline Schedule four_weeks(void) {
  Schedule schedule = blank_schedule(20000);
  for (size_t at = 0; at < schedule.size; at++) {
    schedule.data[at].time = (starspot_Interval){at * 0.0014, (at + 1) * 0.0014};
  }
  return schedule;
}

#endif
