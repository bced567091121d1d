// Tests the library as a C pipeline sees it.
#include <math.h>
#include <stdio.h>
#include <stdlib.h>
#include <string.h>
#include <time.h>

#include "starspot.h"

#define EXPECT(condition)                                         \
  do {                                                            \
    if (!(condition)) {                                           \
      printf("%s:%d: FAILED: %s\n", __FILE__, __LINE__, #condition); \
      exit(1);                                                    \
    }                                                             \
  } while (0)

#define COUNT(array) (sizeof(array) / sizeof *(array))

// It hides 1% of an evenly lit star, for 0.07 days on each side of days 1, 5, 9 and so on.
static const starspot_Planet jupiter = {
    .radius = 0.1,
    .orbit = {.period = 4, .transit_time = 1, .semi_major_axis = 10, .inclination = 90},
};

static starspot_Setup with_planets(starspot_Planet *planets, size_t count) {
  return (starspot_Setup){
      .star = {.rotation = {.period = 10, .inclination = 90}},
      .planets = {planets, count, 0},
  };
}

static starspot_Exposure around(double time) {
  return (starspot_Exposure){.time = {time - 0.001, time + 0.001}};
}

static starspot_System make(starspot_Setup setup) {
  starspot_SystemOrProblem made = starspot_System_new(&setup);
  EXPECT(made.kind == starspot_SystemOrProblem_ok);
  return made.ok;
}

static starspot_Observation observe(const starspot_System *system, const starspot_Exposure *schedule,
                                    size_t count) {
  starspot_ObservationOrProblem seen =
      starspot_System_observe(system, (starspot_ExposureSlice){schedule, count}, 0);
  EXPECT(seen.kind == starspot_ObservationOrProblem_ok);
  return seen.ok;
}

static bool text_is(starspot_Text text, const char *expected) {
  return text.size == strlen(expected) && memcmp(text.data, expected, text.size) == 0;
}

static void test_a_transit_and_its_truth(void) {
  starspot_Planet planets[] = {jupiter, jupiter};
  starspot_System system = make(with_planets(planets, COUNT(planets)));
  memset(planets, 0, sizeof planets);  // The system has its own copy.

  starspot_Exposure schedule[] = {around(1), around(3), around(6)};
  starspot_Observation seen = observe(&system, schedule, COUNT(schedule));
  starspot_drop_System(&system);  // The observation outlives it.

  // Twins hide the same patch, and they hide nothing from behind the star.
  EXPECT(seen.samples.size == 3 && fabs(seen.samples.data[0].flux - 0.99) < 1e-9);
  EXPECT(seen.samples.data[1].flux == 1 && seen.truth.shares.data[1].size == 0);

  starspot_Cause cause = seen.truth.shares.data[0].data[0].cause;
  EXPECT(cause.kind == starspot_Cause_crossing);
  starspot_Crossing crossing = seen.truth.crossings.data[cause.crossing];
  EXPECT(crossing.kind.kind == starspot_CrossingKind_transit && crossing.kind.transit == 0);
  EXPECT(crossing.number == 0 && crossing.is_observed);

  // The crossings of day 5 fell in a gap.
  EXPECT(seen.truth.crossings.size == 4 && !seen.truth.crossings.data[3].is_observed);
  starspot_drop_Observation(&seen);
}

static void test_refusals(void) {
  starspot_Planet planets[] = {jupiter, jupiter};
  planets[1].orbit.eccentricity = 1.5;
  starspot_Setup setup = with_planets(planets, COUNT(planets));
  starspot_SystemOrProblem made = starspot_System_new(&setup);
  EXPECT(made.kind == starspot_SystemOrProblem_failed);
  EXPECT(text_is(made.failed.field, "planets[1].orbit.eccentricity"));
  EXPECT(text_is(made.failed.reason, "must be from 0 to 0.99, but is 1.5"));
  starspot_drop_Problem(&made.failed);

  starspot_System system = make(with_planets(NULL, 0));
  starspot_Exposure schedule[] = {around(1), around(NAN)};
  starspot_ObservationOrProblem seen =
      starspot_System_observe(&system, (starspot_ExposureSlice){schedule, COUNT(schedule)}, 0);
  EXPECT(seen.kind == starspot_ObservationOrProblem_failed);
  EXPECT(text_is(seen.failed.field, "schedule[1].time.start"));
  starspot_drop_Problem(&seen.failed);

  starspot_Observation nothing = observe(&system, NULL, 0);
  EXPECT(nothing.samples.size == 0);
  starspot_drop_Observation(&nothing);
  starspot_drop_System(&system);
}

static starspot_Granulation granulations[] = {
    {.amplitude = 8e-5, .timescale = 0.003}, {.amplitude = 2e-5, .timescale = 1}};
static starspot_Pulsation pulsations[] = {
    {.amplitude = 0.01, .period = 0.1, .peak_time = 0}, {.amplitude = 1e-3, .period = 1.3, .peak_time = 2},
    {.amplitude = 4e-6, .period = 0.0035, .peak_time = 0}, {.amplitude = 3e-6, .period = 0.0033, .peak_time = 1},
    {.amplitude = 1e-6, .period = 1e-4, .peak_time = 0}};

static starspot_Setup with_flicker(starspot_Setup setup) {
  setup.granulations = (starspot_GranulationList){granulations, COUNT(granulations), 0};
  setup.pulsations = (starspot_PulsationList){pulsations, COUNT(pulsations), 0};
  return setup;
}

static void test_the_flicker_and_its_truth(void) {
  // A pipeline may have saved these numbers.
  EXPECT(starspot_Cause_spot == 0 && starspot_Cause_flare == 1);
  EXPECT(starspot_Cause_crossing == 2 && starspot_Cause_noise == 3);
  EXPECT(starspot_Cause_granulation == 4 && starspot_Cause_pulsation == 5);

  starspot_System system = make(with_flicker(with_planets(NULL, 0)));
  starspot_Observation seen = observe(&system, &(starspot_Exposure){.time = {-0.025, 0.025}}, 1);
  starspot_drop_System(&system);

  starspot_ShareList shares = seen.truth.shares.data[0];
  EXPECT(shares.size == 7);
  EXPECT(shares.data[1].cause.kind == starspot_Cause_granulation && shares.data[1].cause.granulation == 1);
  EXPECT(shares.data[2].cause.kind == starspot_Cause_pulsation && shares.data[2].cause.pulsation == 0);
  EXPECT(fabs(shares.data[2].change - 0.006366) < 1e-6);
  starspot_drop_Observation(&seen);
}

static void test_photon_noise(void) {
  starspot_Planet giant = jupiter;
  giant.radius = 0.5;
  starspot_System system = make(with_planets(&giant, 1));

  // They get the same draw, and the planet leaves 0.75 of the light.
  starspot_Exposure schedule[] = {around(1), around(1)};
  schedule[0].noise = 0.001;
  schedule[1].photon_noise = 0.001;
  starspot_Observation seen = observe(&system, schedule, COUNT(schedule));
  starspot_ShareList steady = seen.truth.shares.data[0], counted = seen.truth.shares.data[1];
  EXPECT(steady.size == 2 && counted.size == 2 && counted.data[1].cause.kind == starspot_Cause_noise);
  EXPECT(counted.data[0].change == steady.data[0].change);
  EXPECT(fabs(counted.data[1].change / steady.data[1].change - 0.8660) < 1e-4);
  starspot_drop_Observation(&seen);

  schedule[1].photon_noise = 1001;
  starspot_ObservationOrProblem refused =
      starspot_System_observe(&system, (starspot_ExposureSlice){schedule, COUNT(schedule)}, 0);
  EXPECT(refused.kind == starspot_ObservationOrProblem_failed);
  EXPECT(text_is(refused.failed.field, "schedule[1].photon_noise"));
  EXPECT(text_is(refused.failed.reason, "must be from 0 to 1000, but is 1001"));
  starspot_drop_Problem(&refused.failed);
  starspot_drop_System(&system);
}

enum { DAYS = 60 };

// Returns the processor time that it takes to observe all the days, in this many exposures.
static double seconds_to_observe(const starspot_System *system, size_t count, double *mean_flux) {
  starspot_Exposure schedule[DAYS];
  for (size_t at = 0; at < count; at++) {
    schedule[at] = (starspot_Exposure){.time = {DAYS * at / count, DAYS * (at + 1) / count}};
  }

  clock_t began = clock();
  starspot_Observation seen = observe(system, schedule, count);
  double seconds = (double)(clock() - began) / CLOCKS_PER_SEC;

  *mean_flux = 0;
  for (size_t at = 0; at < count; at++) *mean_flux += seen.samples.data[at].flux / count;
  starspot_drop_Observation(&seen);
  return seconds;
}

static void expect_a_long_exposure_to_cost_what_its_days_do(starspot_Setup setup) {
  starspot_System system = make(setup);
  double whole, daily;
  double ratio = seconds_to_observe(&system, 1, &whole) / seconds_to_observe(&system, DAYS, &daily);
  starspot_drop_System(&system);

  printf("One exposure took %.1f times as long as its days.\n", ratio);
  EXPECT(fabs(whole - daily) < 1e-6);
  EXPECT(ratio < 4);  // It should be about 1, and the rest is for a busy machine.
}

static const starspot_SpotActivity brief_spots = {
    .count = 5, .lifetime = 1, .radius = {2, 8}, .latitude = {5, 35}};

static void test_a_long_exposure_of_brief_spots(void) {
  starspot_Setup setup = with_planets(NULL, 0);
  setup.spot_activity = brief_spots;
  expect_a_long_exposure_to_cost_what_its_days_do(setup);
}

// Each kind of event comes hundreds of times, and only a few are under way at once.
static void test_long_exposures_of_every_kind_of_event(void) {
  starspot_Planet quick = jupiter;
  quick.orbit.period = 0.4;
  starspot_Setup transits = with_planets(&quick, 1);
  expect_a_long_exposure_to_cost_what_its_days_do(transits);

  starspot_Setup eclipses = with_planets(NULL, 0);
  eclipses.neighbor = (starspot_Neighbor){
      .brightness = 1, .companion = {.is_some = true, .value = {.brightness = 0.01, .body = quick}}};
  expect_a_long_exposure_to_cost_what_its_days_do(eclipses);

  starspot_Setup busy = transits;
  busy.flare_activity = (starspot_FlareActivity){.per_day = 20, .amplitude = {0.001, 0.1}, .width = 0.002};
  expect_a_long_exposure_to_cost_what_its_days_do(busy);

  busy.spot_activity = brief_spots;
  expect_a_long_exposure_to_cost_what_its_days_do(busy);
  expect_a_long_exposure_to_cost_what_its_days_do(with_flicker(busy));
}

// Returns the least processor time of three tries at eight days, which have two transits.
static double seconds_at_cadence(starspot_Setup setup, size_t per_day) {
  size_t count = 8 * per_day;
  starspot_Exposure *schedule = calloc(count, sizeof *schedule);
  EXPECT(schedule);
  for (size_t at = 0; at < count; at++) {
    schedule[at].time = (starspot_Interval){(double)at / per_day, (double)(at + 1) / per_day};
  }

  starspot_System system = make(setup);
  double least = INFINITY;
  for (int attempt = 0; attempt < 3; attempt++) {
    clock_t began = clock();
    starspot_Observation seen = observe(&system, schedule, count);
    least = fmin(least, (double)(clock() - began) / CLOCKS_PER_SEC);
    starspot_drop_Observation(&seen);
  }

  starspot_drop_System(&system);
  free(schedule);
  return least;
}

static void test_flicker_at_most_triples_the_time(size_t per_day) {
  starspot_Planet planet = jupiter;
  starspot_Setup setup = with_planets(&planet, 1);
  setup.spot_activity = (starspot_SpotActivity){.count = 10, .lifetime = 30, .radius = {2, 8}, .latitude = {5, 35}};

  double ratio = seconds_at_cadence(with_flicker(setup), per_day) / seconds_at_cadence(setup, per_day);
  printf("At %zu exposures a day, flicker took %.1f times as long.\n", per_day, ratio);
  EXPECT(ratio < 3);
}

enum { TWIN_EXPOSURES = 20000 };

// Observes four weeks of these planets, and returns the least processor time of five tries.
static double seconds_for_planets(starspot_Planet *planets, size_t count, double *fluxes) {
  static starspot_Exposure schedule[TWIN_EXPOSURES];
  for (size_t at = 0; at < TWIN_EXPOSURES; at++) {
    schedule[at].time = (starspot_Interval){at * 0.0014, (at + 1) * 0.0014};
  }

  starspot_System system = make(with_planets(planets, count));
  double least = INFINITY;
  for (int attempt = 0; attempt < 5; attempt++) {
    clock_t began = clock();
    starspot_Observation seen = observe(&system, schedule, TWIN_EXPOSURES);
    least = fmin(least, (double)(clock() - began) / CLOCKS_PER_SEC);
    for (size_t at = 0; at < TWIN_EXPOSURES; at++) fluxes[at] = seen.samples.data[at].flux;
    starspot_drop_Observation(&seen);
  }

  starspot_drop_System(&system);
  return least;
}

// The other orbit has to be the same one, written differently.
static void expect_twins_to_pass_for_one(starspot_Orbit orbit, starspot_Orbit other) {
  static double alone[TWIN_EXPOSURES], together[TWIN_EXPOSURES];
  starspot_Planet twins[] = {{.radius = 0.1, .orbit = orbit}, {.radius = 0.1, .orbit = orbit}};
  seconds_for_planets(twins, 1, alone);
  double alike = seconds_for_planets(twins, 2, together);

  twins[1].orbit = other;
  double ratio = seconds_for_planets(twins, 2, together) / alike;
  printf("Twins took %.1f times as long when written differently.\n", ratio);
  for (size_t at = 0; at < TWIN_EXPOSURES; at++) EXPECT(fabs(together[at] - alone[at]) < 1e-6);
  EXPECT(ratio < 3);
}

static void test_twins_with_different_transit_times(void) {
  starspot_Orbit orbit = jupiter.orbit;
  orbit.period = 3.7;
  starspot_Orbit later = orbit;
  later.transit_time = 12.1;
  expect_twins_to_pass_for_one(orbit, later);
}

static void test_twins_written_in_any_way(void) {
  // Rounding grows with the speed, the eccentricity and the time since the transit that's given.
  const starspot_Orbit orbits[] = {
      {.period = 3.7, .semi_major_axis = 10, .inclination = 88},
      {.period = 3.7, .semi_major_axis = 30, .inclination = 90, .eccentricity = 0.9, .periastron = 200},
      {.period = 0.25, .semi_major_axis = 30, .inclination = 90}};
  for (size_t at = 0; at < COUNT(orbits); at++) {
    starspot_Orbit turned = orbits[at], distant = orbits[at];
    turned.periastron -= turned.eccentricity == 0 ? 60 : 360;
    turned.obliquity = 360;
    distant.transit_time = distant.period * round(2457000 / distant.period);
    expect_twins_to_pass_for_one(orbits[at], turned);
    expect_twins_to_pass_for_one(orbits[at], distant);
  }
}

int main(void) {
  test_a_transit_and_its_truth();
  test_refusals();
  test_the_flicker_and_its_truth();
  test_photon_noise();
  test_long_exposures_of_every_kind_of_event();
  test_a_long_exposure_of_brief_spots();
  test_flicker_at_most_triples_the_time(720);
  test_flicker_at_most_triples_the_time(48);
  test_twins_with_different_transit_times();
  test_twins_written_in_any_way();
  puts("The C tests passed.");
}
