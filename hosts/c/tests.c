// Tests the library's answers as a C pipeline sees them. speed.c and replay.c test how long they take.
#include <string.h>

#include "inputs.h"
#include "support.h"

static starspot_Exposure around(double time) {
  return (starspot_Exposure){.time = {time - 0.001, time + 0.001}};
}

static bool text_is(starspot_Text text, const char *expected) {
  return text.size == strlen(expected) && memcmp(text.data, expected, text.size) == 0;
}

static void test_a_transit_and_its_truth(void) {
  starspot_Planet planets[] = {jupiter, jupiter};
  starspot_System system = make(with_planets(planets, COUNT(planets)));
  memset(planets, 0, sizeof planets);  // The system has its own copy.

  starspot_Exposure schedule[] = {around(1), around(3), around(6)};
  starspot_Observation seen = observe(&system, schedule, COUNT(schedule));
  starspot_drop_System(&system);  // The observation outlives it.

  // Twins hide the same patch, and they hide nothing from behind the star.
  EXPECT(seen.samples.size == 3 && fabs(seen.samples.data[0].flux - 0.99) < 1e-9);
  EXPECT(seen.samples.data[1].flux == 1 && seen.truth.shares.data[1].size == 0);

  starspot_Cause cause = seen.truth.shares.data[0].data[0].cause;
  EXPECT(cause.kind == starspot_Cause_crossing);
  starspot_Crossing crossing = seen.truth.crossings.data[cause.crossing];
  EXPECT(crossing.kind.kind == starspot_CrossingKind_transit && crossing.kind.transit == 0);
  EXPECT(crossing.number == 0 && crossing.is_observed);

  // The crossings of day 5 fell in a gap.
  EXPECT(seen.truth.crossings.size == 4 && !seen.truth.crossings.data[3].is_observed);
  starspot_drop_Observation(&seen);
}

static void test_refusals(void) {
  starspot_Planet planets[] = {jupiter, jupiter};
  planets[1].orbit.eccentricity = 1.5;
  starspot_Setup setup = with_planets(planets, COUNT(planets));
  starspot_SystemOrProblem made = starspot_System_new(&setup);
  EXPECT(made.kind == starspot_SystemOrProblem_failed);
  EXPECT(text_is(made.failed.field, "planets[1].orbit.eccentricity"));
  EXPECT(text_is(made.failed.reason, "must be from 0 to 0.99, but is 1.5"));
  starspot_drop_Problem(&made.failed);

  starspot_System system = make(with_planets(NULL, 0));
  starspot_Exposure schedule[] = {around(1), around(NAN)};
  starspot_ObservationOrProblem seen =
      starspot_System_observe(&system, (starspot_ExposureSlice){schedule, COUNT(schedule)}, 0);
  EXPECT(seen.kind == starspot_ObservationOrProblem_failed);
  EXPECT(text_is(seen.failed.field, "schedule[1].time.start"));
  starspot_drop_Problem(&seen.failed);

  starspot_Observation nothing = observe(&system, NULL, 0);
  EXPECT(nothing.samples.size == 0);
  starspot_drop_Observation(&nothing);
  starspot_drop_System(&system);
}

static void test_the_flicker_and_its_truth(void) {
  // A pipeline may have saved these numbers.
  EXPECT(starspot_Cause_spot == 0 && starspot_Cause_flare == 1);
  EXPECT(starspot_Cause_crossing == 2 && starspot_Cause_noise == 3);
  EXPECT(starspot_Cause_granulation == 4 && starspot_Cause_pulsation == 5);

  starspot_System system = make(with_flicker(with_planets(NULL, 0)));
  starspot_Observation seen = observe(&system, &(starspot_Exposure){.time = {-0.025, 0.025}}, 1);
  starspot_drop_System(&system);

  starspot_ShareList shares = seen.truth.shares.data[0];
  EXPECT(shares.size == 7);
  EXPECT(shares.data[1].cause.kind == starspot_Cause_granulation && shares.data[1].cause.granulation == 1);
  EXPECT(shares.data[2].cause.kind == starspot_Cause_pulsation && shares.data[2].cause.pulsation == 0);
  EXPECT(fabs(shares.data[2].change - 0.006366) < 1e-6);
  starspot_drop_Observation(&seen);
}

static void test_photon_noise(void) {
  starspot_Planet giant = jupiter;
  giant.radius = 0.5;
  starspot_System system = make(with_planets(&giant, 1));

  // They get the same draw, and the planet leaves 0.75 of the light.
  starspot_Exposure schedule[] = {around(1), around(1)};
  schedule[0].noise = 0.001;
  schedule[1].photon_noise = 0.001;
  starspot_Observation seen = observe(&system, schedule, COUNT(schedule));
  starspot_ShareList steady = seen.truth.shares.data[0], counted = seen.truth.shares.data[1];
  EXPECT(steady.size == 2 && counted.size == 2 && counted.data[1].cause.kind == starspot_Cause_noise);
  EXPECT(counted.data[0].change == steady.data[0].change);
  EXPECT(fabs(counted.data[1].change / steady.data[1].change - 0.8660) < 1e-4);
  starspot_drop_Observation(&seen);

  schedule[1].photon_noise = 1001;
  starspot_ObservationOrProblem refused =
      starspot_System_observe(&system, (starspot_ExposureSlice){schedule, COUNT(schedule)}, 0);
  EXPECT(refused.kind == starspot_ObservationOrProblem_failed);
  EXPECT(text_is(refused.failed.field, "schedule[1].photon_noise"));
  EXPECT(text_is(refused.failed.reason, "must be from 0 to 1000, but is 1001"));
  starspot_drop_Problem(&refused.failed);
  starspot_drop_System(&system);
}

static double mean_flux(starspot_Setup setup, size_t days, size_t count) {
  Schedule schedule = back_to_back(0, days, count);
  starspot_Observation seen = run((Call){setup, schedule});
  double mean = 0;
  for (size_t at = 0; at < count; at++) mean += seen.samples.data[at].flux / count;
  starspot_drop_Observation(&seen);
  free(schedule.data);
  return mean;
}

static void test_a_long_exposure_is_the_mean_of_its_days(starspot_Setup setup) {
  EXPECT(fabs(mean_flux(setup, BUSY_DAYS, 1) - mean_flux(setup, BUSY_DAYS, BUSY_DAYS)) < 1e-6);
}

static void test_twins_hide_what_one_does(starspot_Planet one, starspot_Planet other) {
  Schedule schedule = four_weeks();
  starspot_Observation alone = run((Call){with_planets(&one, 1), schedule});
  starspot_Observation together = run((Call){with_planets((starspot_Planet[]){one, other}, 2), schedule});
  for (size_t at = 0; at < schedule.size; at++) {
    EXPECT(fabs(together.samples.data[at].flux - alone.samples.data[at].flux) < 1e-6);
  }

  starspot_drop_Observation(&alone);
  starspot_drop_Observation(&together);
  free(schedule.data);
}

int main(void) {
  test_a_transit_and_its_truth();
  test_refusals();
  test_the_flicker_and_its_truth();
  test_photon_noise();
  for_each_busy_system(test_a_long_exposure_is_the_mean_of_its_days);
  for_each_pair_of_twins(test_twins_hide_what_one_does);
  puts("The C tests passed.");
}
