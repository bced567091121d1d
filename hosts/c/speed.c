// Checks that some calls take about as long as others like them. tests.c checks their answers.
#include "inputs.h"
#include "support.h"

static void test_a_long_exposure_costs_what_its_days_do(starspot_Setup setup) {
  Call whole = {setup, back_to_back(0, BUSY_DAYS, 1)};
  Call daily = {setup, back_to_back(0, BUSY_DAYS, BUSY_DAYS)};

  // The ratio should be about 1. That leaves so much room for a busy machine that one try will do.
  double limit = 4;
  int tries = 1;
  expect_time_ratio("One exposure in place of its days", whole, daily, limit, tries);
  free(whole.schedule.data);
  free(daily.schedule.data);
}

static void test_flicker_at_most_triples_the_time(size_t per_day) {
  starspot_Planet planet = jupiter;
  starspot_Setup setup = with_planets(&planet, 1);
  setup.spot_activity = (starspot_SpotActivity){.count = 10, .lifetime = 30, .radius = {2, 8}, .latitude = {5, 35}};
  Schedule schedule = back_to_back(0, 8, 8 * per_day);  // Eight days have two transits.

  double limit = 3;
  int tries = 3;
  expect_time_ratio("With flicker", (Call){with_flicker(setup), schedule}, (Call){setup, schedule}, limit, tries);
  free(schedule.data);
}

static void test_twins_at_most_triple_the_time(starspot_Planet one, starspot_Planet other) {
  Schedule schedule = four_weeks();
  Call alike = {with_planets((starspot_Planet[]){one, one}, 2), schedule};
  Call unlike = {with_planets((starspot_Planet[]){one, other}, 2), schedule};

  double limit = 3;
  int tries = 5;
  expect_time_ratio("Twins written differently", unlike, alike, limit, tries);
  free(schedule.data);
}

int main(void) {
  for_each_busy_system(test_a_long_exposure_costs_what_its_days_do);
  test_flicker_at_most_triples_the_time(720);
  test_flicker_at_most_triples_the_time(48);
  for_each_pair_of_twins(test_twins_at_most_triple_the_time);
}
