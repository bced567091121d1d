// Replays stars by placing the spots from their truths, and checks that long lists stay quick.
#include <math.h>
#include <stdio.h>
#include <stdlib.h>
#include <string.h>
#include <time.h>

#include "starspot.h"

static void require(bool is_true, const char *what) {
  if (is_true) return;
  printf("FAILED: %s\n", what);
  exit(1);
}

// Takes an exposure on each of the days, or on every so many, and counts the processor time.
static starspot_Observation observe(starspot_Setup setup, size_t days, size_t apart, double *seconds) {
  size_t count = (days - 1) / apart + 1;
  starspot_Exposure *schedule = calloc(count, sizeof *schedule);
  require(schedule, "there's memory for the schedule");
  for (size_t at = 0; at < count; at++) schedule[at].time = (starspot_Interval){at * apart, at * apart + 0.02};

  clock_t began = clock();
  starspot_SystemOrProblem system = starspot_System_new(&setup);
  require(system.kind == starspot_SystemOrProblem_ok, "the setup is accepted");
  starspot_ObservationOrProblem seen =
      starspot_System_observe(&system.ok, (starspot_ExposureSlice){schedule, count}, 0);
  require(seen.kind == starspot_ObservationOrProblem_ok, "the schedule is accepted");
  *seconds = (double)(clock() - began) / CLOCKS_PER_SEC;

  starspot_drop_System(&system.ok);
  free(schedule);
  return seen.ok;
}

static double seconds_for(starspot_Setup setup, size_t days) {
  double seconds;
  starspot_Observation seen = observe(setup, days, 1, &seconds);
  starspot_drop_Observation(&seen);
  return seconds;
}

// A busy machine can slow either call, so this goes by the quickest of up to three tries at each.
static void require_ratio(const char *what, starspot_Setup setup, size_t days, starspot_Setup usual,
                          size_t usual_days, double limit) {
  double seconds = INFINITY, usual_seconds = INFINITY;
  for (int attempt = 0; attempt < 3; attempt++) {
    usual_seconds = fmin(usual_seconds, seconds_for(usual, usual_days));
    seconds = fmin(seconds, seconds_for(setup, days));
    if (seconds <= limit * usual_seconds) break;
  }

  printf("%s: %.2f s against %.2f s.\n", what, seconds, usual_seconds);
  require(seconds <= limit * usual_seconds, what);
}

static const starspot_Setup active = {
    .seed = 1,
    .star = {.limb = {0.4, 0.26}, .spot_contrast = 0.3, .rotation = {.period = 12, .inclination = 90}},
    .spot_activity = {.count = 10, .lifetime = 10, .radius = {2, 8}, .latitude = {5, 35}},
    .flare_activity = {.per_day = 20, .amplitude = {0.001, 0.1}, .width = 0.005},
};

static starspot_Setup with_placed(starspot_Setup setup, starspot_Spot *spots, size_t count) {
  setup.spot_activity.count = 0;
  setup.placed_spots = (starspot_SpotList){spots, count, 0};
  return setup;
}

static void test_a_century_with_flares(void) {
  enum { DAYS = 36525 };
  double seconds;
  starspot_Observation first = observe(active, DAYS, 1, &seconds);
  require(first.truth.spots.size == 36153, "the century has the spots that it always had");

  starspot_Setup placed = with_placed(active, first.truth.spots.data, first.truth.spots.size);
  starspot_Observation again = observe(placed, DAYS, 1, &seconds);
  require(memcmp(first.samples.data, again.samples.data, DAYS * sizeof(starspot_Sample)) == 0,
          "the replay has the same samples");
  starspot_drop_Observation(&again);

  require_ratio("A century's spots placed", placed, DAYS, active, DAYS, 2);
  starspot_drop_Observation(&first);
}

static void test_a_lifelong_spot(void) {
  enum { DAYS = 53000, COUNT = 159259 };
  starspot_Setup crowded = active;
  crowded.spot_activity.count = 30;
  crowded.flare_activity.per_day = 0;

  // The first and last exposures are enough to list all the spots.
  double seconds;
  starspot_Observation ends = observe(crowded, DAYS, DAYS - 1, &seconds);
  require(ends.truth.spots.size == COUNT, "the crowded star has the spots that it always had");

  static starspot_Spot spots[COUNT + 1];
  memcpy(spots, ends.truth.spots.data, COUNT * sizeof *spots);
  starspot_drop_Observation(&ends);
  spots[COUNT] = (starspot_Spot){.life = {-20, 53001}, .peak_time = 100, .latitude = 80, .radius = 5};
  require_ratio("One lifelong spot more", with_placed(crowded, spots, COUNT + 1), DAYS,
                with_placed(crowded, spots, COUNT), DAYS, 4.0 / 3);
}

typedef enum { AS_BORN, REVERSED, SHUFFLED } Order;
typedef enum { BRIEF, ONE_LIFELONG, OF_EVERY_LENGTH } Lives;

enum { SPOTS_A_DAY = 4 };

// The spots are on the side that's never seen, so that finding them is most of the work.
static starspot_Setup with_unseen_spots(starspot_Spot *spots, size_t days, Order order, Lives lives) {
  size_t count = days * SPOTS_A_DAY;
  for (size_t at = 0; at < count; at++) {
    double birth = (double)at / SPOTS_A_DAY, life = 1;
    if (lives == ONE_LIFELONG && at == 0) life = days;
    if (lives == OF_EVERY_LENGTH) life = (double)((at + 1) & -(at + 1)) / SPOTS_A_DAY;
    spots[order == REVERSED ? count - 1 - at : at] =
        (starspot_Spot){.life = {birth, birth + life}, .peak_time = birth, .latitude = -60, .radius = 1};
  }

  for (size_t at = 1; order == SHUFFLED && at < count; at++) {
    size_t other = (size_t)rand() % (at + 1);
    starspot_Spot spot = spots[at];
    spots[at] = spots[other];
    spots[other] = spot;
  }

  starspot_Setup setup = with_placed(active, spots, count);
  setup.star.rotation.inclination = 0;
  setup.flare_activity.per_day = 1;
  return setup;
}

// Sixteen times the days should take about sixteen times as long. If each exposure or flare looked
// through the list, it would be nearer 256.
static void test_time_grows_with_the_days(Order order, Lives lives) {
  enum { FEW = 2000, MANY = 16 * FEW };
  static starspot_Spot few[FEW * SPOTS_A_DAY], many[MANY * SPOTS_A_DAY];
  require_ratio("Sixteen times the days", with_unseen_spots(many, MANY, order, lives), MANY,
                with_unseen_spots(few, FEW, order, lives), FEW, 40);
}

int main(void) {
  for (Order order = AS_BORN; order <= SHUFFLED; order++) {
    for (Lives lives = BRIEF; lives <= OF_EVERY_LENGTH; lives++) test_time_grows_with_the_days(order, lives);
  }

  test_a_century_with_flares();
  test_a_lifelong_spot();
}
