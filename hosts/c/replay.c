// Replays stars by placing the spots from their truths, and checks that long lists stay quick.
#include <string.h>

#include "support.h"

// Takes an exposure on each of the days, or on every so many.
static Schedule one_every(size_t apart, size_t days) {
  Schedule schedule = blank_schedule((days - 1) / apart + 1);
  for (size_t at = 0; at < schedule.size; at++) {
    schedule.data[at].time = (starspot_Interval){at * apart, at * apart + 0.02};
  }
  return schedule;
}

enum { TRIES = 3 };

static const starspot_Setup active = {
    .seed = 1,
    .star = {.limb = {0.4, 0.26}, .spot_contrast = 0.3, .rotation = {.period = 12, .inclination = 90}},
    .spot_activity = {.count = 10, .lifetime = 10, .radius = {2, 8}, .latitude = {5, 35}},
    .flare_activity = {.per_day = 20, .amplitude = {0.001, 0.1}, .width = 0.005},
};

static starspot_Setup with_placed(starspot_Setup setup, starspot_Spot *spots, size_t count) {
  setup.spot_activity.count = 0;
  setup.placed_spots = (starspot_SpotList){spots, count, 0};
  return setup;
}

static void test_a_century_with_flares(void) {
  enum { DAYS = 36525 };
  Schedule daily = one_every(1, DAYS);
  Call drawn = {active, daily};
  starspot_Observation first = run(drawn);
  EXPECT(first.truth.spots.size == 36153);  // The seed has always drawn this many.

  Call placed = {with_placed(active, first.truth.spots.data, first.truth.spots.size), daily};
  starspot_Observation again = run(placed);
  EXPECT(memcmp(first.samples.data, again.samples.data, DAYS * sizeof(starspot_Sample)) == 0);
  starspot_drop_Observation(&again);

  expect_time_ratio("A century's spots placed", placed, drawn, 2, TRIES);
  starspot_drop_Observation(&first);
  free(daily.data);
}

static void test_a_lifelong_spot(void) {
  enum { DAYS = 53000, SPOTS = 159259 };
  starspot_Setup crowded = active;
  crowded.spot_activity.count = 30;
  crowded.flare_activity.per_day = 0;

  // The first and last exposures are enough to list all the spots.
  Schedule ends = one_every(DAYS - 1, DAYS);
  starspot_Observation seen = run((Call){crowded, ends});
  EXPECT(seen.truth.spots.size == SPOTS);  // The seed has always drawn this many.

  static starspot_Spot spots[SPOTS + 1];
  memcpy(spots, seen.truth.spots.data, SPOTS * sizeof *spots);
  starspot_drop_Observation(&seen);
  free(ends.data);
  spots[SPOTS] = (starspot_Spot){.life = {-20, 53001}, .peak_time = 100, .latitude = 80, .radius = 5};

  Schedule daily = one_every(1, DAYS);
  expect_time_ratio("One lifelong spot more", (Call){with_placed(crowded, spots, SPOTS + 1), daily},
                    (Call){with_placed(crowded, spots, SPOTS), daily}, 4.0 / 3, TRIES);
  free(daily.data);
}

typedef enum { AS_BORN, REVERSED, SHUFFLED } Order;
typedef enum { BRIEF, ONE_LIFELONG, OF_EVERY_LENGTH } Lives;

enum { SPOTS_A_DAY = 4 };

// The spots are on the side that's never seen, so that finding them is most of the work.
static starspot_Setup with_unseen_spots(starspot_Spot *spots, size_t days, Order order, Lives lives) {
  size_t count = days * SPOTS_A_DAY;
  for (size_t at = 0; at < count; at++) {
    double birth = (double)at / SPOTS_A_DAY, life = 1;
    if (lives == ONE_LIFELONG && at == 0) life = days;
    if (lives == OF_EVERY_LENGTH) life = (double)((at + 1) & -(at + 1)) / SPOTS_A_DAY;
    spots[order == REVERSED ? count - 1 - at : at] =
        (starspot_Spot){.life = {birth, birth + life}, .peak_time = birth, .latitude = -60, .radius = 1};
  }

  for (size_t at = 1; order == SHUFFLED && at < count; at++) {
    size_t other = (size_t)rand() % (at + 1);
    starspot_Spot spot = spots[at];
    spots[at] = spots[other];
    spots[other] = spot;
  }

  starspot_Setup setup = with_placed(active, spots, count);
  setup.star.rotation.inclination = 0;
  setup.flare_activity.per_day = 1;
  return setup;
}

// Sixteen times the days should take about sixteen times as long. If each exposure or flare looked
// through the list, it would be nearer 256.
static void test_time_grows_with_the_days(Order order, Lives lives) {
  enum { FEW = 2000, MANY = 16 * FEW };
  static starspot_Spot few[FEW * SPOTS_A_DAY], many[MANY * SPOTS_A_DAY];
  Call longer = {with_unseen_spots(many, MANY, order, lives), one_every(1, MANY)};
  Call shorter = {with_unseen_spots(few, FEW, order, lives), one_every(1, FEW)};
  expect_time_ratio("Sixteen times the days", longer, shorter, 40, TRIES);
  free(longer.schedule.data);
  free(shorter.schedule.data);
}

int main(void) {
  for (Order order = AS_BORN; order <= SHUFFLED; order++) {
    for (Lives lives = BRIEF; lives <= OF_EVERY_LENGTH; lives++) test_time_grows_with_the_days(order, lives);
  }

  test_a_century_with_flares();
  test_a_lifelong_spot();
}
