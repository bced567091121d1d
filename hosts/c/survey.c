// Observes an active star for a whole mission, in one call and then in pieces on several threads,
// and checks that the two agree to the bit. usage: survey DAYS EXPOSURES_PER_DAY
#include <pthread.h>

#include "support.h"

enum { THREADS = 4 };
static const double launch = 2454953;

static starspot_Planet planets[] = {
    {.radius = 0.1, .orbit = {.period = 3.5, .transit_time = launch + 1, .semi_major_axis = 9, .inclination = 88}},
    {.radius = 0.01, .orbit = {.period = 41, .transit_time = launch + 8, .semi_major_axis = 46, .inclination = 89.7, .eccentricity = 0.3}},
};

static starspot_Granulation granulation = {.amplitude = 8e-5, .timescale = 0.003};
static starspot_Pulsation pulsation = {.amplitude = 1e-3, .period = 0.07, .peak_time = launch};

static const starspot_Setup setup = {
    .seed = 1,
    .star = {.limb = {.linear = 0.4, .quadratic = 0.26},
             .rotation = {.period = 12, .inclination = 85, .shear = 0.2},
             .spot_contrast = 0.3},
    .spot_activity = {.count = 10, .lifetime = 30, .radius = {2, 8}, .latitude = {5, 35}},
    .flare_activity = {.per_day = 2, .amplitude = {0.001, 0.1}, .width = 0.005},
    .planets = {.data = planets, .size = 2},
    .neighbor = {.brightness = 0.1},
    .granulations = {.data = &granulation, .size = 1},
    .pulsations = {.data = &pulsation, .size = 1},
};

typedef struct {
  const starspot_System *system;
  Schedule schedule;
  starspot_Observation seen;
} Piece;

static void *observe_piece(void *argument) {
  Piece *piece = argument;
  piece->seen = observe(piece->system, piece->schedule.data, piece->schedule.size);
  return NULL;
}

int main(int argc, char **argv) {
  if (argc != 3 || atoi(argv[1]) <= 0 || atoi(argv[2]) <= 0) {
    fputs("usage: survey DAYS EXPOSURES_PER_DAY\n", stderr);
    return 1;
  }

  size_t days = (size_t)atoi(argv[1]), count = days * (size_t)atoi(argv[2]);
  Schedule schedule = back_to_back(launch, days, count);
  for (size_t at = 0; at < count; at++) {
    schedule.data[at].noise = 1e-4;
    schedule.data[at].photon_noise = 2e-4;
  }

  double seconds;
  starspot_Observation whole = run_timed((Call){setup, schedule}, &seconds);
  printf("%zu exposures took %.2f s.\n", count, seconds);

  starspot_System system = make(setup);
  Piece pieces[THREADS];
  pthread_t threads[THREADS];
  for (size_t i = 0; i < THREADS; i++) {
    size_t from = count * i / THREADS, to = count * (i + 1) / THREADS;
    pieces[i] = (Piece){.system = &system, .schedule = {schedule.data + from, to - from}};
    EXPECT(pthread_create(&threads[i], NULL, observe_piece, &pieces[i]) == 0);
  }

  size_t compared = 0;
  for (size_t i = 0; i < THREADS; i++) {
    pthread_join(threads[i], NULL);
    for (size_t at = 0; at < pieces[i].seen.samples.size; at++, compared++) {
      double flux = pieces[i].seen.samples.data[at].flux;
      EXPECT(flux == whole.samples.data[compared].flux);
      EXPECT(0.8 < flux && flux < 1.1);
    }
    starspot_drop_Observation(&pieces[i].seen);
  }
  EXPECT(compared == count);

  starspot_drop_Observation(&whole);
  starspot_drop_System(&system);
  free(schedule.data);
}
