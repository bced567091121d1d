// Observes an active star for a whole mission, in one call and then in pieces on several threads,
// and checks that the two agree to the bit. usage: survey DAYS EXPOSURES_PER_DAY
#include <pthread.h>
#include <stdio.h>
#include <stdlib.h>
#include <time.h>

#include "starspot.h"

enum { THREADS = 4 };
static const double launch = 2454953;

static starspot_Planet planets[] = {
    {.radius = 0.1, .orbit = {.period = 3.5, .transit_time = launch + 1, .semi_major_axis = 9, .inclination = 88}},
    {.radius = 0.01, .orbit = {.period = 41, .transit_time = launch + 8, .semi_major_axis = 46, .inclination = 89.7, .eccentricity = 0.3}},
};

static starspot_Granulation granulation = {.amplitude = 8e-5, .timescale = 0.003};
static starspot_Pulsation pulsation = {.amplitude = 1e-3, .period = 0.07, .peak_time = launch};

static const starspot_Setup setup = {
    .seed = 1,
    .star = {.limb = {.linear = 0.4, .quadratic = 0.26},
             .rotation = {.period = 12, .inclination = 85, .shear = 0.2},
             .spot_contrast = 0.3},
    .spot_activity = {.count = 10, .lifetime = 30, .radius = {2, 8}, .latitude = {5, 35}},
    .flare_activity = {.per_day = 2, .amplitude = {0.001, 0.1}, .width = 0.005},
    .planets = {.data = planets, .size = 2},
    .neighbor = {.brightness = 0.1},
    .granulations = {.data = &granulation, .size = 1},
    .pulsations = {.data = &pulsation, .size = 1},
};

typedef struct {
  const starspot_System *system;
  starspot_ExposureSlice schedule;
  starspot_Observation seen;
} Job;

static void require(bool is_true, const char *what) {
  if (is_true) return;
  printf("FAILED: %s\n", what);
  exit(1);
}

static void *run(void *argument) {
  Job *job = argument;
  starspot_ObservationOrProblem seen = starspot_System_observe(job->system, job->schedule, 0);
  require(seen.kind == starspot_ObservationOrProblem_ok, "the schedule is accepted");
  job->seen = seen.ok;
  return NULL;
}

int main(int argc, char **argv) {
  require(argc == 3 && atoi(argv[1]) > 0 && atoi(argv[2]) > 0, "usage: survey DAYS EXPOSURES_PER_DAY");
  size_t per_day = (size_t)atoi(argv[2]), count = (size_t)atoi(argv[1]) * per_day;
  starspot_Exposure *schedule = calloc(count, sizeof *schedule);
  require(schedule, "there's memory for the schedule");
  for (size_t at = 0; at < count; at++) {
    schedule[at].time = (starspot_Interval){launch + (double)at / per_day, launch + (double)(at + 1) / per_day};
    schedule[at].noise = 1e-4;
    schedule[at].photon_noise = 2e-4;
  }

  starspot_SystemOrProblem system = starspot_System_new(&setup);
  require(system.kind == starspot_SystemOrProblem_ok, "the setup is accepted");

  Job whole = {.system = &system.ok, .schedule = {schedule, count}};
  clock_t began = clock();
  run(&whole);
  printf("%zu exposures took %.2f s.\n", count, (double)(clock() - began) / CLOCKS_PER_SEC);

  Job pieces[THREADS];
  pthread_t threads[THREADS];
  for (size_t i = 0; i < THREADS; i++) {
    size_t from = count * i / THREADS, to = count * (i + 1) / THREADS;
    pieces[i] = (Job){.system = &system.ok, .schedule = {schedule + from, to - from}};
    require(pthread_create(&threads[i], NULL, run, &pieces[i]) == 0, "a thread starts");
  }

  size_t compared = 0;
  for (size_t i = 0; i < THREADS; i++) {
    pthread_join(threads[i], NULL);
    for (size_t at = 0; at < pieces[i].seen.samples.size; at++, compared++) {
      double flux = pieces[i].seen.samples.data[at].flux;
      require(flux == whole.seen.samples.data[compared].flux, "a piece agrees with the whole");
      require(0.8 < flux && flux < 1.1, "the flux is plausible");
    }
    starspot_drop_Observation(&pieces[i].seen);
  }
  require(compared == count, "every exposure has a sample");

  starspot_drop_Observation(&whole.seen);
  starspot_drop_System(&system.ok);
  free(schedule);
}
