// What the C tests share: one way to fail, to make and observe a system, and to time a call.
// demo.c doesn't use it, so that a caller can copy that file alone.
#ifndef SUPPORT_H
#define SUPPORT_H

#include <math.h>
#include <stdio.h>
#include <stdlib.h>
#include <time.h>

#include "starspot.h"

#define EXPECT(condition)                                            \
  do {                                                               \
    if (!(condition)) {                                              \
      printf("%s:%d: FAILED: %s\n", __FILE__, __LINE__, #condition); \
      exit(1);                                                       \
    }                                                                \
  } while (0)

#define COUNT(array) (sizeof(array) / sizeof *(array))

// ---- Schedules ----

// Free its `data` when you're done with it.
typedef struct {
  starspot_Exposure *data;
  size_t size;
} Schedule;

// Its exposures are all zeros, for the caller to fill in.
static inline Schedule blank_schedule(size_t count) {
  Schedule schedule = {calloc(count, sizeof(starspot_Exposure)), count};
  EXPECT(schedule.data);
  return schedule;
}

// Cuts some days into equal exposures, without noise.
static inline Schedule back_to_back(double start, double days, size_t count) {
  Schedule schedule = blank_schedule(count);
  for (size_t at = 0; at < count; at++) {
    schedule.data[at].time = (starspot_Interval){start + days * at / count, start + days * (at + 1) / count};
  }
  return schedule;
}

// ---- Calls that have to be accepted ----

static inline starspot_System make(starspot_Setup setup) {
  starspot_SystemOrProblem made = starspot_System_new(&setup);
  EXPECT(made.kind == starspot_SystemOrProblem_ok);
  return made.ok;
}

static inline starspot_Observation observe(const starspot_System *system, const starspot_Exposure *schedule,
                                           size_t count) {
  starspot_ObservationOrProblem seen =
      starspot_System_observe(system, (starspot_ExposureSlice){schedule, count}, 0);
  EXPECT(seen.kind == starspot_ObservationOrProblem_ok);
  return seen.ok;
}

// A system to make, and a schedule to observe it with.
typedef struct {
  starspot_Setup setup;
  Schedule schedule;
} Call;

static inline starspot_Observation run(Call call) {
  starspot_System system = make(call.setup);
  starspot_Observation seen = observe(&system, call.schedule.data, call.schedule.size);
  starspot_drop_System(&system);
  return seen;
}

// ---- The stopwatch ----

// It counts processor time, which a busy machine changes less than the time on the wall.
static inline starspot_Observation run_timed(Call call, double *seconds) {
  clock_t began = clock();
  starspot_Observation seen = run(call);
  *seconds = (double)(clock() - began) / CLOCKS_PER_SEC;
  return seen;
}

static inline double seconds_for(Call call) {
  double seconds;
  starspot_Observation seen = run_timed(call, &seconds);
  starspot_drop_Observation(&seen);
  return seconds;
}

// Expects a call to take less than `limit` times as long as the usual one. A busy machine can slow
// either, so this goes by the quickest of each one's tries. Calls that take over a second are steady
// enough that they're only tried again if they seem too slow.
static inline void expect_time_ratio(const char *what, Call call, Call usual, double limit, int tries) {
  double seconds = INFINITY, usual_seconds = INFINITY;
  for (int attempt = 0; attempt < tries; attempt++) {
    usual_seconds = fmin(usual_seconds, seconds_for(usual));
    seconds = fmin(seconds, seconds_for(call));
    if (usual_seconds > 1 && seconds < limit * usual_seconds) break;
  }

  printf("%s: %.3f s against %.3f s, or %.1f times as long.\n", what, seconds, usual_seconds,
         seconds / usual_seconds);
  EXPECT(seconds < limit * usual_seconds);
}

#endif
