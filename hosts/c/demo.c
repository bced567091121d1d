// Observes a spotted, flaring, flickering star for four weeks, runs a naive search for dips on the
// samples, and then asks the truth what each dip really was. With --csv, it prints the light curve
// instead.
#include <stdio.h>
#include <string.h>

#include "starspot.h"

enum { DAYS = 28, PER_DAY = 48 };

static starspot_Planet planets[] = {
    {.radius = 0.09, .orbit = {.period = 5.3, .transit_time = 2.1, .semi_major_axis = 13, .inclination = 88.5}},
    {.radius = 0.06, .orbit = {.period = 11.1, .transit_time = 7.43, .semi_major_axis = 21.3, .inclination = 89.3}},
};

static starspot_Granulation granulations[] = {
    {.amplitude = 2e-4, .timescale = 0.005},
    {.amplitude = 4.5e-4, .timescale = 0.08},
};

// They beat against each other, so their dips come and go.
static starspot_Pulsation pulsations[] = {
    {.amplitude = 5e-4, .period = 0.31, .peak_time = 0},
    {.amplitude = 2e-4, .period = 0.33, .peak_time = 0.1},
};

static const starspot_Setup setup = {
    .seed = 7,
    .star = {.limb = {.linear = 0.4, .quadratic = 0.26},
             .rotation = {.period = 6.4, .inclination = 80, .shear = 0.15},
             .spot_contrast = 0.35},
    .spot_activity = {.count = 8, .lifetime = 20, .radius = {3, 10}, .latitude = {5, 35}},
    .flare_activity = {.per_day = 1, .amplitude = {0.003, 0.1}, .width = 0.01},
    .planets = {.data = planets, .size = 2},
    // A faint eclipsing binary, whose eclipses are diluted to the depth of a planet's transits.
    .neighbor = {.brightness = 0.02,
                 .limb = {.linear = 0.5, .quadratic = 0.2},
                 .companion = {.is_some = true,
                               .value = {.brightness = 0.001,
                                         .body = {.radius = 0.5,
                                                  .orbit = {.period = 8.2, .transit_time = 4,
                                                            .semi_major_axis = 18, .inclination = 89}}}}},
    .granulations = {.data = granulations, .size = 2},
    .pulsations = {.data = pulsations, .size = 2},
};

// Half-hour exposures, with a gap while the telescope sends its data home.
static size_t plan(starspot_Exposure *schedule) {
  size_t count = 0;
  for (int slot = 0; slot < DAYS * PER_DAY; slot++) {
    double start = (double)slot / PER_DAY, end = (double)(slot + 1) / PER_DAY;
    if (start >= 12.5 && start < 14) continue;
    schedule[count++] = (starspot_Exposure){.time = {start, end}, .noise = 1.5e-4};
  }
  return count;
}

// ---- The search, which sees only the samples ----

// A sample is compared with those this many places to each side.
enum { FLANK = 8 };
static const double threshold = 0.002;

static double depth_at(starspot_SampleList samples, size_t at) {
  const starspot_Sample *before = &samples.data[at - FLANK], *after = &samples.data[at + FLANK];
  if (after->time - before->time > (2 * FLANK + 0.5) / PER_DAY) return 0;  // There's a gap.
  return (before->flux + after->flux) / 2 - samples.data[at].flux;
}

// Returns the deepest sample of the next dip from `*at` on, or 0 if there are no more.
static size_t next_dip(starspot_SampleList samples, size_t *at) {
  size_t deepest = 0;
  for (; *at + FLANK < samples.size; ++*at) {
    double depth = depth_at(samples, *at);
    if (depth < threshold && deepest) break;
    if (depth >= threshold && (!deepest || depth > depth_at(samples, deepest))) deepest = *at;
  }
  return deepest;
}

// ---- Marking the search, by the truth ----

enum { PLANET, NEIGHBOR, SPOTS, FLARE, NOISE, GRANULATION, PULSATION, KINDS };
static const char *const kind_names[KINDS] = {
    "planet", "neighbor", "spots", "flare", "noise", "granulation", "pulsation"};

static int kind_of(const starspot_Truth *truth, starspot_Cause cause) {
  switch (cause.kind) {
    case starspot_Cause_spot: return SPOTS;
    case starspot_Cause_flare: return FLARE;
    case starspot_Cause_noise: return NOISE;
    case starspot_Cause_granulation: return GRANULATION;
    case starspot_Cause_pulsation: return PULSATION;
  }
  starspot_CrossingKind kind = truth->crossings.data[cause.crossing].kind;
  return kind.kind == starspot_CrossingKind_transit ? PLANET : NEIGHBOR;
}

// Returns what one kind of cause added to a sample.
static double change_by(const starspot_Truth *truth, size_t sample, int kind) {
  starspot_ShareList shares = truth->shares.data[sample];
  double change = 0;
  for (size_t i = 0; i < shares.size; i++) {
    if (kind_of(truth, shares.data[i].cause) == kind) change += shares.data[i].change;
  }
  return change;
}

// Measures each kind of cause as the search measured the flux, and returns the deepest.
static int culprit(const starspot_Truth *truth, size_t at) {
  double depths[KINDS];
  int deepest = 0;
  for (int kind = 0; kind < KINDS; kind++) {
    double flanks = change_by(truth, at - FLANK, kind) + change_by(truth, at + FLANK, kind);
    depths[kind] = flanks / 2 - change_by(truth, at, kind);
    if (depths[kind] > depths[deepest]) deepest = kind;
  }
  return deepest;
}

static void print_report(const starspot_Observation *seen) {
  puts("   day   depth  true cause");
  for (size_t at = FLANK, dip; (dip = next_dip(seen->samples, &at));) {
    printf("%6.2f  %5.2f%%  %s\n", seen->samples.data[dip].time, 100 * depth_at(seen->samples, dip),
           kind_names[culprit(&seen->truth, dip)]);
  }

  for (size_t i = 0; i < seen->truth.crossings.size; i++) {
    starspot_Crossing crossing = seen->truth.crossings.data[i];
    if (crossing.is_observed || crossing.kind.kind != starspot_CrossingKind_transit) continue;
    printf("Planet %d crossed unobserved on day %.2f.\n", (int)crossing.kind.transit,
           (crossing.time.start + crossing.time.end) / 2);
  }
}

static void print_csv(const starspot_Observation *seen) {
  printf("time,flux");
  for (int kind = 0; kind < KINDS; kind++) printf(",%s", kind_names[kind]);
  for (size_t at = 0; at < seen->samples.size; at++) {
    printf("\n%.6f,%.8f", seen->samples.data[at].time, seen->samples.data[at].flux);
    for (int kind = 0; kind < KINDS; kind++) printf(",%.8f", change_by(&seen->truth, at, kind));
  }
  printf("\n");
}

static int refuse(starspot_Problem *problem) {
  fprintf(stderr, "%.*s %.*s\n", (int)problem->field.size, problem->field.data,
          (int)problem->reason.size, problem->reason.data);
  starspot_drop_Problem(problem);
  return 1;
}

int main(int argc, char **argv) {
  bool wants_csv = argc == 2 && strcmp(argv[1], "--csv") == 0;
  if (argc > 1 && !wants_csv) {
    fputs("usage: demo [--csv]\n", stderr);
    return 2;
  }

  starspot_SystemOrProblem system = starspot_System_new(&setup);
  if (system.kind == starspot_SystemOrProblem_failed) return refuse(&system.failed);

  static starspot_Exposure exposures[DAYS * PER_DAY];
  starspot_ExposureSlice schedule = {exposures, plan(exposures)};
  starspot_ObservationOrProblem seen = starspot_System_observe(&system.ok, schedule, 0);
  starspot_drop_System(&system.ok);
  if (seen.kind == starspot_ObservationOrProblem_failed) return refuse(&seen.failed);

  if (wants_csv) print_csv(&seen.ok);
  else print_report(&seen.ok);
  starspot_drop_Observation(&seen.ok);
  return 0;
}
