// A small collector, with five simulated loggers in place of the network. All five feel the same
// knock on the telescope's pier, and it prints when each of them says that was. For one, the knock
// is in a five-minute backlog, whose times are wrong until they're revised. Another is on a slow
// link, whose delay is taken out.
#include <inttypes.h>
#include <stdio.h>
#include <stdlib.h>
#include "restorer.h"

#define MS INT64_C(1000000)
#define SECOND (1000 * MS)
#define KNOCK_AT (75 * SECOND)

enum { LOGGERS = 5, RATE = 2000, BATCH_SIZE = 200, KNOCK = 1000 };

// ---- The simulated loggers, which a real collector replaces with its sockets ----

typedef struct {
  const char *name;
  int64_t period_ns;   // A sample should take 500000 ns, but no crystal is exact.
  int64_t stall_from;  // Nothing gets through for the 8 s after this. Zero means never.
  int64_t restart_at;  // It's off for the 3 s after this. Zero means never.
  int64_t link_up_at;  // It keeps its batches until this, and then sends one every 10 ms.
  int64_t link_ns;     // The least delay of its link, as an engineer measured it.
  int64_t time;        // When it really takes the next batch's first sample.
  int64_t arrival;     // When that batch reaches the collector.
  uint16_t counter;
} Logger;

static Logger loggers[LOGGERS] = {
    {.name = "mirror cell", .period_ns = 500020, .counter = 60000},
    {.name = "dome drive", .period_ns = 499985, .counter = 123, .stall_from = 70 * SECOND},
    {.name = "chiller", .period_ns = 500005, .counter = 4567, .restart_at = 40 * SECOND},
    {.name = "pier", .period_ns = 500012, .counter = 31000, .link_up_at = 300 * SECOND},
    {.name = "wind screen", .period_ns = 499992, .counter = 9000, .link_ns = 40 * MS},
};

// Unlike rand(), this gives the same numbers on every system.
static int64_t random_below(int64_t limit) {
  static uint64_t state = 1;
  state = state * 6364136223846793005u + 1442695040888963407u;
  return (int64_t)(state >> 33) % limit;
}

static void schedule_batch(Logger *logger) {
  if (logger->restart_at && logger->time >= logger->restart_at) {
    logger->time += 3 * SECOND;
    logger->counter = 0;
    logger->restart_at = 0;
  }

  int64_t delay = logger->link_ns + random_below(random_below(4) == 0 ? MS / 10 : 30 * MS);
  int64_t arrival = logger->time + (BATCH_SIZE - 1) * logger->period_ns + delay;
  int64_t stall_end = logger->stall_from + 8 * SECOND;
  if (logger->stall_from && logger->stall_from <= arrival && arrival < stall_end) arrival = stall_end;
  if (logger->link_up_at) {
    if (arrival < logger->link_up_at) arrival = logger->link_up_at;
    logger->link_up_at += 10 * MS;
  }
  if (arrival > logger->arrival) logger->arrival = arrival;
}

static void read_batch(Logger *logger, int32_t values[BATCH_SIZE]) {
  for (int i = 0; i < BATCH_SIZE; i++) {
    values[i] = llabs(logger->time - KNOCK_AT) <= logger->period_ns / 2 ? KNOCK : 0;
    logger->time += logger->period_ns;
  }
  logger->counter += BATCH_SIZE;
  schedule_batch(logger);
}

// ---- The collector ----

static void give_up(restorer_Problem problem) {
  restorer_Str why = restorer_explain(problem);
  fprintf(stderr, "collector: %.*s\n", (int)why.size, why.data);
  exit(1);
}

// A revision has a batch's id and no values, so the collector keeps what it needs of the batch.
typedef struct {
  bool is_doubtful;
  int64_t batch_id;
  size_t sample, batch_size;
} Knock;

static Knock knocks[LOGGERS];

static void show_knocks(const restorer_Samples *samples) {
  static const char *const marks[] = {
      [restorer_Quality_locked] = "locked",
      [restorer_Quality_settling] = "settling",
      [restorer_Quality_holdover] = "holdover",
      [restorer_Quality_adjusted] = "adjusted",
  };

  // With several channels, sample i's values would begin at i * channels.
  for (size_t i = 0; i < samples->times_ns.size; i++) {
    if (samples->batch.values.data[i] != KNOCK) continue;
    printf("%s: knock at %.3f s (%s), which arrived at %.1f s\n", loggers[samples->batch.device].name,
           (double)samples->times_ns.data[i] / SECOND, marks[samples->quality],
           (double)samples->batch.arrival_ns / SECOND);
    knocks[samples->batch.device] = (Knock){
        .is_doubtful = samples->quality != restorer_Quality_locked,
        .batch_id = samples->id,
        .sample = i,
        .batch_size = samples->times_ns.size,
    };
  }
}

static void revise_knock(const restorer_Revision *revision) {
  static const char *const outcomes[] = {
      [restorer_Outcome_bridged] = "bridged",
      [restorer_Outcome_extended] = "extended",
      [restorer_Outcome_guessed] = "guessed",
      [restorer_Outcome_stepped] = "stepped",
      [restorer_Outcome_run_ended] = "run ended",
      [restorer_Outcome_expired] = "expired",
  };

  const Knock *knock = &knocks[revision->device];
  if (!knock->is_doubtful || knock->batch_id != revision->id) return;

  const char *name = loggers[revision->device].name;
  if (!revision->times.is_some) {
    printf("%s: knock has no better time (%s)\n", name, outcomes[revision->outcome]);
    return;
  }

  // The samples lie evenly between the first and the last.
  restorer_Times times = revision->times.value;
  double share = knock->sample == 0 ? 0 : (double)knock->sample / (double)(knock->batch_size - 1);
  int64_t time = times.first_ns + (int64_t)(share * (double)(times.last_ns - times.first_ns));
  printf("%s: knock revised to %.3f s (%s)\n", name, (double)time / SECOND, outcomes[revision->outcome]);
}

// Prints the events, and frees them.
static void consume(restorer_EventList events) {
  for (size_t i = 0; i < events.size; i++) {
    const restorer_Event *event = &events.data[i];
    switch (event->kind) {
      case restorer_Event_new_run:
        printf("%s: run %" PRId64 " begins\n", loggers[event->new_run.device].name, event->new_run.run);
        break;
      case restorer_Event_samples:
        show_knocks(&event->samples);
        break;
      case restorer_Event_gap:
        printf("%s: %" PRId64 " samples are missing\n", loggers[event->gap.device].name,
               event->gap.missing_samples);
        break;
      case restorer_Event_unplaced:
        printf("%s: batch %" PRId64 " has no times\n", loggers[event->unplaced.batch.device].name,
               event->unplaced.id);
        break;
      case restorer_Event_revision:
        revise_knock(&event->revision);
        break;
    }
  }
  restorer_drop_EventList(&events);
}

int main(void) {
  restorer_Settings settings = restorer_default_settings();
  settings.revise_within_ns = 7200 * SECOND;
  restorer_RestorerOrProblem made = restorer_Restorer_new(&settings);
  if (made.kind == restorer_RestorerOrProblem_failed) give_up(made.failed);
  restorer_Restorer *restorer = &made.ok;

  const restorer_Logger model = {
      .counter_bits = 16,
      .ticks_per_second = RATE,
      .samples_per_second = RATE,
      .channels = 1,
      .max_drift_ppm = 100,
  };
  for (uint32_t device = 0; device < LOGGERS; device++) {
    restorer_NothingOrProblem added = restorer_Restorer_add_device(restorer, device, &model);
    if (added.kind == restorer_NothingOrProblem_failed) give_up(added.failed);
    restorer_NothingOrProblem set = restorer_Restorer_set_link_delay(restorer, device, loggers[device].link_ns);
    if (set.kind == restorer_NothingOrProblem_failed) give_up(set.failed);
    schedule_batch(&loggers[device]);
  }

  for (int64_t now = 0; now < 480 * SECOND; now += 100 * MS) {
    for (uint32_t device = 0; device < LOGGERS; device++) {
      Logger *logger = &loggers[device];
      while (logger->arrival <= now) {
        uint64_t counter = logger->counter;
        int64_t arrival = logger->arrival;
        int32_t values[BATCH_SIZE];
        read_batch(logger, values);
        restorer_IntOrProblem pushed =
            restorer_Restorer_push(restorer, device, counter, arrival, (restorer_I32Slice){values, BATCH_SIZE});
        if (pushed.kind == restorer_IntOrProblem_failed) give_up(pushed.failed);
      }
    }
    consume(restorer_Restorer_release(restorer, now));
  }

  consume(restorer_Restorer_flush(restorer));
  restorer_drop_Restorer(restorer);
  return 0;
}
