// Tests the library as C sees it: refusals, ownership, and a large load.
#include <stdio.h>
#include <stdlib.h>
#include <string.h>
#include <time.h>
#include "restorer.h"

#define MS INT64_C(1000000)
#define SECOND (1000 * MS)
#define EXPECT(condition) ((condition) ? (void)0 : fail(#condition, __LINE__))

static void fail(const char *condition, int line) {
  fprintf(stderr, "tests.c:%d: expected %s\n", line, condition);
  exit(1);
}

// Makes a restorer with that many triaxial loggers, which count microseconds in 32 bits.
static restorer_Restorer with_loggers(uint32_t devices, uint32_t rate, int64_t revise_within_ns) {
  restorer_Settings settings = restorer_default_settings();
  settings.revise_within_ns = revise_within_ns;
  restorer_RestorerOrProblem made = restorer_Restorer_new(&settings);
  EXPECT(made.kind == restorer_RestorerOrProblem_ok);
  restorer_Logger logger = {.counter_bits = 32,
                            .ticks_per_second = 1000000,
                            .samples_per_second = rate,
                            .channels = 3,
                            .max_drift_ppm = 100};
  for (uint32_t device = 0; device < devices; device++) {
    EXPECT(restorer_Restorer_add_device(&made.ok, device, &logger).kind == restorer_NothingOrProblem_ok);
  }
  return made.ok;
}

static bool is_refused(restorer_IntOrProblem result, restorer_Problem problem) {
  return result.kind == restorer_IntOrProblem_failed && result.failed == problem;
}

static void bad_input_is_refused_and_does_not_abort(void) {
  restorer_RestorerOrProblem made = restorer_Restorer_new(&(restorer_Settings){0});
  EXPECT(made.kind == restorer_RestorerOrProblem_failed && made.failed == restorer_Problem_bad_settings);

  restorer_Restorer restorer = with_loggers(1, 1000, 0);
  EXPECT(restorer_Restorer_add_device(&restorer, 1, &(restorer_Logger){0}).kind ==
         restorer_NothingOrProblem_failed);
  restorer_I32Slice sample = {(int32_t[]){1, 2, 3}, 3}, nothing = {NULL, 0};
  EXPECT(is_refused(restorer_Restorer_push(&restorer, 9, 0, 0, sample), restorer_Problem_unknown_device));
  EXPECT(is_refused(restorer_Restorer_push(&restorer, 0, 0, 0, nothing), restorer_Problem_bad_batch_size));
  EXPECT(is_refused(restorer_Restorer_push(&restorer, 0, 0, INT64_MIN, sample), restorer_Problem_bad_arrival));
  restorer_NothingOrProblem set = restorer_Restorer_set_link_delay(&restorer, 0, 60 * SECOND + 1);
  EXPECT(set.kind == restorer_NothingOrProblem_failed && set.failed == restorer_Problem_bad_delay);
  set = restorer_Restorer_set_link_delay(&restorer, 9, INT64_MIN);
  EXPECT(set.kind == restorer_NothingOrProblem_failed && set.failed == restorer_Problem_unknown_device);

  // It's dropped with a batch still held, which mustn't leak.
  EXPECT(restorer_Restorer_push(&restorer, 0, 0, 0, sample).kind == restorer_IntOrProblem_ok);
  restorer_drop_Restorer(&restorer);
}

static void values_are_copied_and_events_outlive_the_restorer(void) {
  const int32_t sent[] = {INT32_MIN, 0, INT32_MAX, 4, 5, 6};
  int32_t buffer[6];
  memcpy(buffer, sent, sizeof sent);
  restorer_Restorer restorer = with_loggers(1, 1000, 0);
  EXPECT(restorer_Restorer_push(&restorer, 0, 77, SECOND, (restorer_I32Slice){buffer, 6}).ok == 0);
  memset(buffer, 0, sizeof buffer);
  restorer_EventListOrProblem removed = restorer_Restorer_remove_device(&restorer, 0);
  restorer_drop_Restorer(&restorer);

  EXPECT(removed.kind == restorer_EventListOrProblem_ok && removed.ok.size == 2);
  EXPECT(removed.ok.data[1].kind == restorer_Event_samples);
  const restorer_Samples *samples = &removed.ok.data[1].samples;
  EXPECT(samples->batch.values.size == 6 && memcmp(samples->batch.values.data, sent, sizeof sent) == 0);
  EXPECT(samples->times_ns.size == 2);
  EXPECT(samples->times_ns.data[0] == SECOND - MS && samples->times_ns.data[1] == SECOND);
  restorer_drop_EventList(&removed.ok);
}

typedef struct {
  const char *name;
  uint32_t devices, rate;
  int64_t batch_size, seconds;
  bool has_random_counters;
} Load;

// The loggers' crystals are 25 ppm slow, and the collector's clock counts from 1970.
static int64_t true_time(const Load *load, int64_t sample) {
  int64_t nominal = sample / load->rate * SECOND + sample % load->rate * SECOND / load->rate;
  return 1800000000 * SECOND + nominal + nominal / 40000;
}

// Checks the events and frees them. `counts` has the samples that have come out for each device.
static void check(const Load *load, restorer_EventList events, int64_t *counts) {
  for (size_t i = 0; i < events.size; i++) {
    const restorer_Event *event = &events.data[i];
    if (event->kind == restorer_Event_samples) {
      const restorer_Samples *samples = &event->samples;
      int64_t *count = &counts[samples->batch.device];
      EXPECT((int64_t)samples->times_ns.size == load->batch_size);
      EXPECT(samples->times_ns.data[load->batch_size - 1] <= samples->batch.arrival_ns);
      EXPECT(load->has_random_counters || llabs(samples->times_ns.data[0] - true_time(load, *count)) < MS);
      *count += load->batch_size;
    } else if (load->has_random_counters) {
      if (event->kind == restorer_Event_unplaced) counts[event->unplaced.batch.device] += load->batch_size;
    } else {
      EXPECT(event->kind == restorer_Event_new_run && event->new_run.run == 1);
    }
  }
  restorer_drop_EventList(&events);
}

static void keeps_up_with(Load load) {
  clock_t start = clock();
  restorer_Restorer restorer = with_loggers(load.devices, load.rate, 0);
  int64_t *counts = calloc(load.devices, sizeof *counts), *arrivals = calloc(load.devices, sizeof *arrivals);
  int32_t *values = calloc(3 * load.batch_size, sizeof *values);
  EXPECT(counts && arrivals && values);

  int64_t sample = 0;
  for (; sample < load.seconds * load.rate; sample += load.batch_size) {
    int64_t sent_at = true_time(&load, sample + load.batch_size - 1);
    for (uint32_t device = 0; device < load.devices; device++) {
      uint32_t counter = load.has_random_counters ? 2u * rand() : 4000000000u + sample * 1000000 / load.rate;
      // The link stalls about five times a second, and a stall holds up the batches behind it.
      bool stalls = rand() % load.rate < 5 * load.batch_size;
      int64_t arrival = sent_at + rand() % (stalls ? 20 * MS : MS / 10);
      if (arrival > arrivals[device]) arrivals[device] = arrival;
      restorer_I32Slice batch = {values, 3 * load.batch_size};
      EXPECT(restorer_Restorer_push(&restorer, device, counter, arrivals[device], batch).kind ==
             restorer_IntOrProblem_ok);
    }
    check(&load, restorer_Restorer_release(&restorer, sent_at), counts);
  }
  check(&load, restorer_Restorer_flush(&restorer), counts);
  for (uint32_t device = 0; device < load.devices; device++) EXPECT(counts[device] == sample);

  restorer_drop_Restorer(&restorer);
  free(counts);
  free(arrivals);
  free(values);
  printf("%s: %.2f s\n", load.name, (double)(clock() - start) / CLOCKS_PER_SEC);
}

typedef struct {
  int64_t doubtful, extended, expired;
} Tally;

// Checks the revisions of a logger whose batches have one sample each, and frees the events.
static void check_revisions(const Load *load, restorer_EventList events, Tally *tally) {
  for (size_t i = 0; i < events.size; i++) {
    const restorer_Event *event = &events.data[i];
    if (event->kind == restorer_Event_samples) tally->doubtful += event->samples.quality != restorer_Quality_locked;
    if (event->kind != restorer_Event_revision) continue;

    const restorer_Revision *revision = &event->revision;
    EXPECT(revision->id == tally->extended + tally->expired);
    if (revision->outcome == restorer_Outcome_expired) {
      EXPECT(!revision->times.is_some && tally->extended == 0);
      tally->expired++;
    } else {
      EXPECT(revision->outcome == restorer_Outcome_extended && revision->times.is_some);
      EXPECT(llabs(revision->times.value.first_ns - true_time(load, revision->id)) < MS);
      tally->extended++;
    }
  }
  restorer_drop_EventList(&events);
}

// The backlog drains at ten times the sampling pace, and the logger then goes on for three minutes.
static Tally revises_an_hour_of_single_samples(const char *name, int64_t revise_within_ns, int64_t link_ns) {
  clock_t start = clock();
  Load load = {.rate = 500, .seconds = 4180};
  restorer_Restorer restorer = with_loggers(1, load.rate, revise_within_ns);
  EXPECT(restorer_Restorer_set_link_delay(&restorer, 0, link_ns).kind == restorer_NothingOrProblem_ok);
  Tally tally = {0};
  for (int64_t sample = 0; sample < load.seconds * load.rate; sample++) {
    int64_t arrival = true_time(&load, 3600 * load.rate) + sample * SECOND / load.rate / 10;
    if (arrival < true_time(&load, sample)) arrival = true_time(&load, sample);
    arrival += link_ns;
    uint32_t counter = sample * 1000000 / load.rate;
    restorer_I32Slice batch = {(int32_t[]){1, 2, 3}, 3};
    EXPECT(restorer_Restorer_push(&restorer, 0, counter, arrival, batch).kind == restorer_IntOrProblem_ok);
    check_revisions(&load, restorer_Restorer_release(&restorer, arrival), &tally);
  }

  EXPECT(tally.doubtful > 3600 * load.rate && tally.extended + tally.expired == tally.doubtful);
  restorer_drop_Restorer(&restorer);
  printf("%s: %.2f s\n", name, (double)(clock() - start) / CLOCKS_PER_SEC);
  return tally;
}

// A logger sends ten batches of 100 samples a second from 1000 s on. Its link is down for twelve
// hours from 1060 s, and then carries a batch each 5 microseconds.
enum { PROMPT = 600, BACKLOG = 432000 };

// Says which of the backlog's batches is sent at a turn.
typedef int64_t (*Order)(int64_t turn);

static int64_t from_the_start(int64_t turn) { return turn % BACKLOG; }
static int64_t each_hundred_twice(int64_t turn) { return turn / 200 * 100 + turn % 100; }
static int64_t again_at_random(int64_t turn) { return turn < BACKLOG ? turn : rand() % BACKLOG; }

// Each batch is overtaken by up to 0.72 s.
static int64_t scattered(int64_t turn) { return turn / 144000 * 144000 + turn * 89003 % 144000; }

typedef struct {
  int64_t placed, overlaps, strays;
  double seconds;
} Resent;

static void check_resent(restorer_EventList events, Resent *resent) {
  for (size_t i = 0; i < events.size; i++) {
    const restorer_Event *event = &events.data[i];
    if (event->kind == restorer_Event_samples) {
      EXPECT(llabs(event->samples.times_ns.data[0] - (1000 * SECOND + resent->placed * 100 * MS)) < MS);
      resent->placed++;
    } else if (event->kind == restorer_Event_unplaced) {
      *(event->unplaced.reason == restorer_Reason_overlaps ? &resent->overlaps : &resent->strays) += 1;
    } else {
      EXPECT(event->kind == restorer_Event_new_run && event->new_run.run == 1);
    }
  }
  restorer_drop_EventList(&events);
}

static Resent sends_a_backlog(const char *name, int64_t copies, Order order) {
  clock_t start = clock();
  restorer_Restorer restorer = with_loggers(0, 0, 0);
  restorer_Logger logger = {
      .counter_bits = 32, .ticks_per_second = 1000, .samples_per_second = 1000, .channels = 1, .max_drift_ppm = 100};
  EXPECT(restorer_Restorer_add_device(&restorer, 0, &logger).kind == restorer_NothingOrProblem_ok);

  static const int32_t values[100];
  Resent resent = {0};
  int64_t turns = copies * BACKLOG, now = 1000 * SECOND + 99 * MS;
  for (int64_t turn = -PROMPT; turn < turns + PROMPT; turn++) {
    int64_t batch = PROMPT + (turn < 0 ? turn : turn < turns ? order(turn) : BACKLOG + turn - turns);
    int64_t arrival = 1000 * SECOND + (batch * 100 + 99) * MS, ready = 44260 * SECOND + turn * 5000;
    if (turn >= 0 && arrival < ready) arrival = ready;
    for (; now < arrival; now += 250 * MS) check_resent(restorer_Restorer_release(&restorer, now), &resent);
    EXPECT(restorer_Restorer_push(&restorer, 0, batch * 100, arrival, (restorer_I32Slice){values, 100}).kind ==
           restorer_IntOrProblem_ok);
  }
  check_resent(restorer_Restorer_release(&restorer, now + 10 * SECOND), &resent);
  EXPECT(resent.placed == BACKLOG + 2 * PROMPT && resent.overlaps + resent.strays == turns - BACKLOG);

  restorer_drop_Restorer(&restorer);
  resent.seconds = (double)(clock() - start) / CLOCKS_PER_SEC;
  printf("%s: %.2f s\n", name, resent.seconds);
  return resent;
}

// The limit leaves room for a noisy machine. A cost that grows with the square is ten times over it.
static void a_backlog_takes_time_in_step_with_its_batches(void) {
  double limit = 10 * sends_a_backlog("a backlog of twelve hours", 1, from_the_start).seconds;
  Resent twice = sends_a_backlog("sent twice", 2, from_the_start);
  EXPECT(twice.overlaps == BACKLOG && twice.seconds < 2 * limit);
  EXPECT(sends_a_backlog("sent three times", 3, from_the_start).seconds < 3 * limit);
  EXPECT(sends_a_backlog("sent twice, a hundred at a time", 2, each_hundred_twice).seconds < 2 * limit);
  EXPECT(sends_a_backlog("with as many repeats at random", 2, again_at_random).seconds < 2 * limit);
  EXPECT(sends_a_backlog("sent once, and shuffled", 1, scattered).seconds < 2 * limit);
}

int main(void) {
  bad_input_is_refused_and_does_not_abort();
  values_are_copied_and_events_outlive_the_restorer();
  keeps_up_with((Load){"32 loggers at 3200 Hz for two hours", 32, 3200, 333, 7200, false});
  keeps_up_with((Load){"a logger at 25600 Hz for ten hours", 1, 25600, 2048, 36000, false});
  keeps_up_with((Load){"a sample in each batch at 10000 Hz for a minute", 1, 10000, 1, 60, false});
  keeps_up_with((Load){"1000 random counters a second for a minute", 1, 1000, 1, 60, true});
  EXPECT(revises_an_hour_of_single_samples("two million batches revised at once", 7200 * SECOND, 0).expired == 0);
  EXPECT(revises_an_hour_of_single_samples("and on a link of 60 s", 7200 * SECOND, 60 * SECOND).expired == 0);
  EXPECT(revises_an_hour_of_single_samples("and with most expiring one by one", 200 * SECOND, 0).expired > 0);
  a_backlog_takes_time_in_step_with_its_batches();
  return 0;
}
