// A small dispatch daemon for one truck. It replays a trip from standard input, asks for advice
// after each event and at each wake-up time, and prints what the driver would be told.
// Given the argument `us`, it uses US limits in place of the company's usual ones.
//
// Each line of the trip is a minute and then an event. A line that begins with # is a comment.
//   MINUTE ACTIVITY [SINCE]             driving, working, resting, berth or unknown, from SINCE or MINUTE on
//   MINUTE correct ACTIVITY START END
//   MINUTE stops ID:TRAVEL ...          replaces the stops ahead, leaving out any whose travel time is bad
//   MINUTE depart AT                    plans to leave at minute AT
//   MINUTE depart none                  clears the plan
//   MINUTE wait                         only moves the clock
//
// An ACTIVITY may also be a number, as a truck's link would send it. If the library refuses an
// event, the daemon says so and carries on. After a refused report, the activity is unknown, unless
// the report was only out of order.
// A line that it can't read, or that has an extra word or more than 64 stops, ends the replay.
//
// A real daemon needs the section "Calling the library", and the setup in main. The rest only stands
// in for the company's limits, the truck's link, routing and the clock.

#include "prompter.h"

#include <inttypes.h>
#include <stdio.h>
#include <stdlib.h>
#include <string.h>

#define COUNT(array) (sizeof(array) / sizeof(array)[0])

// ---- The company's limits, in minutes

static int64_t short_then_long[] = {15, 30};
static prompter_Split stint_splits[] = {{.parts = {short_then_long, 2, 0}}};

static const char *const usual_names[] = {"stint", "daily driving", "shift", "weekly duty"};
static const prompter_Limit usual_limits[] = {
    {.counted = prompter_Counted_driving, .max = 270, .full_break = {true, 45}, .splits = {stint_splits, 1, 0}},
    {.counted = prompter_Counted_driving, .max = 9 * 60, .full_break = {true, 11 * 60}},
    {.counted = prompter_Counted_elapsed, .max = 13 * 60, .full_break = {true, 11 * 60}},
    {.counted = prompter_Counted_duty, .max = 60 * 60, .window = {true, 7 * 24 * 60}},
};

#define SLEEPER_BERTH {true, {.berth = 420, .least = 120, .total = 600}}

static const char *const us_names[] = {"stint", "day", "shift", "weekly duty"};
static const prompter_Limit us_limits[] = {
    {.counted = prompter_Counted_driving, .max = 480, .full_break = {true, 30}, .work_counts = true},
    {.counted = prompter_Counted_driving, .max = 660, .full_break = {true, 600}, .pairing = SLEEPER_BERTH},
    {.counted = prompter_Counted_elapsed, .max = 840, .full_break = {true, 600}, .pairing = SLEEPER_BERTH},
    {.counted = prompter_Counted_duty, .max = 70 * 60, .full_break = {true, 34 * 60}, .window = {true, 8 * 24 * 60}},
};

static const int64_t warning = 30;

// ---- Calling the library

enum { max_stops = 64 };

typedef struct {
  prompter_Driver driver;
  const char *const *limit_names;
  int64_t now;
  prompter_Stop stops[max_stops];
  size_t stop_count;
  prompter_IntOrNone wake_at;
} Truck;

static void quit(const char *why) {
  fprintf(stderr, "dispatch: %s\n", why);
  exit(1);
}

static void log_refusal(const Truck *truck, prompter_Refusal refusal) {
  static const char *const reasons[] = {
      [prompter_Refusal_time_out_of_range] = "A time is out of range.",
      [prompter_Refusal_in_the_future] = "It's in the future.",
      // This text names the usual cause. It's also printed for a resend that begins in the same
      // minute as the last report, and some reports that begin before the last one are accepted.
      [prompter_Refusal_out_of_order] = "It's before the last report.",
      [prompter_Refusal_ends_before_start] = "It ends before it starts.",
      [prompter_Refusal_clock_went_back] = "The clock went back.",
      [prompter_Refusal_bad_travel_time] = "A travel time is bad.",
      [prompter_Refusal_bad_activity] = "There's no such activity.",
  };
  printf("%4" PRId64 " refused  %s\n", truck->now, reasons[refusal.kind]);
}

// Call this after each event, and at the wake-up time.
static void prompt_driver(Truck *truck, const char *cause) {
  prompter_StopSlice stops = {truck->stops, truck->stop_count};
  prompter_AdviceOrRefusal answer = prompter_Driver_advise(&truck->driver, truck->now, stops);
  if (answer.kind != prompter_AdviceOrRefusal_ok) quit("the library refused to advise");

  prompter_Advice advice = answer.ok;
  truck->wake_at = advice.wake_at;

  printf("%4" PRId64 " %-8s ", truck->now, cause);
  switch (advice.prompt.kind) {
    case prompter_Prompt_carry_on: printf("Carry on."); break;
    case prompter_Prompt_stop_soon: printf("Stop soon."); break;
    case prompter_Prompt_stop_now: printf("Stop now."); break;
    case prompter_Prompt_no_stop_in_reach: printf("No stop ahead is in reach."); break;
    case prompter_Prompt_keep_resting: printf("Rest until %" PRId64 ".", advice.prompt.keep_resting); break;
    case prompter_Prompt_resume: printf("You may resume."); break;
  }

  printf(" %" PRId64 " min left (%s).", advice.driving_left, truck->limit_names[advice.binding_limit]);
  if (advice.stop.is_some) {
    printf(" Last stop: %" PRId64 ", %" PRId64 " min away.", advice.stop.value.id, advice.stop.value.travel);
  }
  printf("\n");
}

static void report(Truck *truck, int64_t activity, int64_t since) {
  prompter_NothingOrRefusal outcome = prompter_Driver_report(&truck->driver, truck->now, activity, since);
  if (outcome.kind == prompter_NothingOrRefusal_ok) return;
  log_refusal(truck, outcome.failed);

  // The last accepted report still holds, and an overtaken or resent one mustn't cost the driver their rest.
  if (outcome.failed.kind == prompter_Refusal_out_of_order) return;

  // The truck may have been saying that it set off, so the last activity mustn't go on.
  outcome = prompter_Driver_report(&truck->driver, truck->now, prompter_Activity_unknown, truck->now);
  if (outcome.kind != prompter_NothingOrRefusal_ok) quit("the library refused the daemon's clock");
}

// A refused correction leaves the old advice, so a real daemon has it put right and sent again.
static void correct(Truck *truck, int64_t activity, int64_t start, int64_t end) {
  prompter_NothingOrRefusal outcome = prompter_Driver_correct(&truck->driver, truck->now, activity, start, end);
  if (outcome.kind != prompter_NothingOrRefusal_ok) log_refusal(truck, outcome.failed);
}

// Takes up to max_stops new stops, and leaves out each that the library refuses. The old times are
// never kept, since a jam may have put those stops out of reach.
static void replace_stops(Truck *truck, const prompter_Stop *stops, size_t count) {
  memcpy(truck->stops, stops, count * sizeof stops[0]);
  truck->stop_count = count;

  // The library names one bad stop at a time.
  for (;;) {
    prompter_StopSlice route = {truck->stops, truck->stop_count};
    prompter_AdviceOrRefusal answer = prompter_Driver_advise(&truck->driver, truck->now, route);
    if (answer.kind == prompter_AdviceOrRefusal_ok || answer.failed.kind != prompter_Refusal_bad_travel_time) return;
    log_refusal(truck, answer.failed);

    size_t bad = answer.failed.bad_travel_time;
    truck->stop_count--;
    memmove(truck->stops + bad, truck->stops + bad + 1, (truck->stop_count - bad) * sizeof stops[0]);
  }
}

static void plan_departure(Truck *truck, prompter_IntOrNone at) {
  prompter_NothingOrRefusal outcome = prompter_Driver_plan_departure(&truck->driver, at);
  if (outcome.kind != prompter_NothingOrRefusal_ok) log_refusal(truck, outcome.failed);
}

// ---- Reading an event

static const char *next_word(void) { return strtok(NULL, " :\r\n"); }

static void expect_end_of_line(void) {
  if (next_word()) quit("a line has an extra word");
}

static int64_t parse_number(const char *word) {
  if (!word) quit("a number is missing");
  char *end;
  int64_t number = strtoll(word, &end, 10);
  if (*end) quit("a number is bad");
  return number;
}

// A number is passed on as it came, since the library checks it.
static int64_t parse_activity(const char *word) {
  if (!word) quit("an activity is missing");
  if (!strcmp(word, "driving")) return prompter_Activity_driving;
  if (!strcmp(word, "working")) return prompter_Activity_working;
  if (!strcmp(word, "resting")) return prompter_Activity_resting;
  if (!strcmp(word, "berth")) return prompter_Activity_berth;
  if (!strcmp(word, "unknown")) return prompter_Activity_unknown;
  if (!strchr("-0123456789", word[0])) quit("there's no such event or activity");
  return parse_number(word);
}

static void read_report(Truck *truck, const char *event) {
  int64_t activity = parse_activity(event);
  const char *word = next_word();
  int64_t since = word ? parse_number(word) : truck->now;
  expect_end_of_line();
  report(truck, activity, since);
}

static void read_correction(Truck *truck) {
  int64_t activity = parse_activity(next_word());
  int64_t start = parse_number(next_word()), end = parse_number(next_word());
  expect_end_of_line();
  correct(truck, activity, start, end);
}

static void read_stops(Truck *truck) {
  prompter_Stop stops[max_stops];
  size_t count = 0;
  for (const char *word; (word = next_word());) {
    if (count == max_stops) quit("there are too many stops");

    // A colon doesn't end a travel time, or the next stop's id could be taken for a missing one.
    int64_t id = parse_number(word), travel = parse_number(strtok(NULL, " \r\n"));
    stops[count++] = (prompter_Stop){.id = id, .travel = travel};
  }
  replace_stops(truck, stops, count);
}

static void read_departure(Truck *truck) {
  const char *word = next_word();
  if (!word) quit("a departure is missing");
  prompter_IntOrNone at = {.is_some = false};
  if (strcmp(word, "none")) at = (prompter_IntOrNone){true, parse_number(word)};
  expect_end_of_line();
  plan_departure(truck, at);
}

static void apply_event(Truck *truck, const char *event) {
  if (!strcmp(event, "correct")) read_correction(truck);
  else if (!strcmp(event, "stops")) read_stops(truck);
  else if (!strcmp(event, "depart")) read_departure(truck);
  else if (!strcmp(event, "wait")) expect_end_of_line();
  else read_report(truck, event);
}

// ---- Replaying a trip

// Stands in for the clock and for routing: a truck that may be moving gets nearer to each stop.
// A late report or a correction doesn't move the truck, so a trip has to give new stops after one.
static void move_clock(Truck *truck, int64_t minute) {
  prompter_Activity activity = prompter_Driver_activity_at(&truck->driver, truck->now);
  if (activity == prompter_Activity_driving || activity == prompter_Activity_unknown) {
    size_t kept = 0;
    for (size_t i = 0; i < truck->stop_count; i++) {
      truck->stops[i].travel -= minute - truck->now;
      if (truck->stops[i].travel >= 0) truck->stops[kept++] = truck->stops[i];
    }
    truck->stop_count = kept;
  }
  truck->now = minute;
}

int main(int argc, char **argv) {
  bool is_us = argc == 2 && !strcmp(argv[1], "us");
  if (argc > 1 && !is_us) quit("the only argument is us");

  prompter_LimitSlice limits = {usual_limits, COUNT(usual_limits)};
  if (is_us) limits = (prompter_LimitSlice){us_limits, COUNT(us_limits)};
  prompter_DriverOrBadSetup setup = prompter_Driver_new(limits, warning);
  if (setup.kind != prompter_DriverOrBadSetup_ok) quit("the library refused the limits");
  Truck truck = {.driver = setup.ok, .limit_names = is_us ? us_names : usual_names, .now = -prompter_max_minutes};

  char line[4096];
  while (fgets(line, sizeof line, stdin)) {
    if (!strchr(line, '\n') && !feof(stdin)) quit("a line is too long");
    const char *first = strtok(line, " \r\n");
    if (!first || first[0] == '#') continue;

    int64_t minute = parse_number(first);
    const char *event = next_word();
    if (!event) quit("an event is missing");
    if (minute > prompter_max_minutes) quit("the clock is out of range");
    if (minute < truck.now) quit("the events are out of order");

    // A real daemon would sleep until the next event or the wake-up time, whichever came first.
    while (truck.wake_at.is_some && truck.wake_at.value < minute) {
      move_clock(&truck, truck.wake_at.value);
      prompt_driver(&truck, "wake");
    }

    move_clock(&truck, minute);
    apply_event(&truck, event);
    prompt_driver(&truck, event);
  }

  prompter_drop_Driver(&truck.driver);
  return 0;
}
