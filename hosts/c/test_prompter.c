// Tests what only a C caller can see: ownership, refusals that mustn't abort, and real sizes.

#include "prompter.h"

#include <assert.h>
#include <pthread.h>
#include <stdio.h>
#include <time.h>

enum { hour = 60, day = 24 * hour };
static const int64_t today = 29988000;  // Minutes since 1970, early in 2027.

static prompter_Driver rested_driver(const prompter_Limit *limits, size_t count) {
  prompter_DriverOrBadSetup setup = prompter_Driver_new((prompter_LimitSlice){limits, count}, 30);
  assert(setup.kind == prompter_DriverOrBadSetup_ok);
  assert(prompter_Driver_report(&setup.ok, today, prompter_Activity_resting, today - 8 * day).kind
         == prompter_NothingOrRefusal_ok);
  return setup.ok;
}

static void report(prompter_Driver *driver, prompter_Activity activity, int64_t now) {
  assert(prompter_Driver_report(driver, now, activity, now).kind == prompter_NothingOrRefusal_ok);
}

static prompter_Advice advise(const prompter_Driver *driver, int64_t now, const prompter_Stop *stops, size_t count) {
  prompter_AdviceOrRefusal answer = prompter_Driver_advise(driver, now, (prompter_StopSlice){stops, count});
  assert(answer.kind == prompter_AdviceOrRefusal_ok);
  return answer.ok;
}

static void test_the_limits_are_copied(void) {
  int64_t parts[] = {15, 30};
  prompter_Split split = {.parts = {parts, 2, 0}};
  prompter_Limit limit = {.max = 270, .full_break = {true, 45}, .splits = {&split, 1, 0}};
  prompter_Driver driver = rested_driver(&limit, 1);
  limit.max = parts[0] = parts[1] = 1;

  report(&driver, prompter_Activity_driving, today);
  report(&driver, prompter_Activity_resting, today + 100);
  report(&driver, prompter_Activity_driving, today + 115);
  report(&driver, prompter_Activity_resting, today + 200);
  assert(advise(&driver, today + 229, NULL, 0).driving_left == 85);
  assert(advise(&driver, today + 230, NULL, 0).driving_left == 270);
  prompter_drop_Driver(&driver);
}

static void test_bad_numbers_are_refused(void) {
  prompter_Limit limits[] = {{.max = 270, .full_break = {true, 45}}, {.max = 540}};
  prompter_DriverOrBadSetup setup = prompter_Driver_new((prompter_LimitSlice){limits, 2}, 30);
  assert(setup.kind == prompter_DriverOrBadSetup_failed && setup.failed.kind == prompter_BadSetup_bad_limit);
  assert(setup.failed.bad_limit.index == 1 && setup.failed.bad_limit.flaw == prompter_Flaw_never_recovers);

  prompter_Driver driver = rested_driver(limits, 1);
  prompter_NothingOrRefusal outcome = prompter_Driver_report(&driver, today, prompter_Activity_driving, INT64_MAX);
  assert(outcome.kind == prompter_NothingOrRefusal_failed && outcome.failed.kind == prompter_Refusal_time_out_of_range);
  outcome = prompter_Driver_correct(&driver, today, prompter_Activity_driving, today - 5, today + 1);
  assert(outcome.kind == prompter_NothingOrRefusal_failed && outcome.failed.kind == prompter_Refusal_in_the_future);

  prompter_Stop stops[] = {{.id = 1, .travel = 100}, {.id = 2, .travel = INT64_MIN}};
  prompter_AdviceOrRefusal answer = prompter_Driver_advise(&driver, today, (prompter_StopSlice){stops, 2});
  assert(answer.kind == prompter_AdviceOrRefusal_failed && answer.failed.kind == prompter_Refusal_bad_travel_time);
  assert(answer.failed.bad_travel_time == 1);

  assert(advise(&driver, today, stops, 1).prompt.kind == prompter_Prompt_resume);
  prompter_drop_Driver(&driver);
}

_Static_assert(prompter_Activity_resting == 3 && prompter_Activity_berth == 4, "trucks send these codes");

static void test_bad_activity_codes_are_refused(void) {
  prompter_Limit limit = {.max = 270, .full_break = {true, 45}};
  prompter_Driver driver = rested_driver(&limit, 1);
  report(&driver, prompter_Activity_driving, today);

  // Cut down to a byte, 259 would be taken for rest.
  const int64_t codes[] = {5, 7, 255, 256 + prompter_Activity_resting, -1, INT64_MIN, INT64_MAX};
  for (size_t i = 0; i < sizeof codes / sizeof codes[0]; i++) {
    prompter_NothingOrRefusal outcome = prompter_Driver_report(&driver, today + 100, codes[i], today + 50);
    assert(outcome.kind == prompter_NothingOrRefusal_failed && outcome.failed.kind == prompter_Refusal_bad_activity);
    outcome = prompter_Driver_correct(&driver, today + 100, codes[i], today, today + 50);
    assert(outcome.kind == prompter_NothingOrRefusal_failed && outcome.failed.kind == prompter_Refusal_bad_activity);
    assert(advise(&driver, today + 100, NULL, 0).driving_left == 170);
  }

  // The handle still takes each of the header's codes, and gives the same one back.
  for (prompter_Activity activity = prompter_Activity_unknown; activity <= prompter_Activity_berth; activity++) {
    report(&driver, activity, today + 10);
    assert(prompter_Driver_activity_at(&driver, today + 10) == activity);
  }
  prompter_drop_Driver(&driver);
}

_Static_assert(prompter_Flaw_length_out_of_range == 0 && prompter_Flaw_bad_counted == 4, "daemons log these codes");

static void test_a_bad_kind_of_limit_is_refused(void) {
  prompter_Limit limits[] = {{.max = 270, .full_break = {true, 45}}, {.max = 540, .full_break = {true, 660}}};
  const int64_t codes[] = {3, 7, 255, 256 + prompter_Counted_duty, -1, INT64_MIN, INT64_MAX};
  for (size_t i = 0; i < sizeof codes / sizeof codes[0]; i++) {
    limits[1].counted = codes[i];
    prompter_DriverOrBadSetup setup = prompter_Driver_new((prompter_LimitSlice){limits, 2}, 30);
    assert(setup.kind == prompter_DriverOrBadSetup_failed && setup.failed.kind == prompter_BadSetup_bad_limit);
    assert(setup.failed.bad_limit.index == 1 && setup.failed.bad_limit.flaw == prompter_Flaw_bad_counted);
  }
}

static void test_a_plan_is_given_refused_and_cleared(void) {
  prompter_Limit limit = {.max = 270, .full_break = {true, 45}};
  prompter_Driver driver = rested_driver(&limit, 1);
  prompter_Stop stop = {.id = 1, .travel = 100};
  prompter_NothingOrRefusal outcome = prompter_Driver_plan_departure(&driver, (prompter_IntOrNone){true, today + hour});
  assert(outcome.kind == prompter_NothingOrRefusal_ok);

  outcome = prompter_Driver_plan_departure(&driver, (prompter_IntOrNone){true, INT64_MIN});
  assert(outcome.kind == prompter_NothingOrRefusal_failed && outcome.failed.kind == prompter_Refusal_time_out_of_range);
  prompter_Prompt prompt = advise(&driver, today, &stop, 1).prompt;
  assert(prompt.kind == prompter_Prompt_keep_resting && prompt.keep_resting == today + hour);

  // The value that comes with a none isn't read.
  outcome = prompter_Driver_plan_departure(&driver, (prompter_IntOrNone){false, INT64_MIN});
  assert(outcome.kind == prompter_NothingOrRefusal_ok);
  assert(advise(&driver, today, &stop, 1).prompt.kind == prompter_Prompt_resume);
  prompter_drop_Driver(&driver);
}

// ---- Ten years of one driver's record, and a route with a thousand stops

static int64_t short_then_long[] = {15, 30};
static prompter_Split stint_split = {.parts = {short_then_long, 2, 0}};
static const prompter_Limit company[] = {
    {.counted = prompter_Counted_driving, .max = 270, .full_break = {true, 45}, .splits = {&stint_split, 1, 0}},
    {.counted = prompter_Counted_driving, .max = 9 * hour, .full_break = {true, 11 * hour}},
    {.counted = prompter_Counted_elapsed, .max = 13 * hour, .full_break = {true, 11 * hour}},
    {.counted = prompter_Counted_duty, .max = 70 * hour, .window = {true, 8 * day}},
};
static prompter_Stop route[1000];
static int64_t last_day;

static void *ask_in_the_evening(void *driver) {
  for (int i = 0; i < 100; i++) {
    prompter_Advice advice = advise(driver, last_day + 13 * hour, route, 1000);
    assert(advice.prompt.kind == prompter_Prompt_keep_resting);
    assert(advice.prompt.keep_resting == last_day + 460 + 11 * hour);
  }
  return NULL;
}

static void test_a_long_record(void) {
  prompter_Driver driver = rested_driver(company, 4);
  for (int i = 0; i < 1000; i++) route[i] = (prompter_Stop){.id = i, .travel = 1000 - i};

  // Each day has 16 legs of delivery, and 48 changes.
  for (int days = 0; days < 3650; days++) {
    last_day = today + days * day;
    for (int64_t leg = last_day; leg < last_day + 16 * 30; leg += 30) {
      report(&driver, prompter_Activity_driving, leg);
      report(&driver, prompter_Activity_working, leg + 8);
      report(&driver, prompter_Activity_resting, leg + 10);
    }
  }

  // A correction to the very first day has to keep all that follows it.
  assert(prompter_Driver_correct(&driver, last_day + day, prompter_Activity_unknown, today, today + hour).kind
         == prompter_NothingOrRefusal_ok);

  // Several threads may ask about one driver at once.
  clock_t began = clock();
  pthread_t threads[4];
  for (int i = 0; i < 4; i++) assert(pthread_create(&threads[i], NULL, ask_in_the_evening, &driver) == 0);
  for (int i = 0; i < 4; i++) assert(pthread_join(threads[i], NULL) == 0);
  printf("Advice on ten years' record: %.0f microseconds\n", (clock() - began) * 1e6 / CLOCKS_PER_SEC / 400);

  assert(prompter_Driver_correct(&driver, last_day + day, prompter_Activity_unknown, -prompter_max_minutes,
                                 last_day - 14 * day).kind == prompter_NothingOrRefusal_ok);
  began = clock();
  ask_in_the_evening(&driver);
  printf("Advice on two weeks' record: %.0f microseconds\n", (clock() - began) * 1e6 / CLOCKS_PER_SEC / 100);
  prompter_drop_Driver(&driver);
}

// Every rest since the last full break may yet be in a pair, so they're all kept. This isn't the
// worst case, as the search ends at the latest pair. With no pair at all, it takes far longer.
static void test_ten_years_of_pairs_without_a_full_break(void) {
  prompter_Pairing pairing = {.berth = 420, .least = 120, .total = 600};
  prompter_Limit limits[] = {
      {.counted = prompter_Counted_driving, .max = 480, .full_break = {true, 30}, .work_counts = true},
      {.counted = prompter_Counted_driving, .max = 660, .full_break = {true, 600}, .pairing = {true, pairing}},
      {.counted = prompter_Counted_elapsed, .max = 840, .full_break = {true, 600}, .pairing = {true, pairing}},
  };
  prompter_Driver driver = rested_driver(limits, 3);

  // Each round has two halves of 8 legs, with two hours' rest between them and eight in the berth after.
  int64_t now = today;
  for (int half = 0; half < 2 * 3650; half++) {
    for (int leg = 0; leg < 8; leg++, now += 40) {
      report(&driver, prompter_Activity_driving, now);
      report(&driver, prompter_Activity_resting, now + 35);
      report(&driver, prompter_Activity_working, now + 38);
    }
    report(&driver, half % 2 ? prompter_Activity_berth : prompter_Activity_resting, now);
    now += half % 2 ? 480 : 120;
  }

  clock_t began = clock();
  for (int i = 0; i < 10; i++) {
    assert(advise(&driver, now - 1, route, 1000).driving_left == 840 - 2 * 320 - 120);
    assert(advise(&driver, now, route, 1000).driving_left == 660 - 8 * 35);
  }
  printf("Advice on ten years of pairs: %.0f microseconds\n", (clock() - began) * 1e6 / CLOCKS_PER_SEC / 20);
  prompter_drop_Driver(&driver);
}

int main(void) {
  test_the_limits_are_copied();
  test_bad_numbers_are_refused();
  test_bad_activity_codes_are_refused();
  test_a_bad_kind_of_limit_is_refused();
  test_a_plan_is_given_refused_and_cleared();
  test_a_long_record();
  test_ten_years_of_pairs_without_a_full_break();
  return 0;
}
