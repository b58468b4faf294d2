# Driver Rest Prompter
This library warns a truck driver while there's still somewhere to park. A dispatch daemon, written in
C, gives it the company's limits on driving and duty, what the driver has been doing, and the travel
times to the stops ahead. The library answers with the driving that's left, the last stop within
reach, a prompt to stop, keep resting or resume, and the time at which to ask again. The daemon keeps
the vehicle links, the routing and the clock.

The library is written in Stet, and most of its rules are [proved](#whats-proved).

## Try it
From the top of this project, build the library and replay a day's trip through the sample daemon:

    stet release prompter.stet --lib c -o dist/c
    cc -O2 -iquote dist/c hosts/c/dispatch.c dist/c/libprompter.a -pthread -o dist/dispatch
    dist/dispatch < hosts/c/trip.txt

The first command proves and tests the library too, which can take a minute or two. The last prints a
line for each event and each wake-up, beginning with its minute. In these three, the driver is warned,
parks at stop 2, and is told when the break is over:

     265 wake     Stop soon. 50 min left (stint). Last stop: 2, 30 min away.
     295 resting  Rest until 325. 20 min left (stint). Last stop: 2, 0 min away.
     325 wake     You may resume. 270 min left (stint). Last stop: 5, 250 min away.

The top of hosts/c/dispatch.c says how to write a trip of your own.

## Call it from C
This program makes a handle for one driver, reports what they've done, and asks for advice. All times
are whole minutes on the daemon's clock, and dist/c/prompter.h documents each type and call.

```c
#include "prompter.h"
#include <stdio.h>

int main(void) {
  // At most 270 minutes of driving between breaks. A break is 45 minutes, or 15 and later 30.
  int64_t parts[] = {15, 30};
  prompter_Split split = {.parts = {parts, 2, 0}};
  prompter_Limit limit = {
      .counted = prompter_Counted_driving, .max = 270, .full_break = {true, 45}, .splits = {&split, 1, 0}};

  // Warn the driver 30 minutes ahead.
  prompter_DriverOrBadSetup setup = prompter_Driver_new((prompter_LimitSlice){&limit, 1}, 30);
  if (setup.kind != prompter_DriverOrBadSetup_ok) return 1;
  prompter_Driver driver = setup.ok;

  // It's minute 800. The driver rested from minute 0, and has been driving since 600.
  int64_t now = 800;
  if (prompter_Driver_report(&driver, now, prompter_Activity_resting, 0).kind != prompter_NothingOrRefusal_ok) return 1;
  if (prompter_Driver_report(&driver, now, prompter_Activity_driving, 600).kind != prompter_NothingOrRefusal_ok) return 1;

  prompter_Stop stops[] = {{.id = 1, .travel = 20}, {.id = 2, .travel = 65}, {.id = 3, .travel = 80}};
  prompter_AdviceOrRefusal answer = prompter_Driver_advise(&driver, now, (prompter_StopSlice){stops, 3});
  if (answer.kind != prompter_AdviceOrRefusal_ok) return 1;

  prompter_Advice advice = answer.ok;
  if (advice.stop.is_some && advice.wake_at.is_some) {
    printf("Last stop %lld. Ask again at %lld.\n", (long long)advice.stop.value.id, (long long)advice.wake_at.value);
  }

  prompter_drop_Driver(&driver);
}
```

Save it as dist/example.c, and run it:

    cc -O2 -iquote dist/c dist/example.c dist/c/libprompter.a -pthread -o dist/example
    dist/example

The driver has 70 minutes left, so stop 3 is too far, and the warning for stop 2 is due in 35 minutes:

    Last stop 2. Ask again at 835.

## What a daemon has to do
The section "Calling the library" in hosts/c/dispatch.c is there to be copied.

**Every day**
- Use one handle for each driver. Several threads may ask it for advice at once, but not during a
  report, a correction or a change of plan.
- Call `report` at each change of activity, which is driving, other work, rest, rest in the sleeper
  berth, or unknown. An activity lasts until the next report. Pass on late and resent reports too.
- Call `correct` to replace any range of past minutes from a checked record, such as the tachograph.
  If the current activity is wrong too, report the right one.
- Call `advise` after each report, correction or plan, when travel times change, and at the last
  advice's `wake_at`. While the activity is driving or unknown, also call it whenever travel times
  fail to count down, as in a jam. `wake_at` supposes that they do, and would otherwise come too late.
- Pass every stop ahead to beyond `driving_left`, with any safety margin in its travel time. The
  farthest stop that you pass is taken for the last place to park. For a resting driver, pass the whole
  route and nothing past the trip's end, or they may be given the wrong end for their rest.

**When something goes wrong**
- Check each call's result, and log any [refusal](#refusals). A call that's refused changes nothing.
- When a truck's link is lost, report `unknown`. When it returns, report the current activity from
  now, and correct the gap.
- After a refused report the last activity goes on, even if it's rest, so report `unknown` from now.
  But only log a report that's refused as out of order.
- A refused correction leaves the old advice, so put it right and send it again.
- If a route is refused, ask again without its bad stops.
- After a report or a correction that was made while the clock was ahead, build the handle again.
  Otherwise advice may be refused, and new reports misplaced or refused, until the clock catches up.

**Building and trimming a handle**
- Fill in a new driver's history, oldest first, from the start of their last full break under each
  limit and through the longest window. Until then that time is unknown, and counts as driving, so
  they may have no time left. A limit that has splits and no full break needs all of their history.
- A handle's limits are fixed, so build it again to change them. Replay the reports and corrections
  in the order in which they came, since sending years of corrections ahead of the reports is slow.
- To forget old history, correct everything from `-prompter_max_minutes` on to `unknown`, keeping as
  much as a new driver needs.

## The company's limits
Each limit caps the minutes of driving, of duty (driving and other work) or of elapsed time. Its count
starts again after a `full_break` or any of its `splits`, and a `window` makes it a rolling limit, such
as 70 hours in any 8 days. NOTES.md has the exact rules.

The US limits need two more fields. A `pairing` lets two rests give time back if one of them is in the
sleeper berth, and `work_counts` lets other work count toward a break. To replay a trip under these
limits, run `dist/dispatch us < hosts/c/us_trip.txt`.

```c
prompter_Pairing sleeper = {.berth = 420, .least = 120, .total = 600};
prompter_Limit us[] = {
    // 8 hours' driving, and then 30 minutes of anything that's known not to be driving.
    {.counted = prompter_Counted_driving, .max = 480, .full_break = {true, 30}, .work_counts = true},
    // 11 hours' driving in a 14-hour shift, and then 10 hours' rest or a pair of rests.
    {.counted = prompter_Counted_driving, .max = 660, .full_break = {true, 600}, .pairing = {true, sleeper}},
    {.counted = prompter_Counted_elapsed, .max = 840, .full_break = {true, 600}, .pairing = {true, sleeper}},
    // 70 hours' duty in any 8 days, with a 34-hour break.
    {.counted = prompter_Counted_duty, .max = 70 * 60, .full_break = {true, 34 * 60}, .window = {true, 8 * 24 * 60}},
};
```

A full break is in no pair, so one more minute in the berth can leave a driver less time later on.

**These rules aren't the whole law.** They have none of its exceptions, such as for short hauls or
bad weather, so check them against the rules that your fleet is under.

## Planned departures
A plan lets a driver rest without being told to resume. It may be given during any activity, and
replaces any earlier plan.

```c
prompter_Driver_plan_departure(&driver, (prompter_IntOrNone){true, 840});  // Leave at minute 840.
prompter_Driver_plan_departure(&driver, (prompter_IntOrNone){false, 0});   // Clear the plan.
```

A plan only ever delays. Before it, a resting driver is told to rest until the first minute, from the
planned one on, at which they could stop resting if they had no plan. The daemon is still woken if the
suggested stop changes. A plan is only refused if its minute is out of range.

A plan applies to any rest before it, so give tomorrow's only after today's last break.

## Late and resent reports
The library sorts these out, so the daemon needs no copy of the corrections. Every minute that an
accepted correction names is a *corrected minute*, even if its activity stayed the same.
- A *repeat* has the same activity and `since` as the last report. It's checked like any other, and
  changes nothing.
- A *resend* has the activity and `since` of any report that was accepted earlier. One that begins in
  the same minute as the last report is refused as out of order, once that minute has passed, if it's
  rest or berth after work or driving, or work after driving.
- Any other report that's in order sets the current activity and the minutes from its `since` on, but
  it changes a corrected minute only from rest or berth to work, or from anything to driving. That's
  still a corrected minute afterwards, and the report is accepted either way.
- A report that begins before the last one is *overtaken*. It's refused as out of order unless it's of
  driving or work, isn't a resend and doesn't begin in a corrected minute. Then it covers the minutes
  up to the next later start of an accepted report, corrected or not, and changes them only from rest
  or berth to work, or from anything to driving. It doesn't become the last report.

So a late report of driving overrides corrected rest, until that's corrected again. Overtaken rest
needs a correction, as does driving that's refused. A true change may also be taken for a resend: if a
driver rests, drives and rests again in one minute, and the last report comes after that minute, they're
taken to be driving until a new report. Never make such a correction from the refused report itself.

## Refusals
- `time_out_of_range`: A time is more than max_minutes from 0.
- `in_the_future`: A report begins, or a correction ends, after now.
- `out_of_order`: A report is overtaken or resent, and can't be accepted. Only log it. Sending it as a
  correction could erase driving, and reporting `unknown` could cost a whole night's rest.
- `ends_before_start`: A correction ends before it starts.
- `clock_went_back`: The record has a report or a change that begins later than now.
- `bad_travel_time`: The stop at this index has a travel time that's negative, or above max_minutes.
  Log it, leave it out and ask again with the stops that remain, even if none do. Never keep the old
  times.
- `bad_activity`: The activity code isn't one of Activity's. This is given whatever else is wrong with
  the call.

## Speed
Advice takes longer as the record grows, so trim old history. hosts/c/test_prompter.c prints these
times, for about 48 changes a day and 1,000 stops. They vary with the machine.

| The driver's record | One call of `advise` |
|-|-|
| Two weeks | 25 to 40 µs |
| Ten years | about 1.4 ms |
| Ten years of paired rests, without one full break | 17 to 25 ms |

That isn't the worst case. Under a pairing, ten years with no full break and no pair took 0.3 to 0.4 s,
and a record with more changes takes longer still.

## What's proved
These hold for every record, set of valid limits and route. src/promises.stet leads from each numbered
rule in NOTES.md to its proof. To check it all, run `stet prove --thorough`, and then
`stet test --thorough --scripts`.

**The record**
- Each minute has one activity. A report or a correction changes just the minutes that it names, and
  one that's refused changes nothing.
- A report changes exactly the minutes that the rules above for late and resent reports say.
- Once a minute has been corrected, no report turns it into rest or berth, or takes driving out of it.
- Sending the last accepted report again changes nothing, whatever was corrected in between.
- Newly reported driving is never refused as out of order, unless it begins in a corrected minute.
  Every minute from its `since` up to the next later report becomes driving.
- No resend turns a past minute of driving into work or rest, or one of work into rest.
- An overtaken report never turns driving into anything else, or anything into rest, and changes no
  minute from the start of a later report on.

**Rests and breaks**
- A rest is an unbroken run of minutes that are all known to be rest or berth, or work under a limit
  that lets it count. Unknown minutes are never rest, and count against every limit.
- Nobody is allowed to drive past a cap. Only a rest, or a window that moves on, gives time back.
- A split break counts exactly when each part has a rest of its own that's long enough, in order. No
  rest is part of two breaks.
- Under a pairing, the rules decide exactly which rests pair, where the count begins and which rest
  is left out. Driving counts until a full break, or both rests of a pair, have come after it.
- If no limit has a pairing, berth time gets the same advice as rest would, whenever advice is given.

**Advice**
- The driving that's left is exactly what all the limits allow, and one minute more would break the
  binding limit. The suggested stop is the farthest within that, if any is.
- Of equally far stops, or limits that bind in the same minute, the first listed is given.
- A driver who isn't resting is told to stop now exactly when no driving is left. Nobody is told to
  carry on without a stop in reach, which may be the one that they're at, or to resume without one
  ahead.
- A driver who is driving, with time left and a stop in reach, is told to carry on until the suggested
  stop is within the warning time, and then to stop soon. One who is doing other work is told to stop
  soon once their last chance to set off for a stop is within the warning time.
- A resting driver is told to keep resting until the first minute, no earlier than any plan, at which
  they have enough driving, which is usually enough for a stop beyond the warning time. Then they're
  told to resume, if a stop ahead is in reach.
- A driver who is told to rest until a minute has driving left then, and in that minute isn't told to
  rest longer, with or without a plan.
- The wake-up time is the first minute at which the prompt or the suggested stop changes, and there's
  none only if neither ever will. So while the daemon sleeps, no warning falls due, the stop isn't
  lost, and no driver on duty runs out of driving.

**Planned departures**
- Nobody is told to resume before their planned departure. From then on, advice is as with no plan.
- Giving or clearing a plan never changes the record, the driving that's left, the binding limit or
  the suggested stop, or any advice for a driver who isn't resting.
- A driver starts with no plan, and no report, correction or refused plan changes the one they have.

**Bad data**
- Reports, corrections, plans and routes are refused exactly when the rules say, bad codes included,
  and the reason given is true.
- A setup that breaks a rule is refused, and one that's accepted is kept as it was given. No report,
  correction or plan changes a driver's limits or warning.
- Advice is refused if the clock has gone back so far that a new report would be refused.
- No call panics, and `report` and `advise` always end.

**Where the proofs stop**
- They're about the record, which may not be what the driver did. Driving in a refused report doesn't
  count. In a minute that hasn't been corrected, a new report that's in order can turn driving into
  rest. NOTES.md gives the limits of its rules on resends and on the end of a rest.
- What they say of later minutes supposes that the driver keeps to their activity, in the berth or
  out of it. Travel times count down minute for minute while that's driving or unknown, and otherwise
  stay the same. If either is no longer so, the daemon has to ask again.
- They show that the code follows the rules as src/breaks.stet, src/pairs.stet, src/counting.stet and
  src/prompts.stet state them, and not that those are the rules that a company or the law intends.
- They only limit driving. Other work may go past a duty cap with no new prompt.
- They're about the Stet source. C has to pass valid pointers and sizes, and a lack of memory still
  aborts the process.

## What's only tested
- The C interface and the sample daemon, including its leaving out bad stops, are tested by
  test/hosts.sh. It also runs this page's C program, and checks the lines that are shown of the trip.
- That script checks that the header says the same of each refusal as this page, that each export
  which edits a driver claims to keep their limits and warning, and that no export aborts over a bad
  number or enum.
- Tests check that good setups are accepted, and that `bad_counted` is only given for a bad code.
- The US limits above are tried on the days in tests/us_hours.tests and hosts/c/us_trip.txt.
- prompter.tests checks that a handle whose old history is corrected to `unknown` doesn't grow.

The record, the driving that's left, the prompt, the stop and the wake-up time are also compared with
a minute-by-minute model, in tests/model.tests, which shares none of the library's calculations.
