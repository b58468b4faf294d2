// Lemmas that compare the advice for a record with that for one whose berth time is all rest.

import ./advice { Advice, is_sound }
import ./counting_lemmas { limit_ignores_berth }
import ./forecast { Limits, can_drive }
import ./prompts { Prompt, Trip }
import ./stops { Stop }
import ./timeline { Minute, Time, Timeline, is_before, max_minutes }

// The wake-up times are the same, for as long as the clock can run.
pub spec fn wake_together(a: Advice, b: Advice) -> Bool {
  every minute: Time { is_before(minute, a.wake_at) == is_before(minute, b.wake_at) }
}

spec fn allow_the_same(limits: Limits, a: Timeline, b: Timeline) -> Bool {
  every start: Int {
    every drive: Int {
      can_drive(limits, a, start, drive) == can_drive(limits, b, start, drive)
    }
  }
}

pub proof fn same_reach(
  limits: Limits,
  timeline: Timeline,
  plain: Timeline,
  now: Minute,
  stops: [Stop],
  a: Advice,
  b: Advice,
) {
  require every limit in limits { limit.pairing is none }
  require plain.takes_berth_as_rest(timeline), allow_the_same(limits, timeline, plain)
  require is_sound(a, limits, timeline, now, stops), is_sound(b, limits, plain, now, stops)
  claim a.driving_left == b.driving_left and a.binding_limit == b.binding_limit and a.stop == b.stop

  limit_ignores_berth(limits[a.binding_limit], timeline, plain, now, a.driving_left + 1)
  limit_ignores_berth(limits[b.binding_limit], timeline, plain, now, a.driving_left + 1)
}

// With the other record, the trip's driver can drive as far, and is moving, working or resting too.
spec fn are_alike(trip: Trip, other: Timeline) -> Bool {
  allow_the_same(trip.limits, trip.timeline, other)
    and trip.is_moving() == (other.current() is :driving | :unknown)
    and trip.timeline.current().is_rest() == other.current().is_rest()
    and -max_minutes <= trip.now <= max_minutes
    and 0 <= trip.warning <= max_minutes
    and every stop in trip.stops { 0 <= stop.travel <= max_minutes }
}

pub proof fn same_prompts(trip: Trip, plain: Timeline, minute: Time, prompt: Prompt, stop: Stop?) {
  spec other = Trip { ..trip, timeline: plain }

  require are_alike(trip, plain)

  claim trip.is_due(minute, prompt) == other.is_due(minute, prompt)
  claim trip.is_last_stop(minute, stop) == other.is_last_stop(minute, stop)
}

pub proof fn same_wake(trip: Trip, plain: Timeline, a: Advice, b: Advice) {
  spec other = Trip { ..trip, timeline: plain }

  require are_alike(trip, plain)
  require trip.stands_until(a.wake_at, a.prompt, a.stop),
    other.stands_until(b.wake_at, a.prompt, a.stop)

  claim wake_together(a, b)

  prove every minute: Time {
    trip.stands(minute, a.prompt, a.stop) == other.stands(minute, a.prompt, a.stop)
  } by {
    same_prompts(trip, plain, minute, a.prompt, a.stop)
  }
}
