// Decides what to tell a driver.

import ./counting { is_within }
import ./forecast { Forecast, Limits, can_drive, driving_uses_time_up }
import ./prompts { Prompt, Trip }
import ./stops { Stop, is_first_of_tie, last_within, nearest_from }
import ./timeline { Activity, Length, Minute, Time, Timeline, is_before }

pub data Advice {
  prompt: Prompt,
  // The last stop that's within every limit if the driver drives on from now, or none if none is.
  stop: Stop?,
  // The index of the limit that would bind first. Of limits that tie, it's the first.
  binding_limit: Size,
  // The minutes of driving until it does.
  driving_left: Int,
  // The first minute at which the prompt or the suggested stop will change, or none if they never
  // will. It supposes that the driver carries on as they are, in the berth or out of it, and that
  // travel times count down while the activity is driving or unknown, and otherwise stay the same.
  wake_at: Int?,
}

// The advice is right about what's in reach.
pub spec fn is_sound(
  advice: Advice,
  limits: Limits,
  timeline: Timeline,
  now: Int,
  stops: [Stop],
) -> Bool {
  // The driving that's left is exact.
  (every drive: Int {
    can_drive(limits, timeline, now, drive) == (drive <= advice.driving_left)
  })
    // The binding limit is the first that a minute more would break.
    and limits.get(advice.binding_limit) is some(binding)
    and not is_within(binding, timeline, now, advice.driving_left + 1)
    and (every i in 0..advice.binding_limit {
      is_within(limits[i], timeline, now, advice.driving_left + 1)
    })
    // The suggested stop is one of those given, and is in reach.
    and (if advice.stop is some(last) {
      stops.has(last)
        and is_first_of_tie(stops, last)
        and can_drive(limits, timeline, now, last.travel)
    })
    // If any stop is in reach then one is suggested, and none in reach is farther.
    and (every stop in stops {
      if can_drive(limits, timeline, now, stop.travel) {
        advice.stop is some(last) and stop.travel <= last.travel
      }
    })
}

// The prompt leaves no driver heading for nowhere, and the daemon doesn't sleep through a warning.
// These are the harms to rule out whatever the rules for prompts say, so they don't use `is_due`.
pub spec fn is_timely(advice: Advice, trip: Trip) -> Bool {
  now = trip.now
  is_resting = trip.timeline.at(now).is_rest()
  if advice.wakes_by(now) or not is_safe_to_sleep(advice, trip) { return false }
  if not is_resting and advice.driving_left == 0 { return advice.prompt is :stop_now }

  match advice.prompt {
    :carry_on | :stop_soon => not is_resting and is_warned_in_time(advice, trip)
    :stop_now => false
    :no_stop_in_reach => (advice.stop?.travel else 0) == 0
    :keep_resting(until) => is_resting and advice.wakes_by(until) and trip.allows(until, 1)
    :resume => is_resting and advice.stop is some(stop) and stop.travel > 0
  }
}

spec fn Advice.wakes_by(self, minute: Int) -> Bool { @wake_at is some(wake) and wake <= minute }

// While the daemon sleeps, the suggested stop is neither passed nor lost, and a driver who isn't
// resting doesn't run out of time.
spec fn is_safe_to_sleep(advice: Advice, trip: Trip) -> Bool {
  is_using_time = not trip.timeline.at(trip.now).is_rest() and advice.driving_left > 0
  every minute: Time {
    if trip.now <= minute and not advice.wakes_by(minute) {
      (if advice.stop is some(stop) { trip.reaches(minute, stop) })
        and (if is_using_time { trip.allows(minute, 1) })
    }
  }
}

// A driver who is told to carry on still has all of the warning time when the daemon wakes, and one
// who is told to stop soon has no more than that.
spec fn is_warned_in_time(advice: Advice, trip: Trip) -> Bool {
  stop = advice.stop else return false
  if trip.timeline.at(trip.now) is not :working {
    if advice.prompt is :stop_soon { return stop.travel <= trip.warning }
    return advice.wakes_by(trip.now + stop.travel - trip.warning)
  }

  if advice.prompt is :stop_soon {
    return any minute in trip.now..=trip.now + trip.warning + 1 { not trip.can_set_off(minute) }
  }

  every minute: Time {
    if trip.now <= minute and not advice.wakes_by(minute - trip.warning - 1) {
      trip.can_set_off(minute)
    }
  }
}

// What the prompt depends on.
type Situation {
  forecast: Forecast,
  stops: [Stop],
  warning: Length,
  departure: Minute?,
  driving_left: Length,
  stop: Stop?,
} where stops.all(it => it.is_valid()) and (stop is none or stop is some(it) and it.is_valid())
  claim every drive: Int {
    can_drive(@forecast.limits, @forecast.timeline, @forecast.now, drive)
      == (drive <= @driving_left)
  }
  claim if @stop is some(last) { @stops.has(last) and last.travel <= @driving_left }
  claim every stop in @stops {
    if stop.travel <= @driving_left { @stop is some(last) and stop.travel <= last.travel }
  }

spec fn Situation.trip(self) -> Trip {
  Trip {
    limits: @forecast.limits,
    warning: @warning,
    timeline: @forecast.timeline,
    now: @forecast.now,
    stops: @stops,
    departure: @departure,
  }
}

pub fn advise(
  limits: Limits,
  warning: Length,
  timeline: Timeline,
  now: Minute,
  stops: [Stop],
  departure: Minute? = none,
) -> Advice {
  spec trip = Trip { limits, warning, timeline, now, stops, departure }

  require stops.all(stop => stop.is_valid())
  proved require timeline.is_current(now)
  claim never panics
  claim terminates
  claim is_sound(result, limits, timeline, now, stops)
  claim trip.is_due(now, result.prompt)
  claim trip.stands_until(result.wake_at, result.prompt, result.stop)
  claim is_timely(result, trip)

  forecast = Forecast.new(limits, timeline, now)
  binding = forecast.binding()
  driving_left = binding.driving_left
  stop = last_within(stops, driving_left)

  situation = Situation { forecast, stops, warning, departure, driving_left, stop }
  (prompt, wake_at) = match timeline.current() {
    :driving | :unknown => (situation.while_driving(), situation.wake_while_driving())
    :working => (situation.while_working(), situation.wake_while_working())
    :resting | :berth => (situation.while_resting(), situation.wake_while_resting())
  }

  Advice { prompt, stop, binding_limit: binding.limit, driving_left, wake_at }
}

// ---- Prompts

fn Situation.while_driving(self) -> Prompt {
  proved require @trip().is_moving()
  claim @trip().is_due(@forecast.now, result)

  if @driving_left == 0 { return :stop_now }
  stop = @stop else return :no_stop_in_reach
  if stop.travel <= @warning { :stop_soon } else { :carry_on }
}

fn Situation.while_working(self) -> Prompt {
  proved require @forecast.timeline.current() is :working
  claim @trip().is_due(@forecast.now, result)

  if @driving_left == 0 { return :stop_now }
  if @stop is none { return :no_stop_in_reach }
  if @warning_to_set_off() is some(at) and at <= @forecast.now { :stop_soon } else { :carry_on }
}

// Returns when to warn a working driver who has a stop in reach. Their truck stands still while
// duty time runs on, so their last chance goes with the nearest stop or, if they're at one, with
// their last minute of driving.
fn Situation.warning_to_set_off(self) -> Int? {
  proved require @driving_left > 0 and @stop is not none
  claim if result is some(at) {
    at + @warning >= @forecast.now and not @trip().can_set_off(at + @warning + 1)
  }

  claim every minute: Int {
    if minute >= @forecast.now and (if result is some(at) { minute <= at + @warning }) {
      @trip().can_set_off(minute)
    }
  }

  nearest = try nearest_from(@stops, 0)

  // This is why one drive can stand for all of the stops.
  prove every minute: Int {
    @trip().can_set_off(minute) == @trip().allows(minute, max(nearest, 1))
  }

  too_late = try @forecast.next_change(max(nearest, 1))
  too_late - 1 - @warning
}

fn Situation.while_resting(self) -> Prompt {
  proved require @forecast.timeline.current().is_rest()
  claim @trip().is_due(@forecast.now, result)

  if @end_of_rest() is some(until) { return :keep_resting(until) }
  if @stop is some(stop) and stop.travel > 0 { :resume } else { :no_stop_in_reach }
}

// Returns the minute that a resting driver has to wait for, or none if they needn't wait.
fn Situation.end_of_rest(self) -> Time? {
  proved require @forecast.timeline.current().is_rest()

  drive = @worthwhile_drive()
  earliest = max(@departure else @forecast.now, @forecast.now)
  if earliest == @forecast.now and drive <= @driving_left { return none }
  some(@forecast.first_allowed(earliest, drive) else panic("rest restores every limit"))
}

// Returns the driving that a resting driver waits for. That's enough to reach a stop beyond the
// warning time, or they would be told to stop again as they set off. If no rest can bring such a
// stop within reach, it's enough for the farthest that rest can, or failing that a single minute.
fn Situation.worthwhile_drive(self) -> Length {
  claim result >= 1 and every limit in @forecast.limits { result <= limit.max }
  claim every minute: Int { @trip().is_rested(minute) == @trip().allows(minute, result) }

  longest = @forecast.longest_drive()
  if nearest_from(@stops, @warning + 1) is some(travel) and travel <= longest { return travel }
  max(last_within(@stops, longest)?.travel else 0, 1)
}

// ---- Wake-up times

// Travel times and the driving that's left fall together, so the suggested stop stays the same
// until the truck passes it. With none suggested, the next is whichever stop the truck comes to.
fn Situation.wake_while_driving(self) -> Int? {
  proved require @trip().is_moving()
  claim @trip().stands_until(result, @while_driving(), @stop)

  proof time_counts_down(self)
  time_runs_out = if @driving_left > 0 { some(@driving_left) } else { none }
  stop_changes = match @stop {
    some(stop) if stop.travel > @warning => some(stop.travel - @warning)
    some(stop) => some(stop.travel + 1)
    none => nearest_from(@stops, 0)
  }

  @forecast.now + try earlier(time_runs_out, stop_changes)
}

fn Situation.wake_while_working(self) -> Int? {
  proved require @forecast.timeline.current() is :working
  claim @trip().stands_until(result, @while_working(), @stop)

  warning = if @while_working() is :carry_on { @warning_to_set_off() } else { none }
  earlier(earlier(warning, @forecast.next_change(1)), @next_stop_change())
}

fn Situation.wake_while_resting(self) -> Int? {
  proved require @forecast.timeline.current().is_rest()
  claim @trip().stands_until(result, @while_resting(), @stop)

  earlier(@end_of_rest() else @forecast.next_change(@worthwhile_drive()), @next_stop_change())
}

// Returns when, for a truck that stands still, the suggested stop goes out of reach or the one
// beyond it comes within reach.
fn Situation.next_stop_change(self) -> Int? {
  proved require not @trip().is_moving()
  claim if result is some(at) { at > @forecast.now and not @trip().is_last_stop(at, @stop) }
  claim every minute: Int {
    if @forecast.now <= minute and is_before(minute, result) { @trip().is_last_stop(minute, @stop) }
  }

  lost = if @stop is some(stop) { @forecast.next_change(stop.travel) } else { none }
  beyond = nearest_from(@stops, @driving_left + 1) else return lost
  earlier(lost, @forecast.next_change(beyond))
}

fn earlier(a: Int?, b: Int?) -> Int? {
  if a is some(first) and b is some(second) { min(first, second) } else { a else b }
}

// ---- Lemmas

// While the truck moves, the driving that's left falls by a minute each minute, as do travel times.
proof fn time_counts_down(situation: Situation) {
  spec trip = situation.trip()
  spec left = situation.driving_left

  require trip.is_moving()

  claim every minute: Int {
    if minute >= trip.now { trip.allows(minute, 1) == (minute < trip.now + left) }
  } by {
    driving_uses_time_up(trip.limits, trip.timeline, trip.now, minute, 1)
  }

  claim every minute: Int {
    every stop in trip.stops {
      if minute >= trip.now {
        trip.reaches(minute, stop)
          == (minute - trip.now == stop.travel or minute - trip.now < stop.travel <= left)
      }
    }
  }
}
