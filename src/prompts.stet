// What a driver can be told, and when each prompt is due.
//
// These rules are only for claims. They speak of nothing but which drives the limits allow, and
// share no search or shortcut with advice.stet, which is proved to follow them.

import ./forecast { Limits, can_drive }
import ./stops { Stop }
import ./timeline { Minute, Time, Timeline, is_before }

// What to tell the driver. A driver whose activity is unknown is prompted as one who is driving.
pub type Prompt =
  // There's nothing to say yet.
  | carry_on
  // Park at the suggested stop. For a driver who is driving, it's no more than the warning time
  // away. One who is working has no more than the warning time left in which to set off for a stop.
  | stop_soon
  // No driving is left.
  | stop_now
  // Some driving is left, but not enough to reach any stop ahead.
  | no_stop_in_reach
  // Rest until this minute. If nothing changes, there's driving left then, and no need to rest
  // longer.
  | keep_resting(Int)
  // The resting driver may drive on, as far as the suggested stop.
  | resume

// All that's known when the daemon asks.
pub spec data Trip {
  limits: Limits,
  warning: Int,
  timeline: Timeline,
  now: Int,
  stops: List<Stop>,
  departure: Minute?,
}

pub spec fn Trip.allows(self, minute: Int, drive: Int) -> Bool {
  can_drive(@limits, @timeline, minute, drive)
}

pub spec fn Trip.is_moving(self) -> Bool { @timeline.current() is :driving | :unknown }

// How far the truck has gone by this minute, if the driver carries on as they are.
pub spec fn Trip.driven_by(self, minute: Int) -> Int {
  if @is_moving() { minute - @now } else { 0 }
}

// At this minute, the stop hasn't been passed and is within every limit.
pub spec fn Trip.reaches(self, minute: Int, stop: Stop) -> Bool {
  stop.travel >= @driven_by(minute) and @allows(minute, stop.travel - @driven_by(minute))
}

// Some stop in reach is more than `travel` minutes away.
pub spec fn Trip.reaches_beyond(self, minute: Int, travel: Int) -> Bool {
  any stop in @stops {
    @reaches(minute, stop) and stop.travel - @driven_by(minute) > travel
  }
}

// A driver whose truck has stood still has some driving left, and a stop to go to.
pub spec fn Trip.can_set_off(self, minute: Int) -> Bool {
  @allows(minute, 1) and any stop in @stops { @allows(minute, stop.travel) }
}

// A resting driver has some driving left. They can reach a stop beyond the warning time, or else
// every stop that isn't too far for one of the caps.
pub spec fn Trip.is_rested(self, minute: Int) -> Bool {
  if not @allows(minute, 1) { return false }
  (any stop in @stops { stop.travel > @warning and @allows(minute, stop.travel) })
    or every stop in @stops {
      @allows(minute, stop.travel) or any limit in @limits { stop.travel > limit.max }
    }
}

// Whether this is the prompt for that minute, if the driver carries on as they are until then.
pub spec fn Trip.is_due(self, minute: Int, prompt: Prompt) -> Bool {
  if @timeline.current().is_rest() { return @is_due_at_rest(minute, prompt) }
  if not @allows(minute, 1) { return prompt is :stop_now }
  if not (any stop in @stops { @reaches(minute, stop) }) { return prompt is :no_stop_in_reach }

  has_time = if @is_moving() {
    @reaches_beyond(minute, @warning)
  } else {
    every start in minute..=minute + @warning + 1 { @can_set_off(start) }
  }

  if has_time { prompt is :carry_on } else { prompt is :stop_soon }
}

spec fn Trip.is_due_at_rest(self, minute: Int, prompt: Prompt) -> Bool {
  // A plan only ever delays.
  earliest = max(minute, @departure else minute)
  match prompt {
    :keep_resting(until) => {
      until > minute
        and until >= earliest
        and @is_rested(until)
        and every sooner in earliest..until { not @is_rested(sooner) }
    }
    :resume => minute == earliest and @is_rested(minute) and @reaches_beyond(minute, 0)
    :no_stop_in_reach =>
      minute == earliest and @is_rested(minute) and not @reaches_beyond(minute, 0)
    :carry_on | :stop_soon | :stop_now => false
  }
}

// Whether this is the farthest stop in reach at that minute, or is none because none is in reach.
pub spec fn Trip.is_last_stop(self, minute: Int, suggested: Stop?) -> Bool {
  (if suggested is some(last) { @stops.has(last) and @reaches(minute, last) })
    and every stop in @stops {
      if @reaches(minute, stop) { suggested is some(last) and stop.travel <= last.travel }
    }
}

pub spec fn Trip.stands(self, minute: Int, prompt: Prompt, stop: Stop?) -> Bool {
  @is_due(minute, prompt) and @is_last_stop(minute, stop)
}

// The prompt and the stop are right in every minute from now until `end`, and not at `end`. With no
// end, they're right for good.
pub spec fn Trip.stands_until(self, end: Int?, prompt: Prompt, stop: Stop?) -> Bool {
  (if end is some(at) { at > @now and not @stands(at, prompt, stop) }) and every minute: Time {
    if @now <= minute and is_before(minute, end) { @stands(minute, prompt, stop) }
  }
}
