// Measures a driver's record against all of the limits at once.

import ./counting { is_within }
import ./counting_lemmas { drive_goes_on }
import ./limits { ValidLimit }
import ./tally { Tally }
import ./timeline { Length, Minute, Time, Timeline, is_before, max_minutes }

pub type Limits = List<ValidLimit> where not it.is_empty()

// Whether a drive from `start` keeps within every limit.
pub spec fn can_drive(limits: Limits, timeline: Timeline, start: Int, drive: Int) -> Bool {
  opaque

  every limit in limits { is_within(limit, timeline, start, drive) }
}

// The limit that would bind first if the driver drove on from now, and after how many minutes.
pub data Binding { limit: Size, driving_left: Length }

pub type Forecast {
  pub readonly limits: read Limits,
  pub readonly timeline: read Timeline,
  pub readonly now: Minute,
  tallies: List<Tally>,
}
  claim @timeline.is_current(@now)
  claim @tallies.size == @limits.size
  claim every i, tally in @tallies { tally.limit == @limits[i] and tally.timeline == @timeline }

pub fn Forecast.new(limits: Limits, timeline: Timeline, now: Minute) -> Forecast {
  proved require timeline.is_current(now)
  claim result.limits == limits and result.timeline == timeline and result.now == now

  var tallies = List<Tally>()
  for limit in limits { tallies.push(Tally.new(limit, timeline)) }
  Forecast { limits, timeline, now, tallies }
}

// Of limits that tie, this gives the first.
pub fn Forecast.binding(self) -> Binding {
  claim every drive: Int {
    can_drive(@limits, @timeline, @now, drive) == (drive <= result.driving_left)
  }

  claim result.limit < @limits.size
    and not is_within(@limits[result.limit], @timeline, @now, result.driving_left + 1)
  claim every i in 0..result.limit {
    is_within(@limits[i], @timeline, @now, result.driving_left + 1)
  }

  var first = Binding { limit: 0, driving_left: @tallies[0].driving_left(@now) }
  for limit in 1..@tallies.size {
    driving_left = @tallies[limit].driving_left(@now)
    if driving_left < first.driving_left { first = Binding { limit, driving_left } }
  }

  first
}

// Returns the longest drive that any amount of rest can make possible.
pub fn Forecast.longest_drive(self) -> Length {
  claim result >= 1 and every limit in @limits { result <= limit.max }
  claim any limit in @limits { result == limit.max }

  var longest = @limits[0].max
  for limit in @limits { longest = min(longest, limit.max) }
  longest
}

fn Forecast.allows(self, start: Time, drive: Length) -> Bool {
  proved require start >= @now
  claim result == can_drive(@limits, @timeline, start, drive)

  @tallies.all(tally => tally.allows(start, drive))
}

// Returns the first minute at which a drive that's allowed now no longer is, or one that isn't
// allowed now becomes so, if the driver carries on with their current activity.
pub fn Forecast.next_change(self, drive: Length) -> Time? { @next_change_after(@now, drive) }

// Returns the first minute, from `start` on, at which a drive is allowed.
pub fn Forecast.first_allowed(self, start: Minute, drive: Length) -> Time? {
  proved require start >= @now

  if @allows(start, drive) { start } else { @next_change_after(start, drive) }
}

fn Forecast.next_change_after(self, start: Minute, drive: Length) -> Time? {
  proved require start >= @now
  claim if result is some(at) {
    at > start
      and can_drive(@limits, @timeline, at, drive) != can_drive(@limits, @timeline, start, drive)
  }

  claim every minute: Int {
    if start <= minute and is_before(minute, result) {
      can_drive(@limits, @timeline, minute, drive) == can_drive(@limits, @timeline, start, drive)
    }
  }

  claim if result is none
      and @timeline.current().is_rest()
      and @limits.all(limit => drive <= limit.max) {
    can_drive(@limits, @timeline, start, drive)
  }

  is_allowed = @allows(start, drive)

  // One limit may run out while the driver waits for another, so each change is tried in turn.
  var at: Time = start
  while @allows(at, drive) == is_allowed {
    invariant every minute in start..at {
      can_drive(@limits, @timeline, minute, drive) == is_allowed
    }

    decreases 2 * max_minutes - at

    at = try @next_change_in_any_limit(at, drive)
  }

  at
}

// Returns the first minute after `start` at which some limit gives the opposite answer.
fn Forecast.next_change_in_any_limit(self, start: Time, drive: Length) -> Time? {
  proved require start >= @now
  claim if result is some(at) { at > start }
  claim every minute: Int {
    if start <= minute and is_before(minute, result) {
      can_drive(@limits, @timeline, minute, drive) == can_drive(@limits, @timeline, start, drive)
    }
  }

  claim if result is none
      and @timeline.current().is_rest()
      and @limits.all(limit => drive <= limit.max) {
    can_drive(@limits, @timeline, start, drive)
  }

  var first: Time? = none
  for tally in @tallies {
    if tally.next_change(start, drive) is some(at) { first = min(first else at, at) }
  }

  first
}

// ---- Lemmas

pub proof fn shorter_is_allowed(
  limits: Limits,
  timeline: Timeline,
  start: Int,
  shorter: Int,
  longer: Int,
) {
  about can_drive(limits, timeline, start, shorter), can_drive(limits, timeline, start, longer)
  claim if shorter <= longer and can_drive(limits, timeline, start, longer) {
    can_drive(limits, timeline, start, shorter)
  }
}

pub proof fn driving_uses_time_up(
  limits: Limits,
  timeline: Timeline,
  now: Int,
  later: Int,
  drive: Int,
) {
  require timeline.current() is :driving | :unknown, timeline.is_current(now), now <= later
  claim can_drive(limits, timeline, later, drive)
    == (drive <= 0 or can_drive(limits, timeline, now, later - now + drive))

  if drive >= 1 {
    prove every limit in limits {
      is_within(limit, timeline, later, drive)
        == is_within(limit, timeline, now, later - now + drive)
    } by {
      drive_goes_on(limit, timeline, now, later, drive)
    }
  }
}
