// Measures a driver's record against all of the limits at once.

import ./limits { ValidLimit }
import ./tally { Tally }
import ./timeline { Minute, Timeline }

pub type Limits = List<ValidLimit> where not it.is_empty()

// The limit that would bind first if the driver drove on from now, and after how many minutes.
pub data Binding { limit: Size, driving_left: Int }

pub type Forecast { now: Minute, tallies: List<Tally> }

pub fn Forecast.new(limits: Limits, timeline: Timeline, now: Minute) -> Forecast {
  var tallies = List<Tally>()
  for limit in limits { tallies.push(Tally.new(limit, timeline)) }
  Forecast { now, tallies }
}

// Of limits that tie, this gives the first.
pub fn Forecast.binding(self) -> Binding {
  var first = Binding { limit: 0, driving_left: @tallies[0].driving_left(@now) }
  for limit in 1..@tallies.size {
    driving_left = @tallies[limit].driving_left(@now)
    if driving_left < first.driving_left { first = Binding { limit, driving_left } }
  }

  first
}

// Returns the longest drive that any amount of rest can make possible.
pub fn Forecast.longest_drive(self) -> Int {
  var longest = @tallies[0].limit.max
  for tally in @tallies { longest = min(longest, tally.limit.max) }
  longest
}

fn Forecast.allows(self, start: Int, drive: Int) -> Bool {
  @tallies.all(tally => tally.allows(start, drive))
}

// Returns the first minute at which a drive that's allowed now no longer is, or one that isn't
// allowed now becomes so, if the driver carries on with their current activity.
pub fn Forecast.next_change(self, drive: Int) -> Int? {
  is_allowed = @allows(@now, drive)

  // One limit may run out while the driver waits for another, so each change is tried in turn.
  var at: Int = @now
  while @allows(at, drive) == is_allowed {
    at = try @tallies.filter_map(tally => tally.next_change(at, drive)).min()
  }

  at
}
