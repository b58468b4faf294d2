// Measures a driver's record against one limit.
//
// Each question is about a drive that begins at some minute `start`, which is no earlier than the
// last change. The driver is taken to carry on with their current activity until then.

import ./breaks { find_breaks }
import ./limits { ValidLimit }
import ./timeline { Timeline, max_minutes }

// A driver with no break on record is counted from here, which is so long before any real minute
// that the unknown time since then exceeds every limit.
const long_ago = -2 * max_minutes

pub type Tally {
  pub readonly limit: read ValidLimit,
  timeline: read Timeline,
  // When the last break that's over ended.
  last_break: Int,
  // When the rest that's under way completes a break.
  next_break: Int?,
}

pub fn Tally.new(limit: ValidLimit, timeline: Timeline) -> Tally {
  breaks = find_breaks(limit, timeline.finished_rests())
  var next_break: Int? = none
  if timeline.current() is :resting
      and timeline.last_change() is some(began)
      and breaks.rest_needed is some(needed) {
    next_break = began + needed
  }

  Tally { limit, timeline, last_break: breaks.last_end else long_ago, next_break }
}

// Returns the oldest minute that still counts at the end of a drive.
fn Tally.counts_from(self, start: Int, drive: Int) -> Int {
  if @next_break is some(complete) and complete <= start { return start }
  window = @limit.window else return @last_break
  max(@last_break, start + drive - window)
}

// Returns whether a drive of this many minutes keeps within the limit. The count never falls during
// a drive, since each minute adds one and a window drops at most one, so only its end is tested.
pub fn Tally.allows(self, start: Int, drive: Int) -> Bool {
  if drive == 0 { return true }
  drive <= @limit.max
    and @timeline.count(@limit.counted, @counts_from(start, drive), start) + drive <= @limit.max
}

// Returns the longest drive that the limit allows.
pub fn Tally.driving_left(self, start: Int) -> Int {
  @limit.max.partition_point(driven => @allows(start, driven + 1))
}

// Returns the minute from which waiting makes no more difference: the break is complete, or else
// the current activity has filled the cap or the window.
fn Tally.settles_at(self) -> Int {
  began = @timeline.last_change() else -max_minutes
  @next_break else (began + (@limit.window else @limit.max))
}

// Returns the first minute after `start` at which `allows` gives the opposite answer for this
// drive.
pub fn Tally.next_change(self, start: Int, drive: Int) -> Int? {
  end = @settles_at()
  if end <= start { return none }

  // Before `end` the count only rises or only falls, so the answer changes at most once there. A
  // break can change it again at `end`.
  is_allowed = @allows(start, drive)
  at = start + (end - start).partition_point(wait => @allows(start + wait, drive) == is_allowed)
  if @allows(at, drive) != is_allowed { at } else { none }
}
