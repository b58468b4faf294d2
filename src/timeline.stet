// A driver's record, which gives each minute one activity.

// About 19,000 years. Times and lengths stay within it, so that their sums can't overflow.
export const max_minutes = 10_000_000_000

// A minute on the daemon's clock.
pub type Minute = Int where -max_minutes <= it <= max_minutes

// What a driver is doing. `working` is any duty other than driving.
pub type Activity = unknown | driving | working | resting

// The minutes that a limit counts: just driving, driving and other work, or all of them.
pub type Counted = driving | duty | elapsed

// The driver may have been driving in an unknown minute, so every limit counts it.
pub table counts(counted: Counted, activity: Activity) -> Bool {
  _                 | :driving or :unknown => true
  :duty or :elapsed | :working             => true
  :elapsed          | :resting             => true
  _                 | _                    => false
}

// An unbroken rest, from `start` up to `end`.
pub data Rest { start: Minute, end: Minute }

pub fn Rest.length(self) -> Int { @end - @start }

data Change { at: Minute, activity: Activity }

// Each change lasts until the next, and the last has no end. Time before the first is unknown.
// The changes are in order, and neighbors differ, so an unbroken rest is always a single change.
pub type Timeline { changes: List<Change> = [] }

pub fn Timeline.new() -> Timeline { Timeline {} }

pub fn Timeline.activity_at(self, minute: Int) -> Activity {
  for change in reverse @changes {
    if change.at <= minute { return change.activity }
  }

  :unknown
}

// Returns what the driver is doing from the last change on.
pub fn Timeline.current(self) -> Activity { @changes.last()?.activity else :unknown }

// Returns when the current activity began, or none if all time is unknown.
pub fn Timeline.last_change(self) -> Minute? { @changes.last()?.at }

// Gives this activity to every minute from `start` on.
pub fn Timeline.set_from(edit self, start: Minute, activity: Activity) {
  while @changes.last() is some(last) and last.at >= start { _ = @changes.pop() }
  if @current() != activity { @changes.push(Change { at: start, activity }) }
}

// Gives this activity to the minutes from `start` up to, but not including, `end`.
pub fn Timeline.set_between(edit self, start: Minute, end: Minute, activity: Activity) {
  require start <= end

  at_end = @activity_at(end)
  later = @changes.split_off(@changes.partition_point(change => change.at <= end))
  @set_from(start, activity)
  @set_from(end, at_end)
  for change in later { @set_from(change.at, change.activity) }
}

// Returns how many of the minutes from `start` up to `end` are counted. It works back from the
// newest change, so history from before `start` costs nothing.
pub fn Timeline.count(self, counted: Counted, start: Int, end: Int) -> Int {
  var total = 0, until = end
  for change in reverse @changes {
    if until <= start { return total }
    if change.at >= until { continue }

    from = max(change.at, start)
    if counts(counted, change.activity) { total += until - from }
    until = from
  }

  // The rest is before the first change, and so is unknown.
  total + max(until - start, 0)
}

// Returns the rests that are over, oldest first.
pub fn Timeline.finished_rests(self) -> List<Rest> {
  var rests = List<Rest>()
  for i in 1..@changes.size {
    if @changes[i - 1].activity is :resting {
      rests.push(Rest { start: @changes[i - 1].at, end: @changes[i].at })
    }
  }

  rests
}
