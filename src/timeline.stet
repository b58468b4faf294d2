// A driver's record, which gives each minute one activity.

// About 19,000 years. Times and lengths stay within it, so that their sums can't overflow.
export const max_minutes = 10_000_000_000

// A minute on the daemon's clock.
pub type Minute = Int where -max_minutes <= it <= max_minutes

// A number of minutes.
pub type Length = Int where 0 <= it <= max_minutes

// A minute that's up to a Length before or after one on the clock.
pub type Time = Int where -2 * max_minutes <= it <= 2 * max_minutes

// An `end` of none never comes.
pub spec fn is_before(minute: Int, end: Int?) -> Bool {
  if end is some(at) { minute < at }
}

// What a driver is doing. `working` is any duty other than driving. `berth` is rest in the sleeper
// berth, and `resting` is rest outside it.
pub type Activity = unknown | driving | working | resting | berth

// The minutes that a limit counts: just driving, driving and other work, or all of them.
pub type Counted = driving | duty | elapsed

// The driver may have been driving in an unknown minute, so every limit counts it.
pub table counts(counted: Counted, activity: Activity) -> Bool {
  _                 | :driving or :unknown => true
  :duty or :elapsed | :working             => true
  :elapsed          | :resting or :berth   => true
  _                 | _                    => false
}

claim every counted: Counted {
  counts(counted, :driving)
    and counts(counted, :unknown)
    and counts(counted, :working) == (counted is not :driving)
    and counts(counted, :resting) == (counted is :elapsed)
    and counts(counted, :berth) == (counted is :elapsed)
}

pub fn Activity.is_rest(self) -> Bool { self is :resting | :berth }

claim every activity: Activity { activity.is_rest() == not counts(:duty, activity) }

// Whether this activity counts toward a break, under a limit that does or doesn't let work count.
pub fn Activity.serves_as_rest(self, work_counts: Bool) -> Bool {
  @is_rest() or (work_counts and self is :working)
}

// The code and the claims both call it, so it's pinned down here. Unknown time never serves.
claim every activity: Activity {
  activity.serves_as_rest(work_counts: false) == (activity is :resting | :berth)
    and activity.serves_as_rest(work_counts: true) == (activity is not :driving | :unknown)
}

// An unbroken run of minutes that serve as rest, from `start` up to `end`.
pub data Rest { start: Minute, end: Time }

pub fn Rest.length(self) -> Int { @end - @start }

// Each rest ends before the later ones start.
pub spec fn is_in_order(rests: [Rest]) -> Bool {
  every i in 0..rests.size {
    every j in 0..i { rests[j].end < rests[i].start }
  }
}

// One activity, from `start` up to `end`.
pub data Spell { activity: Activity, start: Minute, end: Minute }

data Change { at: Minute, activity: Activity }

// Each change lasts until the next, and the last has no end. Time before the first is unknown.
pub type Timeline { changes: List<Change> = [] }
  claim is_tidy(@changes)
  claim if @changes.first() is some(first) { first.activity is not :unknown }

// The changes are in order, and each changes the activity.
spec fn is_tidy(changes: [Change]) -> Bool {
  (every i in 0..changes.size {
    every j in 0..i { changes[j].at < changes[i].at }
  }) and (every i in 1..changes.size { changes[i - 1].activity != changes[i].activity })
}

spec fn activity_in(changes: [Change], minute: Int) -> Activity {
  last = changes.last() else return :unknown
  if last.at <= minute { last.activity } else { activity_in(changes[..changes.size - 1], minute) }
}

// The one activity that a minute belongs to.
pub spec fn Timeline.at(self, minute: Int) -> Activity { activity_in(@changes, minute) }

// How many of the minutes from `start` up to `end` are counted, taken one at a time.
pub spec fn Timeline.total(self, counted: Counted, start: Int, end: Int) -> Int {
  claim 0 <= result <= max(end - start, 0)
  decreases end - start

  if end <= start { return 0 }
  @total(counted, start + 1, end) + if counts(counted, @at(start)) { 1 } else { 0 }
}

pub fn Timeline.new() -> Timeline {
  claim every minute: Int { result.at(minute) is :unknown }

  Timeline {}
}

pub fn Timeline.activity_at(self, minute: Int) -> Activity {
  claim result == @at(minute)

  for change in reverse @changes {
    if change.at <= minute { return change.activity }
  }

  :unknown
}

// Returns what the driver is doing from the last change on.
pub fn Timeline.current(self) -> Activity { @changes.last()?.activity else :unknown }

// Returns when the current activity began, or none if all time is unknown.
pub fn Timeline.last_change(self) -> Minute? {
  claim every minute: Int {
    if minute >= (result else minute) { @at(minute) == @current() }
  }

  // Advice is refused before it, so this mustn't be late either.
  claim if result is some(began) { @at(began - 1) != @current() } else { @current() is :unknown }

  @changes.last()?.at
}

// Whether the current activity has begun by this minute.
pub spec fn Timeline.is_current(self, minute: Int) -> Bool {
  (@last_change() else -max_minutes) <= minute
}

// Gives this activity to every minute from `start` on.
pub fn Timeline.set_from(edit self, start: Minute, activity: Activity) {
  claim every minute: Int {
    @at(minute) == if minute >= start { activity } else { (old self).at(minute) }
  }

  while @changes.last() is some(last) and last.at >= start {
    invariant every minute: Int {
      if minute < start { activity_in(@changes, minute) == (old self).at(minute) }
    }

    decreases @changes.size

    _ = @changes.pop()
  }

  if @current() != activity { @changes.push(Change { at: start, activity }) }
}

// Gives this activity to the minutes from `start` up to, but not including, `end`.
pub fn Timeline.set_between(edit self, start: Minute, end: Minute, activity: Activity) {
  require start <= end
  claim every minute: Int {
    @at(minute) == if start <= minute < end { activity } else { (old self).at(minute) }
  }

  at_end = @activity_at(end)
  kept = @changes.partition_point(change => change.at <= end)
  later = @changes.split_off(kept)
  proof ignores_later(old @changes, kept, end + 1)
  @set_from(start, activity)
  @set_from(end, at_end)
  for i, change in later {
    invariant every minute: Int {
      @at(minute)
        == if start <= minute < end {
          activity
        } else {
          activity_in((old @changes)[..kept + i], minute)
        }
    }

    @set_from(change.at, change.activity)
  }
}

// Returns the spells that make up the minutes from `start` up to `end`, oldest first.
pub fn Timeline.spells(self, start: Minute, end: Minute) -> List<Spell> {
  claim every spell in result { start <= spell.start < spell.end <= end }
  claim every spell in result {
    every minute in spell.start..spell.end { @at(minute) == spell.activity }
  }

  claim every minute in start..end {
    any spell in result { spell.start <= minute < spell.end }
  }

  claim every i, spell in result { spell.start == (result.get(i - 1)?.end else start) }
  claim if start <= end { (result.last()?.end else start) == end }

  var spells = List<Spell>(), from = start
  while from < end {
    decreases end - from

    next = @changes.partition_point(change => change.at <= from)
    activity = @changes.get(next - 1)?.activity else :unknown
    until = min(@changes.get(next)?.at else end, end)
    spells.push(Spell { activity, start: from, end: until })
    from = until
  }

  spells
}

// Returns how many of the minutes from `start` up to `end` are counted. It works back from the
// newest change, so history from before `start` costs nothing.
pub fn Timeline.count(self, counted: Counted, start: Time, end: Time) -> Int {
  claim result == @total(counted, start, end)

  var total = 0, until: Int = end
  for i, change in reverse @changes {
    invariant min(start, end) <= until <= end and total == @total(counted, until, end)
    invariant until <= start or every minute: Int {
      if minute < until { @at(minute) == activity_in(@changes[..i], minute) }
    }

    if until <= start { return total }
    if change.at >= until { continue }

    from = max(change.at, start)
    proof total_of_spell(self, counted, change.activity, from, until, end)
    if counts(counted, change.activity) { total += until - from }
    until = from
  }

  // The rest is before the first change, and so is unknown.
  proof if start < until { total_of_spell(self, counted, :unknown, start, until, end) }
  total + max(until - start, 0)
}

// Every minute from `start` up to `end` serves as rest, and the one before them doesn't.
pub spec fn Timeline.rests_from(self, start: Int, end: Int, work_counts: Bool) -> Bool {
  start < end
    and (every minute in start..end { @at(minute).serves_as_rest(work_counts) })
    and not @at(start - 1).serves_as_rest(work_counts)
}

// Every minute of it serves as rest, and the minutes on either side don't.
pub spec fn Timeline.is_whole_rest(self, rest: Rest, work_counts: Bool) -> Bool {
  @rests_from(rest.start, rest.end, work_counts) and not @at(rest.end).serves_as_rest(work_counts)
}

pub spec fn Timeline.is_known_rest(self, rest: Rest) -> Bool {
  every minute in rest.start..rest.end { @at(minute) is :resting | :berth }
}

// Returns the rests that are over, oldest first.
pub fn Timeline.finished_rests(self, work_counts: Bool) -> List<Rest> {
  claim never panics
  claim every rest: Rest {
    if @is_whole_rest(rest, work_counts) { result.has(rest) }
  }

  claim every rest in result { @is_whole_rest(rest, work_counts) }
  claim is_in_order(result)

  var rests = List<Rest>(), began: Minute? = none
  for i, change in @changes {
    invariant every rest: Rest {
      if @is_whole_rest(rest, work_counts) and (i == @changes.size or rest.end < @changes[i].at) {
        rests.has(rest)
      }
    }

    invariant (began is not none)
      == (i > 0 and @changes[i - 1].activity.serves_as_rest(work_counts))
    invariant if began is some(start) { @rests_from(start, @changes[i - 1].at + 1, work_counts) }
    invariant every rest in rests { i > 0 and rest.end < (began else @changes[i - 1].at + 1) }

    proof spell_of(@changes, i)
    proof if i > 0 { spell_of(@changes, i - 1) } else { ignores_later(@changes, 0, change.at) }
    if change.activity.serves_as_rest(work_counts) {
      began = began else change.at
    } else if began.take() is some(start) {
      rests.push(Rest { start, end: change.at })
    }
  }

  rests
}

// Returns when the rest that's under way began, or none if there isn't one.
pub fn Timeline.rest_began(self, work_counts: Bool) -> Minute? {
  claim (result is not none) == @current().serves_as_rest(work_counts)
  claim if result is some(began) {
    not @at(began - 1).serves_as_rest(work_counts) and every minute: Int {
      if minute >= began { @at(minute).serves_as_rest(work_counts) }
    }
  }

  var began: Minute? = none
  for change in reverse @changes {
    if not change.activity.serves_as_rest(work_counts) { break }
    began = change.at
  }

  began
}

// The rest has this many unbroken minutes in the berth.
pub spec fn Timeline.holds_berth(self, rest: Rest, length: Int) -> Bool {
  opaque

  any from in rest.start..=rest.end - length { @is_in_berth(from, from + length) }
}

pub spec fn Timeline.is_in_berth(self, start: Int, end: Int) -> Bool {
  every minute in start..end { @at(minute) is :berth }
}

// Works out `holds_berth` from just the changes during the rest.
pub fn Timeline.has_berth(self, rest: Rest, length: Int) -> Bool {
  proved require length >= 1
  claim result == @holds_berth(rest, length)

  first = max(@changes.partition_point(change => change.at <= rest.start) - 1, 0)
  for i in first..@changes.size {
    invariant every from in rest.start..=rest.end - length {
      if i == @changes.size or from < @changes[i].at { not @is_in_berth(from, from + length) }
    }

    change = @changes[i]
    if change.at >= rest.end { break }

    began = max(change.at, rest.start)
    until = min(@changes.get(i + 1)?.at else rest.end, rest.end)
    proof spell_of(@changes, i)
    prove if change.activity is :berth and until - began >= length {
      @is_in_berth(began, began + length)
    }

    if change.activity is :berth and until - began >= length { return true }
    prove every from in began..until {
      if from + length <= rest.end { not @is_in_berth(from, from + length) }
    } by {
      prove if until < rest.end { @at(until) != change.activity }
    }
  }

  false
}

// ---- Lemmas

// Changes from `bound` on make no difference to the minutes before it.
proof fn ignores_later(changes: [Change], kept: Int, bound: Int) {
  require 0 <= kept <= changes.size
  require every i in kept..changes.size { changes[i].at >= bound }
  claim every minute: Int {
    if minute < bound {
      activity_in(changes, minute) == activity_in(changes[..kept], minute)
    }
  }

  if kept < changes.size { ignores_later(changes[..changes.size - 1], kept, bound) }
}

// A change holds until the next.
proof fn spell_of(changes: [Change], i: Int) {
  require is_tidy(changes), 0 <= i < changes.size
  claim every minute: Int {
    if changes[i].at <= minute and (i == changes.size - 1 or minute < changes[i + 1].at) {
      activity_in(changes, minute) == changes[i].activity
    }
  }
}

// A spell of one activity is counted whole, or not at all.
proof fn total_of_spell(
  timeline: Timeline,
  counted: Counted,
  activity: Activity,
  start: Int,
  until: Int,
  end: Int,
) {
  require start <= until <= end
  require every minute in start..until { timeline.at(minute) == activity }
  claim timeline.total(counted, start, end)
    == timeline.total(counted, until, end)
      + if counts(counted, activity) { until - start } else { 0 }
  decreases until - start

  if start < until {
    total_of_spell(timeline, counted, activity, start + 1, until, end)
  }
}

pub proof fn total_splits(timeline: Timeline, counted: Counted, start: Int, middle: Int, end: Int) {
  require start <= middle <= end
  claim timeline.total(counted, start, end)
    == timeline.total(counted, start, middle) + timeline.total(counted, middle, end)
  decreases middle - start

  if start < middle { total_splits(timeline, counted, start + 1, middle, end) }
}

pub proof fn total_elapsed(timeline: Timeline, start: Int, end: Int) {
  require start <= end
  claim timeline.total(:elapsed, start, end) == end - start
  decreases end - start

  if start < end { total_elapsed(timeline, start + 1, end) }
}

pub proof fn rest_is_not_driving(timeline: Timeline, start: Int, end: Int) {
  require every minute in start..end { timeline.at(minute) is :resting | :berth }
  claim timeline.total(:driving, start, end) == 0
  decreases end - start

  if start < end { rest_is_not_driving(timeline, start + 1, end) }
}

pub proof fn total_of_current(timeline: Timeline, counted: Counted, start: Int, end: Int) {
  require timeline.is_current(start), start <= end
  claim timeline.total(counted, start, end)
    == if counts(counted, timeline.current()) { end - start } else { 0 }
}

// This record is the other, with each minute in the berth taken as rest.
pub spec fn Timeline.takes_berth_as_rest(self, other: Timeline) -> Bool {
  every minute: Int {
    @at(minute) == if other.at(minute) is :berth { Activity.resting } else { other.at(minute) }
  }
}

pub proof fn rests_ignore_berth(timeline: Timeline, plain: Timeline, work_counts: Bool) {
  spec ours = timeline.finished_rests(work_counts)
  spec theirs = plain.finished_rests(work_counts)

  require plain.takes_berth_as_rest(timeline)

  claim ours == theirs
  claim timeline.rest_began(work_counts) == plain.rest_began(work_counts)

  prove timeline.at(max_minutes) == timeline.current() and plain.at(max_minutes) == plain.current()
}
