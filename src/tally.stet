// Measures a driver's record against one limit, by the rules in counting.stet.

import ./breaks { find_breaks }
import ./counting { count_after, is_within, last_break_end, long_ago, unused_rests }
import ./counting_lemmas {
  changes_once, count_moves_one_way, drive_counts, falls_from, moves_one_way, rises_until,
  settled_count,
}
import ./limits { ValidLimit }
import ./pairs { paired_count }
import ./timeline { Length, Minute, Rest, Time, Timeline, counts, is_before, max_minutes }

pub type Tally {
  pub readonly limit: read ValidLimit,
  pub readonly timeline: read Timeline,
  // When the last break that's over ended.
  last_break: Time,
  // When the rest that's under way began, and when it completes a break.
  rest_began: Minute?,
  next_break: Time?,
  // Under a pairing, the rests that are over and came after the last break.
  pairable: List<Rest>,
}
  claim every start: Int {
    last_break_end(@limit, @timeline, start)
      == if @next_break is some(complete) and complete <= start { start } else { @last_break }
  }
  claim if @timeline.current().is_rest() and @limit.full_break is not none {
    @next_break is not none
  }
  claim @rest_began == @timeline.rest_began(@limit.work_counts)
  claim if @limit.pairing is not none {
    @pairable == unused_rests(@limit, @timeline)
      and if @rest_began is some(began) and @limit.full_break is some(full) {
        @next_break == began + full
      } else {
        @next_break is none
      }
  }

pub fn Tally.new(limit: ValidLimit, timeline: Timeline) -> Tally {
  claim result.limit == limit and result.timeline == timeline

  rests = timeline.finished_rests(limit.work_counts)
  breaks = find_breaks(limit, rests)
  rest_began = timeline.rest_began(limit.work_counts)
  var next_break: Time? = none
  if rest_began is some(began) and breaks.rest_needed is some(needed) {
    next_break = began + needed
  }

  var pairable = List<Rest>()
  if limit.pairing is not none { pairable.extend(rests[breaks.used..]) }

  last_break = breaks.last_end else long_ago
  Tally { limit, timeline, last_break, rest_began, next_break, pairable }
}

// Returns how many of the minutes before `start` still count at the end of a drive.
fn Tally.count(self, start: Time, drive: Length) -> Int {
  require drive <= @limit.max
  claim result + drive == count_after(@limit, @timeline, start, drive)

  if @next_break is some(complete) and complete <= start { return 0 }
  if @limit.pairing is some(pairing) {
    var rests = copy @pairable
    if @rest_began is some(began) { rests.push(Rest { start: began, end: max(start, began) }) }
    return paired_count(pairing, @timeline, rests, @limit.counted, @last_break, start)
  }

  window = @limit.window else return @timeline.count(@limit.counted, @last_break, start)
  @timeline.count(@limit.counted, max(@last_break, start + drive - window), start)
}

// Returns whether a drive of this many minutes keeps within the limit. The count never falls during
// a drive, since each minute adds one and a window drops at most one, so only its end is tested.
pub fn Tally.allows(self, start: Time, drive: Length) -> Bool {
  proved require @timeline.is_current(start)
  claim result == is_within(@limit, @timeline, start, drive)

  proof drive_counts(@limit, @timeline, start, drive)
  if drive == 0 { return true }
  drive <= @limit.max and @count(start, drive) + drive <= @limit.max
}

// Returns the longest drive that the limit allows.
pub fn Tally.driving_left(self, start: Time) -> Length {
  proved require @timeline.is_current(start)
  claim result <= @limit.max
  claim every drive: Int {
    is_within(@limit, @timeline, start, drive) == (drive <= result)
  }

  proof drive_counts(@limit, @timeline, start, @limit.max + 1)
  @limit.max.partition_point(driven => @allows(start, driven + 1))
}

// Returns the minute from which waiting makes no more difference: the break is complete, or else
// the current activity has filled the cap or the window.
fn Tally.settles_at(self) -> Time {
  began = @timeline.last_change() else -max_minutes
  @next_break else (began + (@limit.window else @limit.max))
}

// Returns the first minute after `start` at which `allows` gives the opposite answer for this
// drive.
pub fn Tally.next_change(self, start: Time, drive: Length) -> Time? {
  proved require @timeline.is_current(start)
  claim if result is some(at) { at > start }
  claim every minute: Int {
    if start <= minute and is_before(minute, result) {
      is_within(@limit, @timeline, minute, drive) == is_within(@limit, @timeline, start, drive)
    }
  }

  // Enough rest brings back any drive that fits the cap.
  claim if result is none and @timeline.current().is_rest() and drive <= @limit.max {
    is_within(@limit, @timeline, start, drive)
  }

  end = @settles_at()
  prove every minute: Int {
    if minute >= end {
      is_within(@limit, @timeline, minute, drive) == is_within(@limit, @timeline, end, drive)
    }
  } by {
    stays_settled(self, drive, minute)
  }

  if end <= start { return none }

  turn = @turns_at(start, end)
  @change_between(start, turn, drive) else @change_between(turn, end, drive)
}

// Under a pairing, a rest adds to elapsed time until it's the one that's left out, and from then on
// the count can only fall. Returns when it stops rising. Any other count keeps one way until `end`.
fn Tally.turns_at(self, start: Time, end: Time) -> Time {
  require start <= end
  proved require @timeline.is_current(start) and is_before(end - 1, @next_break)
  claim start <= result <= end
  claim every drive: Length {
    moves_one_way(@limit, @timeline, start, result, drive)
      and moves_one_way(@limit, @timeline, result, end, drive)
  }

  if @limit.pairing is none or @rest_began is none {
    prove every drive: Length { moves_one_way(@limit, @timeline, start, end, drive) } by {
      one_way_until_break(self, drive, start, end)
    }

    return end
  }

  rise =
    (end - start).partition_point(wait => @count(start + wait, 0) < @count(start + wait + 1, 0))
  prove every drive: Length {
    moves_one_way(@limit, @timeline, start, start + rise, drive)
      and moves_one_way(@limit, @timeline, start + rise, end, drive)
  } by {
    rises_until(@limit, @timeline, start, start + rise, drive)
    falls_from(@limit, @timeline, start + rise, end, drive)
  }

  start + rise
}

// Returns the first minute after `start`, and no later than `end`, at which `allows` gives the
// opposite answer. Before `end` the count must only rise or only fall, so that the answer changes
// at most once there. A break can change it again at `end`.
fn Tally.change_between(self, start: Time, end: Time, drive: Length) -> Time? {
  require start <= end
  proved require @timeline.is_current(start) and moves_one_way(@limit, @timeline, start, end, drive)
  claim if result is some(at) { start < at <= end }
  claim every minute in start..=end {
    if is_before(minute, result) {
      is_within(@limit, @timeline, minute, drive) == is_within(@limit, @timeline, start, drive)
    }
  }

  if start == end { return none }
  is_allowed = @allows(start, drive)
  at = start + (end - start).partition_point(wait => @allows(start + wait, drive) == is_allowed)
  prove every minute in start..at { is_within(@limit, @timeline, minute, drive) == is_allowed } by {
    changes_once(@limit, @timeline, drive, start, minute, at - 1, end)
  }

  if @allows(at, drive) != is_allowed { at } else { none }
}

// ---- Lemmas

proof fn stays_settled(tally: Tally, drive: Length, late: Int) {
  spec limit = tally.limit
  spec timeline = tally.timeline
  spec end = tally.settles_at()

  require end <= late

  claim is_within(limit, timeline, late, drive) == is_within(limit, timeline, end, drive)

  // Without a break, the two counts are equal, or else both have used up the cap.
  if tally.next_break is none and drive <= limit.max {
    began = timeline.last_change() else -max_minutes
    drive_counts(limit, timeline, began, drive)
    settled_count(limit, timeline, began, end, drive)
    settled_count(limit, timeline, began, late, drive)
  }
}

proof fn one_way_until_break(tally: Tally, drive: Length, start: Time, end: Time) {
  spec limit = tally.limit
  spec timeline = tally.timeline

  require timeline.is_current(start), is_before(end - 1, tally.next_break)
  require limit.pairing is none or not timeline.current().is_rest()

  claim moves_one_way(limit, timeline, start, end, drive)

  prove every early in start..end {
    every late in early..end {
      at_first = count_after(limit, timeline, early, drive)
      at_last = count_after(limit, timeline, late, drive)
      if counts(limit.counted, timeline.current()) {
        at_first <= at_last
      } else {
        at_first >= at_last
      }
    }
  } by {
    count_moves_one_way(limit, timeline, early, late, drive)
  }
}
