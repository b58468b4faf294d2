// Measures a driver's record against one limit, by the rules in counting.stet.

import ./breaks { find_breaks }
import ./counting {
  count_after, is_within, last_break_end, long_ago, rests_since_break, unused_rests,
}
import ./counting_lemmas {
  break_ends_in_rest, break_is_full, changes_once, count_moves_one_way, drive_counts, falls_from,
  last_minute_decides, moves_one_way, rests_lie_between, rises_until, settled_count,
}
import ./limits { ValidLimit }
import ./pairs { is_pair, paired_count, total_covers }
import ./timeline { Length, Minute, Rest, Time, Timeline, counts, is_before, max_minutes }

// Whatever the limit says about breaks, nobody drives past its cap without a minute of known rest,
// or of known work if the limit lets that count. The stretch from `from` may be unknown time, or
// reach back before the first report.
pub proof fn no_time_without_rest(
  limit: ValidLimit,
  timeline: Timeline,
  from: Time,
  now: Minute,
  drive: Length,
) {
  require from <= now, (timeline.last_change() else now) <= now
  require every minute in from..now { not timeline.at(minute).serves_as_rest(limit.work_counts) }
  require if limit.window is some(window) { now + drive - from <= window }
  require drive >= 1, is_within(limit, timeline, now, drive)
  claim timeline.total(:driving, from, now) + drive <= limit.max
  claim timeline.total(limit.counted, from, now) + drive <= limit.max

  last_minute_decides(limit, timeline, now, drive)
  last_break = last_break_end(limit, timeline, now)
  break_ends_in_rest(limit, timeline, now)
  if limit.pairing is some(pairing) {
    rests = rests_since_break(limit, timeline, now)
    rests_lie_between(limit, timeline, now)
    prove every rest in rests { rest.end <= max(from, rest.start) } by {
      prove if rest.start < rest.end { timeline.at(rest.end - 1).is_rest() }
    }

    total_covers(pairing, timeline, rests, limit.counted, last_break, from, now)
  }
}

// Under a pairing, the driving from this minute on counts until a full break, or both rests of a
// pair, have come after it. Either has to be of minutes that are all known to be rest.
pub proof fn driving_counts_until_break_or_pair(
  limit: ValidLimit,
  timeline: Timeline,
  from: Time,
  now: Minute,
  drive: Length,
) {
  require from < now, timeline.is_current(now), timeline.at(from) is :driving | :unknown
  require limit.full_break is some(full) and every rest: Rest {
    if from < rest.start and rest.end <= now and timeline.is_known_rest(rest) {
      rest.length() < full
    }
  }

  require limit.pairing is some(pairing) and every a: Rest {
    every b: Rest {
      if from < a.start
          and a.end < b.start
          and b.end <= now
          and timeline.is_known_rest(a)
          and timeline.is_known_rest(b) {
        not is_pair(pairing, timeline, a, b)
      }
    }
  }

  require drive >= 1, is_within(limit, timeline, now, drive)
  claim timeline.total(:driving, from, now) + drive <= limit.max

  last_break = last_break_end(limit, timeline, now)
  break_is_full(limit, timeline, now)
  if limit.pairing is some(pairing) {
    rests = rests_since_break(limit, timeline, now)
    rests_lie_between(limit, timeline, now)
    total_covers(pairing, timeline, rests, limit.counted, last_break, from, now)
  }
}

pub type Tally {
  pub readonly limit: read ValidLimit,
  pub readonly timeline: read Timeline,
  // When the last break that's over ended.
  last_break: Time,
  // When the rest that's under way began, and when it completes a break.
  rest_began: Minute?,
  next_break: Time?,
  // Under a pairing, the rests that are over and came after the last break.
  pairable: List<Rest>,
}
  claim every start: Int {
    last_break_end(@limit, @timeline, start)
      == if @next_break is some(complete) and complete <= start { start } else { @last_break }
  }
  claim if @timeline.current().is_rest() and @limit.full_break is not none {
    @next_break is not none
  }
  claim @rest_began == @timeline.rest_began(@limit.work_counts)
  claim if @limit.pairing is not none {
    @pairable == unused_rests(@limit, @timeline)
      and if @rest_began is some(began) and @limit.full_break is some(full) {
        @next_break == began + full
      } else {
        @next_break is none
      }
  }

pub fn Tally.new(limit: ValidLimit, timeline: Timeline) -> Tally {
  claim result.limit == limit and result.timeline == timeline

  rests = timeline.finished_rests(limit.work_counts)
  breaks = find_breaks(limit, rests)
  rest_began = timeline.rest_began(limit.work_counts)
  var next_break: Time? = none
  if rest_began is some(began) and breaks.rest_needed is some(needed) {
    next_break = began + needed
  }

  var pairable = List<Rest>()
  if limit.pairing is not none { pairable.extend(rests[breaks.used..]) }

  last_break = breaks.last_end else long_ago
  Tally { limit, timeline, last_break, rest_began, next_break, pairable }
}

// Returns how many of the minutes before `start` still count at the end of a drive.
fn Tally.count(self, start: Time, drive: Length) -> Int {
  require drive <= @limit.max
  claim result + drive == count_after(@limit, @timeline, start, drive)

  if @next_break is some(complete) and complete <= start { return 0 }
  if @limit.pairing is some(pairing) {
    var rests = copy @pairable
    if @rest_began is some(began) { rests.push(Rest { start: began, end: max(start, began) }) }
    return paired_count(pairing, @timeline, rests, @limit.counted, @last_break, start)
  }

  window = @limit.window else return @timeline.count(@limit.counted, @last_break, start)
  @timeline.count(@limit.counted, max(@last_break, start + drive - window), start)
}

// Returns whether a drive of this many minutes keeps within the limit. The count never falls during
// a drive, since each minute adds one and a window drops at most one, so only its end is tested.
pub fn Tally.allows(self, start: Time, drive: Length) -> Bool {
  proved require @timeline.is_current(start)
  claim result == is_within(@limit, @timeline, start, drive)

  proof drive_counts(@limit, @timeline, start, drive)
  if drive == 0 { return true }
  drive <= @limit.max and @count(start, drive) + drive <= @limit.max
}

// Returns the longest drive that the limit allows.
pub fn Tally.driving_left(self, start: Time) -> Length {
  proved require @timeline.is_current(start)
  claim result <= @limit.max
  claim every drive: Int {
    is_within(@limit, @timeline, start, drive) == (drive <= result)
  }

  proof drive_counts(@limit, @timeline, start, @limit.max + 1)
  @limit.max.partition_point(driven => @allows(start, driven + 1))
}

// Returns the minute from which waiting makes no more difference: the break is complete, or else
// the current activity has filled the cap or the window.
fn Tally.settles_at(self) -> Time {
  began = @timeline.last_change() else -max_minutes
  @next_break else (began + (@limit.window else @limit.max))
}

// Returns the first minute after `start` at which `allows` gives the opposite answer for this
// drive.
pub fn Tally.next_change(self, start: Time, drive: Length) -> Time? {
  proved require @timeline.is_current(start)
  claim if result is some(at) { at > start }
  claim every minute: Int {
    if start <= minute and is_before(minute, result) {
      is_within(@limit, @timeline, minute, drive) == is_within(@limit, @timeline, start, drive)
    }
  }

  // Enough rest brings back any drive that fits the cap.
  claim if result is none and @timeline.current().is_rest() and drive <= @limit.max {
    is_within(@limit, @timeline, start, drive)
  }

  end = @settles_at()
  prove every minute: Int {
    if minute >= end {
      is_within(@limit, @timeline, minute, drive) == is_within(@limit, @timeline, end, drive)
    }
  } by {
    stays_settled(self, drive, minute)
  }

  if end <= start { return none }

  turn = @turns_at(start, end)
  @change_between(start, turn, drive) else @change_between(turn, end, drive)
}

// Under a pairing, a rest adds to elapsed time until it's the one that's left out, and from then on
// the count can only fall. Returns when it stops rising. Any other count keeps one way until `end`.
fn Tally.turns_at(self, start: Time, end: Time) -> Time {
  require start <= end
  proved require @timeline.is_current(start) and is_before(end - 1, @next_break)
  claim start <= result <= end
  claim every drive: Length {
    moves_one_way(@limit, @timeline, start, result, drive)
      and moves_one_way(@limit, @timeline, result, end, drive)
  }

  if @limit.pairing is none or @rest_began is none {
    prove every drive: Length { moves_one_way(@limit, @timeline, start, end, drive) } by {
      one_way_until_break(self, drive, start, end)
    }

    return end
  }

  rise =
    (end - start).partition_point(wait => @count(start + wait, 0) < @count(start + wait + 1, 0))
  prove every drive: Length {
    moves_one_way(@limit, @timeline, start, start + rise, drive)
      and moves_one_way(@limit, @timeline, start + rise, end, drive)
  } by {
    rises_until(@limit, @timeline, start, start + rise, drive)
    falls_from(@limit, @timeline, start + rise, end, drive)
  }

  start + rise
}

// Returns the first minute after `start`, and no later than `end`, at which `allows` gives the
// opposite answer. Before `end` the count must only rise or only fall, so that the answer changes
// at most once there. A break can change it again at `end`.
fn Tally.change_between(self, start: Time, end: Time, drive: Length) -> Time? {
  require start <= end
  proved require @timeline.is_current(start) and moves_one_way(@limit, @timeline, start, end, drive)
  claim if result is some(at) { start < at <= end }
  claim every minute in start..=end {
    if is_before(minute, result) {
      is_within(@limit, @timeline, minute, drive) == is_within(@limit, @timeline, start, drive)
    }
  }

  if start == end { return none }
  is_allowed = @allows(start, drive)
  at = start + (end - start).partition_point(wait => @allows(start + wait, drive) == is_allowed)
  prove every minute in start..at { is_within(@limit, @timeline, minute, drive) == is_allowed } by {
    changes_once(@limit, @timeline, drive, start, minute, at - 1, end)
  }

  if @allows(at, drive) != is_allowed { at } else { none }
}

// ---- Lemmas

proof fn stays_settled(tally: Tally, drive: Length, late: Int) {
  spec limit = tally.limit
  spec timeline = tally.timeline
  spec end = tally.settles_at()

  require end <= late

  claim is_within(limit, timeline, late, drive) == is_within(limit, timeline, end, drive)

  // Without a break, the two counts are equal, or else both have used up the cap.
  if tally.next_break is none and drive <= limit.max {
    began = timeline.last_change() else -max_minutes
    drive_counts(limit, timeline, began, drive)
    settled_count(limit, timeline, began, end, drive)
    settled_count(limit, timeline, began, late, drive)
  }
}

proof fn one_way_until_break(tally: Tally, drive: Length, start: Time, end: Time) {
  spec limit = tally.limit
  spec timeline = tally.timeline

  require timeline.is_current(start), is_before(end - 1, tally.next_break)
  require limit.pairing is none or not timeline.current().is_rest()

  claim moves_one_way(limit, timeline, start, end, drive)

  prove every early in start..end {
    every late in early..end {
      at_first = count_after(limit, timeline, early, drive)
      at_last = count_after(limit, timeline, late, drive)
      if counts(limit.counted, timeline.current()) {
        at_first <= at_last
      } else {
        at_first >= at_last
      }
    }
  } by {
    count_moves_one_way(limit, timeline, early, late, drive)
  }
}
