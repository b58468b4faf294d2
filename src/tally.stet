// Measures a driver's record against one limit.
//
// Each question is about a drive that begins at some minute `start`, which is no earlier than the
// last change. The driver is taken to carry on with their current activity until then.

import ./breaks { completes_break, find_breaks, last_used_is_full, used_up }
import ./limits { ValidLimit }
import ./pairs {
  has_grown, is_pair, leaves_out_last, lie_between, paired_count, paired_total, rest_goes_on,
  total_covers, total_goes_on, total_is_not_negative,
}
import ./timeline {
  Length, Minute, Rest, Time, Timeline, counts, is_before, max_minutes, rests_ignore_berth,
  total_of_current, total_splits,
}

// A driver with no break on record is counted from here, which is so long before any real minute
// that the unknown time since then exceeds every limit.
const long_ago = -2 * max_minutes

// ---- What a limit means

// When the driver's last break ended, as they set off at `start`.
spec fn last_break_end(limit: ValidLimit, timeline: Timeline, start: Int) -> Int {
  opaque

  rests = timeline.finished_rests(limit.work_counts)
  used = used_up(limit, rests)
  if timeline.rest_began(limit.work_counts) is some(began)
      and completes_break(limit, rests[used..], start - began) {
    return start
  }

  if used > 0 { rests[used - 1].end } else { long_ago }
}

// The rests that are over, and that no break has used up.
spec fn unused_rests(limit: ValidLimit, timeline: Timeline) -> [Rest] {
  opaque

  rests = timeline.finished_rests(limit.work_counts)
  rests[used_up(limit, rests)..]
}

// The rests that have come since the last full break, with any that's under way as it is at
// `start`.
spec fn rests_since_break(limit: ValidLimit, timeline: Timeline, start: Int) -> [Rest] {
  opaque

  finished = unused_rests(limit, timeline)
  began = timeline.rest_began(limit.work_counts) else return finished
  full = limit.full_break else return []
  if start - began >= full {
    []
  } else {
    finished + [Rest { start: began, end: max(start, began) }]
  }
}

// The minutes that count against the limit once the driver has driven this long from `start`.
spec fn count_after(limit: ValidLimit, timeline: Timeline, start: Int, driven: Int) -> Int {
  last_break = last_break_end(limit, timeline, start)
  if limit.pairing is some(pairing) {
    rests = rests_since_break(limit, timeline, start)
    return paired_total(pairing, timeline, rests, limit.counted, last_break, start) + driven
  }

  window = limit.window else return timeline.total(limit.counted, last_break, start) + driven
  timeline.total(limit.counted, max(last_break, start + driven - window), start)
    + min(driven, window)
}

// Whether every minute of a drive keeps within the limit.
pub spec fn is_within(limit: ValidLimit, timeline: Timeline, start: Int, drive: Int) -> Bool {
  opaque

  every driven in 1..=drive { count_after(limit, timeline, start, driven) <= limit.max }
}

// Whatever the limit says about breaks, nobody drives past its cap without a minute of known rest,
// or of known work if the limit lets that count. The stretch from `from` may be unknown time, or
// reach back before the first report.
pub proof fn no_time_without_rest(
  limit: ValidLimit,
  timeline: Timeline,
  from: Time,
  now: Minute,
  drive: Length,
) {
  require from <= now, (timeline.last_change() else now) <= now
  require every minute in from..now { not timeline.at(minute).serves_as_rest(limit.work_counts) }
  require if limit.window is some(window) { now + drive - from <= window }
  require drive >= 1, is_within(limit, timeline, now, drive)
  claim timeline.total(:driving, from, now) + drive <= limit.max
  claim timeline.total(limit.counted, from, now) + drive <= limit.max

  last_minute_decides(limit, timeline, now, drive)
  last_break = last_break_end(limit, timeline, now)
  break_ends_in_rest(limit, timeline, now)
  if limit.pairing is some(pairing) {
    rests = rests_since_break(limit, timeline, now)
    rests_lie_between(limit, timeline, now)
    prove every rest in rests { rest.end <= max(from, rest.start) } by {
      prove if rest.start < rest.end { timeline.at(rest.end - 1).is_rest() }
    }

    total_covers(pairing, timeline, rests, limit.counted, last_break, from, now)
  }
}

// Under a pairing, the driving from this minute on counts until a full break, or both rests of a
// pair, have come after it. Either has to be of minutes that are all known to be rest.
pub proof fn driving_counts_until_break_or_pair(
  limit: ValidLimit,
  timeline: Timeline,
  from: Time,
  now: Minute,
  drive: Length,
) {
  require from < now, timeline.is_current(now), timeline.at(from) is :driving | :unknown
  require limit.full_break is some(full) and every rest: Rest {
    if from < rest.start and rest.end <= now and timeline.is_known_rest(rest) {
      rest.length() < full
    }
  }

  require limit.pairing is some(pairing) and every a: Rest {
    every b: Rest {
      if from < a.start
          and a.end < b.start
          and b.end <= now
          and timeline.is_known_rest(a)
          and timeline.is_known_rest(b) {
        not is_pair(pairing, timeline, a, b)
      }
    }
  }

  require drive >= 1, is_within(limit, timeline, now, drive)
  claim timeline.total(:driving, from, now) + drive <= limit.max

  last_break = last_break_end(limit, timeline, now)
  break_is_full(limit, timeline, now)
  if limit.pairing is some(pairing) {
    rests = rests_since_break(limit, timeline, now)
    rests_lie_between(limit, timeline, now)
    total_covers(pairing, timeline, rests, limit.counted, last_break, from, now)
  }
}

// ---- Working it out

pub type Tally {
  pub readonly limit: read ValidLimit,
  pub readonly timeline: read Timeline,
  // When the last break that's over ended.
  last_break: Time,
  // When the rest that's under way began, and when it completes a break.
  rest_began: Minute?,
  next_break: Time?,
  // Under a pairing, the rests that are over and came after the last break.
  pairable: List<Rest>,
}
  claim every start: Int {
    last_break_end(@limit, @timeline, start)
      == if @next_break is some(complete) and complete <= start { start } else { @last_break }
  }
  claim if @timeline.current().is_rest() and @limit.full_break is not none {
    @next_break is not none
  }
  claim @rest_began == @timeline.rest_began(@limit.work_counts)
  claim if @limit.pairing is not none {
    @pairable == unused_rests(@limit, @timeline)
      and if @rest_began is some(began) and @limit.full_break is some(full) {
        @next_break == began + full
      } else {
        @next_break is none
      }
  }

pub fn Tally.new(limit: ValidLimit, timeline: Timeline) -> Tally {
  claim result.limit == limit and result.timeline == timeline

  rests = timeline.finished_rests(limit.work_counts)
  breaks = find_breaks(limit, rests)
  rest_began = timeline.rest_began(limit.work_counts)
  var next_break: Time? = none
  if rest_began is some(began) and breaks.rest_needed is some(needed) {
    next_break = began + needed
  }

  var pairable = List<Rest>()
  if limit.pairing is not none { pairable.extend(rests[breaks.used..]) }

  last_break = breaks.last_end else long_ago
  Tally { limit, timeline, last_break, rest_began, next_break, pairable }
}

// Returns how many of the minutes before `start` still count at the end of a drive.
fn Tally.count(self, start: Time, drive: Length) -> Int {
  require drive <= @limit.max
  claim result + drive == count_after(@limit, @timeline, start, drive)

  if @next_break is some(complete) and complete <= start { return 0 }
  if @limit.pairing is some(pairing) {
    var rests = copy @pairable
    if @rest_began is some(began) { rests.push(Rest { start: began, end: max(start, began) }) }
    return paired_count(pairing, @timeline, rests, @limit.counted, @last_break, start)
  }

  window = @limit.window else return @timeline.count(@limit.counted, @last_break, start)
  @timeline.count(@limit.counted, max(@last_break, start + drive - window), start)
}

// Returns whether a drive of this many minutes keeps within the limit. The count never falls during
// a drive, since each minute adds one and a window drops at most one, so only its end is tested.
pub fn Tally.allows(self, start: Time, drive: Length) -> Bool {
  proved require @timeline.is_current(start)
  claim result == is_within(@limit, @timeline, start, drive)

  proof drive_counts(@limit, @timeline, start, drive)
  if drive == 0 { return true }
  drive <= @limit.max and @count(start, drive) + drive <= @limit.max
}

// Returns the longest drive that the limit allows.
pub fn Tally.driving_left(self, start: Time) -> Length {
  proved require @timeline.is_current(start)
  claim result <= @limit.max
  claim every drive: Int {
    is_within(@limit, @timeline, start, drive) == (drive <= result)
  }

  proof drive_counts(@limit, @timeline, start, @limit.max + 1)
  @limit.max.partition_point(driven => @allows(start, driven + 1))
}

// Returns the minute from which waiting makes no more difference: the break is complete, or else
// the current activity has filled the cap or the window.
fn Tally.settles_at(self) -> Time {
  began = @timeline.last_change() else -max_minutes
  @next_break else (began + (@limit.window else @limit.max))
}

// Returns the first minute after `start` at which `allows` gives the opposite answer for this
// drive.
pub fn Tally.next_change(self, start: Time, drive: Length) -> Time? {
  proved require @timeline.is_current(start)
  claim if result is some(at) { at > start }
  claim every minute: Int {
    if start <= minute and is_before(minute, result) {
      is_within(@limit, @timeline, minute, drive) == is_within(@limit, @timeline, start, drive)
    }
  }

  // Enough rest brings back any drive that fits the cap.
  claim if result is none and @timeline.current().is_rest() and drive <= @limit.max {
    is_within(@limit, @timeline, start, drive)
  }

  end = @settles_at()
  prove every minute: Int {
    if minute >= end {
      is_within(@limit, @timeline, minute, drive) == is_within(@limit, @timeline, end, drive)
    }
  } by {
    stays_settled(self, drive, minute)
  }

  if end <= start { return none }

  turn = @turns_at(start, end)
  @change_between(start, turn, drive) else @change_between(turn, end, drive)
}

// Under a pairing, a rest adds to elapsed time until it's the one that's left out, and from then on
// the count can only fall. Returns when it stops rising. Any other count keeps one way until `end`.
fn Tally.turns_at(self, start: Time, end: Time) -> Time {
  require start <= end
  proved require @timeline.is_current(start) and is_before(end - 1, @next_break)
  claim start <= result <= end
  claim every drive: Length {
    moves_one_way(@limit, @timeline, start, result, drive)
      and moves_one_way(@limit, @timeline, result, end, drive)
  }

  if @limit.pairing is none or @rest_began is none {
    prove every drive: Length { moves_one_way(@limit, @timeline, start, end, drive) } by {
      one_way_until_break(self, drive, start, end)
    }

    return end
  }

  rise =
    (end - start).partition_point(wait => @count(start + wait, 0) < @count(start + wait + 1, 0))
  prove every drive: Length {
    moves_one_way(@limit, @timeline, start, start + rise, drive)
      and moves_one_way(@limit, @timeline, start + rise, end, drive)
  } by {
    rises_until(@limit, @timeline, start, start + rise, drive)
    falls_from(@limit, @timeline, start + rise, end, drive)
  }

  start + rise
}

// Returns the first minute after `start`, and no later than `end`, at which `allows` gives the
// opposite answer. Before `end` the count must only rise or only fall, so that the answer changes
// at most once there. A break can change it again at `end`.
fn Tally.change_between(self, start: Time, end: Time, drive: Length) -> Time? {
  require start <= end
  proved require @timeline.is_current(start) and moves_one_way(@limit, @timeline, start, end, drive)
  claim if result is some(at) { start < at <= end }
  claim every minute in start..=end {
    if is_before(minute, result) {
      is_within(@limit, @timeline, minute, drive) == is_within(@limit, @timeline, start, drive)
    }
  }

  if start == end { return none }
  is_allowed = @allows(start, drive)
  at = start + (end - start).partition_point(wait => @allows(start + wait, drive) == is_allowed)
  prove every minute in start..at { is_within(@limit, @timeline, minute, drive) == is_allowed } by {
    changes_once(@limit, @timeline, drive, start, minute, at - 1, end)
  }

  if @allows(at, drive) != is_allowed { at } else { none }
}

// ---- Lemmas

proof fn count_never_falls(
  limit: ValidLimit,
  timeline: Timeline,
  start: Int,
  less: Int,
  more: Int,
) {
  require 0 <= less <= more
  claim count_after(limit, timeline, start, less) <= count_after(limit, timeline, start, more)
}

proof fn last_minute_decides(limit: ValidLimit, timeline: Timeline, start: Int, drive: Int) {
  claim is_within(limit, timeline, start, drive)
    == (drive <= 0 or count_after(limit, timeline, start, drive) <= limit.max)

  prove every driven in 1..=drive {
    count_after(limit, timeline, start, driven) <= count_after(limit, timeline, start, drive)
  } by {
    count_never_falls(limit, timeline, start, driven, drive)
  }
}

proof fn break_ends_in_rest(limit: ValidLimit, timeline: Timeline, start: Int) {
  spec end = last_break_end(limit, timeline, start)

  require timeline.is_current(start)

  claim end == long_ago or (end <= start and timeline.at(end - 1).serves_as_rest(limit.work_counts))
}

proof fn break_is_full(limit: ValidLimit, timeline: Timeline, start: Minute) {
  spec end = last_break_end(limit, timeline, start)

  require timeline.is_current(start), limit.pairing is not none

  claim end == long_ago or any rest: Rest {
    rest.end == end
      and end <= start
      and timeline.is_known_rest(rest)
      and limit.full_break is some(full)
      and rest.length() >= full
  }

  break_ends_in_rest(limit, timeline, start)
  rests = timeline.finished_rests(limit.work_counts)
  last_used_is_full(limit, rests)
  if timeline.rest_began(limit.work_counts) is some(began) {
    prove timeline.is_known_rest(Rest { start: began, end: start })
  }
}

proof fn rests_lie_between(limit: ValidLimit, timeline: Timeline, start: Int) {
  require timeline.is_current(start), limit.pairing is not none
  claim lie_between(
    rests_since_break(limit, timeline, start),
    last_break_end(limit, timeline, start),
    start,
  )

  claim every rest in rests_since_break(limit, timeline, start) { timeline.is_known_rest(rest) }
}

// Every minute of the drive itself counts, until it has filled the window.
proof fn drive_counts(limit: ValidLimit, timeline: Timeline, start: Int, drive: Int) {
  require timeline.is_current(start)
  claim count_after(limit, timeline, start, drive) >= min(drive, limit.window else drive)

  // A pairing only leaves out minutes that it has counted.
  if limit.pairing is some(pairing) {
    rests_lie_between(limit, timeline, start)
    rests = rests_since_break(limit, timeline, start)
    last_break = last_break_end(limit, timeline, start)
    total_is_not_negative(pairing, timeline, rests, limit.counted, last_break, start)
  }
}

// Out of a rest, no pair is made, so a count under a pairing goes on as any other does.
proof fn paired_count_goes_on(
  limit: ValidLimit,
  timeline: Timeline,
  early: Int,
  late: Int,
  drive: Int,
) {
  require limit.pairing is not none, not timeline.current().is_rest()
  require timeline.is_current(early), early <= late
  claim count_after(limit, timeline, late, drive)
    == count_after(limit, timeline, early, drive)
      + if counts(limit.counted, timeline.current()) { late - early } else { 0 }

  // The rests and the last break are the same at both minutes.
  if limit.pairing is some(pairing) {
    rests_lie_between(limit, timeline, early)
    rests = rests_since_break(limit, timeline, early)
    last_break = last_break_end(limit, timeline, early)
    total_goes_on(pairing, timeline, rests, limit.counted, last_break, early, late)
    total_of_current(timeline, limit.counted, early, late)
  }
}

// The rest that's under way no longer adds to the count of a limit that has a pairing.
spec fn has_turned(limit: ValidLimit, timeline: Timeline, start: Int) -> Bool {
  opaque

  pairing = limit.pairing else return false
  rests = rests_since_break(limit, timeline, start)
  limit.counted is not :elapsed or rests.is_empty() or leaves_out_last(pairing, timeline, rests)
}

proof fn paired_count_turns(limit: ValidLimit, timeline: Timeline, early: Int, late: Int) {
  spec at_first = count_after(limit, timeline, early, 0)
  spec at_last = count_after(limit, timeline, late, 0)

  require limit.pairing is not none, timeline.current().is_rest()
  require timeline.is_current(early), early <= late

  claim if has_turned(limit, timeline, early) {
    has_turned(limit, timeline, late) and at_last <= at_first
  }

  claim if not has_turned(limit, timeline, late) { at_last == at_first + late - early }

  if limit.pairing is some(pairing)
      and limit.full_break is some(full)
      and timeline.rest_began(limit.work_counts) is some(began) {
    before = rests_since_break(limit, timeline, early)
    after = rests_since_break(limit, timeline, late)
    if late - began >= full {
      drive_counts(limit, timeline, early, 0)
    } else {
      last_break = last_break_end(limit, timeline, early)
      rest_goes_on(pairing, timeline, before, after, limit.counted, last_break, early, late)
    }
  }
}

// From `start` up to `end`, waiting only raises the count, or only lowers it.
spec fn moves_one_way(
  limit: ValidLimit,
  timeline: Timeline,
  start: Int,
  end: Int,
  drive: Int,
) -> Bool {
  opaque

  (every early in start..end {
    every late in early..end {
      count_after(limit, timeline, early, drive) <= count_after(limit, timeline, late, drive)
    }
  })
    or (every early in start..end {
      every late in early..end {
        count_after(limit, timeline, early, drive) >= count_after(limit, timeline, late, drive)
      }
    })
}

proof fn rises_until(limit: ValidLimit, timeline: Timeline, start: Int, turn: Int, drive: Int) {
  require limit.pairing is not none, timeline.current().is_rest(), timeline.is_current(start)
  require turn <= start
    or count_after(limit, timeline, turn - 1, 0) < count_after(limit, timeline, turn, 0)
  claim moves_one_way(limit, timeline, start, turn, drive)

  prove every early in start..turn {
    every late in early..turn {
      count_after(limit, timeline, early, drive) <= count_after(limit, timeline, late, drive)
    }
  } by {
    paired_count_turns(limit, timeline, turn - 1, turn)
    paired_count_turns(limit, timeline, late, turn - 1)
    paired_count_turns(limit, timeline, early, late)
  }
}

proof fn falls_from(limit: ValidLimit, timeline: Timeline, turn: Int, end: Int, drive: Int) {
  require limit.pairing is not none, timeline.current().is_rest(), timeline.is_current(turn)
  require end <= turn
    or count_after(limit, timeline, turn, 0) >= count_after(limit, timeline, turn + 1, 0)
  claim moves_one_way(limit, timeline, turn, end, drive)

  prove every early in turn..end {
    every late in early..end {
      count_after(limit, timeline, early, drive) >= count_after(limit, timeline, late, drive)
    }
  } by {
    paired_count_turns(limit, timeline, turn, turn + 1)
    if turn < early { paired_count_turns(limit, timeline, turn + 1, early) }
    if turn < late { paired_count_turns(limit, timeline, turn + 1, late) }
    paired_count_turns(limit, timeline, early, late)
  }
}

// Between breaks, waiting only raises the count if the limit counts the current activity, and
// otherwise only lowers it.
proof fn count_moves_one_way(
  limit: ValidLimit,
  timeline: Timeline,
  early: Int,
  late: Int,
  drive: Int,
) {
  spec at_first = count_after(limit, timeline, early, drive)
  spec at_last = count_after(limit, timeline, late, drive)

  require timeline.is_current(early), early <= late
  require limit.pairing is none or not timeline.current().is_rest()
  require last_break_end(limit, timeline, early) == last_break_end(limit, timeline, late)

  claim if counts(limit.counted, timeline.current()) {
    at_first <= at_last
  } else {
    at_first >= at_last
  }

  if limit.pairing is not none { paired_count_goes_on(limit, timeline, early, late, drive) }
  total_of_current(timeline, limit.counted, early, late)
  last_break = last_break_end(limit, timeline, early)
  older = if limit.window is some(window) {
    max(last_break, early + drive - window)
  } else {
    last_break
  }

  newer = if limit.window is some(window) {
    max(last_break, late + drive - window)
  } else {
    last_break
  }

  if older <= early {
    total_splits(timeline, limit.counted, older, early, late)
    total_splits(timeline, limit.counted, older, newer, late)
  }
}

// The count once the current activity has filled any window, if it brings no break.
proof fn settled_count(
  limit: ValidLimit,
  timeline: Timeline,
  began: Int,
  start: Int,
  drive: Length,
) {
  spec is_counted = counts(limit.counted, timeline.current())
  spec last_break = last_break_end(limit, timeline, began)

  require timeline.is_current(began), began + (limit.window else 0) <= start, drive <= limit.max
  require last_break_end(limit, timeline, start) == last_break
  require limit.pairing is none or not timeline.current().is_rest()

  claim count_after(limit, timeline, start, drive)
    == if limit.window is some(window) {
      if is_counted { window } else { drive }
    } else {
      count_after(limit, timeline, began, drive) + if is_counted { start - began } else { 0 }
    }

  if limit.pairing is not none {
    paired_count_goes_on(limit, timeline, began, start, drive)
  } else if limit.window is some(window) {
    total_of_current(timeline, limit.counted, start + drive - window, start)
  } else {
    total_splits(timeline, limit.counted, last_break, began, start)
  }
}

proof fn stays_settled(tally: Tally, drive: Length, late: Int) {
  spec limit = tally.limit
  spec timeline = tally.timeline
  spec end = tally.settles_at()

  require end <= late

  claim is_within(limit, timeline, late, drive) == is_within(limit, timeline, end, drive)

  // Without a break, the two counts are equal, or else both have used up the cap.
  if tally.next_break is none and drive <= limit.max {
    began = timeline.last_change() else -max_minutes
    drive_counts(limit, timeline, began, drive)
    settled_count(limit, timeline, began, end, drive)
    settled_count(limit, timeline, began, late, drive)
  }
}

proof fn one_way_until_break(tally: Tally, drive: Length, start: Time, end: Time) {
  spec limit = tally.limit
  spec timeline = tally.timeline

  require timeline.is_current(start), is_before(end - 1, tally.next_break)
  require limit.pairing is none or not timeline.current().is_rest()

  claim moves_one_way(limit, timeline, start, end, drive)

  prove every early in start..end {
    every late in early..end {
      at_first = count_after(limit, timeline, early, drive)
      at_last = count_after(limit, timeline, late, drive)
      if counts(limit.counted, timeline.current()) {
        at_first <= at_last
      } else {
        at_first >= at_last
      }
    }
  } by {
    count_moves_one_way(limit, timeline, early, late, drive)
  }
}

// While the count moves one way, an answer that has changed never changes back.
proof fn changes_once(
  limit: ValidLimit,
  timeline: Timeline,
  drive: Length,
  early: Int,
  middle: Int,
  late: Int,
  end: Int,
) {
  require moves_one_way(limit, timeline, early, end, drive), early <= middle <= late < end
  require is_within(limit, timeline, early, drive) == is_within(limit, timeline, late, drive)

  claim is_within(limit, timeline, middle, drive) == is_within(limit, timeline, early, drive)

  last_minute_decides(limit, timeline, early, drive)
}

// For a driver who is driving, a later drive is just the end of a longer one from now.
pub proof fn drive_goes_on(
  limit: ValidLimit,
  timeline: Timeline,
  now: Int,
  later: Int,
  drive: Int,
) {
  require timeline.current() is :driving | :unknown, timeline.is_current(now)
  require now <= later, drive >= 1
  claim is_within(limit, timeline, later, drive)
    == is_within(limit, timeline, now, later - now + drive)

  last_minute_decides(limit, timeline, later, drive)
  last_minute_decides(limit, timeline, now, later - now + drive)
  if limit.pairing is not none { paired_count_goes_on(limit, timeline, now, later, drive) }
  last_break = last_break_end(limit, timeline, now)
  oldest = if limit.window is some(window) {
    max(last_break, later + drive - window)
  } else {
    last_break
  }

  if oldest <= later {
    total_of_current(timeline, limit.counted, max(oldest, now), later)
  }
}

pub proof fn limit_ignores_berth(
  limit: ValidLimit,
  timeline: Timeline,
  plain: Timeline,
  start: Int,
  drive: Int,
) {
  require limit.pairing is none, plain.takes_berth_as_rest(timeline)
  claim is_within(limit, timeline, start, drive) == is_within(limit, plain, start, drive)

  rests_ignore_berth(timeline, plain, limit.work_counts)
}
