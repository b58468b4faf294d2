// Measures a driver's record against one limit.
//
// Each question is about a drive that begins at some minute `start`, which is no earlier than the
// last change. The driver is taken to carry on with their current activity until then.

import ./breaks { completes_break, find_breaks, used_up }
import ./limits { ValidLimit }
import ./pairs { paired_count, paired_total }
import ./timeline {
  Length, Minute, Rest, Time, Timeline, counts, max_minutes, total_of_current, total_splits,
}

// A driver with no break on record is counted from here, which is so long before any real minute
// that the unknown time since then exceeds every limit.
const long_ago = -2 * max_minutes

// ---- What a limit means

// When the driver's last break ended, as they set off at `start`.
spec fn last_break_end(limit: ValidLimit, timeline: Timeline, start: Int) -> Int {
  opaque

  rests = timeline.finished_rests(limit.work_counts)
  used = used_up(limit, rests)
  if timeline.rest_began(limit.work_counts) is some(began)
      and completes_break(limit, rests[used..], start - began) {
    return start
  }

  if used > 0 { rests[used - 1].end } else { long_ago }
}

// The rests that have come since the last full break, with any that's under way as it is at
// `start`.
spec fn rests_since_break(limit: ValidLimit, timeline: Timeline, start: Int) -> [Rest] {
  opaque

  rests = timeline.finished_rests(limit.work_counts)
  finished = rests[used_up(limit, rests)..]
  began = timeline.rest_began(limit.work_counts) else return finished
  full = limit.full_break else return []
  if start - began >= full {
    []
  } else {
    finished + [Rest { start: began, end: max(start, began) }]
  }
}

// The minutes that count against the limit once the driver has driven this long from `start`.
spec fn count_after(limit: ValidLimit, timeline: Timeline, start: Int, driven: Int) -> Int {
  last_break = last_break_end(limit, timeline, start)
  if limit.pairing is some(pairing) {
    rests = rests_since_break(limit, timeline, start)
    return paired_total(pairing, timeline, rests, limit.counted, last_break, start) + driven
  }

  window = limit.window else return timeline.total(limit.counted, last_break, start) + driven
  timeline.total(limit.counted, max(last_break, start + driven - window), start)
    + min(driven, window)
}

// Whether every minute of a drive keeps within the limit.
pub spec fn is_within(limit: ValidLimit, timeline: Timeline, start: Int, drive: Int) -> Bool {
  opaque

  every driven in 1..=drive { count_after(limit, timeline, start, driven) <= limit.max }
}

// An `end` of none never comes.
pub spec fn is_before(minute: Int, end: Int?) -> Bool {
  if end is some(at) { minute < at }
}

// Whatever the limit says about breaks, nobody drives past its cap without a minute of known rest,
// or of known work if the limit lets that count. The stretch from `from` may be unknown time, or
// reach back before the first report.
pub proof fn no_time_without_rest(
  limit: ValidLimit,
  timeline: Timeline,
  from: Time,
  now: Minute,
  drive: Length,
) {
  require from <= now, (timeline.last_change() else now) <= now
  require every minute in from..now { not timeline.at(minute).serves_as_rest(limit.work_counts) }
  require if limit.window is some(window) { now + drive - from <= window }
  require drive >= 1, is_within(limit, timeline, now, drive)
  claim timeline.total(:driving, from, now) + drive <= limit.max
  claim timeline.total(limit.counted, from, now) + drive <= limit.max
}

// ---- Working it out

pub type Tally {
  pub readonly limit: read ValidLimit,
  pub readonly timeline: read Timeline,
  // When the last break that's over ended.
  last_break: Time,
  // When the rest that's under way began, and when it completes a break.
  rest_began: Minute?,
  next_break: Time?,
  // Under a pairing, the rests that are over and came after the last break.
  pairable: List<Rest>,
}
  claim every start: Int {
    last_break_end(@limit, @timeline, start)
      == if @next_break is some(complete) and complete <= start { start } else { @last_break }
  }
  claim if @timeline.current().is_rest() and @limit.full_break is not none {
    @next_break is not none
  }

pub fn Tally.new(limit: ValidLimit, timeline: Timeline) -> Tally {
  claim result.limit == limit and result.timeline == timeline

  rests = timeline.finished_rests(limit.work_counts)
  breaks = find_breaks(limit, rests)
  rest_began = timeline.rest_began(limit.work_counts)
  var next_break: Time? = none
  if rest_began is some(began) and breaks.rest_needed is some(needed) {
    next_break = began + needed
  }

  var pairable = List<Rest>()
  if limit.pairing is not none { pairable.extend(rests[breaks.used..]) }

  last_break = breaks.last_end else long_ago
  Tally { limit, timeline, last_break, rest_began, next_break, pairable }
}

// Returns how many of the minutes before `start` still count at the end of a drive.
fn Tally.count(self, start: Time, drive: Length) -> Int {
  require drive <= @limit.max
  claim result + drive == count_after(@limit, @timeline, start, drive)

  if @next_break is some(complete) and complete <= start { return 0 }
  if @limit.pairing is some(pairing) {
    var rests = copy @pairable
    if @rest_began is some(began) { rests.push(Rest { start: began, end: max(start, began) }) }
    return paired_count(pairing, @timeline, rests, @limit.counted, @last_break, start)
  }

  window = @limit.window else return @timeline.count(@limit.counted, @last_break, start)
  @timeline.count(@limit.counted, max(@last_break, start + drive - window), start)
}

// Returns whether a drive of this many minutes keeps within the limit. The count never falls during
// a drive, since each minute adds one and a window drops at most one, so only its end is tested.
pub fn Tally.allows(self, start: Time, drive: Length) -> Bool {
  claim result == is_within(@limit, @timeline, start, drive)

  if drive == 0 { return true }
  drive <= @limit.max and @count(start, drive) + drive <= @limit.max
}

// Returns the longest drive that the limit allows.
pub fn Tally.driving_left(self, start: Time) -> Length {
  claim result <= @limit.max
  claim every drive: Int {
    is_within(@limit, @timeline, start, drive) == (drive <= result)
  }

  @limit.max.partition_point(driven => @allows(start, driven + 1))
}

// Returns the minute from which waiting makes no more difference: the break is complete, or else
// the current activity has filled the cap or the window.
fn Tally.settles_at(self) -> Time {
  began = @timeline.last_change() else -max_minutes
  @next_break else (began + (@limit.window else @limit.max))
}

// Returns the first minute after `start` at which `allows` gives the opposite answer for this
// drive.
pub fn Tally.next_change(self, start: Time, drive: Length) -> Time? {
  proved require @timeline.is_current(start)
  claim if result is some(at) { at > start }
  claim every minute: Int {
    if start <= minute and is_before(minute, result) {
      is_within(@limit, @timeline, minute, drive) == is_within(@limit, @timeline, start, drive)
    }
  }

  // Enough rest brings back any drive that fits the cap.
  claim if result is none and @timeline.current().is_rest() and drive <= @limit.max {
    is_within(@limit, @timeline, start, drive)
  }

  end = @settles_at()
  prove every minute: Int {
    if minute >= end {
      is_within(@limit, @timeline, minute, drive) == is_within(@limit, @timeline, end, drive)
    }
  } by {
    stays_settled(self, drive, minute)
  }

  if end <= start { return none }

  turn = @turns_at(start, end)
  @change_between(start, turn, drive) else @change_between(turn, end, drive)
}

// Under a pairing, a rest adds to elapsed time until it's the one that's left out, and from then on
// the count can only fall. Returns when it stops rising. Any other count keeps one way until `end`.
fn Tally.turns_at(self, start: Time, end: Time) -> Time {
  require start <= end

  if @limit.pairing is none or @rest_began is none { return end }
  start
    + (end - start).partition_point(wait => @count(start + wait, 0) < @count(start + wait + 1, 0))
}

// Returns the first minute after `start`, and no later than `end`, at which `allows` gives the
// opposite answer. Before `end` the count must only rise or only fall, so that the answer changes
// at most once there. A break can change it again at `end`.
fn Tally.change_between(self, start: Time, end: Time, drive: Length) -> Time? {
  require start <= end

  if start == end { return none }
  is_allowed = @allows(start, drive)
  at = start + (end - start).partition_point(wait => @allows(start + wait, drive) == is_allowed)
  if @allows(at, drive) != is_allowed { at } else { none }
}

// ---- Lemmas

proof fn count_never_falls(
  limit: ValidLimit,
  timeline: Timeline,
  start: Int,
  less: Int,
  more: Int,
) {
  require 0 <= less <= more
  claim count_after(limit, timeline, start, less) <= count_after(limit, timeline, start, more)
}

proof fn last_minute_decides(limit: ValidLimit, timeline: Timeline, start: Int, drive: Int) {
  claim is_within(limit, timeline, start, drive)
    == (drive <= 0 or count_after(limit, timeline, start, drive) <= limit.max)

  prove every driven in 1..=drive {
    count_after(limit, timeline, start, driven) <= count_after(limit, timeline, start, drive)
  } by {
    count_never_falls(limit, timeline, start, driven, drive)
  }
}

// Between breaks, waiting only raises the count if the limit counts the current activity, and
// otherwise only lowers it.
proof fn count_moves_one_way(
  limit: ValidLimit,
  timeline: Timeline,
  early: Int,
  late: Int,
  drive: Int,
) {
  spec at_first = count_after(limit, timeline, early, drive)
  spec at_last = count_after(limit, timeline, late, drive)

  require timeline.is_current(early), early <= late
  require last_break_end(limit, timeline, early) == last_break_end(limit, timeline, late)

  claim if counts(limit.counted, timeline.current()) {
    at_first <= at_last
  } else {
    at_first >= at_last
  }

  total_of_current(timeline, limit.counted, early, late)
  last_break = last_break_end(limit, timeline, early)
  older = if limit.window is some(window) {
    max(last_break, early + drive - window)
  } else {
    last_break
  }

  newer = if limit.window is some(window) {
    max(last_break, late + drive - window)
  } else {
    last_break
  }

  if older <= early {
    total_splits(timeline, limit.counted, older, early, late)
    total_splits(timeline, limit.counted, older, newer, late)
  }
}

// The count once the current activity has filled any window, if it brings no break.
proof fn settled_count(
  limit: ValidLimit,
  timeline: Timeline,
  began: Int,
  start: Int,
  drive: Length,
) {
  spec is_counted = counts(limit.counted, timeline.current())
  spec last_break = last_break_end(limit, timeline, began)

  require timeline.is_current(began), began + (limit.window else 0) <= start, drive <= limit.max
  require last_break_end(limit, timeline, start) == last_break

  claim count_after(limit, timeline, start, drive)
    == if limit.window is some(window) {
      if is_counted { window } else { drive }
    } else {
      timeline.total(limit.counted, last_break, began)
        + drive
        + if is_counted { start - began } else { 0 }
    }

  if limit.window is some(window) {
    total_of_current(timeline, limit.counted, start + drive - window, start)
  } else {
    total_splits(timeline, limit.counted, last_break, began, start)
  }
}

proof fn stays_settled(tally: Tally, drive: Length, late: Int) {
  spec limit = tally.limit
  spec timeline = tally.timeline
  spec end = tally.settles_at()

  require end <= late

  claim is_within(limit, timeline, late, drive) == is_within(limit, timeline, end, drive)

  // Without a break, the two counts are equal, or else both have used up the cap.
  if tally.next_break is none and drive <= limit.max {
    began = timeline.last_change() else -max_minutes
    settled_count(limit, timeline, began, end, drive)
    settled_count(limit, timeline, began, late, drive)
  }
}

// Until the next break, an answer that has changed never changes back.
proof fn changes_once(tally: Tally, drive: Length, early: Time, middle: Time, late: Time) {
  spec limit = tally.limit
  spec timeline = tally.timeline

  require timeline.is_current(early), early <= middle <= late, is_before(late, tally.next_break)
  require is_within(limit, timeline, early, drive) == is_within(limit, timeline, late, drive)

  claim is_within(limit, timeline, middle, drive) == is_within(limit, timeline, early, drive)

  // The count at `middle` lies between the other two.
  count_moves_one_way(limit, timeline, early, middle, drive)
  count_moves_one_way(limit, timeline, middle, late, drive)
}

// For a driver who is driving, a later drive is just the end of a longer one from now.
pub proof fn drive_goes_on(
  limit: ValidLimit,
  timeline: Timeline,
  now: Int,
  later: Int,
  drive: Int,
) {
  require timeline.current() is :driving | :unknown, timeline.is_current(now)
  require now <= later, drive >= 1
  claim is_within(limit, timeline, later, drive)
    == is_within(limit, timeline, now, later - now + drive)

  last_minute_decides(limit, timeline, later, drive)
  last_break = last_break_end(limit, timeline, now)
  oldest = if limit.window is some(window) {
    max(last_break, later + drive - window)
  } else {
    last_break
  }

  if oldest <= now { total_splits(timeline, limit.counted, oldest, now, later) }
  if oldest <= later {
    total_of_current(timeline, limit.counted, max(oldest, now), later)
  }
}
