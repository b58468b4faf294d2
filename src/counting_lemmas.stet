// Lemmas about how a limit's count moves as a drive gets longer, or as the driver waits.

import ./breaks { last_used_is_full }
import ./counting { count_after, is_within, last_break_end, long_ago, rests_since_break }
import ./limits { ValidLimit }
import ./pairs { leaves_out_last, lie_between, rest_goes_on, total_goes_on, total_is_not_negative }
import ./timeline {
  Length, Minute, Rest, Timeline, counts, rests_ignore_berth, total_of_current, total_splits,
}

proof fn count_never_falls(
  limit: ValidLimit,
  timeline: Timeline,
  start: Int,
  less: Int,
  more: Int,
) {
  require 0 <= less <= more
  claim count_after(limit, timeline, start, less) <= count_after(limit, timeline, start, more)
}

pub proof fn last_minute_decides(limit: ValidLimit, timeline: Timeline, start: Int, drive: Int) {
  claim is_within(limit, timeline, start, drive)
    == (drive <= 0 or count_after(limit, timeline, start, drive) <= limit.max)

  prove every driven in 1..=drive {
    count_after(limit, timeline, start, driven) <= count_after(limit, timeline, start, drive)
  } by {
    count_never_falls(limit, timeline, start, driven, drive)
  }
}

pub proof fn break_ends_in_rest(limit: ValidLimit, timeline: Timeline, start: Int) {
  spec end = last_break_end(limit, timeline, start)

  require timeline.is_current(start)

  claim end == long_ago or (end <= start and timeline.at(end - 1).serves_as_rest(limit.work_counts))
}

pub proof fn break_is_full(limit: ValidLimit, timeline: Timeline, start: Minute) {
  spec end = last_break_end(limit, timeline, start)

  require timeline.is_current(start), limit.pairing is not none

  claim end == long_ago or any rest: Rest {
    rest.end == end
      and end <= start
      and timeline.is_known_rest(rest)
      and limit.full_break is some(full)
      and rest.length() >= full
  }

  break_ends_in_rest(limit, timeline, start)
  rests = timeline.finished_rests(limit.work_counts)
  last_used_is_full(limit, rests)
  if timeline.rest_began(limit.work_counts) is some(began) {
    prove timeline.is_known_rest(Rest { start: began, end: start })
  }
}

pub proof fn rests_lie_between(limit: ValidLimit, timeline: Timeline, start: Int) {
  require timeline.is_current(start), limit.pairing is not none
  claim lie_between(
    rests_since_break(limit, timeline, start),
    last_break_end(limit, timeline, start),
    start,
  )

  claim every rest in rests_since_break(limit, timeline, start) { timeline.is_known_rest(rest) }
}

// Every minute of the drive itself counts, until it has filled the window.
pub proof fn drive_counts(limit: ValidLimit, timeline: Timeline, start: Int, drive: Int) {
  require timeline.is_current(start)
  claim count_after(limit, timeline, start, drive) >= min(drive, limit.window else drive)

  // A pairing only leaves out minutes that it has counted.
  if limit.pairing is some(pairing) {
    rests_lie_between(limit, timeline, start)
    rests = rests_since_break(limit, timeline, start)
    last_break = last_break_end(limit, timeline, start)
    total_is_not_negative(pairing, timeline, rests, limit.counted, last_break, start)
  }
}

// Out of a rest, no pair is made, so a count under a pairing goes on as any other does.
proof fn paired_count_goes_on(
  limit: ValidLimit,
  timeline: Timeline,
  early: Int,
  late: Int,
  drive: Int,
) {
  require limit.pairing is not none, not timeline.current().is_rest()
  require timeline.is_current(early), early <= late
  claim count_after(limit, timeline, late, drive)
    == count_after(limit, timeline, early, drive)
      + if counts(limit.counted, timeline.current()) { late - early } else { 0 }

  // The rests and the last break are the same at both minutes.
  if limit.pairing is some(pairing) {
    rests_lie_between(limit, timeline, early)
    rests = rests_since_break(limit, timeline, early)
    last_break = last_break_end(limit, timeline, early)
    total_goes_on(pairing, timeline, rests, limit.counted, last_break, early, late)
    total_of_current(timeline, limit.counted, early, late)
  }
}

// The rest that's under way no longer adds to the count of a limit that has a pairing.
spec fn has_turned(limit: ValidLimit, timeline: Timeline, start: Int) -> Bool {
  opaque

  pairing = limit.pairing else return false
  rests = rests_since_break(limit, timeline, start)
  limit.counted is not :elapsed or rests.is_empty() or leaves_out_last(pairing, timeline, rests)
}

proof fn paired_count_turns(limit: ValidLimit, timeline: Timeline, early: Int, late: Int) {
  spec at_first = count_after(limit, timeline, early, 0)
  spec at_last = count_after(limit, timeline, late, 0)

  require limit.pairing is not none, timeline.current().is_rest()
  require timeline.is_current(early), early <= late

  claim if has_turned(limit, timeline, early) {
    has_turned(limit, timeline, late) and at_last <= at_first
  }

  claim if not has_turned(limit, timeline, late) { at_last == at_first + late - early }

  if limit.pairing is some(pairing)
      and limit.full_break is some(full)
      and timeline.rest_began(limit.work_counts) is some(began) {
    before = rests_since_break(limit, timeline, early)
    after = rests_since_break(limit, timeline, late)
    if late - began >= full {
      drive_counts(limit, timeline, early, 0)
    } else {
      last_break = last_break_end(limit, timeline, early)
      rest_goes_on(pairing, timeline, before, after, limit.counted, last_break, early, late)
    }
  }
}

// From `start` up to `end`, waiting only raises the count, or only lowers it.
pub spec fn moves_one_way(
  limit: ValidLimit,
  timeline: Timeline,
  start: Int,
  end: Int,
  drive: Int,
) -> Bool {
  opaque

  (every early in start..end {
    every late in early..end {
      count_after(limit, timeline, early, drive) <= count_after(limit, timeline, late, drive)
    }
  })
    or (every early in start..end {
      every late in early..end {
        count_after(limit, timeline, early, drive) >= count_after(limit, timeline, late, drive)
      }
    })
}

pub proof fn rises_until(limit: ValidLimit, timeline: Timeline, start: Int, turn: Int, drive: Int) {
  require limit.pairing is not none, timeline.current().is_rest(), timeline.is_current(start)
  require turn <= start
    or count_after(limit, timeline, turn - 1, 0) < count_after(limit, timeline, turn, 0)
  claim moves_one_way(limit, timeline, start, turn, drive)

  prove every early in start..turn {
    every late in early..turn {
      count_after(limit, timeline, early, drive) <= count_after(limit, timeline, late, drive)
    }
  } by {
    paired_count_turns(limit, timeline, turn - 1, turn)
    paired_count_turns(limit, timeline, late, turn - 1)
    paired_count_turns(limit, timeline, early, late)
  }
}

pub proof fn falls_from(limit: ValidLimit, timeline: Timeline, turn: Int, end: Int, drive: Int) {
  require limit.pairing is not none, timeline.current().is_rest(), timeline.is_current(turn)
  require end <= turn
    or count_after(limit, timeline, turn, 0) >= count_after(limit, timeline, turn + 1, 0)
  claim moves_one_way(limit, timeline, turn, end, drive)

  prove every early in turn..end {
    every late in early..end {
      count_after(limit, timeline, early, drive) >= count_after(limit, timeline, late, drive)
    }
  } by {
    paired_count_turns(limit, timeline, turn, turn + 1)
    if turn < early { paired_count_turns(limit, timeline, turn + 1, early) }
    if turn < late { paired_count_turns(limit, timeline, turn + 1, late) }
    paired_count_turns(limit, timeline, early, late)
  }
}

// Between breaks, waiting only raises the count if the limit counts the current activity, and
// otherwise only lowers it.
pub proof fn count_moves_one_way(
  limit: ValidLimit,
  timeline: Timeline,
  early: Int,
  late: Int,
  drive: Int,
) {
  spec at_first = count_after(limit, timeline, early, drive)
  spec at_last = count_after(limit, timeline, late, drive)

  require timeline.is_current(early), early <= late
  require limit.pairing is none or not timeline.current().is_rest()
  require last_break_end(limit, timeline, early) == last_break_end(limit, timeline, late)

  claim if counts(limit.counted, timeline.current()) {
    at_first <= at_last
  } else {
    at_first >= at_last
  }

  if limit.pairing is not none { paired_count_goes_on(limit, timeline, early, late, drive) }
  total_of_current(timeline, limit.counted, early, late)
  last_break = last_break_end(limit, timeline, early)
  older = if limit.window is some(window) {
    max(last_break, early + drive - window)
  } else {
    last_break
  }

  newer = if limit.window is some(window) {
    max(last_break, late + drive - window)
  } else {
    last_break
  }

  if older <= early {
    total_splits(timeline, limit.counted, older, early, late)
    total_splits(timeline, limit.counted, older, newer, late)
  }
}

// The count once the current activity has filled any window, if it brings no break.
pub proof fn settled_count(
  limit: ValidLimit,
  timeline: Timeline,
  began: Int,
  start: Int,
  drive: Length,
) {
  spec is_counted = counts(limit.counted, timeline.current())
  spec last_break = last_break_end(limit, timeline, began)

  require timeline.is_current(began), began + (limit.window else 0) <= start, drive <= limit.max
  require last_break_end(limit, timeline, start) == last_break
  require limit.pairing is none or not timeline.current().is_rest()

  claim count_after(limit, timeline, start, drive)
    == if limit.window is some(window) {
      if is_counted { window } else { drive }
    } else {
      count_after(limit, timeline, began, drive) + if is_counted { start - began } else { 0 }
    }

  if limit.pairing is not none {
    paired_count_goes_on(limit, timeline, began, start, drive)
  } else if limit.window is some(window) {
    total_of_current(timeline, limit.counted, start + drive - window, start)
  } else {
    total_splits(timeline, limit.counted, last_break, began, start)
  }
}

// While the count moves one way, an answer that has changed never changes back.
pub proof fn changes_once(
  limit: ValidLimit,
  timeline: Timeline,
  drive: Length,
  early: Int,
  middle: Int,
  late: Int,
  end: Int,
) {
  require moves_one_way(limit, timeline, early, end, drive), early <= middle <= late < end
  require is_within(limit, timeline, early, drive) == is_within(limit, timeline, late, drive)

  claim is_within(limit, timeline, middle, drive) == is_within(limit, timeline, early, drive)

  last_minute_decides(limit, timeline, early, drive)
}

// For a driver who is driving, a later drive is just the end of a longer one from now.
pub proof fn drive_goes_on(
  limit: ValidLimit,
  timeline: Timeline,
  now: Int,
  later: Int,
  drive: Int,
) {
  require timeline.current() is :driving | :unknown, timeline.is_current(now)
  require now <= later, drive >= 1
  claim is_within(limit, timeline, later, drive)
    == is_within(limit, timeline, now, later - now + drive)

  last_minute_decides(limit, timeline, later, drive)
  last_minute_decides(limit, timeline, now, later - now + drive)
  if limit.pairing is not none { paired_count_goes_on(limit, timeline, now, later, drive) }
  last_break = last_break_end(limit, timeline, now)
  oldest = if limit.window is some(window) {
    max(last_break, later + drive - window)
  } else {
    last_break
  }

  if oldest <= later {
    total_of_current(timeline, limit.counted, max(oldest, now), later)
  }
}

pub proof fn limit_ignores_berth(
  limit: ValidLimit,
  timeline: Timeline,
  plain: Timeline,
  start: Int,
  drive: Int,
) {
  require limit.pairing is none, plain.takes_berth_as_rest(timeline)
  claim is_within(limit, timeline, start, drive) == is_within(limit, plain, start, drive)

  rests_ignore_berth(timeline, plain, limit.work_counts)
}
