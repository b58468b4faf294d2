// Works out which of a driver's rests pair, and what a limit with a pairing then counts.
//
// `rests` are those since the limit's last break, oldest first. The last may still be under way.

import ./limits { ValidPairing }
import ./timeline {
  Counted, Rest, Time, Timeline, is_in_order, rest_is_not_driving, total_elapsed, total_splits,
}

// ---- What a pairing means

spec fn is_berth_rest(pairing: ValidPairing, timeline: Timeline, rest: Rest) -> Bool {
  timeline.holds_berth(rest, pairing.berth)
}

pub spec fn is_pair(pairing: ValidPairing, timeline: Timeline, a: Rest, b: Rest) -> Bool {
  a.length() >= pairing.least
    and b.length() >= pairing.least
    and a.length() + b.length() >= pairing.total
    and (is_berth_rest(pairing, timeline, a) or is_berth_rest(pairing, timeline, b))
}

spec fn pairs_with_later(pairing: ValidPairing, timeline: Timeline, rests: [Rest], i: Int) -> Bool {
  0 <= i < rests.size
    and any j in i + 1..rests.size { is_pair(pairing, timeline, rests[i], rests[j]) }
}

// How many of the rests come before the count begins, which is at the end of the latest that pairs
// with a later one. With no pair, it's 0.
spec fn paired_up(pairing: ValidPairing, timeline: Timeline, rests: [Rest]) -> Int {
  opaque

  claim result == 0
    or (0 < result < rests.size and pairs_with_later(pairing, timeline, rests, result - 1))
  claim every i in result..rests.size { not pairs_with_later(pairing, timeline, rests, i) }

  latest =
    range_list(0, rests.size).find_last_where(i => pairs_with_later(pairing, timeline, rests, i))

  (latest else -1) + 1
}

spec fn count_begins(
  pairing: ValidPairing,
  timeline: Timeline,
  rests: [Rest],
  last_break: Int,
) -> Int {
  paired = paired_up(pairing, timeline, rests)
  if paired > 0 { rests[paired - 1].end } else { last_break }
}

// This rest comes after the count began, and is a berth rest or pairs with the one that it's from.
spec fn may_leave_out(pairing: ValidPairing, timeline: Timeline, rests: [Rest], i: Int) -> Bool {
  paired = paired_up(pairing, timeline, rests)
  paired <= i < rests.size
    and (is_berth_rest(pairing, timeline, rests[i])
      or (paired > 0 and is_pair(pairing, timeline, rests[paired - 1], rests[i])))
}

// The length of the longest that may be left out, among the first `count` rests.
spec fn left_out(pairing: ValidPairing, timeline: Timeline, rests: [Rest], count: Int) -> Int {
  claim every i in 0..count {
    if may_leave_out(pairing, timeline, rests, i) { rests[i].length() <= result }
  }

  claim result >= 0
  claim result == 0 or any i in 0..count {
    may_leave_out(pairing, timeline, rests, i) and rests[i].length() == result
  }

  decreases count

  if count <= 0 { return 0 }
  others = left_out(pairing, timeline, rests, count - 1)
  if not may_leave_out(pairing, timeline, rests, count - 1) { return others }
  max(others, rests[count - 1].length())
}

// The minutes before `now` that count, if the last break ended at `last_break`.
pub spec fn paired_total(
  pairing: ValidPairing,
  timeline: Timeline,
  rests: [Rest],
  counted: Counted,
  last_break: Int,
  now: Int,
) -> Int {
  timeline.total(counted, count_begins(pairing, timeline, rests, last_break), now)
    - if counted is :elapsed { left_out(pairing, timeline, rests, rests.size) } else { 0 }
}

// ---- Working it out

pub fn paired_count(
  pairing: ValidPairing,
  timeline: Timeline,
  rests: [Rest],
  counted: Counted,
  last_break: Time,
  now: Time,
) -> Int {
  claim result == paired_total(pairing, timeline, rests, counted, last_break, now)

  paired = find_pair(pairing, timeline, rests)
  from = if paired > 0 { rests[paired - 1].end } else { last_break }
  count = timeline.count(counted, from, now)
  if counted is :elapsed { count - find_left_out(pairing, timeline, rests, paired) } else { count }
}

// A rest's best partner is the longest later rest or, unless it's a berth rest itself, the longest
// later berth rest. So one pass back from the newest is enough.
fn find_pair(pairing: ValidPairing, timeline: Timeline, rests: [Rest]) -> Size {
  claim result == paired_up(pairing, timeline, rests)

  var longest: Int? = none, longest_berth_rest: Int? = none
  for i, rest in reverse rests {
    invariant every k in i..rests.size {
      if rests[k].length() >= pairing.least {
        longest is some(most)
          and rests[k].length() <= most
          and if is_berth_rest(pairing, timeline, rests[k]) {
            longest_berth_rest is some(most_berth) and rests[k].length() <= most_berth
          }
      }
    }

    invariant if longest is some(most) {
      most >= pairing.least and any k in i..rests.size { rests[k].length() == most }
    }

    invariant if longest_berth_rest is some(most) {
      most >= pairing.least and any k in i..rests.size {
        rests[k].length() == most and is_berth_rest(pairing, timeline, rests[k])
      }
    }

    length = rest.length()
    if length < pairing.least { continue }

    is_berth = timeline.has_berth(rest, pairing.berth)
    partner = if is_berth { longest } else { longest_berth_rest }
    if partner is some(other) and length + other >= pairing.total { return i + 1 }

    longest = max(longest else length, length)
    if is_berth {
      longest_berth_rest = max(longest_berth_rest else length, length)
    }
  }

  0
}

fn find_left_out(pairing: ValidPairing, timeline: Timeline, rests: [Rest], paired: Size) -> Int {
  proved require paired == paired_up(pairing, timeline, rests)
  claim result == left_out(pairing, timeline, rests, rests.size)

  // Any rest this long pairs with the one that the count is from, if that's a berth rest.
  var enough: Int? = none
  if rests.get(paired - 1) is some(first) and timeline.has_berth(first, pairing.berth) {
    enough = max(pairing.least, pairing.total - first.length())
  }

  var longest = 0
  for i in paired..rests.size {
    length = rests[i].length()
    if length <= longest { continue }
    if (enough is some(needed) and length >= needed)
        or timeline.has_berth(rests[i], pairing.berth) {
      longest = length
    }
  }

  longest
}

// ---- Lemmas

// The rests come one after another, between the last break and now.
pub spec fn lie_between(rests: [Rest], last_break: Int, now: Int) -> Bool {
  last_break <= now
    and is_in_order(rests)
    and every rest in rests { last_break <= rest.start <= rest.end <= now }
}

// Only minutes that were counted are left out.
pub proof fn total_is_not_negative(
  pairing: ValidPairing,
  timeline: Timeline,
  rests: [Rest],
  counted: Counted,
  last_break: Int,
  now: Int,
) {
  require lie_between(rests, last_break, now)
  claim paired_total(pairing, timeline, rests, counted, last_break, now) >= 0
}

// What came after the first rest of every pair still counts, apart from the rests themselves.
pub proof fn total_covers(
  pairing: ValidPairing,
  timeline: Timeline,
  rests: [Rest],
  counted: Counted,
  last_break: Int,
  from: Int,
  now: Int,
) {
  spec total = paired_total(pairing, timeline, rests, counted, last_break, now)

  require lie_between(rests, last_break, now), last_break <= from <= now
  require every rest in rests { timeline.is_known_rest(rest) }
  require every j in 0..rests.size {
    every i in 0..j {
      if is_pair(pairing, timeline, rests[i], rests[j]) { rests[i].end <= from }
    }
  }

  claim timeline.total(:driving, from, now) <= total
  claim if every rest in rests { rest.end <= max(from, rest.start) } {
    timeline.total(counted, from, now) <= total
  }

  begins = count_begins(pairing, timeline, rests, last_break)
  total_splits(timeline, :driving, begins, from, now)
  total_elapsed(timeline, begins, now)
  prove every i in 0..rests.size {
    if may_leave_out(pairing, timeline, rests, i) {
      begins <= rests[i].start
        and timeline.total(:driving, begins, now) <= now - begins - rests[i].length()
    }
  } by {
    total_splits(timeline, :driving, begins, rests[i].start, now)
    rest_is_not_driving(timeline, rests[i].start, rests[i].end)
  }
}

// While the rests stay the same, each minute adds to the count as it would with no pairing.
pub proof fn total_goes_on(
  pairing: ValidPairing,
  timeline: Timeline,
  rests: [Rest],
  counted: Counted,
  last_break: Int,
  early: Int,
  late: Int,
) {
  require lie_between(rests, last_break, early), early <= late
  claim paired_total(pairing, timeline, rests, counted, last_break, late)
    == paired_total(pairing, timeline, rests, counted, last_break, early)
      + timeline.total(counted, early, late)
}

// The rests are the same, except that the last has gone on for longer.
pub spec fn has_grown(before: [Rest], after: [Rest]) -> Bool {
  last = before.size - 1
  last >= 0
    and after.size == before.size
    and (every i in 0..last { before[i] == after[i] })
    and before[last].start == after[last].start
    and before[last].end <= after[last].end
}

pub spec fn leaves_out_last(pairing: ValidPairing, timeline: Timeline, rests: [Rest]) -> Bool {
  opaque

  may_leave_out(pairing, timeline, rests, rests.size - 1)
    and left_out(pairing, timeline, rests, rests.size) == rests[rests.size - 1].length()
}

// A longer rest undoes no pair.
proof fn pairs_last(pairing: ValidPairing, timeline: Timeline, before: [Rest], after: [Rest]) {
  spec paired = paired_up(pairing, timeline, before)

  require has_grown(before, after)

  claim paired <= paired_up(pairing, timeline, after)
}

proof fn left_out_grows(pairing: ValidPairing, timeline: Timeline, before: [Rest], after: [Rest]) {
  require has_grown(before, after)

  claim if leaves_out_last(pairing, timeline, before) { leaves_out_last(pairing, timeline, after) }
  claim if not leaves_out_last(pairing, timeline, after) {
    paired_up(pairing, timeline, before) == paired_up(pairing, timeline, after)
      and left_out(pairing, timeline, before, before.size)
        == left_out(pairing, timeline, after, after.size)
  }

  pairs_last(pairing, timeline, before, after)

  // A rest that moves the count on is the one that's left out. A longer berth rest in between would
  // have moved it on already.
  prove if paired_up(pairing, timeline, before) < paired_up(pairing, timeline, after) {
    leaves_out_last(pairing, timeline, after)
  }
}

// As a rest goes on, elapsed time rises with it until it's the one that's left out. From then on it
// can only fall, as any other count does throughout.
pub proof fn rest_goes_on(
  pairing: ValidPairing,
  timeline: Timeline,
  before: [Rest],
  after: [Rest],
  counted: Counted,
  last_break: Int,
  early: Int,
  late: Int,
) {
  spec at_first = paired_total(pairing, timeline, before, counted, last_break, early)
  spec at_last = paired_total(pairing, timeline, after, counted, last_break, late)

  require has_grown(before, after), lie_between(before, last_break, early)
  require before[before.size - 1].end == early, after[after.size - 1].end == late
  require counted is :elapsed or timeline.total(counted, early, late) == 0

  claim if leaves_out_last(pairing, timeline, before) { leaves_out_last(pairing, timeline, after) }
  claim if counted is not :elapsed or leaves_out_last(pairing, timeline, before) {
    at_last <= at_first
  }

  claim if counted is :elapsed and not leaves_out_last(pairing, timeline, after) {
    at_last == at_first + late - early
  }

  left_out_grows(pairing, timeline, before, after)
  older = count_begins(pairing, timeline, before, last_break)
  newer = count_begins(pairing, timeline, after, last_break)
  prove older <= newer <= early
}
