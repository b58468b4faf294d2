// Works out which of a driver's rests pair, and what a limit with a pairing then counts.
//
// `rests` are those since the limit's last break, oldest first. The last may still be under way.

import ./limits { Pairing }
import ./timeline { Counted, Rest, Time, Timeline }

// ---- What a pairing means

spec fn is_berth_rest(pairing: Pairing, timeline: Timeline, rest: Rest) -> Bool {
  timeline.holds_berth(rest, pairing.berth)
}

spec fn is_pair(pairing: Pairing, timeline: Timeline, a: Rest, b: Rest) -> Bool {
  a.length() >= pairing.least
    and b.length() >= pairing.least
    and a.length() + b.length() >= pairing.total
    and (is_berth_rest(pairing, timeline, a) or is_berth_rest(pairing, timeline, b))
}

spec fn pairs_with_later(pairing: Pairing, timeline: Timeline, rests: [Rest], i: Int) -> Bool {
  0 <= i < rests.size
    and any j in i + 1..rests.size { is_pair(pairing, timeline, rests[i], rests[j]) }
}

// How many of the rests come before the count begins, which is at the end of the latest that pairs
// with a later one. With no pair, it's 0.
spec fn paired_up(pairing: Pairing, timeline: Timeline, rests: [Rest]) -> Int {
  latest = range_list(0, rests.size)
    .find_last_where(i => { pairs_with_later(pairing, timeline, rests, i) })

  (latest else -1) + 1
}

// This rest comes after the count began, and is a berth rest or pairs with the one that it's from.
spec fn may_leave_out(pairing: Pairing, timeline: Timeline, rests: [Rest], i: Int) -> Bool {
  paired = paired_up(pairing, timeline, rests)
  paired <= i < rests.size
    and (is_berth_rest(pairing, timeline, rests[i])
      or (paired > 0 and is_pair(pairing, timeline, rests[paired - 1], rests[i])))
}

// The length of the longest that may be left out, among the first `count` rests.
spec fn left_out(pairing: Pairing, timeline: Timeline, rests: [Rest], count: Int) -> Int {
  decreases count

  if count <= 0 { return 0 }
  others = left_out(pairing, timeline, rests, count - 1)
  if not may_leave_out(pairing, timeline, rests, count - 1) { return others }
  max(others, rests[count - 1].length())
}

// The minutes before `now` that count, if the last break ended at `last_break`.
pub spec fn paired_total(
  pairing: Pairing,
  timeline: Timeline,
  rests: [Rest],
  counted: Counted,
  last_break: Int,
  now: Int,
) -> Int {
  paired = paired_up(pairing, timeline, rests)
  from = if paired > 0 { rests[paired - 1].end } else { last_break }
  timeline.total(counted, from, now)
    - if counted is :elapsed { left_out(pairing, timeline, rests, rests.size) } else { 0 }
}

// ---- Working it out

pub fn paired_count(
  pairing: Pairing,
  timeline: Timeline,
  rests: [Rest],
  counted: Counted,
  last_break: Time,
  now: Time,
) -> Int {
  claim result == paired_total(pairing, timeline, rests, counted, last_break, now)

  paired = find_pair(pairing, timeline, rests)
  from = if paired > 0 { rests[paired - 1].end } else { last_break }
  count = timeline.count(counted, from, now)
  if counted is :elapsed { count - find_left_out(pairing, timeline, rests, paired) } else { count }
}

// A rest's best partner is the longest later rest or, unless it's a berth rest itself, the longest
// later berth rest. So one pass back from the newest is enough.
fn find_pair(pairing: Pairing, timeline: Timeline, rests: [Rest]) -> Size {
  claim result == paired_up(pairing, timeline, rests)

  var longest: Int? = none, longest_berth_rest: Int? = none
  for i, rest in reverse rests {
    length = rest.length()
    if length < pairing.least { continue }

    is_berth = timeline.has_berth(rest, pairing.berth)
    partner = if is_berth { longest } else { longest_berth_rest }
    if partner is some(other) and length + other >= pairing.total { return i + 1 }

    longest = max(longest else length, length)
    if is_berth {
      longest_berth_rest = max(longest_berth_rest else length, length)
    }
  }

  0
}

fn find_left_out(pairing: Pairing, timeline: Timeline, rests: [Rest], paired: Size) -> Int {
  proved require paired == paired_up(pairing, timeline, rests)
  claim result == left_out(pairing, timeline, rests, rests.size)

  // Any rest this long pairs with the one that the count is from, if that's a berth rest.
  var enough: Int? = none
  if rests.get(paired - 1) is some(first) and timeline.has_berth(first, pairing.berth) {
    enough = max(pairing.least, pairing.total - first.length())
  }

  var longest = 0
  for i in paired..rests.size {
    length = rests[i].length()
    if length <= longest { continue }
    if (enough is some(needed) and length >= needed)
        or timeline.has_berth(rests[i], pairing.berth) {
      longest = length
    }
  }

  longest
}
