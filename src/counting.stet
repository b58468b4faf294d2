// What a limit means: which minutes count against it, and which drives keep within it.
//
// These rules are only for claims, and tally.stet is proved to follow them. Each is about a drive
// that begins at some minute `start`, which is no earlier than the last change. The driver is taken
// to carry on with their current activity until then.

import ./breaks { completes_break, used_up }
import ./limits { ValidLimit }
import ./pairs { paired_total }
import ./timeline { Rest, Timeline, max_minutes }

// A driver with no break on record is counted from here, which is so long before any real minute
// that the unknown time since then exceeds every limit.
pub const long_ago = -2 * max_minutes

// When the driver's last break ended, as they set off at `start`.
pub spec fn last_break_end(limit: ValidLimit, timeline: Timeline, start: Int) -> Int {
  opaque

  rests = timeline.finished_rests(limit.work_counts)
  used = used_up(limit, rests)
  if timeline.rest_began(limit.work_counts) is some(began)
      and completes_break(limit, rests[used..], start - began) {
    return start
  }

  if used > 0 { rests[used - 1].end } else { long_ago }
}

// The rests that are over, and that no break has used up.
pub spec fn unused_rests(limit: ValidLimit, timeline: Timeline) -> [Rest] {
  opaque

  rests = timeline.finished_rests(limit.work_counts)
  rests[used_up(limit, rests)..]
}

// The rests that have come since the last full break, with any that's under way as it is at
// `start`.
pub spec fn rests_since_break(limit: ValidLimit, timeline: Timeline, start: Int) -> [Rest] {
  opaque

  finished = unused_rests(limit, timeline)
  began = timeline.rest_began(limit.work_counts) else return finished
  full = limit.full_break else return []
  if start - began >= full {
    []
  } else {
    finished + [Rest { start: began, end: max(start, began) }]
  }
}

// The minutes that count against the limit once the driver has driven this long from `start`.
pub spec fn count_after(limit: ValidLimit, timeline: Timeline, start: Int, driven: Int) -> Int {
  last_break = last_break_end(limit, timeline, start)
  if limit.pairing is some(pairing) {
    rests = rests_since_break(limit, timeline, start)
    return paired_total(pairing, timeline, rests, limit.counted, last_break, start) + driven
  }

  window = limit.window else return timeline.total(limit.counted, last_break, start) + driven
  timeline.total(limit.counted, max(last_break, start + driven - window), start)
    + min(driven, window)
}

// Whether every minute of a drive keeps within the limit.
pub spec fn is_within(limit: ValidLimit, timeline: Timeline, start: Int, drive: Int) -> Bool {
  opaque

  every driven in 1..=drive { count_after(limit, timeline, start, driven) <= limit.max }
}
