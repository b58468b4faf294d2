// Works out which of a driver's rests add up to breaks.

import ./limits { ValidLimit }
import ./timeline { Rest, Time, max_minutes }

// Where a driver's rests leave them under one limit.
pub data Breaks {
  // When their last break ended.
  last_end: Time?,
  // How many of the rests had ended by then.
  used: Size,
  // How long their next rest has to be to complete a break, if a single rest can.
  rest_needed: Int?,
}

// ---- What a break is

// Whether each part can be given a rest of its own that's long enough, in the same order.
pub spec fn has_parts(parts: [Int], rests: [Rest]) -> Bool {
  decreases rests.size

  part = parts.last() else return true
  rest = rests.last() else return false
  earlier = rests[..rests.size - 1]
  has_parts(parts, earlier)
    or (rest.end - rest.start >= part and has_parts(parts[..parts.size - 1], earlier))
}

// Whether a rest of this length is a full break, or the last part of a split whose other parts are
// among the earlier rests.
pub spec fn completes_break(limit: ValidLimit, earlier: [Rest], length: Int) -> Bool {
  (limit.full_break is some(full) and length >= full) or any split in limit.splits {
    split.parts.last() is some(part)
      and length >= part
      and has_parts(split.parts[..split.parts.size - 1], earlier)
  }
}

// How many of the rests come before the end of the last break. A break is complete at the first
// rest that can complete it, and uses up all before that, so no rest is part of two breaks.
pub spec fn used_up(limit: ValidLimit, rests: [Rest]) -> Int {
  claim 0 <= result <= rests.size

  last = rests.last() else return 0
  earlier = rests[..rests.size - 1]
  used = used_up(limit, earlier)
  if completes_break(limit, earlier[used..], last.end - last.start) { rests.size } else { used }
}

// ---- Finding breaks

// Takes the rests oldest first.
pub fn find_breaks(limit: ValidLimit, rests: [Rest]) -> Breaks {
  spec used = used_up(limit, rests)

  claim result.used == used
  claim result.last_end == if used > 0 { some(rests[used - 1].end) } else { none }
  claim every length: Int {
    completes_break(limit, rests[used..], length)
      == (result.rest_needed is some(needed) and length >= needed)
  }

  claim if result.rest_needed is some(needed) { 1 <= needed <= max_minutes }
  claim if limit.full_break is not none { result.rest_needed is not none }

  // For each split, how many of its parts have been taken since the last break.
  var taken = List.filled(limit.splits.size, 0)
  var done: Size = 0
  for i, rest in rests {
    // `taken` is how far the rests since the last break have got through each split.
    invariant is_progress(limit, taken, rests[used_up(limit, rests[..i])..i])

    spec earlier = rests[used_up(limit, rests[..i])..i]
    proof needed_completes(limit, taken, earlier)
    if rest_needed(limit, taken) is some(needed) and rest.length() >= needed {
      done = i + 1
      taken.fill(0)
    } else {
      take_parts(limit, edit taken, rest.length())
    }
  }

  Breaks { last_end: rests.get(done - 1)?.end, used: done, rest_needed: rest_needed(limit, taken) }
}

// Returns the shortest of the full break and the last parts of the splits that lack only those.
fn rest_needed(limit: ValidLimit, taken: [Int]) -> Int? {
  proved require taken.size == limit.splits.size
  claim every length: Int {
    (result is some(needed) and length >= needed) == is_enough(limit, taken, taken.size, length)
  }

  claim if result is some(needed) { 1 <= needed <= max_minutes }

  var shortest = limit.full_break
  for i, split in limit.splits {
    if taken[i] == split.parts.size - 1 {
      part = split.parts[taken[i]]
      shortest = min(shortest else part, part)
    }
  }

  shortest
}

// Counts a rest that completes no break as the next part of each split that it's long enough for.
fn take_parts(limit: ValidLimit, edit taken: [Int], length: Int) {
  proved require taken.size == limit.splits.size
  proved require every i, split in limit.splits { 0 <= taken[i] < split.parts.size }
  claim every i, split in limit.splits {
    taken[i] == (old taken)[i] + if length >= split.parts[(old taken)[i]] { 1 } else { 0 }
  }

  for i, split in limit.splits {
    if length >= split.parts[taken[i]] { taken[i] += 1 }
  }
}

// ---- Lemmas

// Each split is unfinished, and has taken as many of its parts as these rests can make.
spec fn is_progress(limit: ValidLimit, taken: [Int], rests: [Rest]) -> Bool {
  taken.size == limit.splits.size
    and every i, split in limit.splits { has_taken(split.parts, taken[i], rests) }
}

spec fn has_taken(parts: [Int], taken: Int, rests: [Rest]) -> Bool {
  0 <= taken < parts.size
    and every count in 0..=parts.size { has_parts(parts[..count], rests) == (count <= taken) }
}

// A rest of this length is a full break, or finishes one of the first `count` splits.
spec fn is_enough(limit: ValidLimit, taken: [Int], count: Int, length: Int) -> Bool {
  (limit.full_break is some(full) and length >= full)
    or any i in 0..min(count, min(taken.size, limit.splits.size)) {
      taken[i] == limit.splits[i].parts.size - 1
        and limit.splits[i].parts.last() is some(part)
        and length >= part
    }
}

proof fn needed_completes(limit: ValidLimit, taken: [Int], rests: [Rest]) {
  require is_progress(limit, taken, rests)
  claim every length: Int {
    completes_break(limit, rests, length) == is_enough(limit, taken, taken.size, length)
  }
}

// With no splits, every break is a full one.
pub proof fn last_used_is_full(limit: ValidLimit, rests: [Rest]) {
  spec used = used_up(limit, rests)

  require limit.splits.is_empty()

  claim if used > 0 {
    limit.full_break is some(full) and rests[used - 1].length() >= full
  }

  if rests.size > 0 { last_used_is_full(limit, rests[..rests.size - 1]) }
}
