// Works out which of a driver's rests add up to breaks.

import ./limits { ValidLimit }
import ./timeline { Minute, Rest }

// Where a driver's rests leave them under one limit.
pub data Breaks {
  // When their last break ended.
  last_end: Minute?,
  // How long their next rest has to be to complete a break, if a single rest can.
  rest_needed: Int?,
}

// Takes the rests oldest first. A break is complete at the first rest that can complete it, and
// uses up all the rests before that, so none of them can be part of a second break.
pub fn find_breaks(limit: ValidLimit, rests: [Rest]) -> Breaks {
  // For each split, how many of its parts have been taken since the last break.
  var taken = List.filled(limit.splits.size, 0)
  var last_end: Minute? = none
  for rest in rests {
    if rest_needed(limit, taken) is some(needed) and rest.length() >= needed {
      last_end = rest.end
      taken.fill(0)
    } else {
      take_parts(limit, edit taken, rest.length())
    }
  }

  Breaks { last_end, rest_needed: rest_needed(limit, taken) }
}

// Returns the shortest of the full break and the last parts of the splits that lack only those.
fn rest_needed(limit: ValidLimit, taken: [Int]) -> Int? {
  var shortest = limit.full_break
  for i, split in limit.splits {
    if taken[i] == split.parts.size - 1 {
      part = split.parts[taken[i]]
      shortest = min(shortest else part, part)
    }
  }

  shortest
}

// Counts a rest that completes no break as the next part of each split that it's long enough for.
fn take_parts(limit: ValidLimit, edit taken: [Int], length: Int) {
  for i, split in limit.splits {
    if length >= split.parts[taken[i]] { taken[i] += 1 }
  }
}
