// The company's limits, and the test that each has to pass before it's used.

import ./timeline { Counted, max_minutes }

// A break that's taken as separate rests. Each part is the least length of one rest, in minutes,
// and the rests have to come in this order.
pub data Split { parts: List<Int> }

// Lets two rests give time back, as under the US sleeper-berth rule. All lengths are in minutes.
pub data Pairing {
  // One of the two has to hold this many unbroken minutes in the berth.
  berth: Int,
  // Each has to be this long.
  least: Int,
  // Together they have to be this long.
  total: Int,
}

// A limit whose `counted` has been decoded. prompter.stet's Limit says what each field means.
pub data Limit {
  counted: Counted,
  max: Int,
  full_break: Int? = none,
  splits: List<Split> = [],
  window: Int? = none,
  work_counts: Bool = false,
  pairing: Pairing? = none,
}

// Why a limit can't be used.
pub type Flaw =
  // A length is below 1, or above max_minutes.
  | length_out_of_range
  | split_without_parts
  // The window is no longer than the cap, so the limit could never bind.
  | window_too_short
  // No amount of rest is sure to give time back. A limit needs a full break or a window, and one
  // on elapsed time needs a full break.
  | never_recovers
  // `counted` isn't one of Counted's values.
  | bad_counted
  // A limit on duty or elapsed time lets work count toward its breaks.
  | work_counts_on_duty_or_elapsed
  // A pairing's `least` is longer than its `berth`.
  | least_exceeds_berth
  | pairing_without_full_break
  // A limit with a pairing has splits or a window, or lets work count.
  | pairing_with_other_rules

fn is_length(minutes: Int) -> Bool { 1 <= minutes <= max_minutes }

spec fn Limit.has_lengths_in_range(self) -> Bool {
  1 <= @max <= max_minutes
    and (if @full_break is some(length) { 1 <= length <= max_minutes })
    and (if @window is some(length) { 1 <= length <= max_minutes })
    and (if @pairing is some(pairing) {
      1 <= pairing.berth <= max_minutes
        and 1 <= pairing.least <= max_minutes
        and 1 <= pairing.total <= max_minutes
    })
    and every split in @splits {
      every part in split.parts { 1 <= part <= max_minutes }
    }
}

pub fn Limit.flaw(self) -> Flaw? {
  spec has_empty_split = any split in @splits { split.parts.size == 0 }
  spec has_short_window = @window is some(length) and length <= @max
  spec recovers = @full_break is not none or (@window is not none and @counted is not :elapsed)
  spec work_undoes_itself = @work_counts and @counted is :duty | :elapsed
  spec has_long_least = @pairing is some(pairing) and pairing.least > pairing.berth
  spec pairs_without_break = @pairing is not none and @full_break is none
  spec mixes_rules =
    @pairing is not none and (@splits.size > 0 or @window is not none or @work_counts)

  claim match result {
    none => {
      @has_lengths_in_range()
        and not has_empty_split
        and not has_short_window
        and recovers
        and not work_undoes_itself
        and not has_long_least
        and not pairs_without_break
        and not mixes_rules
    }
    some(:length_out_of_range) => not @has_lengths_in_range()
    some(:split_without_parts) => has_empty_split
    some(:window_too_short) => has_short_window
    some(:never_recovers) => not recovers
    some(:bad_counted) => false
    some(:work_counts_on_duty_or_elapsed) => work_undoes_itself
    some(:least_exceeds_berth) => has_long_least
    some(:pairing_without_full_break) => pairs_without_break
    some(:pairing_with_other_rules) => mixes_rules
  }

  if not is_length(@max)
      or (@full_break is some(length) and not is_length(length))
      or (@window is some(length) and not is_length(length))
      or (@pairing is some(pairing)
        and not (is_length(pairing.berth)
          and is_length(pairing.least)
          and is_length(pairing.total)))
      or @splits.any(split => split.parts.any(part => not is_length(part))) {
    return :length_out_of_range
  }

  if @splits.any(split => split.parts.is_empty()) { return :split_without_parts }
  if @window is some(window) and window <= @max { return :window_too_short }
  if @full_break is none and (@window is none or @counted is :elapsed) { return :never_recovers }
  if @work_counts and @counted is not :driving { return :work_counts_on_duty_or_elapsed }

  pairing = try @pairing
  if pairing.least > pairing.berth { return :least_exceeds_berth }
  if @full_break is none { return :pairing_without_full_break }
  if not @splits.is_empty() or @window is not none or @work_counts {
    return :pairing_with_other_rules
  }

  none
}

pub type ValidPairing = Pairing
  where 1 <= it.least <= it.berth <= max_minutes and 1 <= it.total <= max_minutes

pub type ValidLimit = Limit where it.flaw() is none
