const daily = Limit { counted: :driving, max: 540, full_break: 660 }
const pairing = Pairing { berth: 420, least: 120, total: 600 }

test "a limit may recover by a break, by a window or by both" {
  expect daily.flaw() is none
  expect Limit { ..daily, window: 1440 }.flaw() is none
  expect Limit { ..daily, window: 541, full_break: none }.flaw() is none
}

test "every length is checked" {
  bad = each(Int.min_value(), -1, 0, max_minutes + 1)
  limit = each(
    Limit { ..daily, max: bad },
    Limit { ..daily, full_break: bad },
    Limit { ..daily, window: bad },
    Limit { ..daily, pairing: Pairing { ..pairing, berth: bad } },
    Limit { ..daily, pairing: Pairing { ..pairing, least: bad } },
    Limit { ..daily, pairing: Pairing { ..pairing, total: bad } },
    Limit { ..daily, splits: [Split { parts: [180, 540] }, Split { parts: [180, bad] }] },
  )

  expect limit.flaw() == :length_out_of_range
}

test "a limit that makes no sense is refused" {
  expect Limit { ..daily, splits: [Split { parts: [] }] }.flaw() == :split_without_parts
  expect Limit { ..daily, window: 540 }.flaw() == :window_too_short
  expect Limit { ..daily, full_break: none }.flaw() == :never_recovers
  expect Limit { counted: :elapsed, max: 840, window: 1440 }.flaw() == :never_recovers
}

test "only a limit on driving may let work count" {
  expect Limit { ..daily, work_counts: true }.flaw() is none
  expect Limit { ..daily, work_counts: true, counted: each(:duty, :elapsed) }.flaw()
    == :work_counts_on_duty_or_elapsed
}

test "a pairing's least may reach its berth length, and not exceed it" {
  expect Limit { ..daily, pairing: Pairing { ..pairing, least: 420 } }.flaw() is none
  expect Limit { ..daily, pairing: Pairing { ..pairing, least: 421 } }.flaw()
    == :least_exceeds_berth
}

test "a limit with a pairing has a full break, and no other way to get time back" {
  paired = Limit { ..daily, pairing }
  expect Limit { ..paired, counted: each(Counted.all) }.flaw() is none
  expect Limit { ..paired, full_break: none }.flaw() == :never_recovers
  expect Limit { ..paired, full_break: none, window: 1440 }.flaw() == :pairing_without_full_break

  mixed = each(
    Limit { ..paired, splits: [Split { parts: [180, 540] }] },
    Limit { ..paired, window: 1440 },
    Limit { ..paired, work_counts: true },
  )

  expect mixed.flaw() == :pairing_with_other_rules
}
