import ./limits { Limit, Split }
import ./timeline { Activity }
import /tests/model { History, SmallLimit }
import /tests/timelines { timeline_of }

// Returns the driving that's left at `now`, for a driver who rested until minute 0.
fn left(limit: ValidLimit, changes: [(Int, Activity)], now: Int) -> Int {
  timeline = timeline_of([(-20_000, :resting)] + changes)
  Tally.new(limit, timeline).driving_left(now)
}

const stint = Limit {
  counted: :driving,
  max: 270,
  full_break: 45,
  splits: [Split { parts: [15, 30] }],
}

test "a break gives the time back in its last minute" {
  expect left(stint, [(0, :driving), (200, :resting)], 244) == 70
  expect left(stint, [(0, :driving), (200, :resting)], 245) == 270
}

test "the first part of a split gives nothing back" {
  changes: List<(Int, Activity)> = [
    (0, :driving),
    (100, :resting),
    (115, :driving),
    (215, :resting),
  ]
  expect left(stint, changes, 244) == 70
  expect left(stint, changes, 245) == 270
}

test "work that counts can be a full break or a part of a split, alone or with rest" {
  limit = Limit { ..stint, work_counts: true }
  mixed: List<(Int, Activity)> = [(0, :driving), (200, :working), (210, :berth), (220, :working)]
  expect left(limit, mixed, 244) == 70 and left(limit, mixed, 245) == 270
  expect left(stint, mixed, 245) == 70

  split: List<(Int, Activity)> = [(0, :driving), (100, :working), (115, :driving), (215, :working)]
  expect left(limit, split, 244) == 70 and left(limit, split, 245) == 270
}

test "unknown time is driving, and never rest" {
  expect left(stint, [(0, :driving), (100, :unknown)], 200) == 70
  expect left(stint, [(0, :driving), (100, :resting), (110, :unknown), (111, :resting)], 150) == 169
}

test "a driver with no record has no time left, whatever the clock says" {
  limit = Limit { counted: :driving, max: max_minutes, full_break: 1 }
  expect Tally.new(limit, Timeline.new()).driving_left(each(-max_minutes, 0, max_minutes)) == 0
}

test "a short rest doesn't stop a limit on elapsed time" {
  shift = Limit { counted: :elapsed, max: 840, full_break: 600 }
  expect left(shift, [(0, :working), (300, :resting)], 800) == 40
  expect left(shift, [(0, :working), (300, :resting)], 900) == 840
}

test "minutes that leave a window during the drive are given back" {
  day = Limit { counted: :duty, max: 600, window: 1440 }
  expect left(day, [(0, :working), (500, :resting)], 1339) == 100
  expect left(day, [(0, :working), (500, :resting)], 1340) == 600
}

test "the driving that's left agrees with the model" (small: SmallLimit, history: History) {
  limit = small.limit()
  minutes = history.minutes()
  var timeline = Timeline.new()
  for minute, activity in minutes {
    timeline.set_from(minute, activity)
    tally = Tally.new(limit, timeline)
    for now in [minute, minute + 1] {
      expect tally.driving_left(now) == model.driving_left(limit, minutes[..now])
    }
  }
}
