// The US limits, through the calls that a daemon makes.

import /prompter { BadLimit, Driver, Limit }
import /src/limits { Pairing }
import /src/timeline { Activity, max_minutes }
import ./daemon { ask, far, near, told, us_day, us_shift, us_stint, was }

// These tests leave out the weekly limit, so that one night's rest is all the history they need.
const daily: List<Limit> = [us_stint, us_day, us_shift]

type Spells = List<(Activity, Int)>

// The driver rested from -600 to 0, had spells of these lengths, and then took up `last`.
fn after(spells: [(Activity, Int)], last: Activity, limits: [Limit] = daily) -> Driver {
  var driver = Driver.new(limits, 30), now = 0
  driver.report(0, Int(Activity.resting), -600)
  for (activity, length) in spells {
    driver.report(now, Int(activity), now)
    now += length
  }

  driver.report(now, Int(last), now)
  driver
}

test "a night in the berth stops the shift once it's a berth rest" {
  driver = after([(:driving, 360)], :berth)
  expect told(driver, 660) == (:resume, 180, :shift, far, 741)
  expect ask(driver, 741).prompt == :keep_resting(780)
  expect told(driver, 840) == (:resume, 300, :day, far, none)
  expect told(after([(:driving, 360)], :resting), 840) == (:keep_resting(960), 0, :shift, near, 960)
}

test "a short rest pairs with a berth rest, unless one minute of that is corrected" {
  var driver = after([(:driving, 360), (:berth, 480), (:driving, 300)], :resting)
  expect told(driver, 1140) == (:keep_resting(1260), 0, :day, near, 1260)
  expect told(driver, 1260) == (:resume, 360, :day, far, none)

  driver.correct(1260, Int(each(Activity.unknown, Activity.resting)), 600, 601)
  expect told(driver, 1260) == (:keep_resting(1740), 0, :day, near, 1740)
}

test "the second rest of one pair can be the first of the next" {
  spells: Spells = [
    (:driving, 360),
    (:berth, 480),
    (:driving, 300),
    (:resting, 120),
    (:driving, 360),
  ]
  expect ask(after(spells, :berth), 1620).prompt == :keep_resting(2100)
  expect told(after(spells, :berth), 2100) == (:resume, 300, :day, far, none)
  expect ask(after(spells, :resting), 1620).prompt == :keep_resting(2220)
}

test "a short rest that comes first counts until it's paired" {
  spells: Spells = [(:working, 120), (:driving, 180), (:resting, 180), (:driving, 300)]
  expect told(after(spells, :driving), 780) == (:stop_soon, 60, :shift, near, 781)
  expect ask(after(spells, :berth), 780).prompt == :keep_resting(1200)
  expect told(after(spells, :berth), 1200) == (:resume, 360, :day, far, none)
}

test "rest that adjoins a berth rest is left out with it, and makes a full break with it" {
  spells: Spells = [(:driving, 360), (:berth, 420)]
  expect told(after(spells, :resting), 840) == (:resume, 300, :day, far, none)
  expect ask(after(spells, :resting, [us_shift]), 840).driving_left == 480
  expect told(after(spells, :resting), 960) == (:resume, 480, :stint, far, none)
  expect ask(after(spells, :resting, [us_day]), 960).driving_left == 660
}

test "a minute out of the berth spoils a berth rest" {
  driver = after([(:driving, 360), (:berth, 240), (:resting, 1)], :berth)
  expect told(driver, 840) == (:keep_resting(960), 0, :shift, near, 960)
}

test "of two short rests that pair with a berth rest, only the longer is left out" {
  spells: Spells = [
    (:driving, 60),
    (:berth, 480),
    (:driving, 60),
    (:resting, 180),
    (:working, 400),
    (:resting, 120),
    (:working, 60),
  ]

  expect told(after(spells, :driving), 1360) == (:carry_on, 200, :shift, far, 1430)
}

test "work and rest make the half-hour break together, unless unknown time comes between" {
  expect ask(after([(:driving, 420), (:working, 10)], :resting), 430).prompt == :keep_resting(450)

  joined = after([(:driving, 420), (:working, 10), (:resting, 20)], :driving)
  expect told(joined, 450) == (:carry_on, 240, :day, far, 520)

  broken = after([(:driving, 420), (:working, 10), (:unknown, 1), (:resting, 19)], :driving)
  expect told(broken, 450) == (:stop_soon, 59, :stint, near, 451)
}

test "a working driver is told to stop until their work has made the break" {
  driver = after([(:driving, 480)], :working)
  expect ask(driver, 480).prompt == :stop_now and ask(driver, 480).wake_at == 510
  expect told(driver, 510) == (:carry_on, 180, :day, far, 741)
}

test "a late report of the berth doesn't replace corrected work" {
  var driver = after([(:driving, 360)], :resting)
  driver.correct(840, Int(Activity.working), 360, 840)
  driver.report(840, Int(Activity.berth), 360)
  expect was(driver, :working, 360, 840)
  expect driver.activity_at(840) == :berth
  expect told(driver, 840) == (:keep_resting(1440), 0, :shift, near, 1440)
}

test "a full break is in no pair" {
  spells: Spells = [(:driving, 100), (:berth, 600), (:driving, 100), (:resting, 120)]
  expect ask(after(spells, :driving, [us_shift]), 920).driving_left == 840 - 220
}

test "a pair gives time to a driver with no break on record, and a berth rest alone doesn't" {
  var driver = Driver.new(daily, 30)
  driver.report(0, Int(Activity.berth), 0)
  driver.report(480, Int(Activity.working), 480)
  driver.report(500, Int(Activity.resting), 500)
  expect told(driver, 619) == (:keep_resting(620), 0, :day, near, 620)
  expect told(driver, 620) == (:resume, 480, :stint, far, none)
}

test "the largest pairing works at the end of the clock" {
  length = max_minutes - 1
  longest = Limit {
    ..us_shift,
    max: max_minutes,
    full_break: max_minutes,
    pairing: Pairing { berth: length, least: length, total: max_minutes },
  }

  var driver = Driver.new([longest], 30)
  driver.report(0, Int(Activity.berth), -length)
  driver.report(0, Int(Activity.driving), 0)
  driver.report(max_minutes, Int(Activity.resting), max_minutes - 200)
  expect ask(driver, max_minutes).prompt == :keep_resting(max_minutes - 200 + length)
}

test "a setup that misuses work_counts or a pairing names the limit" {
  expect Driver.new(
    [us_stint, us_day, Limit { ..us_shift, work_counts: true }],
    30,
  ) fails :bad_limit(BadLimit { index: 2, flaw: :work_counts_on_duty_or_elapsed })

  expect Driver.new([us_stint, Limit { ..us_day, window: 1440 }], 30) fails :bad_limit(BadLimit {
    index: 1,
    flaw: :pairing_with_other_rules,
  })
}
