import /tests/daemon { code, on_the_road, route, stint, was }

test "a setup that can't be used is refused" {
  expect Driver.new([], 30) fails :no_limits
  expect Driver.new([stint], each(-1, max_minutes + 1)) fails :warning_out_of_range
  expect Driver.new([stint, Limit { ..stint, max: 0 }], 30) fails :bad_limit(BadLimit {
    index: 1,
    flaw: :length_out_of_range,
  })
}

test "a new driver has no time until their history is filled in" {
  var driver = Driver.new([stint], 30)
  driver.report(0, code(:driving), 0)
  expect driver.advise(10, route).prompt == :stop_now

  driver.correct(10, code(:resting), -45, 0)
  expect driver.advise(10, route).stop?.id == 8
}

test "a driver with no record gets advice, and their first report may be of any age" {
  var driver = Driver.new([stint], 30)
  expect driver.advise(each(-max_minutes, 0, max_minutes), route).prompt == :stop_now
  expect driver.report(0, code(:resting), -max_minutes) succeeds
}

test "a correction can make a break, and unmake it" {
  var driver = on_the_road()
  driver.report(100, code(:resting), 100)
  driver.report(115, code(:driving), 115)
  driver.report(200, code(:unknown), 200)
  driver.report(230, code(:driving), 230)
  expect driver.advise(230, route).stop is none

  driver.correct(230, code(:resting), 200, 230)
  expect driver.advise(230, route).driving_left == 270

  driver.correct(230, code(:working), 114, 115)
  expect driver.advise(230, route).driving_left == 270 - 185
}

test "a rest that's added can move a break earlier, and leave less time" {
  var driver = on_the_road()
  for start in [100, 200] {
    driver.report(start, code(:resting), start)
    driver.report(start + 30, code(:driving), start + 30)
  }

  expect driver.advise(230, route).driving_left == 270

  // Now the first half hour completes the split, and the second only begins another.
  driver.correct(230, code(:resting), 50, 65)
  expect driver.advise(230, route).driving_left == 200
}

test "working past a duty cap changes no advice once an earlier limit is used up" {
  duty = Limit { counted: Int(Counted.duty), max: 600, full_break: 660 }
  var driver = Driver.new([stint, duty], 30)
  driver.report(0, code(:resting), -660)
  driver.report(0, code(:driving), 0)
  driver.report(270, code(:working), 270)

  advice = driver.advise(270, route)
  expect advice.prompt == :stop_now and advice.binding_limit == 0 and advice.wake_at is none
  expect driver.advise(900, route) == advice
}

test "a truck in a jam loses its stop before the wake-up time, which only asking again shows" {
  expect on_the_road().advise(0, route).wake_at == 170
  expect on_the_road().advise(70, route).stop?.id == 8
  expect on_the_road().advise(71, route).stop?.id == 7
}

test "bad times are refused, and change nothing" {
  var driver = on_the_road()
  beyond = each(Int.min_value(), -max_minutes - 1, max_minutes + 1, Int.max_value())
  expect driver.report(100, code(:resting), beyond) fails :time_out_of_range
  expect driver.report(beyond, code(:resting), 100) fails :time_out_of_range
  expect driver.report(100, code(:resting), 101) fails :in_the_future
  expect driver.correct(100, code(:resting), beyond, 100) fails :time_out_of_range
  expect driver.correct(100, code(:resting), 50, 101) fails :in_the_future
  expect driver.correct(100, code(:resting), 50, 49) fails :ends_before_start
  expect driver.advise(beyond, route) fails :time_out_of_range
  expect driver.advise(-1, route) fails :clock_went_back
  expect driver == on_the_road()
}

test "a bad activity code is refused, and changes nothing" {
  var driver = on_the_road()
  bad = each(Int.min_value(), -1, 5, 7, 256 + code(:resting), Int.max_value())
  expect driver.report(100, bad, 100) fails :bad_activity
  expect driver.correct(100, bad, 0, 100) fails :bad_activity
  expect driver.report(100, bad, 101) fails :bad_activity
  expect driver == on_the_road()
}

test "a bad travel time is refused" {
  stop = Stop { id: 9, travel: each(-1, max_minutes + 1) }
  expect on_the_road().advise(10, route + [stop]) fails :bad_travel_time(2)
}

test "the largest times and lengths work" {
  longest = Limit { counted: Int(Counted.duty), max: max_minutes - 1, window: max_minutes }
  var driver = Driver.new([longest], max_minutes)
  driver.report(max_minutes, code(:resting), max_minutes)

  advice = driver.advise(max_minutes, [Stop { id: 1, travel: max_minutes - 1 }])
  expect advice.prompt == :keep_resting(max_minutes + 1)
}

// ---- Forgetting old history

test "forgetting what came before a full break changes no advice" {
  var driver = on_the_road()
  driver.report(200, code(:resting), 200)
  driver.report(245, code(:driving), 245)
  before = driver.advise(300, route)

  driver.correct(300, code(:unknown), -max_minutes, 200)
  expect driver.advise(300, route) == before
}

// Records a day's shift, and corrects to unknown from `start` up to the end of yesterday's.
fn Driver.work_and_trim(edit self, dawn: Int, start: Int) {
  @report(dawn, code(:driving), dawn)
  @correct(dawn + 200, code(:resting), dawn + 100, dawn + 145)
  @report(dawn + 400, code(:unknown), dawn + 400)
  @correct(dawn + 400, code(:unknown), start, dawn - 1440 + 400)

  var today = Timeline.new()
  today.set_between(dawn, dawn + 400, :driving)
  today.set_between(dawn + 100, dawn + 145, :resting)
  expect @record.timeline == today
}

test "a handle that's trimmed each day doesn't grow" {
  is_trimmed_from_the_start = each(true, false)
  var driver = Driver.new([stint], 30)
  for day in 0..1000 {
    dawn = day * 1440
    last_trim_end = dawn - 2 * 1440 + 400
    driver.work_and_trim(dawn, if is_trimmed_from_the_start { -max_minutes } else { last_trim_end })

    // The reports are the one that a handle starts with, the oldest real one and the last three.
    expect driver.record.corrected.spans.size == 2 and driver.record.reports.items.size <= 5
  }
}

test "a night that trimming leaves out can still take overtaken driving, until it's trimmed too" {
  var driver = Driver.new([stint], 30)
  for day in 0..1000 { driver.work_and_trim(day * 1440, (day - 1) * 1440) }

  now = 1000 * 1440
  expect driver.report(now, code(:driving), 399) fails :out_of_order
  driver.report(now, code(:driving), 400)
  expect was(driver, :driving, 400, 1440) and driver.activity_at(1440) is :unknown

  driver.correct(now, code(:unknown), -max_minutes, now)
  expect driver.record.corrected.spans.size == 1 and driver.record.reports.items.size == 2
}

test "a trimmed handle doesn't grow when its truck reports nothing new" {
  var driver = on_the_road()
  for day in 0..1000 {
    dawn = day * 1440
    driver.correct(dawn + 200, code(:resting), dawn + 100, dawn + 145)
    driver.correct(dawn + 200, code(:unknown), dawn - 1440, dawn)
    expect driver.record.corrected.spans.size == 2
  }
}
