// The rules for reports and corrections, through the calls that a daemon makes.

import /prompter { Driver }
import /tests/daemon { ask, code, far, near, on_the_road, route, stint, told, was }
import /tests/model { Early }

// ---- Which report is the last

test "a report that arrives late can't wipe out newer driving" {
  var driver = on_the_road()
  driver.report(200, code(:driving), 200)
  expect driver.report(201, code(:resting), 150) fails :out_of_order
  expect driver.advise(201, route).driving_left == 69
}

test "a correction doesn't change which reports are in order" {
  var driver = on_the_road()
  driver.correct(100, code(:working), -10, 90)
  expect driver.report(100, code(:resting), -1) fails :out_of_order
  expect driver.report(100, code(:resting), 0) succeeds
}

test "of two reports for one minute, the second holds" {
  var driver = on_the_road()
  driver.report(50, code(:resting), 50)
  driver.report(50, code(:working), 50)
  expect driver.activity_at(49) == :driving and driver.activity_at(50) == :working
}

test "a correction that ends now leaves the current activity going on" {
  var driver = on_the_road()
  driver.report(200, code(:resting), 200)
  driver.correct(260, code(:driving), 200, 260)
  expect driver.advise(260, route).prompt == :keep_resting(305)
}

// ---- Reports that overlap a correction

// The truck reported rest at 200, and the office has corrected the minutes from `start` up to 250.
fn corrected_rest(activity: Activity, start: Int) -> Driver {
  var driver = on_the_road()
  driver.report(200, code(:resting), 200)
  driver.correct(255, code(activity), start, 250)
  driver
}

test "rest that's reported again doesn't erase corrected driving" {
  var driver = corrected_rest(:driving, 210)
  driver.report(260, code(:resting), 200)
  expect told(driver, 260) == (:keep_resting(295), 30, :stint, near, 295)
}

test "driving that's reported again doesn't erase a corrected break" {
  var driver = on_the_road()
  driver.correct(150, code(:resting), 100, 145)
  driver.report(260, code(:driving), 0)
  expect told(driver, 260) == (:carry_on, 155, :stint, far, 330)
}

test "rest that's reported late goes around a correction, even one that changed nothing" {
  (activity, left) = each((Activity.driving, 30), (Activity.working, 70))
  var driver = on_the_road()
  driver.correct(255, code(activity), 210, 250)
  driver.report(260, code(:resting), 200)
  expect was(driver, :resting, 200, 210) and was(driver, activity, 210, 250)
  expect was(driver, :resting, 250, 261)
  expect told(driver, 260) == (:keep_resting(295), left, :stint, near, 295)
}

test "time that's corrected to unknown only becomes rest by another correction" {
  var driver = corrected_rest(:unknown, 210)
  driver.report(260, code(:resting), 205)
  expect was(driver, :unknown, 210, 250)
  expect told(driver, 260) == (:keep_resting(295), 30, :stint, near, 295)

  driver.correct(260, code(:resting), 210, 250)
  expect told(driver, 260) == (:resume, 270, :stint, far, none)
}

test "driving that's reported late replaces corrected rest, and no report takes it back" {
  var driver = corrected_rest(:resting, 200)
  driver.report(260, code(:driving), 230)
  expect was(driver, :resting, 200, 230) and was(driver, :driving, 230, 261)
  expect told(driver, 260) == (:stop_soon, 40, :stint, near, 261)

  driver.report(260, code(:resting), 230)
  expect was(driver, :driving, 230, 250) and was(driver, :resting, 250, 261)
  expect told(driver, 260) == (:keep_resting(280), 50, :stint, near, 280)
}

test "a lost link that's reported late doesn't erase corrected rest" {
  var driver = corrected_rest(:resting, 200)
  driver.report(260, code(:unknown), 220)
  expect was(driver, :resting, 200, 250) and was(driver, :unknown, 250, 261)
  expect told(driver, 260) == (:carry_on, 260, :stint, far, 330)
}

test "a report of the berth doesn't repeat a report of rest, or the other way round" {
  (first, second) = each((Activity.resting, Activity.berth), (Activity.berth, Activity.resting))
  var driver = on_the_road()
  driver.report(200, code(first), 200)
  driver.report(260, code(second), 200)
  expect was(driver, second, 200, 261)
}

test "only work and driving replace corrected berth, and the berth replaces nothing corrected" {
  other = each(Activity.all)
  var driver = corrected_rest(:berth, 210)
  driver.report(260, code(other), 205)
  expect was(driver, if other is :working | :driving { other } else { :berth }, 210, 250)

  driver = corrected_rest(other, 210)
  driver.report(260, code(:berth), 205)
  expect was(driver, other, 210, 250) and was(driver, :berth, 250, 261)
}

test "a repeat is refused for the same reasons as any report" {
  var driver = corrected_rest(:driving, 210)
  expect driver.report(199, code(:resting), 200) fails :in_the_future
  expect driver.report(max_minutes + 1, code(:resting), 200) fails :time_out_of_range
  expect driver.report(260, code(:driving), 0) fails :out_of_order
  expect driver == corrected_rest(:driving, 210)
}

// ---- Overtaken and resent reports

// The truck reported rest at 100 and again at 260. What it reported in between hasn't arrived.
fn parked_twice() -> Driver {
  var driver = on_the_road()
  driver.report(100, code(:resting), 100)
  driver.report(260, code(:resting), 260)
  driver
}

test "overtaken driving or work counts up to the next report" {
  activity = each(Activity.driving, Activity.working)
  var driver = parked_twice()
  driver.report(920, code(:working), 920)
  driver.report(921, code(activity), 110)
  expect was(driver, :resting, 100, 110) and was(driver, activity, 110, 260)
  expect was(driver, :resting, 260, 920) and was(driver, :working, 920, 922)
}

test "driving that began before a link was lost counts, and the link stays lost" {
  var driver = on_the_road()
  driver.report(250, code(:resting), 250)
  driver.report(296, code(:unknown), 296)
  driver.report(297, code(:driving), 280)
  expect was(driver, :resting, 250, 280) and was(driver, :driving, 280, 296)
  expect was(driver, :unknown, 296, 298)
}

test "overtaken work goes around driving and unknown time, and changes corrected rest" {
  var driver = parked_twice()
  driver.correct(260, code(:driving), 120, 130)
  driver.correct(260, code(:unknown), 130, 140)
  driver.correct(260, code(:berth), 140, 150)
  driver.report(261, code(:working), 110)
  expect was(driver, :working, 110, 120) and was(driver, :driving, 120, 130)
  expect was(driver, :unknown, 130, 140) and was(driver, :working, 140, 260)
}

test "an overtaken report leaves a change in the clock's last minute alone" {
  var driver = parked_twice()
  driver.report(max_minutes, code(:working), max_minutes)
  driver.report(max_minutes, code(:driving), each(110, 300))
  expect driver.activity_at(max_minutes) == :working
}

// Two reports begin at minute 100, and then the first is sent again.
fn resent(first: Activity, second: Activity, now: Int) -> Driver {
  var driver = on_the_road()
  driver.report(100, code(first), 100)
  driver.report(100, code(second), 100)
  driver.report(now, code(first), 100)
  driver
}

test "a resend can't take back driving or work that began in the same minute" {
  now = each(101, 255)
  expect resent(each(:resting, :berth, :working), :driving, now) fails :out_of_order
  expect resent(each(:resting, :berth), :working, now) fails :out_of_order
}

test "a resend holds within its minute, and a new report holds after it" {
  var late = on_the_road()
  late.report(100, code(:driving), 100)
  late.report(101, code(:resting), 100)
  for driver in [resent(:resting, :driving, 100), late] {
    expect was(driver, :resting, 100, 256) and driver.advise(255, route).driving_left == 270
  }
}

// ---- A clock that goes back

test "a driver whose reports are blocked by a jump of the clock isn't told to resume" {
  var driver = on_the_road()
  driver.report(250, code(:resting), 250)
  driver.report(9000, code(:resting), 9000)

  // The clock is put right, and the driver sets off after five minutes' rest.
  driver.report(255, code(:driving), 255)
  expect driver.report(290, code(:resting), 290) fails :out_of_order
  expect was(driver, :driving, 255, 9000)
  expect driver.advise(295, route) fails :clock_went_back
}

test "a correction that's made while the clock is ahead holds back advice until its end" {
  var driver = on_the_road()
  driver.report(100, code(:resting), 100)
  driver.correct(210, code(:resting), 100, 210)

  // The clock is put right, and the driver drives for ten minutes.
  driver.report(150, code(:driving), 150)
  driver.report(160, code(:resting), 160)
  expect was(driver, :resting, 100, 150) and was(driver, :driving, 150, 210)
  expect driver.activity_at(210) == :resting

  expect ask(driver, 209) fails :clock_went_back
  expect told(driver, 210) == (:resume, 210, :stint, far, none)
}

test "advice is refused while the clock is behind a change that a report has left standing" {
  var driver = corrected_rest(:driving, 210)
  driver.report(260, code(:resting), each(200, 205))
  expect driver.advise(249, route) fails :clock_went_back
  expect driver.advise(250, route) succeeds
}

test "advice is refused while the clock is behind a change between berth and rest" {
  expect corrected_rest(:berth, 210).advise(249, route) fails :clock_went_back
  expect corrected_rest(:berth, 210).advise(250, route)
    == corrected_rest(:resting, 210).advise(250, route)
}

// ---- Against the model

// Most reports begin this many minutes after the last, so that few are refused and many are
// repeats.
type Offset = Int where -1 <= it <= 2

type Step =
  | report(Activity, Offset)
  | report_from(Activity, Early)
  | report_in_same_minute(Activity)
  | correct(Activity, Early, Early)

fn report_to_both(
  edit driver: Driver,
  edit record: model.Record,
  now: Int,
  activity: Activity,
  since: Early,
) {
  if record.report(now, activity, since) {
    driver.report(now, code(activity), since)
  } else {
    expect driver.report(now, code(activity), since) fails :out_of_order
  }
}

fn compare_with_model(steps: [Step]) {
  var driver = Driver.new([stint], 30), record = model.Record {}
  for step in steps {
    match step {
      :report(activity, offset) => {
        since = Early.of((record.last_report?.1 else 0) + offset) else continue
        report_to_both(edit driver, edit record, 20, activity, since)
      }
      :report_from(activity, since) => report_to_both(edit driver, edit record, 20, activity, since)
      :report_in_same_minute(activity) => {
        since = record.last_report?.1 else 0
        report_to_both(edit driver, edit record, since, activity, since)
      }
      :correct(activity, a, b) => {
        record.correct(activity, min(a, b), max(a, b))
        driver.correct(20, code(activity), min(a, b), max(a, b))
      }
    }

    for minute, entry in record.minutes { expect driver.activity_at(minute) == entry.activity }
  }
}

test "reports and corrections agree with a list of minutes" (steps: List<Step>) {
  compare_with_model(steps)
}

// A generated report seldom runs into a correction in which several others begin.
test "they agree on an overtaken report, wherever it and a correction lie" {
  var steps: List<Step> = [:report_from(:resting, 0)]
  for _ in 0..3 { steps.push(:report(:berth, 2)) }
  start = each(0..8)
  steps.push(:correct(each(:unknown, :resting), start, each(start..=8)))
  steps.push(:report_from(each(:driving, :working), each(0..6)))
  compare_with_model(steps)
}

test "they agree on any four reports that begin in one minute" {
  var steps = List<Step>()
  for _ in 0..3 { steps.push(:report(each(Activity.all), 0)) }
  last = each(Activity.all)
  steps.push(each(:report(last, 0), :report_in_same_minute(last)))
  compare_with_model(steps)
}
