import /tests/daemon { ask, code, far, near, on_the_road, stint, told, was }
import /tests/model { Early }

const route: List<Stop> = [Stop { id: 7, travel: 60 }, Stop { id: 8, travel: 200 }]

test "a setup that can't be used is refused" {
  expect Driver.new([], 30) fails :no_limits
  expect Driver.new([stint], each(-1, max_minutes + 1)) fails :warning_out_of_range
  expect Driver.new([stint, Limit { ..stint, max: 0 }], 30) fails :bad_limit(BadLimit {
    index: 1,
    flaw: :length_out_of_range,
  })
}

test "a new driver has no time until their history is filled in" {
  var driver = Driver.new([stint], 30)
  driver.report(0, code(:driving), 0)
  expect driver.advise(10, route).prompt == :stop_now

  driver.correct(10, code(:resting), -45, 0)
  expect driver.advise(10, route).stop?.id == 8
}

test "a driver with no record gets advice, and their first report may be of any age" {
  var driver = Driver.new([stint], 30)
  expect driver.advise(each(-max_minutes, 0, max_minutes), route).prompt == :stop_now
  expect driver.report(0, code(:resting), -max_minutes) succeeds
}

test "a correction can make a break, and unmake it" {
  var driver = on_the_road()
  driver.report(100, code(:resting), 100)
  driver.report(115, code(:driving), 115)
  driver.report(200, code(:unknown), 200)
  driver.report(230, code(:driving), 230)
  expect driver.advise(230, route).stop is none

  driver.correct(230, code(:resting), 200, 230)
  expect driver.advise(230, route).driving_left == 270

  driver.correct(230, code(:working), 114, 115)
  expect driver.advise(230, route).driving_left == 270 - 185
}

test "a rest that's added can move a break earlier, and leave less time" {
  var driver = on_the_road()
  for start in [100, 200] {
    driver.report(start, code(:resting), start)
    driver.report(start + 30, code(:driving), start + 30)
  }

  expect driver.advise(230, route).driving_left == 270

  // Now the first half hour completes the split, and the second only begins another.
  driver.correct(230, code(:resting), 50, 65)
  expect driver.advise(230, route).driving_left == 200
}

test "a report that arrives late can't wipe out newer driving" {
  var driver = on_the_road()
  driver.report(200, code(:driving), 200)
  expect driver.report(201, code(:resting), 150) fails :out_of_order
  expect driver.advise(201, route).driving_left == 69
}

test "a correction doesn't change which reports are in order" {
  var driver = on_the_road()
  driver.correct(100, code(:working), -10, 90)
  expect driver.report(100, code(:resting), -1) fails :out_of_order
  expect driver.report(100, code(:resting), 0) succeeds
}

test "a correction that ends now leaves the current activity going on" {
  var driver = on_the_road()
  driver.report(200, code(:resting), 200)
  driver.correct(260, code(:driving), 200, 260)
  expect driver.advise(260, route).prompt == :keep_resting(305)
}

test "working past a duty cap changes no advice once an earlier limit is used up" {
  duty = Limit { counted: Int(Counted.duty), max: 600, full_break: 660 }
  var driver = Driver.new([stint, duty], 30)
  driver.report(0, code(:resting), -660)
  driver.report(0, code(:driving), 0)
  driver.report(270, code(:working), 270)

  advice = driver.advise(270, route)
  expect advice.prompt == :stop_now and advice.binding_limit == 0 and advice.wake_at is none
  expect driver.advise(900, route) == advice
}

test "a driver whose reports are blocked by a jump of the clock isn't told to resume" {
  var driver = on_the_road()
  driver.report(250, code(:resting), 250)
  driver.report(9000, code(:resting), 9000)

  // The clock is put right, and the driver sets off after five minutes' rest.
  driver.report(255, code(:driving), 255)
  expect driver.report(290, code(:resting), 290) fails :out_of_order
  expect was(driver, :driving, 255, 9000)
  expect driver.advise(295, route) fails :clock_went_back
}

test "a correction that's made while the clock is ahead holds back advice until its end" {
  var driver = on_the_road()
  driver.report(100, code(:resting), 100)
  driver.correct(210, code(:resting), 100, 210)

  // The clock is put right, and the driver drives for ten minutes.
  driver.report(150, code(:driving), 150)
  driver.report(160, code(:resting), 160)
  expect was(driver, :resting, 100, 150) and was(driver, :driving, 150, 210)
  expect driver.activity_at(210) == :resting

  expect ask(driver, 209) fails :clock_went_back
  expect told(driver, 210) == (:resume, 210, :stint, far, none)
}

test "of two reports for one minute, the second holds" {
  var driver = on_the_road()
  driver.report(50, code(:resting), 50)
  driver.report(50, code(:working), 50)
  expect driver.activity_at(49) == :driving and driver.activity_at(50) == :working
}

test "a truck in a jam loses its stop before the wake-up time, which only asking again shows" {
  expect on_the_road().advise(0, route).wake_at == 170
  expect on_the_road().advise(70, route).stop?.id == 8
  expect on_the_road().advise(71, route).stop?.id == 7
}

test "bad times are refused, and change nothing" {
  var driver = on_the_road()
  beyond = each(Int.min_value(), -max_minutes - 1, max_minutes + 1, Int.max_value())
  expect driver.report(100, code(:resting), beyond) fails :time_out_of_range
  expect driver.report(beyond, code(:resting), 100) fails :time_out_of_range
  expect driver.report(100, code(:resting), 101) fails :in_the_future
  expect driver.correct(100, code(:resting), beyond, 100) fails :time_out_of_range
  expect driver.correct(100, code(:resting), 50, 101) fails :in_the_future
  expect driver.correct(100, code(:resting), 50, 49) fails :ends_before_start
  expect driver.advise(beyond, route) fails :time_out_of_range
  expect driver.advise(-1, route) fails :clock_went_back
  expect driver == on_the_road()
}

test "a bad activity code is refused, and changes nothing" {
  var driver = on_the_road()
  bad = each(Int.min_value(), -1, 5, 7, 256 + code(:resting), Int.max_value())
  expect driver.report(100, bad, 100) fails :bad_activity
  expect driver.correct(100, bad, 0, 100) fails :bad_activity
  expect driver.report(100, bad, 101) fails :bad_activity
  expect driver == on_the_road()
}

test "a bad travel time is refused" {
  stop = Stop { id: 9, travel: each(-1, max_minutes + 1) }
  expect on_the_road().advise(10, route + [stop]) fails :bad_travel_time(2)
}

test "forgetting what came before a full break changes no advice" {
  var driver = on_the_road()
  driver.report(200, code(:resting), 200)
  driver.report(245, code(:driving), 245)
  before = driver.advise(300, route)

  driver.correct(300, code(:unknown), -max_minutes, 200)
  expect driver.advise(300, route) == before
}

test "the largest times and lengths work" {
  longest = Limit { counted: Int(Counted.duty), max: max_minutes - 1, window: max_minutes }
  var driver = Driver.new([longest], max_minutes)
  driver.report(max_minutes, code(:resting), max_minutes)

  advice = driver.advise(max_minutes, [Stop { id: 1, travel: max_minutes - 1 }])
  expect advice.prompt == :keep_resting(max_minutes + 1)
}

// ---- Reports that overlap a correction

// The truck reported rest at 200, and the office has corrected the minutes from `start` up to 250.
fn corrected_rest(activity: Activity, start: Int) -> Driver {
  var driver = on_the_road()
  driver.report(200, code(:resting), 200)
  driver.correct(255, code(activity), start, 250)
  driver
}

test "rest that's reported again doesn't erase corrected driving" {
  var driver = corrected_rest(:driving, 210)
  driver.report(260, code(:resting), 200)
  expect told(driver, 260) == (:keep_resting(295), 30, :stint, near, 295)
}

test "driving that's reported again doesn't erase a corrected break" {
  var driver = on_the_road()
  driver.correct(150, code(:resting), 100, 145)
  driver.report(260, code(:driving), 0)
  expect told(driver, 260) == (:carry_on, 155, :stint, far, 330)
}

test "rest that's reported late goes around a correction, even one that changed nothing" {
  (activity, left) = each((Activity.driving, 30), (Activity.working, 70))
  var driver = on_the_road()
  driver.correct(255, code(activity), 210, 250)
  driver.report(260, code(:resting), 200)
  expect was(driver, :resting, 200, 210) and was(driver, activity, 210, 250)
  expect was(driver, :resting, 250, 261)
  expect told(driver, 260) == (:keep_resting(295), left, :stint, near, 295)
}

test "time that's corrected to unknown only becomes rest by another correction" {
  var driver = corrected_rest(:unknown, 210)
  driver.report(260, code(:resting), 205)
  expect was(driver, :unknown, 210, 250)
  expect told(driver, 260) == (:keep_resting(295), 30, :stint, near, 295)

  driver.correct(260, code(:resting), 210, 250)
  expect told(driver, 260) == (:resume, 270, :stint, far, none)
}

test "driving that's reported late replaces corrected rest, and no report takes it back" {
  var driver = corrected_rest(:resting, 200)
  driver.report(260, code(:driving), 230)
  expect was(driver, :resting, 200, 230) and was(driver, :driving, 230, 261)
  expect told(driver, 260) == (:stop_soon, 40, :stint, near, 261)

  driver.report(260, code(:resting), 230)
  expect was(driver, :driving, 230, 250) and was(driver, :resting, 250, 261)
  expect told(driver, 260) == (:keep_resting(280), 50, :stint, near, 280)
}

test "a lost link that's reported late doesn't erase corrected rest" {
  var driver = corrected_rest(:resting, 200)
  driver.report(260, code(:unknown), 220)
  expect was(driver, :resting, 200, 250) and was(driver, :unknown, 250, 261)
  expect told(driver, 260) == (:carry_on, 260, :stint, far, 330)
}

test "a report of the berth doesn't repeat a report of rest, or the other way round" {
  (first, second) = each((Activity.resting, Activity.berth), (Activity.berth, Activity.resting))
  var driver = on_the_road()
  driver.report(200, code(first), 200)
  driver.report(260, code(second), 200)
  expect was(driver, second, 200, 261)
}

test "only work and driving replace corrected berth, and the berth replaces nothing corrected" {
  other = each(Activity.all)
  var driver = corrected_rest(:berth, 210)
  driver.report(260, code(other), 205)
  expect was(driver, if other is :working | :driving { other } else { :berth }, 210, 250)

  driver = corrected_rest(other, 210)
  driver.report(260, code(:berth), 205)
  expect was(driver, other, 210, 250) and was(driver, :berth, 250, 261)
}

test "a repeat is refused for the same reasons as any report" {
  var driver = corrected_rest(:driving, 210)
  expect driver.report(199, code(:resting), 200) fails :in_the_future
  expect driver.report(max_minutes + 1, code(:resting), 200) fails :time_out_of_range
  expect driver.report(260, code(:driving), 0) fails :out_of_order
  expect driver == corrected_rest(:driving, 210)
}

test "advice is refused while the clock is behind a change that a report has left standing" {
  var driver = corrected_rest(:driving, 210)
  driver.report(260, code(:resting), each(200, 205))
  expect driver.advise(249, route) fails :clock_went_back
  expect driver.advise(250, route) succeeds
}

test "advice is refused while the clock is behind a change between berth and rest" {
  expect corrected_rest(:berth, 210).advise(249, route) fails :clock_went_back
  expect corrected_rest(:berth, 210).advise(250, route)
    == corrected_rest(:resting, 210).advise(250, route)
}

// Records a day's shift, and corrects to unknown from `start` up to the end of yesterday's.
fn Driver.work_and_trim(edit self, dawn: Int, start: Int) {
  @report(dawn, code(:driving), dawn)
  @correct(dawn + 200, code(:resting), dawn + 100, dawn + 145)
  @report(dawn + 400, code(:unknown), dawn + 400)
  @correct(dawn + 400, code(:unknown), start, dawn - 1440 + 400)

  var today = Timeline.new()
  today.set_between(dawn, dawn + 400, :driving)
  today.set_between(dawn + 100, dawn + 145, :resting)
  expect @record.timeline == today
}

test "a handle that's trimmed each day doesn't grow" {
  is_trimmed_from_the_start = each(true, false)
  var driver = Driver.new([stint], 30)
  for day in 0..1000 {
    dawn = day * 1440
    last_trim_end = dawn - 2 * 1440 + 400
    driver.work_and_trim(dawn, if is_trimmed_from_the_start { -max_minutes } else { last_trim_end })

    // The reports are the one that a handle starts with, the oldest real one and the last three.
    expect driver.record.corrected.spans.size == 2 and driver.record.reports.items.size <= 5
  }
}

test "a night that trimming leaves out can still take overtaken driving, until it's trimmed too" {
  var driver = Driver.new([stint], 30)
  for day in 0..1000 { driver.work_and_trim(day * 1440, (day - 1) * 1440) }

  now = 1000 * 1440
  expect driver.report(now, code(:driving), 399) fails :out_of_order
  driver.report(now, code(:driving), 400)
  expect was(driver, :driving, 400, 1440) and driver.activity_at(1440) is :unknown

  driver.correct(now, code(:unknown), -max_minutes, now)
  expect driver.record.corrected.spans.size == 1 and driver.record.reports.items.size == 2
}

test "a trimmed handle doesn't grow when its truck reports nothing new" {
  var driver = on_the_road()
  for day in 0..1000 {
    dawn = day * 1440
    driver.correct(dawn + 200, code(:resting), dawn + 100, dawn + 145)
    driver.correct(dawn + 200, code(:unknown), dawn - 1440, dawn)
    expect driver.record.corrected.spans.size == 2
  }
}

// ---- Overtaken and resent reports

// The truck reported rest at 100 and again at 260. What it reported in between hasn't arrived.
fn parked_twice() -> Driver {
  var driver = on_the_road()
  driver.report(100, code(:resting), 100)
  driver.report(260, code(:resting), 260)
  driver
}

test "overtaken driving or work counts up to the next report" {
  activity = each(Activity.driving, Activity.working)
  var driver = parked_twice()
  driver.report(920, code(:working), 920)
  driver.report(921, code(activity), 110)
  expect was(driver, :resting, 100, 110) and was(driver, activity, 110, 260)
  expect was(driver, :resting, 260, 920) and was(driver, :working, 920, 922)
}

test "driving that began before a link was lost counts, and the link stays lost" {
  var driver = on_the_road()
  driver.report(250, code(:resting), 250)
  driver.report(296, code(:unknown), 296)
  driver.report(297, code(:driving), 280)
  expect was(driver, :resting, 250, 280) and was(driver, :driving, 280, 296)
  expect was(driver, :unknown, 296, 298)
}

test "overtaken work goes around driving and unknown time, and changes corrected rest" {
  var driver = parked_twice()
  driver.correct(260, code(:driving), 120, 130)
  driver.correct(260, code(:unknown), 130, 140)
  driver.correct(260, code(:berth), 140, 150)
  driver.report(261, code(:working), 110)
  expect was(driver, :working, 110, 120) and was(driver, :driving, 120, 130)
  expect was(driver, :unknown, 130, 140) and was(driver, :working, 140, 260)
}

test "an overtaken report leaves a change in the clock's last minute alone" {
  var driver = parked_twice()
  driver.report(max_minutes, code(:working), max_minutes)
  driver.report(max_minutes, code(:driving), each(110, 300))
  expect driver.activity_at(max_minutes) == :working
}

// Two reports begin at minute 100, and then the first is sent again.
fn resent(first: Activity, second: Activity, now: Int) -> Driver {
  var driver = on_the_road()
  driver.report(100, code(first), 100)
  driver.report(100, code(second), 100)
  driver.report(now, code(first), 100)
  driver
}

test "a resend can't take back driving or work that began in the same minute" {
  now = each(101, 255)
  expect resent(each(:resting, :berth, :working), :driving, now) fails :out_of_order
  expect resent(each(:resting, :berth), :working, now) fails :out_of_order
}

test "a resend holds within its minute, and a new report holds after it" {
  var late = on_the_road()
  late.report(100, code(:driving), 100)
  late.report(101, code(:resting), 100)
  for driver in [resent(:resting, :driving, 100), late] {
    expect was(driver, :resting, 100, 256) and driver.advise(255, route).driving_left == 270
  }
}

// ---- Against the model

// Most reports begin this many minutes after the last, so that few are refused and many are
// repeats.
type Offset = Int where -1 <= it <= 2

type Step =
  | report(Activity, Offset)
  | report_from(Activity, Early)
  | report_in_same_minute(Activity)
  | correct(Activity, Early, Early)

fn report_to_both(
  edit driver: Driver,
  edit record: model.Record,
  now: Int,
  activity: Activity,
  since: Early,
) {
  if record.report(now, activity, since) {
    driver.report(now, code(activity), since)
  } else {
    expect driver.report(now, code(activity), since) fails :out_of_order
  }
}

fn compare_with_model(steps: [Step]) {
  var driver = Driver.new([stint], 30), record = model.Record {}
  for step in steps {
    match step {
      :report(activity, offset) => {
        since = Early.of((record.last_report?.1 else 0) + offset) else continue
        report_to_both(edit driver, edit record, 20, activity, since)
      }
      :report_from(activity, since) => report_to_both(edit driver, edit record, 20, activity, since)
      :report_in_same_minute(activity) => {
        since = record.last_report?.1 else 0
        report_to_both(edit driver, edit record, since, activity, since)
      }
      :correct(activity, a, b) => {
        record.correct(activity, min(a, b), max(a, b))
        driver.correct(20, code(activity), min(a, b), max(a, b))
      }
    }

    for minute, entry in record.minutes { expect driver.activity_at(minute) == entry.activity }
  }
}

test "reports and corrections agree with a list of minutes" (steps: List<Step>) {
  compare_with_model(steps)
}

// A generated report seldom runs into a correction in which several others begin.
test "they agree on an overtaken report, wherever it and a correction lie" {
  var steps: List<Step> = [:report_from(:resting, 0)]
  for _ in 0..3 { steps.push(:report(:berth, 2)) }
  start = each(0..8)
  steps.push(:correct(each(:unknown, :resting), start, each(start..=8)))
  steps.push(:report_from(each(:driving, :working), each(0..6)))
  compare_with_model(steps)
}

test "they agree on any four reports that begin in one minute" {
  var steps = List<Step>()
  for _ in 0..3 { steps.push(:report(each(Activity.all), 0)) }
  last = each(Activity.all)
  steps.push(each(:report(last, 0), :report_in_same_minute(last)))
  compare_with_model(steps)
}
