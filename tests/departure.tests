// A planned departure, through the calls that a daemon makes, under the sample daemon's limits.

import /prompter { Driver }
import /src/timeline { Activity, max_minutes }
import ./daemon { ask, far, near, on_the_road, told, us, usual }

fn resting_from_270_to_360() -> Driver {
  var driver = on_the_road(usual)
  driver.take_up(:resting, 270)
  driver.plan_departure(360)
  driver
}

fn Driver.take_up(edit self, activity: Activity, now: Int) { @report(now, Int(activity), now) }

test "a driver in the berth gets one prompt until their departure" {
  var driver = on_the_road(us)
  driver.take_up(:berth, 360)
  driver.plan_departure(840)
  expect told(driver, 360) == (:keep_resting(840), 120, :stint, far, 741)
  expect told(driver, 741) == (:keep_resting(840), 99, :shift, near, 780)
  expect told(driver, 780) == (:keep_resting(840), 300, :day, far, 840)
  expect told(driver, 840) == (:resume, 300, :day, far, none)
}

test "a plan that's given on the road takes effect once the driver rests" {
  var driver = on_the_road(usual)
  driver.plan_departure(195)
  expect ask(driver, 100) == ask(on_the_road(usual), 100)

  driver.take_up(:resting, 150)
  expect told(driver, each(190, 194)) == (:keep_resting(195), 120, :stint, far, 195)
  expect told(driver, 195) == (:resume, 270, :stint, far, 681)
}

test "a plan holds past the end of a break" {
  driver = resting_from_270_to_360()
  expect told(driver, 270) == (:keep_resting(360), 0, :stint, near, 315)
  expect told(driver, 315) == (:keep_resting(360), 270, :stint, far, 360)
  expect told(driver, 360) == (:resume, 270, :stint, far, 681)
}

test "a plan can be replaced, moved into the past or cleared" {
  var driver = resting_from_270_to_360()
  driver.plan_departure(330)
  expect told(driver, 320) == (:keep_resting(330), 270, :stint, far, 330)

  driver.plan_departure(each(none, some(300)))
  expect told(driver, 320) == (:resume, 270, :stint, far, 681)
}

test "clearing is accepted when there's no plan" {
  var driver = on_the_road(usual)
  driver.plan_departure(none)
  expect driver == on_the_road(usual)
}

test "reports and corrections leave a plan in place" {
  var driver = resting_from_270_to_360()
  driver.take_up(:working, 320)
  expect told(driver, 320) == (:carry_on, 270, :stint, far, 681)
  driver.take_up(:unknown, 325)
  expect told(driver, 325) == (:carry_on, 270, :stint, far, 395)
  driver.take_up(:resting, 330)
  expect told(driver, 330) == (:keep_resting(360), 265, :stint, far, 360)
  driver.correct(330, Int(Activity.working), 325, 330)
  expect told(driver, 330) == (:keep_resting(360), 270, :stint, far, 360)
}

test "a plan that's out of range is refused, and the old one stays" {
  var driver = resting_from_270_to_360()
  expect driver.plan_departure(each(10_000_000_001, -10_000_000_001)) fails :time_out_of_range
  expect ask(driver, 320).prompt == :keep_resting(360)
}

test "a plan may be at either end of the clock" {
  var driver = resting_from_270_to_360()
  driver.plan_departure(max_minutes)
  expect told(driver, 1000) == (:keep_resting(max_minutes), 270, :stint, far, max_minutes)
  expect told(driver, max_minutes) == (:resume, 270, :stint, far, none)

  driver.plan_departure(-max_minutes)
  expect told(driver, 1000) == (:resume, 270, :stint, far, none)
}

test "a driver isn't told to resume at a departure before their break ends, or after their shift" {
  var driver = resting_from_270_to_360()
  driver.plan_departure(300)
  expect told(driver, 270) == (:keep_resting(315), 0, :stint, near, 315)
  expect told(driver, 300) == (:keep_resting(315), 0, :stint, near, 315)

  driver.plan_departure(800)
  expect told(driver, 799) == (:keep_resting(930), 0, :shift, near, 930)
  expect told(driver, 800) == (:keep_resting(930), 0, :shift, near, 930)
}
