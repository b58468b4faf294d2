import ./limits { Limit }
import /tests/model { Cap, Company, History }
import /tests/timelines { timeline_of }

const stint = Limit { counted: :driving, max: 270, full_break: 45 }
const shift = Limit { counted: :elapsed, max: 780, full_break: 660 }

// The driver comes on duty at minute 0, drives the 270 minutes up to `end`, and then rests.
fn stint_ending_at(end: Minute) -> Timeline {
  timeline_of([(-1000, :resting), (0, :working), (end - 270, :driving), (end, :resting)])
}

test "the limit that binds first changes as the driver rests" {
  timeline = stint_ending_at(600)
  expect Forecast.new([shift, stint], timeline, 644).binding()
    == Binding { limit: 1, driving_left: 0 }
  expect Forecast.new([shift, stint], timeline, 645).binding()
    == Binding { limit: 0, driving_left: 135 }
}

test "a short break is no use if the shift runs out during it" {
  timeline = stint_ending_at(700)
  forecast = Forecast.new([stint, shift], timeline, 700)
  expect forecast.next_change(35) == 745
  expect forecast.next_change(36) == 700 + 660
  expect forecast.next_change(271) is none
}

test "a forecast agrees with the model" (company: Company, history: History, drive: Cap) {
  limits = company.limits()
  minutes = history.minutes()
  timeline = history.timeline()
  forecast = Forecast.new(limits, timeline, minutes.size)

  left = model.least_left(limits, minutes)
  expect forecast.binding().driving_left == left
  expect forecast.binding().limit
    == limits.find_where(it => model.driving_left(it, minutes) == left)

  var change: Int? = none
  for wait in reverse 0..=model.horizon {
    later = model.least_left(limits, model.carried_on(minutes, wait))
    if (later >= drive) != (left >= drive) { change = minutes.size + wait }
  }

  expect forecast.next_change(drive) == change
}
