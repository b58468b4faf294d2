import ./limits { Limit, Pairing, Split }
import ./timeline { Activity }
import /tests/model { Company, History, Nearby, Route, Short, Told, stops_after }
import /tests/timelines { followed_by, timeline_of }

const stint_and_shift: Limits = [
  Limit { counted: :driving, max: 270, full_break: 45, splits: [Split { parts: [15, 30] }] },
  Limit { counted: :duty, max: 600, full_break: 660 },
]

// Advises a driver who rested until minute 0, with 30 minutes' warning. A stop's id is its index.
fn advice_at(
  now: Minute,
  changes: [(Int, Activity)],
  travels: [Int],
  departure: Minute? = none,
) -> Advice {
  timeline = timeline_of([(-1000, :resting)] + changes)
  stops = List.filled_by(travels.size, id => Stop { id, travel: travels[id] })
  advise(stint_and_shift, 30, timeline, now, stops, departure)
}

const driving: List<(Int, Activity)> = [(0, :driving)]
const working: List<(Int, Activity)> = [(0, :working)]
const parked: List<(Int, Activity)> = [(0, :driving), (250, :resting)]

test "a driver is warned as the last stop within reach comes near" {
  expect advice_at(200, driving, [10, 31, 71]).prompt == :carry_on
  advice = advice_at(200, driving, [10, 30, 71])
  expect advice.prompt == :stop_soon and advice.stop?.id == 1
  expect advice.binding_limit == 0 and advice.driving_left == 70
}

test "a driver is told at once when no stop is in reach" {
  expect advice_at(200, driving, [70]).stop?.id == 0
  for advice in [advice_at(200, driving, [71]), advice_at(200, driving, [])] {
    expect advice.prompt == :no_stop_in_reach and advice.stop is none
  }
}

test "a driver with no time left is told to stop, here if there's a place" {
  now = each(270, 300)
  expect advice_at(now, driving, [1]).prompt == :stop_now
  expect advice_at(now, driving, [1]).stop is none
  expect advice_at(now, driving, [1, 0]).stop?.id == 1
}

test "a driver at a dock is warned while the nearest stop is still in reach" {
  expect advice_at(549, working, [20, 40]).prompt == :carry_on
  expect advice_at(550, working, [20, 40]).prompt == :stop_soon
  expect advice_at(580, working, [20, 40]).stop?.id == 0
  expect advice_at(581, working, [20, 40]).prompt == :no_stop_in_reach
  expect advice_at(600, working, [20, 40]).prompt == :stop_now
}

test "a driver rests until the next stop is in reach" {
  expect advice_at(294, parked, [0, 50]).prompt == :keep_resting(295)
  expect advice_at(295, parked, [0, 50]).prompt == :resume
}

test "a driver isn't sent on only to be stopped again at once" {
  expect advice_at(250, parked, [0, 10, 50]).prompt == :keep_resting(295)

  // The end of the route is worth driving to, however near it is.
  expect advice_at(250, parked, [0, 10]).prompt == :resume
}

test "a rested driver isn't sent out with nowhere to park" {
  expect advice_at(2000, parked, [0, 271]).prompt == :no_stop_in_reach
  expect advice_at(2000, parked, []).prompt == :no_stop_in_reach
}

test "the stop is the last that the model can reach, and a resumed driver has one ahead" (
  company: Company,
  history: History,
  route: Route,
  warning: Short,
) {
  minutes = history.minutes()
  advice = advise(company.limits(), warning, history.timeline(), minutes.size, route.stops())
  left = model.least_left(company.limits(), minutes)
  expect advice.driving_left == left
  expect advice.stop
    == route.stops().filter(stop => stop.travel <= left).max_by(stop => stop.travel)
  if advice.prompt is :resume { expect advice.stop is some(stop) and stop.travel > 0 }
}

test "a driver is told to keep resting until the very minute that's given" (
  company: Company,
  history: History,
  route: Route,
  warning: Short,
  lead: Lead,
) {
  (timeline, now) = followed_by(history, each(:resting, :berth))
  departure: Minute? = if each(true, false) { now + lead } else { none }

  :keep_resting(until) =
    advise(company.limits(), warning, timeline, now, route.stops(), departure).prompt else return
  expect until > now
  for minute in now..=until {
    advice = advise(company.limits(), warning, timeline, minute, route.stops(), departure)
    if minute < until {
      expect advice.prompt == :keep_resting(until)
    } else {
      expect advice.driving_left > 0 and advice.prompt is :resume | :no_stop_in_reach
    }
  }
}

test "the daemon is woken for the warning, and again if the driver passes the stop" {
  expect advice_at(200, driving, [10, 60, 80]).wake_at == 230
  expect advice_at(230, driving, [30, 50]).wake_at == 261
  expect advice_at(261, driving, [19]).wake_at == 270
}

test "a driver whose work counts is told to stop until the break gives time back" {
  limits: Limits = [Limit { counted: :driving, max: 480, full_break: 30, work_counts: true }]
  timeline = timeline_of([(-30, :working), (0, :driving), (480, :working)])
  stops = [Stop { id: 1, travel: 0 }]
  advice = advise(limits, 30, timeline, each(480, 509), stops)
  expect advice.prompt == :stop_now and advice.wake_at == 510
  expect advise(limits, 30, timeline, 510, stops).prompt == :carry_on
}

test "the daemon sleeps through a rest" {
  expect advice_at(250, parked, [0, 50]).wake_at == 295
  expect advice_at(295, parked, [0, 50]).wake_at is none
}

test "the wake-up time is the first minute at which asking again gives a new prompt or stop" (
  company: Company,
  history: History,
  route: Route,
  warning: Nearby,
) {
  limits = company.limits()
  activity = each(Activity.all)
  (timeline, began) = followed_by(history, activity)

  advice = List.filled_by(2 * model.horizon, wait => {
    advise(limits, warning, timeline, began + wait, stops_after(route.stops(), activity, wait))
  })

  for wait, first in advice[..model.horizon] {
    change = advice[wait..].find_where(
      later => later.prompt != first.prompt or later.stop?.id != first.stop?.id
    )
    expect first.wake_at == change.map(minutes => began + wait + minutes)
  }
}

// Asks in each minute of an activity that follows the history.
fn compare_with_model(
  limits: Limits,
  warning: Length,
  history: History,
  activity: Activity,
  route: Route,
  departure: Minute? = none,
) {
  (timeline, began) = followed_by(history, activity)

  expected = model.prompts(limits, warning, history.minutes(), activity, route.stops(), departure)
  for wait, told in expected {
    now = began + wait
    ahead = stops_after(route.stops(), activity, wait)
    advice = advise(limits, warning, timeline, now, ahead, departure)
    expect Told { prompt: advice.prompt, stop_id: advice.stop?.id } == told
    expect advice.wake_at
      == expected[wait..].find_where(later => later != told).map(sleep => now + sleep)
  }
}

test "the prompt, the stop and the wake-up time agree with the model" (
  company: Company,
  history: History,
  route: Route,
  warning: Nearby,
) {
  for activity in Activity.all {
    compare_with_model(company.limits(), warning, history, activity, route)
  }
}

// Generated limits seldom pull in opposite directions while a stop is in reach.
test "they agree with the model while one limit gives time back and another runs out" {
  limits: Limits = [
    Limit { counted: :driving, max: 8, window: 12 },
    Limit { counted: each(:duty, :elapsed), max: 14, full_break: 13 },
  ]

  history = History {
    is_rested: true,
    spells: [model.Spell { activity: :driving, length: each(2, 6) }],
  }

  route = Route { travels: each([], [0], [1], [0, 4], [3, 2, 3], [9, 5, 1], [9]) }
  for activity in Activity.all {
    for warning in [0, 2, 6] {
      compare_with_model(limits, warning, history, activity, route)
    }
  }
}

test "with no pairing and no work that counts, berth time gets the advice that rest does" (
  company: Company,
  history: History,
  route: Route,
  warning: Nearby,
) {
  var as_rest = Timeline.new()
  for minute, activity in history.minutes() {
    as_rest.set_from(minute, if activity is :berth { :resting } else { activity })
  }

  limits: Limits = company.plain_limits()
  now = history.minutes().size
  expect advise(limits, warning, history.timeline(), now, route.stops())
    == advise(limits, warning, as_rest, now, route.stops())
}

// Generated histories seldom hold several rests that pair and no full break.
test "they agree with the model through a third rest, under a pairing" {
  pairing = Pairing { berth: 3, least: 2, total: each(5, 7) }
  limits: Limits = [
    Limit { counted: :driving, max: 4, full_break: 9, pairing },
    Limit { counted: :elapsed, max: 12, full_break: 9, pairing },
  ]

  var history = History { is_rested: true, spells: [] }
  for _ in 0..2 {
    history.spells.push(model.Spell { activity: :driving, length: 1 })
    history.spells.push(model.Spell { activity: each(:resting, :berth), length: each(2, 3, 5) })
  }

  history.spells.push(model.Spell { activity: :driving, length: 1 })
  for activity in Activity.all {
    compare_with_model(limits, 1, history, activity, Route { travels: [0, 1, 2, 3] })
  }
}

// ---- A planned departure

test "a plan doesn't send off a driver who can't yet reach a stop ahead" {
  travels: List<Int> = each([0, 21], [21])
  before = advice_at(279, parked, travels, departure: 280)
  expect before.prompt == :keep_resting(295) and before.wake_at == 295

  due = advice_at(280, parked, travels, departure: 280)
  expect due.prompt == :keep_resting(295) and due.wake_at == 295
}

test "a plan doesn't send off a rested driver with nowhere to park" {
  travels: List<Int> = each([], [0], [0, 271])
  expect advice_at(1999, parked, travels, departure: 2000).prompt == :keep_resting(2000)
  expect advice_at(2000, parked, travels, departure: 2000).prompt == :no_stop_in_reach
}

test "a plan doesn't send a driver on to a near stop, only to be stopped again" {
  departure = each(280, 294)
  advice = advice_at(each(250, departure), parked, [0, 20, 50], departure)
  expect advice.prompt == :keep_resting(295) and advice.stop?.id == 1 and advice.wake_at == 295
  expect advice_at(295, parked, [0, 20, 50], departure).prompt == :resume
}

// The minutes from the start of an activity to the departure.
type Lead = Int where -2 <= it <= model.horizon - 2

test "with a plan, the prompt, the stop and the wake-up time agree with the model" (
  company: Company,
  history: History,
  route: Route,
  warning: Nearby,
  lead: Lead,
) {
  departure = history.minutes().size + lead
  for activity in Activity.all {
    compare_with_model(company.limits(), warning, history, activity, route, departure)
  }
}

// A generated plan seldom falls in the very minute at which a stop comes or goes.
test "they agree with the model for a plan in any minute of a rest that loses and regains stops" {
  limits: Limits = [
    Limit { counted: :driving, max: 8, full_break: 4 },
    Limit { counted: :elapsed, max: 16, full_break: 13 },
  ]

  history = History { is_rested: true, spells: [model.Spell { activity: :driving, length: 6 }] }
  route = Route { travels: each([], [0], [0, 4], [0, 1, 5], [9]) }
  departure = history.minutes().size + each(-1..16)
  compare_with_model(limits, 2, history, each(:resting, :berth), route, departure)
}
