// Helpers for tests that make a daemon's calls, under the sample daemon's limits.

import /prompter { Driver, Limit }
import /src/advice { Advice }
import /src/limits { Pairing, Split }
import /src/prompts { Prompt }
import /src/stops { Stop }
import /src/timeline { Activity, Counted }

// ---- Limits

// Every list of limits here is in this order.
pub type LimitName = stint | day | shift | week

pub const stint = Limit {
  counted: Int(Counted.driving),
  max: 270,
  full_break: 45,
  splits: [Split { parts: [15, 30] }],
}

pub const usual: List<Limit> = [
  stint,
  Limit { counted: Int(Counted.driving), max: 540, full_break: 660 },
  Limit { counted: Int(Counted.elapsed), max: 780, full_break: 660 },
  Limit { counted: Int(Counted.duty), max: 3600, window: 10_080 },
]

const pairing = Pairing { berth: 420, least: 120, total: 600 }

pub const us_stint = Limit {
  counted: Int(Counted.driving),
  max: 480,
  full_break: 30,
  work_counts: true,
}

pub const us_day = Limit { counted: Int(Counted.driving), max: 660, full_break: 600, pairing }
pub const us_shift = Limit { counted: Int(Counted.elapsed), max: 840, full_break: 600, pairing }

pub const us_week = Limit {
  counted: Int(Counted.duty),
  max: 4200,
  full_break: 2040,
  window: 11_520,
}

pub const us: List<Limit> = [us_stint, us_day, us_shift, us_week]

// ---- Drivers

pub fn code(activity: Activity) -> Int { Int(activity) }

// The driver rested for a week until minute 0, and has driven since.
pub fn on_the_road(limits: [Limit] = [stint]) -> Driver {
  var driver = Driver.new(limits, 30)
  driver.report(0, code(:resting), -10_080)
  driver.report(0, code(:driving), 0)
  driver
}

// Whether every minute from `start` up to `end` has this activity.
pub fn was(driver: Driver, activity: Activity, start: Int, end: Int) -> Bool {
  every minute in start..end { driver.activity_at(minute) == activity }
}

// ---- Advice

pub const near = Stop { id: 1, travel: 0 }
pub const far = Stop { id: 2, travel: 100 }

// Neither of these is at the truck, and the second is out of reach late in a stint.
pub const route: List<Stop> = [Stop { id: 7, travel: 60 }, Stop { id: 8, travel: 200 }]

pub fn ask(driver: Driver, now: Int) -> Advice { driver.advise(now, [near, far]) }

// Returns the prompt, the driving that's left, the binding limit, the stop and the wake-up time.
pub fn told(driver: Driver, now: Int) -> (Prompt, Int, LimitName, Stop?, Int?) {
  advice = ask(driver, now)
  binding = LimitName.all[advice.binding_limit]
  (advice.prompt, advice.driving_left, binding, advice.stop, advice.wake_at)
}
