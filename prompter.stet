// Tracks a truck driver's driving and rest limits, and says where and when to stop.
//
// Times are whole minutes on the daemon's clock, within max_minutes of 0. Numbers and enums
// come in as plain integers and are checked here, since a value that broke a parameter's type would
// abort the daemon. src/record.stet has the rules for reports and corrections, and
// src/promises.stet leads from each rule in NOTES.md to its proof.

// A panic would abort the daemon.
must not panic

part src/promises

import ./src/advice { Advice, is_sound, is_timely }
import ./src/forecast { Limits }
import ./src/limits { Flaw, Pairing, Split, ValidLimit }
import ./src/prompts { Trip }
import ./src/record { Record }
import ./src/reports { Report }
import ./src/stops { Stop }
import ./src/timeline { Activity, Counted, Length, Minute, max_minutes }

// A cap on the minutes that are counted since the driver's last break. All lengths are in minutes.
pub data Limit {
  // One of Counted's values.
  counted: Int,
  // The driver may drive until this many minutes have been counted.
  max: Int,
  // An unbroken rest this long is a break, and starts the count again.
  full_break: Int? = none,
  // Other ways to take that break.
  splits: List<Split> = [],
  // With a window, a minute stops counting once it's this old, as in "70 hours in any 8 days".
  window: Int? = none,
  // Whether any unbroken run of work, rest and berth serves as one rest, for this limit's full
  // break and splits. Only a limit on driving may set it.
  work_counts: Bool = false,
  // With a pairing, the count is from the end of the latest rest that pairs with a later one. The
  // limit needs a full break, and can't have splits or a window, or let work count.
  pairing: Pairing? = none,
}

// Returns what a limit with this `counted` counts, or none if it isn't one of Counted's values.
// The header has those values only because an export names their type.
export fn to_counted(code: Int) -> Counted? {
  claim if result is some(counted) { Int(counted) == code } else { not (0 <= code <= 2) }

  Counted.all.get(code)
}

fn Limit.decoded(self) -> limits.Limit? {
  limits.Limit {
    counted: try to_counted(@counted),
    max: @max,
    full_break: @full_break,
    splits: @splits,
    window: @window,
    work_counts: @work_counts,
    pairing: @pairing,
  }
}

spec fn Limit.flaw(self) -> Flaw? {
  limit = @decoded() else return :bad_counted
  limit.flaw()
}

spec fn Limit.is_kept_as(self, kept: ValidLimit) -> Bool {
  Int(kept.counted) == @counted
    and kept.max == @max
    and kept.full_break == @full_break
    and kept.splits == @splits
    and kept.window == @window
    and kept.work_counts == @work_counts
    and kept.pairing == @pairing
}

pub data BadLimit { index: Size, flaw: Flaw }

// Why a driver couldn't be set up.
pub type BadSetup = no_limits | bad_limit(BadLimit) | warning_out_of_range

// Why a call was refused. A call that's refused changes nothing.
pub type Refusal =
  // A time is more than max_minutes from 0.
  | time_out_of_range
  // A report begins, or a correction ends, after now.
  | in_the_future
  // A report is overtaken or resent, and can't be accepted. Only log it. Sending it as a correction
  // could erase driving, and reporting `unknown` could cost a whole night's rest.
  | out_of_order
  // A correction ends before it starts.
  | ends_before_start
  // The record has a report or a change that begins later than now.
  | clock_went_back
  // The stop at this index has a travel time that's negative, or above max_minutes. Log it, leave
  // it out and ask again with the stops that remain, even if none do. Never keep the old times.
  | bad_travel_time(Size)
  // The activity code isn't one of Activity's. This is given whatever else is wrong with the call.
  | bad_activity

// One driver's record, and the limits that they drive under.
pub type Driver {
  limits: Limits,
  warning: Length,
  record: Record = Record.new(),
  // The minute at which the driver plans to leave, which may have passed.
  departure: Minute? = none,
}

// Each export that edits a Driver claims that it leaves the limits and the warning alone, and
// test/hosts/header.sh fails if one doesn't. A `claim every method` would be proved too, but the
// released header would list it as not proved.

// Starts a record in which all time is unknown. The limits are copied. `warning` is how many
// minutes ahead the driver is told to stop.
export fn Driver.new(limits: [Limit], warning: Int) -> Driver fails BadSetup {
  claim succeeds
    == (limits.size > 0
      and (every limit in limits { limit.flaw() is none })
      and 0 <= warning <= max_minutes)
  claim if succeeds {
    result.limits.size == limits.size
      and every i, limit in limits { limit.is_kept_as(result.limits[i]) }
  }

  claim if succeeds {
    result.warning == warning and result.record.is_blank() and result.departure is none
  }

  claim if fails :no_limits { limits.is_empty() }
  claim if fails :warning_out_of_range { not (0 <= warning <= max_minutes) }
  claim if fails :bad_limit(bad) {
    limits.get(bad.index) is some(limit) and limit.flaw() == bad.flaw
  }

  var valid = List<ValidLimit>()
  for index, given in limits {
    limit = given.decoded() else fail :bad_limit(BadLimit { index, flaw: :bad_counted })
    if limit.flaw() is some(flaw) { fail :bad_limit(BadLimit { index, flaw }) }
    valid.push(limit)
  }

  if valid.is_empty() { fail :no_limits }
  Driver { limits: valid, warning: Length.of(warning) else fail :warning_out_of_range }
}

// Records that the driver has been at this activity from minute `since`, and is until the next
// report. `code` is one of Activity's values. Report `unknown` when the link to the truck is lost.
// When it returns, report the current activity from now, and correct the gap. After a refused
// report, report `unknown` from now, but only log one that's out of order.
//
// A repeat of the last report changes nothing. Any other that's in order changes a minute that has
// been corrected only from rest or berth to work, or from anything to driving.
//
// A report that begins before the last one is overtaken. It's only accepted if it's of driving or
// work, isn't a resend and doesn't begin in a corrected minute. It covers the minutes up to the
// next later start of an accepted report, and changes them only as it would corrected ones.
//
// A resend has the activity and `since` of any report that was accepted earlier. One that begins in
// the same minute as the last report is refused, once that minute has passed, if it's rest or berth
// after work or driving, or work after driving.
//
// Overtaken rest needs a correction, as does driving that's refused, and a true change may be taken
// for a resend. Take such corrections from a checked record, and never from the refused report.
export fn Driver.report(edit self, now: Int, code: Int, since: Int) fails Refusal {
  spec is_well_formed = 0 <= code <= 4 and -max_minutes <= since <= now <= max_minutes
  spec sent = Report { activity: Activity.all[code], since }

  claim terminates
  claim succeeds == (is_well_formed and not (old @record).is_out_of_order(sent, now))
  claim if fails { self == old self } else { @record.follows_report(old @record, sent) }
  claim @limits == old @limits and @warning == old @warning
  claim @departure == old @departure

  claim (fails :bad_activity) == not (0 <= code <= 4)
  claim if fails why {
    match why {
      :bad_activity => true
      :time_out_of_range => not (is_on_clock(now) and is_on_clock(since))
      :in_the_future => since > now
      :out_of_order => is_well_formed and (old @record).is_out_of_order(sent, now)
      else => false
    }
  }

  report = Report { activity: to_activity(code), since: past_minute(since, now) }
  @record.report(report, now) catch _ { fail :out_of_order }
}

// Replaces the activity in the minutes from `start` up to, but not including, `end`. `code` is one
// of Activity's values. From then on they're all corrected minutes, even those that didn't change.
// To forget old history, correct all of it to `unknown`, even the minutes that are unknown already.
export fn Driver.correct(edit self, now: Int, code: Int, start: Int, end: Int) fails Refusal {
  claim succeeds == (0 <= code <= 4 and -max_minutes <= start <= end <= now <= max_minutes)
  claim if fails {
    self == old self
  } else {
    @record.follows_correction(old @record, Activity.all[code], start, end)
  }

  claim @limits == old @limits and @warning == old @warning
  claim @departure == old @departure

  claim (fails :bad_activity) == not (0 <= code <= 4)
  claim if fails why {
    match why {
      :bad_activity => true
      :time_out_of_range => not (is_on_clock(now) and is_on_clock(start) and is_on_clock(end))
      :in_the_future => end > now
      :ends_before_start => end < start
      else => false
    }
  }

  activity = to_activity(code)
  from = to_minute(start)
  until = past_minute(end, now)
  if until < from { fail :ends_before_start }
  @record.correct(activity, from, until)
}

// Plans for the driver to leave at this minute, in place of any earlier plan. None clears the plan.
//
// A plan only ever delays. Before it, a driver who is resting or in the berth is told to rest until
// the first minute, from the planned one on, at which they wouldn't be told to keep resting if they
// had no plan. From the planned minute on, advice is as with no plan.
export fn Driver.plan_departure(edit self, at: Int?) fails Refusal {
  claim fails == (at is some(minute) and not is_on_clock(minute))
  claim if fails why { why is :time_out_of_range and self == old self }
  claim if succeeds { @departure == at }
  claim @limits == old @limits and @warning == old @warning
  claim identical(self, Driver { ..old self, departure: @departure })

  @departure = if at is some(minute) { to_minute(minute) } else { none }
}

// Returns what the record says that the driver did in this minute.
export fn Driver.activity_at(self, minute: Int) -> Activity {
  claim result == @record.timeline.at(minute)

  @record.timeline.activity_at(minute)
}

// Returns what to tell the driver, given the stops ahead and the latest travel times to them. Call
// it after each report, correction or plan, at the advice's `wake_at`, and whenever the travel
// times aren't what `wake_at` supposes. That includes a jam, in which they fail to count down.
export fn Driver.advise(self, now: Int, stops: [Stop]) -> Advice fails Refusal {
  spec trip = @trip(now, stops)

  claim terminates
  claim succeeds
    == ((@record.timeline.last_change() else -max_minutes) <= now <= max_minutes
      and @record.last_report.since <= now
      and stops.all(stop => 0 <= stop.travel <= max_minutes))
  claim if succeeds { is_sound(result, @limits, @record.timeline, now, stops) }
  claim if succeeds { trip.is_due(now, result.prompt) }
  claim if succeeds {
    trip.stands_until(result.wake_at, result.prompt, result.stop)
  }

  claim if succeeds { is_timely(result, trip) }

  // Nobody is told to resume before their planned departure.
  claim if succeeds and result.prompt is :resume and @departure is some(at) { at <= now }

  claim if fails why {
    match why {
      :time_out_of_range => not is_on_clock(now)
      :clock_went_back => now < @record.last_report.since or not @record.timeline.is_current(now)
      :bad_travel_time(i) => stops.get(i) is some(stop) and not (0 <= stop.travel <= max_minutes)
      else => false
    }
  }

  minute = to_minute(now)
  if @record.is_ahead_of(minute) { fail :clock_went_back }
  if stops.find_where(stop => not stop.is_valid()) is some(index) { fail :bad_travel_time(index) }

  advice.advise(@limits, @warning, @record.timeline, minute, stops, @departure)
}

spec fn Driver.trip(self, now: Int, stops: [Stop]) -> Trip {
  Trip {
    limits: @limits,
    warning: @warning,
    timeline: @record.timeline,
    now,
    stops,
    departure: @departure,
  }
}

spec fn is_on_clock(time: Int) -> Bool { -max_minutes <= time <= max_minutes }

fn to_activity(code: Int) -> Activity fails Refusal {
  Activity.all.get(code) else fail :bad_activity
}

fn to_minute(time: Int) -> Minute fails Refusal { Minute.of(time) else fail :time_out_of_range }

fn past_minute(time: Int, now: Int) -> Minute fails Refusal {
  minute = to_minute(time)
  if minute > to_minute(now) { fail :in_the_future }
  minute
}
