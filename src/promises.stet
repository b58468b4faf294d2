// The rules that must always hold, in the order of NOTES.md. Each section proves its rule, or names
// the claims that do. A function here that returns a Bool makes the daemon's calls, and is proved
// to return true.

part of prompter

import ./asking_again { advice_repeats, stops_after }
import ./berth_lemmas { same_prompts, same_reach, same_wake, wake_together }
import ./counting { is_within, last_break_end, rests_since_break }
import ./counting_lemmas {
  break_ends_in_rest, break_is_full, last_minute_decides, rests_lie_between,
}
import ./pairs { is_pair, total_covers }
import ./timeline { Rest, Time, Timeline, is_before }

// ---- Rule 1: One activity for each minute
//
// `Timeline.at` gives a minute just one. `Driver.report` and `Driver.correct` claim which minutes
// they change, by `follows_report` and `follows_correction` in record.stet.

// ---- Rule 2: Late and repeated reports

// Driving that's reported for the first time is accepted, unless it begins in a corrected minute.
// It goes in the record up to the next later report, whatever came before it.
pub fn new_driving_counts(
  limits: [Limit],
  warning: Int,
  earlier: [Call],
  now: Minute,
  since: Minute,
  minute: Int,
) -> Bool {
  claim result

  code = Int(Activity.driving)
  var driver = Driver.new(limits, warning) catch _ { return true }
  var is_corrected = false, is_covered = since <= minute
  for call in earlier {
    invariant driver.record.corrected.has(since) == is_corrected
    invariant not driver.record.reports.items.has(Report { activity: :driving, since })

    // No report that the driver has kept would end this one before the minute.
    invariant if is_covered { not driver.record.reports.has_start_between(since, minute) }

    if not driver.send(call) { continue }
    match call {
      :report(sent) if sent.code == code and sent.since == since => return true
      :report(sent) if since < sent.since <= minute => is_covered = false
      :correct(sent) if sent.start <= since < sent.end => is_corrected = true
      else => {}
    }
  }

  prove if is_covered {
    driver.record.gives_way(minute, Report { activity: :driving, since })
  }

  prove not driver.record.last_report.is_sent_as(code, since)
  if not driver.send(:report(ReportCall { now, code, since })) {
    return is_corrected or now < since
  }

  not is_covered or driver.activity_at(minute) is :driving
}

// A report that begins before one that's been accepted changes no minute from that one's start on.
// It changes any other only from rest to work, or to driving.
pub fn overtaken_report_only_adds_duty(
  take driver: Driver,
  newer: ReportCall,
  between: [Call],
  overtaken: ReportCall,
  minute: Int,
) -> Bool {
  claim result

  if overtaken.since >= newer.since or not driver.send(:report(newer)) { return true }
  for call in between {
    invariant newer.since <= driver.record.last_report.since
    invariant driver.record.corrected.has(overtaken.since)
      or driver.record.reports.has_start_between(overtaken.since, newer.since)

    _ = driver.send(call)
  }

  before = driver.activity_at(minute)
  _ = driver.send(:report(overtaken))
  after = driver.activity_at(minute)
  if after == before { return true }
  overtaken.since <= minute < newer.since
    and (after is :driving or (after is :working and before.is_rest()))
}

// Whatever has come since a report was accepted, sending it again turns no past minute of driving
// into work or rest, and none of work into rest.
pub fn resend_takes_no_duty_away(
  take driver: Driver,
  report: ReportCall,
  between: [Call],
  resent_at: Int,
  minute: Int,
) -> Bool {
  claim result

  if minute >= resent_at or not driver.send(:report(report)) { return true }
  for call in between {
    invariant driver.remembers(report)

    _ = driver.send(call)
  }

  before = driver.activity_at(minute)
  _ = driver.send(:report(ReportCall { ..report, now: resent_at }))
  match driver.activity_at(minute) {
    :resting | :berth => before is not :driving | :working
    :working => before is not :driving
    :driving | :unknown => true
  }
}

// Once a minute has been corrected, no report turns it into rest or takes driving out of it.
pub fn reports_respect_a_correction(
  take driver: Driver,
  correction: CorrectCall,
  minute: Int,
  later: [Call],
) -> Bool {
  claim result

  if not (correction.start <= minute < correction.end) { return true }
  if not driver.send(:correct(correction)) { return true }

  for call in later {
    invariant driver.record.corrected.has(minute)

    before = driver.activity_at(minute)
    _ = driver.send(call)
    after = driver.activity_at(minute)
    if call is :report(_) and after != before and (after.is_rest() or before is :driving) {
      return false
    }
  }

  true
}

// A report that's sent twice in a row changes nothing the second time, whatever was corrected in
// between.
pub fn repeat_changes_nothing(
  take driver: Driver,
  report: ReportCall,
  between: [CorrectCall],
  resent_at: Int,
) -> Bool {
  claim result

  if not driver.send(:report(report)) { return true }
  for correction in between {
    invariant driver.remembers(report)
    invariant driver.record.last_report.is_sent_as(report.code, report.since)
      or report.since < driver.record.last_report.since

    _ = driver.send(:correct(correction))
  }

  before = driver
  _ = driver.send(:report(ReportCall { ..report, now: resent_at }))
  driver == before
}

// ---- Rule 3: What counts as a break
//
// `find_breaks` claims the lengths and order of a split, by `used_up` in breaks.stet, and
// `paired_count` claims the lengths of a pair, by `paired_total` in pairs.stet. The two proofs here
// rule out the harm, whatever those say.

// Whatever the limit says about breaks, nobody drives past its cap without a minute of known rest,
// or of known work if the limit lets that count. The stretch from `from` may be unknown time, or
// reach back before the first report.
pub proof fn no_time_without_rest(
  limit: ValidLimit,
  timeline: Timeline,
  from: Time,
  now: Minute,
  drive: Length,
) {
  require from <= now, (timeline.last_change() else now) <= now
  require every minute in from..now { not timeline.at(minute).serves_as_rest(limit.work_counts) }
  require if limit.window is some(window) { now + drive - from <= window }
  require drive >= 1, is_within(limit, timeline, now, drive)
  claim timeline.total(:driving, from, now) + drive <= limit.max
  claim timeline.total(limit.counted, from, now) + drive <= limit.max

  last_minute_decides(limit, timeline, now, drive)
  last_break = last_break_end(limit, timeline, now)
  break_ends_in_rest(limit, timeline, now)
  if limit.pairing is some(pairing) {
    rests = rests_since_break(limit, timeline, now)
    rests_lie_between(limit, timeline, now)
    prove every rest in rests { rest.end <= max(from, rest.start) } by {
      prove if rest.start < rest.end { timeline.at(rest.end - 1).is_rest() }
    }

    total_covers(pairing, timeline, rests, limit.counted, last_break, from, now)
  }
}

// Under a pairing, the driving from this minute on counts until a full break, or both rests of a
// pair, have come after it. Either has to be of minutes that are all known to be rest.
pub proof fn driving_counts_until_break_or_pair(
  limit: ValidLimit,
  timeline: Timeline,
  from: Time,
  now: Minute,
  drive: Length,
) {
  require from < now, timeline.is_current(now), timeline.at(from) is :driving | :unknown
  require limit.full_break is some(full) and every rest: Rest {
    if from < rest.start and rest.end <= now and timeline.is_known_rest(rest) {
      rest.length() < full
    }
  }

  require limit.pairing is some(pairing) and every a: Rest {
    every b: Rest {
      if from < a.start
          and a.end < b.start
          and b.end <= now
          and timeline.is_known_rest(a)
          and timeline.is_known_rest(b) {
        not is_pair(pairing, timeline, a, b)
      }
    }
  }

  require drive >= 1, is_within(limit, timeline, now, drive)
  claim timeline.total(:driving, from, now) + drive <= limit.max

  last_break = last_break_end(limit, timeline, now)
  break_is_full(limit, timeline, now)
  if limit.pairing is some(pairing) {
    rests = rests_since_break(limit, timeline, now)
    rests_lie_between(limit, timeline, now)
    total_covers(pairing, timeline, rests, limit.counted, last_break, from, now)
  }
}

// ---- Rule 4: The last stop within reach
//
// `Driver.advise` claims `is_sound` and `is_timely`, which are in advice.stet.

// ---- Rule 5: The wake-up time
//
// `Driver.advise` claims `stands_until`, which is in prompts.stet, and `is_timely`.

// A daemon that sleeps until the wake-up time misses nothing: had it asked at any minute before
// then, it would have been given the same prompt and the same stop.
pub proof fn sleeping_misses_nothing(driver: Driver, now: Minute, stops: [Stop], later: Minute) {
  spec driven = if driver.record.timeline.at(now) is :driving | :unknown { later - now } else { 0 }
  spec ahead = stops_after(stops, driven)

  require now <= later

  claim if driver.advise(now, stops) returns first
      and is_before(later, first.wake_at)
      and driver.advise(later, ahead) returns second {
    second.prompt == first.prompt and second.stop?.id == first.stop?.id
  }

  if driver.advise(now, stops) returns first
      and is_before(later, first.wake_at)
      and driver.advise(later, ahead) returns second {
    advice_repeats(driver.trip(now, stops), later, driven, first, second)
  }
}

// Advice supposes that the last activity goes on, so it's only given at a minute at which the
// record would have taken a report of another.
pub fn advice_hears_reports(take driver: Driver, now: Int, stops: [Stop], next: Activity) -> Bool {
  claim result

  _ = driver.advise(now, stops) catch _ { return true }
  driver.report(now, Int(next), now) catch _ { return false }
  true
}

// ---- Rule 6: The end of a rest

// A driver who is told to rest until a minute has driving left then, and isn't told to rest longer.
pub proof fn rest_ends_as_told(driver: Driver, now: Minute, stops: [Stop], until: Minute) {
  claim if driver.advise(now, stops) returns first
      and first.prompt == :keep_resting(until)
      and driver.advise(until, stops) returns second {
    second.driving_left > 0 and second.prompt is :resume | :no_stop_in_reach
  }
}

// ---- Rule 7: Planned departures
//
// `Driver.advise` claims that nobody is told to resume early, and `Driver.plan_departure` that it
// changes nothing but the plan.

// Giving, replacing or clearing a plan changes no advice but a resting driver's prompt and wake-up
// time, and those only while the old or the new plan is still to come.
pub fn plan_only_changes_prompts_at_rest(
  take driver: Driver,
  at: Int?,
  now: Int,
  stops: [Stop],
) -> Bool {
  claim result

  before = driver.advise(now, stops) catch _ { return true }
  was_waiting = (driver.departure else now) > now
  _ = driver.send(:plan(at))
  after = driver.advise(now, stops) catch _ { return false }

  is_waiting = (driver.departure else now) > now
  if not (driver.activity_at(now).is_rest() and (was_waiting or is_waiting)) {
    return after == before
  }

  after.driving_left == before.driving_left
    and after.binding_limit == before.binding_limit
    and after.stop == before.stop
}

// ---- Rule 8: The berth is rest

// Under limits with no pairing, a driver gets the advice that they would if their berth time were
// rest.
pub proof fn berth_is_advised_as_rest(
  limits: Limits,
  warning: Length,
  timeline: Timeline,
  plain: Timeline,
  now: Minute,
  stops: [Stop],
  departure: Minute?,
) {
  require every limit in limits { limit.pairing is none }
  require plain.takes_berth_as_rest(timeline)
  require timeline.is_current(now), plain.is_current(now), stops.all(stop => stop.is_valid())

  claim if advice.advise(limits, warning, timeline, now, stops, departure) returns given
      and advice.advise(limits, warning, plain, now, stops, departure) returns as_rest {
    given.prompt == as_rest.prompt
      and given.stop == as_rest.stop
      and given.driving_left == as_rest.driving_left
      and given.binding_limit == as_rest.binding_limit
      and wake_together(given, as_rest)
  }

  if advice.advise(limits, warning, timeline, now, stops, departure) returns given
      and advice.advise(limits, warning, plain, now, stops, departure) returns as_rest {
    trip = Trip { limits, warning, timeline, now, stops, departure }
    same_reach(limits, timeline, plain, now, stops, given, as_rest)
    same_prompts(trip, plain, now, given.prompt, given.stop)
    same_wake(trip, plain, given, as_rest)
  }
}

// ---- Rule 9: Bad data
//
// Each export claims when it fails, and that it then changes nothing. prompter.stet begins with
// `must not panic`, and test/hosts/header.sh checks that no argument can abort an export.

// ---- Rule 10: A trimmed handle doesn't grow
//
// This is only tested, under "Forgetting old history" in prompter.tests.

// ---- The daemon's calls

pub data ReportCall { now: Int, code: Int, since: Int }
pub data CorrectCall { now: Int, code: Int, start: Int, end: Int }
pub type Call = report(ReportCall) | correct(CorrectCall) | plan(Int?)

// Makes the call, and returns whether it was accepted.
fn Driver.send(edit self, call: Call) -> Bool {
  match call {
    :report(sent) => @report(sent.now, sent.code, sent.since) catch _ { return false }
    :correct(sent) => @correct(sent.now, sent.code, sent.start, sent.end) catch _ { return false }
    :plan(at) => @plan_departure(at) catch _ { return false }
  }

  true
}

// An accepted report is kept for as long as a resend of it could be taken for a new one.
spec fn Driver.remembers(self, sent: ReportCall) -> Bool {
  (any report in @record.reports.items { report.is_sent_as(sent.code, sent.since) })
    or (sent.since < @record.last_report.since and @record.corrected.has(sent.since))
}
