// Rules that hold over any series of reports, corrections and plans. Each function makes the
// daemon's calls, and is proved to return true.

part of prompter

pub data ReportCall { now: Int, code: Int, since: Int }
pub data CorrectCall { now: Int, code: Int, start: Int, end: Int }
pub type Call = report(ReportCall) | correct(CorrectCall) | plan(Int?)

// Makes the call, and returns whether it was accepted.
fn Driver.send(edit self, call: Call) -> Bool {
  match call {
    :report(sent) => @report(sent.now, sent.code, sent.since) catch _ { return false }
    :correct(sent) => @correct(sent.now, sent.code, sent.start, sent.end) catch _ { return false }
    :plan(at) => @plan_departure(at) catch _ { return false }
  }

  true
}

// An accepted report is kept for as long as a resend of it could be taken for a new one.
spec fn Driver.remembers(self, sent: ReportCall) -> Bool {
  (any report in @record.reports.items { report.is_sent_as(sent.code, sent.since) })
    or (sent.since < @record.last_report.since and @record.corrected.has(sent.since))
}

// A report that's sent twice in a row changes nothing the second time, whatever was corrected in
// between.
pub fn repeat_changes_nothing(
  take driver: Driver,
  report: ReportCall,
  between: [CorrectCall],
  resent_at: Int,
) -> Bool {
  claim result

  if not driver.send(:report(report)) { return true }
  for correction in between {
    invariant driver.remembers(report)
    invariant driver.record.last_report.is_sent_as(report.code, report.since)
      or report.since < driver.record.last_report.since

    _ = driver.send(:correct(correction))
  }

  before = driver
  _ = driver.send(:report(ReportCall { ..report, now: resent_at }))
  driver == before
}

// Once a minute has been corrected, no report turns it into rest or takes driving out of it.
pub fn reports_respect_a_correction(
  take driver: Driver,
  correction: CorrectCall,
  minute: Int,
  later: [Call],
) -> Bool {
  claim result

  if not (correction.start <= minute < correction.end) { return true }
  if not driver.send(:correct(correction)) { return true }

  for call in later {
    invariant driver.record.corrected.has(minute)

    before = driver.activity_at(minute)
    _ = driver.send(call)
    after = driver.activity_at(minute)
    if call is :report(_) and after != before and (after.is_rest() or before is :driving) {
      return false
    }
  }

  true
}

// Driving that's reported for the first time is accepted, unless it begins in a corrected minute.
// It goes in the record up to the next later report, whatever came before it.
pub fn new_driving_counts(
  limits: [Limit],
  warning: Int,
  earlier: [Call],
  now: Minute,
  since: Minute,
  minute: Int,
) -> Bool {
  claim result

  code = Int(Activity.driving)
  var driver = Driver.new(limits, warning) catch _ { return true }
  var is_corrected = false, is_covered = since <= minute
  for call in earlier {
    invariant driver.record.corrected.has(since) == is_corrected
    invariant not driver.record.reports.items.has(Report { activity: :driving, since })

    // No report that the driver has kept would end this one before the minute.
    invariant if is_covered { not driver.record.reports.has_start_between(since, minute) }

    if not driver.send(call) { continue }
    match call {
      :report(sent) if sent.code == code and sent.since == since => return true
      :report(sent) if since < sent.since <= minute => is_covered = false
      :correct(sent) if sent.start <= since < sent.end => is_corrected = true
      else => {}
    }
  }

  prove if is_covered {
    driver.record.gives_way(minute, Report { activity: :driving, since })
  }

  prove not driver.record.last_report.is_sent_as(code, since)
  if not driver.send(:report(ReportCall { now, code, since })) {
    return is_corrected or now < since
  }

  not is_covered or driver.activity_at(minute) is :driving
}

// A report that begins before one that's been accepted changes no minute from that one's start on.
// It changes any other only from rest to work, or to driving.
pub fn overtaken_report_only_adds_duty(
  take driver: Driver,
  newer: ReportCall,
  between: [Call],
  overtaken: ReportCall,
  minute: Int,
) -> Bool {
  claim result

  if overtaken.since >= newer.since or not driver.send(:report(newer)) { return true }
  for call in between {
    invariant newer.since <= driver.record.last_report.since
    invariant driver.record.corrected.has(overtaken.since)
      or driver.record.reports.has_start_between(overtaken.since, newer.since)

    _ = driver.send(call)
  }

  before = driver.activity_at(minute)
  _ = driver.send(:report(overtaken))
  after = driver.activity_at(minute)
  if after == before { return true }
  overtaken.since <= minute < newer.since
    and (after is :driving or (after is :working and before.is_rest()))
}

// Whatever has come since a report was accepted, sending it again turns no past minute of driving
// into work or rest, and none of work into rest.
pub fn resend_takes_no_duty_away(
  take driver: Driver,
  report: ReportCall,
  between: [Call],
  resent_at: Int,
  minute: Int,
) -> Bool {
  claim result

  if minute >= resent_at or not driver.send(:report(report)) { return true }
  for call in between {
    invariant driver.remembers(report)

    _ = driver.send(call)
  }

  before = driver.activity_at(minute)
  _ = driver.send(:report(ReportCall { ..report, now: resent_at }))
  match driver.activity_at(minute) {
    :resting | :berth => before is not :driving | :working
    :working => before is not :driving
    :driving | :unknown => true
  }
}

// Giving, replacing or clearing a plan changes no advice but a resting driver's prompt and wake-up
// time, and those only while the old or the new plan is still to come.
pub fn plan_only_changes_prompts_at_rest(
  take driver: Driver,
  at: Int?,
  now: Int,
  stops: [Stop],
) -> Bool {
  claim result

  before = driver.advise(now, stops) catch _ { return true }
  was_waiting = (driver.departure else now) > now
  _ = driver.send(:plan(at))
  after = driver.advise(now, stops) catch _ { return false }

  is_waiting = (driver.departure else now) > now
  if not (driver.activity_at(now).is_rest() and (was_waiting or is_waiting)) {
    return after == before
  }

  after.driving_left == before.driving_left
    and after.binding_limit == before.binding_limit
    and after.stop == before.stop
}
