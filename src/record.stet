// A driver's record, and the rules by which reports and corrections change it.
//
// A correction comes from a checked source, so it replaces any past minute. A report comes over the
// truck's link, which may send it late, twice or out of turn:
// - A repeat is the last report over again, and changes nothing.
// - A report that's in order becomes the last. It sets every minute from its start on, but for the
//   corrected ones that it doesn't overrule.
// - An overtaken report begins before the last. It only sets the minutes that it overrules, up to
//   the next later report.
// - A resend is any report that was accepted earlier. It's out of order, and so is refused, if it's
//   overtaken or would take back past driving or work. So is an overtaken report that isn't of
//   driving or work, or that begins in a corrected minute.

import ./minute_set { MinuteSet }
import ./reports { Report, ReportSet }
import ./timeline { Activity, Minute, Timeline, max_minutes }

// At first, all time is as if it had been reported unknown.
const no_report = Report { activity: :unknown, since: -max_minutes }

pub type Record {
  pub readonly timeline: Timeline = Timeline.new(),
  pub readonly last_report: Report = no_report,
  // The accepted reports, apart from those that a correction has made needless.
  pub readonly reports: ReportSet = ReportSet.new(no_report),
  // The minutes that corrections have named.
  pub readonly corrected: MinuteSet = MinuteSet.new(),
}
  // The last report is kept, and none begins after it.
  claim every report in @reports.items { report.since <= @last_report.since }
  claim @reports.items.has(@last_report)
  claim every minute: Int {
    if minute >= @last_report.since and not @corrected.has(minute) {
      @timeline.at(minute) == @last_report.activity
    }
  }

pub data OutOfOrder {}

// ---- What the rules are
//
// These are only for claims, and share no test or table with the code below.

// All time is unknown, nothing is corrected, and no first report is too old.
pub spec fn Record.is_blank(self) -> Bool {
  (every minute: Int { @timeline.at(minute) is :unknown })
    and @last_report == Report { activity: :unknown, since: -max_minutes }
    and @reports.items == [@last_report]
    and @corrected.spans.is_empty()
}

// Whether a report that arrives at `now` has to be refused.
pub spec fn Record.is_out_of_order(self, report: Report, now: Int) -> Bool {
  is_resend = @reports.items.has(report)
  if report.since < @last_report.since {
    return report.activity is not :driving | :working or is_resend or @corrected.has(report.since)
  }

  takes_duty_away = match report.activity {
    :resting | :berth => @last_report.activity is :working | :driving
    :working => @last_report.activity is :driving
    :driving | :unknown => false
  }

  is_resend and report.since < now and takes_duty_away
}

// Whether this minute takes the activity of a report that's accepted, and isn't a repeat.
pub spec fn Record.gives_way(self, minute: Int, report: Report) -> Bool {
  if minute < report.since or @reports.has_start_between(report.since, minute) { return false }
  (report.since >= @last_report.since and not @corrected.has(minute))
    or report.activity is :driving
    or (report.activity is :working and @timeline.at(minute).is_rest())
}

// This is the record that comes of accepting a report.
pub spec fn Record.follows_report(self, before: Record, report: Report) -> Bool {
  if report == before.last_report { return self == before }

  is_overtaken = report.since < before.last_report.since
  @last_report == (if is_overtaken { before.last_report } else { report })
    and @corrected == before.corrected
    and (every minute: Int {
      @timeline.at(minute)
        == if before.gives_way(minute, report) {
          report.activity
        } else {
          before.timeline.at(minute)
        }
    })
    and (every other: Report {
      @reports.items.has(other) == (other == report or before.reports.items.has(other))
    })
}

// This is the record that comes of correcting the minutes from `start` up to `end`.
pub spec fn Record.follows_correction(
  self,
  before: Record,
  activity: Activity,
  start: Int,
  end: Int,
) -> Bool {
  @last_report == before.last_report
    and (every minute: Int {
      @timeline.at(minute)
        == if start <= minute < end { activity } else { before.timeline.at(minute) }
    })
    and (every minute: Int {
      @corrected.has(minute) == (start <= minute < end or before.corrected.has(minute))
    })
    // The reports that are dropped could make no difference to a later one.
    and (every report in @reports.items { before.reports.items.has(report) })
    and (every report in before.reports.items {
      @reports.items.has(report)
        or (report.since < @last_report.since and @corrected.has(report.since))
    })
    and (every since: Int {
      every minute: Int {
        @corrected.has(since)
          or @reports.has_start_between(since, minute)
            == before.reports.has_start_between(since, minute)
      }
    })
}

// ---- Keeping the record

pub fn Record.new() -> Record {
  claim result.is_blank()

  Record {}
}

// Most of the time for a repeat or a refusal would go on the call, so this is inline.
pub inline fn Record.report(edit self, report: Report, now: Int) fails OutOfOrder {
  claim fails == (old self).is_out_of_order(report, now)
  claim if fails { self == old self } else { @follows_report(old self, report) }

  match @place(report, now) {
    :repeat => return
    :out_of_order => fail OutOfOrder {}
    :overtaken(end) => overrule_between(edit @timeline, report.since, end, report.activity)
    :in_order => {
      set_around_corrections(edit @timeline, @corrected, report.since, report.activity)
      @last_report = report
    }
  }

  @reports.add(report)
}

// Where a report stands among those that have been accepted. One that's overtaken has an end.
type Place = repeat | in_order | overtaken(Minute) | out_of_order

fn Record.place(self, report: Report, now: Int) -> Place {
  if report == @last_report { return :repeat }
  if report.since > @last_report.since { return :in_order }

  if report.since < @last_report.since {
    if report.activity is not :driving | :working
        or @reports.has(report)
        or @corrected.span_at(report.since) is not none {
      return :out_of_order
    }

    return :overtaken(@reports.next_start(report.since) else panic("the last report is later"))
  }

  // Of two reports for one minute the later holds, unless it's resent after that minute and would
  // take back driving or work. Unknown time counts as driving, so it takes nothing back.
  takes_back = report.activity is not :unknown and overrules(@last_report.activity, report.activity)
  if takes_back and report.since < now and @reports.has(report) { :out_of_order } else { :in_order }
}

// Whether one activity holds against another that's given for the same minute. The record errs
// toward duty, since too much of that only stops a driver early.
table overrules(activity: Activity, other: Activity) -> Bool {
  :driving | _                  => true
  :working | :resting or :berth => true
  _        | _                  => false
}

pub fn Record.correct(edit self, activity: Activity, start: Minute, end: Minute) {
  require start <= end
  claim @follows_correction(old self, activity, start, end)

  @timeline.set_between(start, end, activity)
  @corrected.add(start, end)

  // An overtaken report can't begin in a corrected span, and one that runs into it ends at the
  // first report there. The others are dropped, so that a trimmed handle doesn't grow.
  if @corrected.span_at(start) is some(span) {
    @reports.keep_first_between(span.start, min(span.end, @last_report.since))
  }
}

// Whether a report or a change begins after this minute, as it can if the clock has gone back.
pub fn Record.is_ahead_of(self, now: Minute) -> Bool {
  now < @last_report.since or (@timeline.last_change() is some(latest) and now < latest)
}

// ---- Writing a report's minutes

// Gives this activity to every minute from `start` on, but for corrected ones that it doesn't
// overrule.
fn set_around_corrections(
  edit timeline: Timeline,
  corrected: MinuteSet,
  start: Minute,
  activity: Activity,
) {
  claim every minute: Int {
    was = (old timeline).at(minute)
    is_kept = minute < start or (corrected.has(minute) and not overrules(activity, was))
    timeline.at(minute) == if is_kept { was } else { activity }
  }

  spells = corrected.spans_from(start).flat_map(span => timeline.spells(span.start, span.end))

  // The activity replaces every minute, and then the corrected spells that stand are put back.
  timeline.set_from(start, activity)
  for i, spell in spells {
    invariant every minute: Int {
      was = (old timeline).at(minute)
      is_back = not overrules(activity, was)
        and any done in spells[..i] { done.start <= minute < done.end }
      timeline.at(minute) == if minute < start or is_back { was } else { activity }
    }

    if not overrules(activity, spell.activity) {
      timeline.set_between(spell.start, spell.end, spell.activity)
    }
  }
}

// Gives this activity to those of the minutes from `start` up to `end` that it overrules.
fn overrule_between(edit timeline: Timeline, start: Minute, end: Minute, activity: Activity) {
  require start <= end
  claim every minute: Int {
    timeline.at(minute) == overruled_at(old timeline, minute, start, end, activity)
  }

  // All that follows `start` is written again just once, however many spells change.
  spells = timeline.spells(start, end) + timeline.spells(end, max_minutes)
  current = timeline.current()
  for i, spell in spells {
    invariant every minute: Int {
      if minute < (spells.get(i - 1)?.end else start) {
        timeline.at(minute) == overruled_at(old timeline, minute, start, end, activity)
      }
    }

    is_overruled = spell.start < end and overrules(activity, spell.activity)
    timeline.set_from(spell.start, if is_overruled { activity } else { spell.activity })
  }

  // A spell can't end after max_minutes, so none holds that minute, in which the current activity
  // may have begun. This puts it back, and otherwise changes nothing.
  timeline.set_from(max_minutes, current)
}

spec fn overruled_at(
  timeline: Timeline,
  minute: Int,
  start: Int,
  end: Int,
  reported: Activity,
) -> Activity {
  was = timeline.at(minute)
  if start <= minute < end and overrules(reported, was) { reported } else { was }
}
