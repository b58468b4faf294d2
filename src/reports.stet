// The reports that have been accepted, by which a resend is known and an overtaken report ends.

import ./timeline { Activity, Minute }

pub data Report { activity: Activity, since: Minute }

pub spec fn Report.is_sent_as(self, code: Int, since: Int) -> Bool {
  Int(@activity) == code and @since == since
}

pub type ReportSet { pub readonly items: List<Report> }
  claim every i in 0..@items.size {
    every j in 0..i { @items[j].since <= @items[i].since }
  }

pub fn ReportSet.new(first: Report) -> ReportSet { ReportSet { items: [first] } }

fn ReportSet.count_before(self, minute: Int) -> Size {
  claim result <= @items.size
  claim every i, report in @items { (i < result) == (report.since < minute) }

  @items.partition_point(report => report.since < minute)
}

pub fn ReportSet.has(self, report: Report) -> Bool {
  claim result == @items.has(report)

  @items[@count_before(report.since)..@count_before(report.since + 1)].has(report)
}

pub fn ReportSet.add(edit self, report: Report) {
  claim every other: Report {
    @items.has(other) == (other == report or (old @items).has(other))
  }

  if not @has(report) { @items.insert(@count_before(report.since + 1), report) }
}

// Some report begins after `since`, and no later than `minute`.
pub spec fn ReportSet.has_start_between(self, since: Int, minute: Int) -> Bool {
  any report in @items { since < report.since <= minute }
}

// Returns the first minute after `since` in which a report begins.
pub fn ReportSet.next_start(self, since: Minute) -> Minute? {
  claim every minute: Int {
    @has_start_between(since, minute) == (result is some(next) and next <= minute)
  }

  @items.get(@count_before(since + 1))?.since
}

// Of the reports that begin from `start` up to, but not including, `end`, keeps only the first.
pub fn ReportSet.keep_first_between(edit self, start: Minute, end: Minute) {
  claim every report in @items { (old @items).has(report) }
  claim every report in old @items { start <= report.since < end or @items.has(report) }
  claim every report in old @items {
    if start <= report.since { @has_start_between(start - 1, report.since) }
  }

  first = @count_before(start)
  next = @count_before(end)
  if first < next { @items.remove_range(first + 1, next) }
}
