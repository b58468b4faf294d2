// Small worlds to test in, and a slow, plain version of the rules, which goes a minute at a time
// and calls none of the library's functions.

import /src/limits { Limit, Pairing, Split, ValidLimit }
import /src/prompts { Prompt }
import /src/stops { Stop }
import /src/timeline { Activity, Counted, Timeline }

// ---- Small worlds

pub type Short = Int where 1 <= it <= 6
pub type Cap = Int where 1 <= it <= 14
pub type Few<T> = List<T> where it.size <= 3

pub data SmallSplit { first: Short, later: Few<Short> }
pub data SmallPairing { berth: Short, least: Short, total: Cap }

pub fn SmallPairing.pairing(self) -> Pairing {
  Pairing { berth: max(@berth, @least), least: min(@berth, @least), total: @total }
}

pub type Recovery = by_break(Cap) | by_window(Cap) | by_both(Cap, Cap) | by_pair(Cap, SmallPairing)

pub data SmallLimit {
  counted: Counted,
  max: Cap,
  recovery: Recovery,
  splits: Few<SmallSplit>,
  work_counts: Bool,
}

pub fn SmallLimit.limit(self) -> Limit {
  splits =
    @splits.map(split => Split { parts: [Int(split.first)] + split.later.map(part => Int(part)) })

  // Only a limit on driving may let work count.
  work_counts = @work_counts and @counted is :driving
  base = Limit { counted: @counted, max: @max, splits, work_counts }
  match @recovery {
    :by_break(length) => Limit { ..base, full_break: length }
    // A limit on elapsed time is refused unless it has a full break.
    :by_window(length) if @counted is :elapsed => Limit { ..base, full_break: length }
    :by_window(extra) => Limit { ..base, window: @max + extra }
    :by_both(length, extra) => Limit { ..base, full_break: length, window: @max + extra }
    :by_pair(length, small) => {
      Limit { counted: @counted, max: @max, full_break: length, pairing: small.pairing() }
    }
  }
}

pub data Company { first: SmallLimit, others: Few<SmallLimit> }

pub fn Company.limits(self) -> List<ValidLimit> {
  var limits: List<ValidLimit> = [@first.limit()]
  for other in @others { limits.push(other.limit()) }
  limits
}

// Returns the same limits, but none has a pairing or lets work count.
pub fn Company.plain_limits(self) -> List<ValidLimit> {
  var limits = List<ValidLimit>()
  for limit in @limits() {
    limits.push(Limit { ..limit, work_counts: false, pairing: none })
  }

  limits
}

pub data Spell { activity: Activity, length: Short }

// `is_rested` begins with a rest that's long enough for every small limit. Without one, most
// drivers would have no time left.
pub data History { is_rested: Bool, spells: List<Spell> } where spells.size <= 12

// Returns the activity in each minute from 0 on. Earlier minutes are unknown.
pub fn History.minutes(self) -> List<Activity> {
  var minutes = List.filled(if @is_rested { 30 } else { 0 }, Activity.resting)
  for spell in @spells { minutes.grow_by(spell.length, spell.activity) }
  minutes
}

pub fn History.timeline(self) -> Timeline {
  var timeline = Timeline.new()
  for minute, activity in @minutes() { timeline.set_from(minute, activity) }
  timeline
}

pub type Nearby = Int where 0 <= it <= 15
pub data Route { travels: List<Nearby> } where travels.size <= 5

pub fn Route.stops(self) -> List<Stop> {
  List.filled_by(@travels.size, id => Stop { id, travel: @travels[id] })
}

// ---- The record

// Reports and corrections name only these minutes, so the last stands for all later ones.
pub type Early = Int where 0 <= it <= 11

pub data Entry { activity: Activity = :unknown, is_corrected: Bool = false }

pub data Record {
  minutes: List<Entry> = List.filled(12, Entry {}),
  last_report: (Activity, Early)? = none,
  // Unlike the library, this never forgets a report.
  accepted: List<(Activity, Early)> = [],
}

// Returns whether the report is accepted.
pub fn Record.report(edit self, now: Int, activity: Activity, since: Early) -> Bool {
  if @last_report == (activity, since) { return true }

  is_resend = @accepted.has((activity, since))
  is_overtaken = @last_report is some((_, latest)) and since < latest
  if is_overtaken
      and (activity is not :driving | :working or is_resend or @minutes[since].is_corrected) {
    return false
  }

  if is_resend and @last_report is some((last, latest)) and since == latest and since < now {
    if activity is :resting | :berth and last is :working | :driving { return false }
    if activity is :working and last is :driving { return false }
  }

  for minute in since..@minutes.size {
    if minute > since and @accepted.any(((_, start)) => start == minute) { break }

    edit entry = @minutes[minute]
    is_rest_to_work = entry.activity is :resting | :berth and activity is :working
    if not (entry.is_corrected or is_overtaken) or is_rest_to_work or activity is :driving {
      entry.activity = activity
    }
  }

  @accepted.push((activity, since))
  if not is_overtaken { @last_report = (activity, since) }
  true
}

pub fn Record.correct(edit self, activity: Activity, start: Early, end: Early) {
  for minute in start..end { @minutes[minute] = Entry { activity, is_corrected: true } }
}

// ---- The rules

// Every small limit has settled after this many minutes of one activity.
pub const horizon = 32

// Returns the minutes so far, followed by `wait` more of the last activity.
pub fn carried_on(minutes: [Activity], wait: Int) -> List<Activity> {
  var later = copy minutes
  later.grow_by(wait, minutes.last() else :unknown)
  later
}

// Tries every way of giving each part a rest of its own, in order.
fn has_parts(parts: [Int], rests: [Int]) -> Bool {
  if parts.is_empty() { return true }
  for i, rest in rests {
    if rest >= parts[0] and has_parts(parts[1..], rests[i + 1..]) { return true }
  }

  false
}

fn counts_toward_break(limit: Limit, activity: Activity?) -> Bool {
  activity is some(:resting | :berth) or (limit.work_counts and activity == :working)
}

fn last_break_end(limit: Limit, minutes: [Activity]) -> Int? {
  var end: Int? = none, rests = List<Int>(), length = 0
  for minute, activity in minutes {
    if not counts_toward_break(limit, activity) { continue }
    length += 1
    if counts_toward_break(limit, minutes.get(minute + 1)) { continue }

    rests.push(length)
    if (limit.full_break is some(full) and length >= full)
        or limit.splits.any(split => has_parts(split.parts, rests)) {
      end = minute + 1
      rests.clear()
    }

    length = 0
  }

  end
}

data Run { start: Int, length: Int = 0, longest_berth: Int = 0 }

// Returns the unbroken rests from this minute on.
fn rests_from(minutes: [Activity], from: Int) -> List<Run> {
  var rests = List<Run>(), berth = 0
  for minute in from..minutes.size {
    berth = if minutes[minute] is :berth { berth + 1 } else { 0 }
    if minutes[minute] is not :resting | :berth { continue }
    if minutes.get(minute - 1) is not some(:resting | :berth) { rests.push(Run { start: minute }) }

    edit rest = rests[rests.size - 1]
    rest.length += 1
    rest.longest_berth = max(rest.longest_berth, berth)
  }

  rests
}

fn pair(pairing: Pairing, a: Run, b: Run) -> Bool {
  min(a.length, b.length) >= pairing.least
    and a.length + b.length >= pairing.total
    and max(a.longest_berth, b.longest_berth) >= pairing.berth
}

// Returns the oldest minute that counts after these, and the rest that's left out, if one is. No
// small limit looks back as far as -50.
fn counted_span(limit: Limit, minutes: [Activity]) -> (Int, Run?) {
  last_break = last_break_end(limit, minutes)
  oldest = max(last_break else -50, minutes.size - (limit.window else 1000))
  pairing = limit.pairing else return (oldest, none)

  rests = rests_from(minutes, last_break else 0)
  first = rests.last_where(a => rests.any(b => b.start > a.start and pair(pairing, a, b)))
  from = first.map(rest => rest.start + rest.length) else oldest
  if limit.counted is not :elapsed { return (from, none) }

  choices = rests.filter(rest => {
    rest.start >= from
      and (rest.longest_berth >= pairing.berth or (first is some(a) and pair(pairing, a, rest)))
  })

  (from, choices.max_by(rest => rest.length))
}

fn used(limit: Limit, minutes: [Activity]) -> Int {
  (oldest, left_out) = counted_span(limit, minutes)
  var total = 0
  for minute in oldest..minutes.size {
    if left_out is some(rest) and rest.start <= minute < rest.start + rest.length { continue }

    is_counted = match minutes.get(minute) else Activity.unknown {
      :driving | :unknown => true
      :working => limit.counted is not :driving
      :resting | :berth => limit.counted is :elapsed
    }

    if is_counted { total += 1 }
  }

  total
}

// Drives on from these minutes until one more would break the limit.
pub fn driving_left(limit: Limit, minutes: [Activity]) -> Int {
  var future = copy minutes
  loop {
    future.push(:driving)
    if used(limit, future) > limit.max { return future.size - minutes.size - 1 }
  }
}

pub fn least_left(limits: [ValidLimit], minutes: [Activity]) -> Int {
  limits.map(limit => driving_left(limit, minutes)).min() else panic("there's always a limit")
}

// ---- The prompts

// What the driver is told in one minute.
pub data Told { prompt: Prompt, stop_id: Int? }

// Returns the stops that are still ahead after some minutes of an activity.
pub fn stops_after(stops: [Stop], activity: Activity, minutes: Int) -> List<Stop> {
  driven = if activity is :driving | :unknown { minutes } else { 0 }
  stops.map(stop => Stop { ..stop, travel: stop.travel - driven }).filter(stop => stop.travel >= 0)
}

// `left` is the driving that's left in each minute from now on, until it has settled.
fn prompt_on_duty(activity: Activity, left: [Int], travels: [Int], warning: Int) -> Prompt {
  if left[0] == 0 { return :stop_now }
  farthest = travels.filter(travel => travel <= left[0]).max() else return :no_stop_in_reach
  if activity is not :working {
    return if farthest <= warning { :stop_soon } else { :carry_on }
  }

  too_late = left.find_where(later => later == 0 or travels.all(travel => travel > later))
  last_chance = (too_late else return :carry_on) - 1
  if last_chance <= warning { :stop_soon } else { :carry_on }
}

fn prompt_at_rest(now: Int, left: [Int], travels: [Int], warning: Int) -> Prompt {
  possible = travels.filter(travel => travel > 0 and left.any(later => travel <= later))
  wanted = possible.filter(travel => travel > warning).min() else possible.max() else 1
  wait = left.find_where(later => later >= wanted) else panic("rest always gives some time")
  if wait > 0 { return :keep_resting(now + wait) }
  if possible.is_empty() { :no_stop_in_reach } else { :resume }
}

// Returns what a driver is told in each minute, if after these minutes they take up an activity and
// keep to it. Nothing changes after the last, as long as any departure comes before it.
pub fn prompts(
  limits: [ValidLimit],
  warning: Int,
  minutes: [Activity],
  activity: Activity,
  stops: [Stop],
  departure: Int?,
) -> List<Told> {
  left = List.filled_by(horizon, wait => least_left(limits, minutes + List.filled(wait, activity)))
  var told = List.filled_by(horizon, wait => {
    ahead = stops_after(stops, activity, wait)
    travels = ahead.map(stop => stop.travel)
    prompt = if activity is :resting | :berth {
      prompt_at_rest(minutes.size + wait, left[wait..], travels, warning)
    } else {
      prompt_on_duty(activity, left[wait..], travels, warning)
    }

    last = ahead.filter(stop => stop.travel <= left[wait]).max_by(stop => stop.travel)
    Told { prompt, stop_id: last?.id }
  })

  if activity is :resting | :berth and departure is some(at) and at > minutes.size {
    lead = at - minutes.size
    delay = told[lead..].find_where(later => later.prompt is not :keep_resting(_))
      else panic("every rest ends")
    for edit early in told[..lead] { early.prompt = :keep_resting(at + delay) }
  }

  told
}
