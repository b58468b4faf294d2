fn morning() -> Timeline {
  var timeline = Timeline.new()
  timeline.set_from(0, :working)
  timeline.set_from(10, :driving)
  timeline.set_from(100, :resting)
  timeline
}

test "time before the first change is unknown, and the last change has no end" {
  expect [-1, 0, 9, 10, 99, 100, max_minutes].map(minute => morning().activity_at(minute))
    == [:unknown, :working, :working, :driving, :driving, :resting, :resting]
}

test "each kind of limit counts its own minutes, and the unknown ones" {
  expect morning().count(:driving, -5, 120) == 5 + 90
  expect morning().count(:duty, -5, 120) == 5 + 100
  expect morning().count(:elapsed, -5, 120) == 125
}

test "a correction that's undone leaves no trace" {
  var timeline = morning()
  timeline.set_between(110, 115, :driving)
  timeline.set_between(110, 115, :resting)
  expect timeline == morning()
}

test "a repeated report doesn't break a rest, and one unknown minute does" {
  var timeline = morning()
  timeline.set_from(120, :resting)
  expect timeline.finished_rests(work_counts: false) == []

  timeline.set_from(145, :driving)
  expect timeline.finished_rests(work_counts: false) == [Rest { start: 100, end: 145 }]

  timeline.set_between(110, 111, :unknown)
  expect timeline.finished_rests(work_counts: false)
    == [Rest { start: 100, end: 110 }, Rest { start: 111, end: 145 }]
}

test "adjoining berth and rest are one rest, which the record tells apart" {
  var timeline = morning()
  timeline.set_from(110, :berth)
  timeline.set_from(130, :resting)
  expect timeline.rest_began(work_counts: false) == 100
    and timeline.finished_rests(work_counts: false) == []
  expect [109, 110, 130].map(minute => timeline.activity_at(minute)) == [:resting, :berth, :resting]

  timeline.set_from(145, :driving)
  expect timeline.rest_began(work_counts: false) is none
  expect timeline.finished_rests(work_counts: false) == [Rest { start: 100, end: 145 }]
}

test "where work counts, it serves as rest and joins the rests beside it" {
  var timeline = morning()
  timeline.set_from(110, :working)
  timeline.set_from(120, :berth)
  expect timeline.finished_rests(work_counts: true) == [Rest { start: 0, end: 10 }]
  expect timeline.rest_began(work_counts: true) == 100
  expect timeline.rest_began(work_counts: false) == 120
}

test "a rest's time in the berth has to be unbroken, and is judged by its minutes so far" {
  var timeline = morning()
  timeline.set_from(110, :berth)
  timeline.set_between(120, 121, :resting)
  expect timeline.has_berth(Rest { start: 100, end: 131 }, 10)
  expect not timeline.has_berth(Rest { start: 100, end: 131 }, 11)
  expect timeline.has_berth(Rest { start: 100, end: 132 }, 11)
}

type Early = Int where 0 <= it < 16
type Edit = from(Early, Activity) | between(Early, Early, Activity)

test "a timeline agrees with a list of minutes" (edits: List<Edit>, start: Early, end: Early) {
  var timeline = Timeline.new(), minutes = List.filled(20, Activity.unknown)
  for step in edits {
    match step {
      :from(first, activity) => {
        timeline.set_from(first, activity)
        for minute in first..20 { minutes[minute] = activity }
      }
      :between(a, b, activity) => {
        timeline.set_between(min(a, b), max(a, b), activity)
        for minute in min(a, b)..max(a, b) { minutes[minute] = activity }
      }
    }
  }

  for minute, activity in minutes { expect timeline.activity_at(minute) == activity }

  range = minutes[start..max(start, end)]
  expect timeline.count(:driving, start, end) == range.count(it => it is :driving | :unknown)
  expect timeline.count(:duty, start, end) == range.count(it => it is not :resting | :berth)
  expect timeline.count(:elapsed, start, end) == range.size
}
