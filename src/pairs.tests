import ./limits { Pairing }
import ./timeline { Activity }

const us = Pairing { berth: 420, least: 120, total: 600 }

// Takes these rests, each after ten minutes' driving and with ten more after the last. Returns the
// driving and the elapsed time that count.
fn counts_after(rests: [(Activity, Int)]) -> (Int, Int) {
  var timeline = Timeline.new(), now = 10
  timeline.set_from(0, :driving)
  for (activity, length) in rests {
    timeline.set_between(now, now + length, activity)
    now += length + 10
  }

  finished = timeline.finished_rests(work_counts: false)
  driving = paired_count(us, timeline, finished, :driving, 0, now)
  (driving, paired_count(us, timeline, finished, :elapsed, 0, now))
}

test "a pair counts from the end of its first rest, whichever that is" {
  expect counts_after([(:berth, 480), (:resting, 120)]) == (20, 20)
  expect counts_after([(:resting, 180), (:berth, 420)]) == (20, 20)
  expect counts_after([(:berth, 420), (:resting, 5), (:berth, 180)]) == (30, 35)
}

test "rests that miss any of the three lengths don't pair" {
  expect counts_after([(:berth, 419), (:resting, 300)]).0 == 30
  expect counts_after([(:berth, 590), (:resting, 119)]).0 == 30
  expect counts_after([(:berth, 420), (:resting, 179)]).0 == 30
  expect counts_after([(:resting, 480), (:resting, 480)]).0 == 30
}

test "a rest may be in several pairs, and the latest to pair with a later one holds" {
  expect counts_after([(:berth, 480), (:resting, 120), (:berth, 480)]).0 == 20
  expect counts_after([(:berth, 480), (:resting, 120), (:berth, 479)]).0 == 30
}

test "a berth rest is left out before it's paired, and a short rest isn't" {
  expect counts_after([(:berth, 420)]) == (20, 20)
  expect counts_after([(:resting, 180)]) == (20, 200)
}

test "only the longest rest is left out" {
  expect counts_after([(:berth, 480), (:resting, 180), (:resting, 120)]) == (30, 150)
  expect counts_after([(:berth, 480), (:resting, 120), (:resting, 180)]) == (30, 150)
}
