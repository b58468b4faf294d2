// Builds timelines for the tests that go around the daemon's calls.

import /src/timeline { Activity, Minute, Timeline }
import ./model { History }

// Each activity lasts from its minute until the next one's.
pub fn timeline_of(changes: [(Int, Activity)]) -> Timeline {
  var timeline = Timeline.new()
  for (at, activity) in changes { timeline.set_from(at, activity) }
  timeline
}

// Returns a timeline in which this activity follows the history, and the minute at which it begins.
pub fn followed_by(history: History, activity: Activity) -> (Timeline, Minute) {
  var timeline = history.timeline()
  began = history.minutes().size
  timeline.set_from(began, activity)
  (timeline, began)
}
