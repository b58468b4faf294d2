// The stopping places ahead of a truck, which may be listed in any order.

import ./timeline { max_minutes }

// `id` is the daemon's own. `travel` is the minutes of driving from where the truck is now, so it's
// 0 for a stop that the truck is at.
pub data Stop { id: Int, travel: Int }

pub fn Stop.is_valid(self) -> Bool { 0 <= @travel <= max_minutes }

// The stop is listed, and no stop before it is equally far.
pub spec fn is_first_of_tie(stops: [Stop], chosen: Stop) -> Bool {
  any i, stop in stops {
    stop == chosen and every j in 0..i { stops[j].travel != chosen.travel }
  }
}

// Returns the farthest stop that's at most `drive` minutes away, or the first listed of a tie.
pub fn last_within(stops: [Stop], drive: Int) -> Stop? {
  claim if result is some(last) { stops.has(last) and last.travel <= drive }
  claim if result is some(last) { is_first_of_tie(stops, last) }
  claim every stop in stops {
    if stop.travel <= drive { result is some(last) and stop.travel <= last.travel }
  }

  var last: Stop? = none
  for stop in stops {
    if stop.travel <= drive and (last is none or last is some(best) and best.travel < stop.travel) {
      last = stop
    }
  }

  last
}

// Returns the travel time to the nearest stop that's at least `drive` minutes away.
pub fn nearest_from(stops: [Stop], drive: Int) -> Int? {
  claim if result is some(travel) { travel >= drive and stops.any(stop => stop.travel == travel) }
  claim every stop in stops {
    if stop.travel >= drive { result is some(travel) and travel <= stop.travel }
  }

  stops.map(stop => stop.travel).filter(travel => travel >= drive).min()
}
