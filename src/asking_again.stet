// Lemmas that compare two calls for advice. The later one has its own clock and travel times.

import ./advice { Advice, is_sound }
import ./prompts { Prompt, Trip }
import ./stops { Stop, is_first_of_tie }
import ./timeline { Minute }

// The stops that are still ahead once the truck has driven this far.
pub spec fn stops_after(stops: [Stop], driven: Size) -> [Stop] {
  claim result.size <= stops.size
  claim every ahead in result {
    ahead.travel >= 0 and any stop in stops { stop.travel == ahead.travel + driven }
  }

  claim every stop in stops {
    stop.travel < driven or any ahead in result { stop.travel == ahead.travel + driven }
  }

  last = stops.last() else return []
  others = stops_after(stops[..stops.size - 1], driven)
  if last.travel < driven {
    others
  } else {
    others + [Stop { ..last, travel: last.travel - driven }]
  }
}

// The trip that the daemon would describe at a later minute, if nothing had been reported.
spec fn moved_on(trip: Trip, later: Int, driven: Size) -> Trip {
  Trip { ..trip, now: later, stops: stops_after(trip.stops, driven) }
}

proof fn same_prompt_is_due(trip: Trip, later: Int, driven: Size, prompt: Prompt) {
  require driven == trip.driven_by(later), every stop in trip.stops { stop.travel >= 0 }
  require trip.is_due(later, prompt)
  claim moved_on(trip, later, driven).is_due(later, prompt)
}

proof fn tie_keeps_its_order(stops: [Stop], driven: Size, chosen: Stop) {
  require is_first_of_tie(stops, chosen), chosen.travel >= driven
  claim is_first_of_tie(stops_after(stops, driven), Stop {
    ..chosen,
    travel: chosen.travel - driven,
  })

  others = stops[..stops.size - 1]
  if is_first_of_tie(others, chosen) { tie_keeps_its_order(others, driven, chosen) }
}

// While a prompt and a stop stand, new advice can only repeat them.
pub proof fn advice_repeats(
  trip: Trip,
  later: Minute,
  driven: Size,
  first: Advice,
  second: Advice,
) {
  spec moved = moved_on(trip, later, driven)

  require driven == trip.driven_by(later), every stop in trip.stops { stop.travel >= 0 }
  require trip.stands(later, first.prompt, first.stop)
  require if first.stop is some(stop) { is_first_of_tie(trip.stops, stop) }
  require moved.is_due(later, second.prompt)
  require is_sound(second, trip.limits, trip.timeline, later, moved.stops)

  claim second.prompt == first.prompt and second.stop?.id == first.stop?.id

  same_prompt_is_due(trip, later, driven, first.prompt)
  if first.stop is some(stop) { tie_keeps_its_order(trip.stops, driven, stop) }
}
