// A set of minutes, whose size depends on how many gaps it has and not on how long it is.

import ./timeline { Minute }

// The minutes from `start` up to, but not including, `end`.
pub data Span { start: Minute, end: Minute }

pub type MinuteSet { pub readonly spans: List<Span> = [] }
  claim every span in @spans { span.start < span.end }
  // The spans are in order, with a gap between each and the next.
  claim every i in 0..@spans.size {
    every j in 0..i { @spans[j].end < @spans[i].start }
  }

pub spec fn MinuteSet.has(self, minute: Int) -> Bool {
  any span in @spans { span.start <= minute < span.end }
}

pub fn MinuteSet.new() -> MinuteSet { MinuteSet {} }

// Adds the minutes from `start` up to, but not including, `end`.
pub fn MinuteSet.add(edit self, start: Minute, end: Minute) {
  claim every minute: Int {
    @has(minute) == (start <= minute < end or (old self).has(minute))
  }

  if end <= start { return }

  // The spans that these minutes overlap or touch are joined into one.
  first = @spans.partition_point(span => span.end < start)
  next = @spans.partition_point(span => span.start <= end)
  if first == next {
    @spans.insert(first, Span { start, end })
  } else {
    @spans[first] = Span {
      start: min(start, @spans[first].start),
      end: max(end, @spans[next - 1].end),
    }

    @spans.remove_range(first + 1, next)
  }
}

// Returns the span that holds this minute, if one does.
pub fn MinuteSet.span_at(self, minute: Minute) -> Span? {
  claim (result is not none) == @has(minute)
  claim if result is some(span) { @spans.has(span) }

  span = try @spans.get(@spans.partition_point(it => it.end <= minute))
  if span.start <= minute { span } else { none }
}

// Returns the spans of just the minutes from `start` on.
pub fn MinuteSet.spans_from(self, start: Minute) -> List<Span> {
  claim every minute: Int {
    (any span in result { span.start <= minute < span.end }) == (minute >= start and @has(minute))
  }

  first = @spans.partition_point(span => span.end <= start)
  @spans[first..].map(span => Span { ..span, start: max(span.start, start) })
}
