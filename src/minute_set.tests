fn two_spans() -> MinuteSet {
  var set = MinuteSet.new()
  set.add(30, 40)
  set.add(10, 20)
  set
}

test "spans that overlap or touch are joined, and an empty one adds nothing" {
  var set = two_spans()
  set.add(25, 25)
  expect set.spans == [Span { start: 10, end: 20 }, Span { start: 30, end: 40 }]

  set.add(each(10, 15, 20), each(30, 35, 40))
  expect set.spans == [Span { start: 10, end: 40 }]
}

test "leaving out early minutes drops whole spans, and cuts one short" {
  expect two_spans().spans_from(20) == [Span { start: 30, end: 40 }]
  expect two_spans().spans_from(39) == [Span { start: 39, end: 40 }]
}

test "a span holds its start, but not its end" {
  expect two_spans().span_at(each(10, 19)) == Span { start: 10, end: 20 }
  expect two_spans().span_at(each(9, 20, 40)) is none
}
