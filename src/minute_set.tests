fn two_spans() -> MinuteSet {
  var set = MinuteSet.new()
  set.add(30, 40)
  set.add(10, 20)
  set
}

test "spans that overlap or touch are joined, and an empty one adds nothing" {
  var set = two_spans()
  set.add(25, 25)
  expect set.spans == [Span { start: 10, end: 20 }, Span { start: 30, end: 40 }]

  set.add(each(10, 15, 20), each(30, 35, 40))
  expect set.spans == [Span { start: 10, end: 40 }]
}

test "removing early minutes drops whole spans, and cuts one short" {
  var set = two_spans()
  set.remove_before(20)
  expect set.spans == [Span { start: 30, end: 40 }]

  set.remove_before(39)
  expect set.spans == [Span { start: 39, end: 40 }]
}
