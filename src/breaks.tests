import ./limits { Limit, Split }

// Takes rests of these lengths under a limit with a full break of 45 minutes. Returns which of them
// ended the last break, counting from 1, and the rest that's needed next.
fn after(splits: [Split], lengths: [Int]) -> (Int?, Int?) {
  var rests = List<Rest>()
  for i, length in lengths {
    rests.push(Rest { start: (i + 1) * 1000 - length, end: (i + 1) * 1000 })
  }

  breaks = find_breaks(Limit { counted: :driving, max: 270, full_break: 45, splits }, rests)
  (breaks.last_end.map(end => end / 1000), breaks.rest_needed)
}

const short_then_long: List<Split> = [Split { parts: [15, 30] }]

test "a full break has to be unbroken" {
  expect after([], [45]) == (some(1), some(45))
  expect after([], [44, 44]) == (none, some(45))
}

test "a split counts when its parts are long enough and in order" {
  expect after(short_then_long, [15]) == (none, some(30))
  expect after(short_then_long, [15, 30]) == (some(2), some(45))
  expect after(short_then_long, [30, 15]) == (none, some(30))
  expect after(short_then_long, [14, 44]) == (none, some(30))
  expect after(short_then_long, [15, 29]) == (none, some(30))
}

test "a short rest between the parts does no harm" {
  expect after(short_then_long, [15, 5, 29, 30]) == (some(4), some(45))
}

test "no rest is part of two breaks" {
  expect after(short_then_long, [15, 30, 30]) == (some(2), some(30))
  expect after(short_then_long, [600, 30]) == (some(1), some(30))
  expect after(short_then_long, [15, 45, 30]) == (some(2), some(30))
}

test "several splits can be under way, and the first to finish clears the others" {
  splits = short_then_long + [Split { parts: [10, 10, 20] }]
  expect after(splits, [15, 10]) == (none, some(20))
  expect after(splits, [15, 10, 20]) == (some(3), some(45))
  expect after(splits, [15, 10, 20, 30]) == (some(3), some(30))
}
