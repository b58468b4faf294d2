const route: List<Stop> = [
  Stop { id: 1, travel: 50 },
  Stop { id: 2, travel: 90 },
  Stop { id: 3, travel: 20 },
  Stop { id: 4, travel: 50 },
]

test "the last stop within reach is found in an unsorted list with a tie" {
  expect [19, 20, 49, 50, 89, 90].map(drive => last_within(route, drive)?.id else 0)
    == [0, 3, 3, 1, 1, 2]
  expect last_within([], 100) is none
}

test "the nearest stop may be exactly as far as was asked" {
  expect nearest_from(route, 50) == 50
  expect nearest_from(route, 51) == 90
  expect nearest_from(route, 91) is none
}
