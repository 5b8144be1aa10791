import ./fixtures { kale_sowing }

test "trays come back the day after planting out" {
  season = Span { first: 0, last: 100 }
  expect peak_trays([kale_sowing(30, 2), kale_sowing(58, 3)], season) == 5
  expect peak_trays([kale_sowing(30, 2), kale_sowing(59, 3)], season) == 3
  expect peak_trays([kale_sowing(30, 2)], Span { first: 31, last: 100 }) == 0
}
