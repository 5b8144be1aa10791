test "a part of a portion isn't counted" {
  harvest = Harvest { picked: :weekly, portions_per_foot: 0.6 }
  expect whole_portions(harvest, 16) == 9
  expect whole_portions(harvest, 17) == 10
  expect feet_to_yield(harvest, 10) == 17
  expect feet_to_yield(harvest, 12) == 20
}

test "a part of a tray takes a whole one" {
  seedlings = Seedlings { days: 28, cells_per_foot: 1.5, cells_per_tray: 32 }
  expect trays_to_fill(seedlings, 21) == 1
  expect trays_to_fill(seedlings, 22) == 2
  expect feet_from_trays(seedlings, 1) == 21
  expect feet_from_trays(seedlings, 0) == 0
}
