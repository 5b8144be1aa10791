import ./farm_file
import ./fixtures { small_farm_with, three_of_each }

// The small farm with nothing sown. Its goals are large enough for all that the tests sow.
pub fn empty_plan(edits: [(Str, Str)]) -> Plan {
  Plan.new(farm_file.parse(small_farm_with([three_of_each] + edits)))
}

pub fn kale() -> Crop { empty_plan([]).farm.merged_goals[0].crop }
pub fn radish() -> Crop { empty_plan([]).farm.merged_goals[1].crop }

test "a crop that's picked once is sized for all the boxes in its window" {
  var plan = empty_plan([])
  plan.sow(radish(), 69, [1, 1, 1, 1])
  sowing = plan.sowings[0]
  expect sowing.window == Span { first: 94, last: 103 }
  expect sowing.in_bed == Span { first: 69, last: 101 }
  expect sowing.portions == [1, 1, 0, 0] and sowing.feet() == 7 and sowing.trays == 0
}

test "a crop that's picked weekly is sized for its largest box" {
  var plan = empty_plan([])
  plan.sow(kale(), 64, [1, 2, 0, 1])
  sowing = plan.sowings[0]
  expect sowing.portions == [1, 2, 0, 1] and sowing.feet() == 34 and sowing.trays == 3
}

test "a sowing shrinks to the feet or the trays that there are" {
  var plan = empty_plan([each((`"feet": 40`, `"feet": 33`), (`"trays": 4`, `"trays": 2`))])
  for _ in 0..2 { plan.sow(kale(), 64, [2, 2, 2, 2]) }
  expect plan.sowings.size == 1 and plan.sowings[0].portions == [1, 1, 1, 1]
}

test "a sowing stops short of a later one that needs its feet" {
  var plan = empty_plan([
    (`"feet": 40`, `"feet": 10`),
    (`"brassica": 2`, `"brassica": 0`),
    ("06-24", "07-01"),
  ])
  unrested = plan.farm.merged_goals[1].crop
  plan.sow(unrested, 97, [0, 0, 0, 0, 3])
  plan.sow(unrested, 69, [1, 1, 0, 0, 0])
  expect plan.sowings[1].portions == [1, 0, 0, 0, 0]
}

test "a sowing gives more only in its window, and only what its feet yield" {
  var plan = empty_plan([(`"shares": 10`, `"shares": 1`)])
  plan.sow(radish(), 69, [1, 0, 0, 0])
  plan.pick_more(0, 2, 3)
  expect plan.sowings[0].portions == [1, 0, 0, 0] and plan.sowings[0].in_bed.last == 94
  plan.pick_more(0, 1, 3)
  expect plan.sowings[0].portions == [1, 2, 0, 0] and plan.sowings[0].in_bed.last == 101
}

test "a sowing stays for another box only if it's gone before the next one goes in" {
  var plan = empty_plan([
    (`"feet": 40`, `"feet": 17`),
    (`"brassica": 2`, `"brassica": 0`),
    ("06-24", "07-08"),
  ])
  (kale, radish) = (plan.farm.merged_goals[0].crop, plan.farm.merged_goals[1].crop)
  (next_planted, given) = each((101, 0), (102, 1))
  plan.sow(kale, 64, [1, 0, 0, 0, 0, 0])
  plan.sow(radish, next_planted, [0, 0, 0, 0, 0, 1])
  plan.pick_more(0, 1, 1)
  expect plan.sowings[0].portions == [1, given, 0, 0, 0, 0]
}

test "no seed is sown outside the season" {
  var plan = empty_plan([])
  plan.sow(kale(), each(Int.min_value(), 27, 115, 116, Int.max_value()), [1, 1, 1, 1])
  expect plan.sowings.is_empty()
  plan.sow(kale(), 28, [1, 1, 1, 1])
  expect plan.sowings.size == 1
}

test "nothing is planted before the field opens" {
  var plan = empty_plan([(`"start"`, `"field_opens": "2027-05-09", "start"`)])
  plan.sow(radish(), 68, [1, 1, 1, 1])
  expect plan.sowings.is_empty()
  plan.sow(radish(), 69, [1, 1, 1, 1])
  expect plan.sowings.size == 1
}
