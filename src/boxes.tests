import ./farm_file
import ./fixtures { small_farm_with, three_of_each }

test "a box adds up its sowings, and is thin if it has too few crops" {
  farm = farm_file.parse(small_farm_with([three_of_each]))
  var plan = Plan.new(farm)
  plan.sow(farm.merged_goals[0].crop, 64, [1, 0, 1, 0])
  plan.sow(farm.merged_goals[1].crop, 69, [1, 1, 0, 0])
  plan.sow(farm.merged_goals[1].crop, 76, [0, 2, 0, 0])
  boxes = all_boxes(plan)
  expect boxes.map(box => box.items[0].portions) == [1, 0, 1, 0]
  expect boxes.map(box => box.items[1].portions) == [1, 3, 0, 0]
  expect boxes.map(box => box.is_thin) == [false, true, true, true]
}
