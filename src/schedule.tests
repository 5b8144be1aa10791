// When the scheduler sows, and that it leaves no room or ripe portion unused.

import server/scenarios { CommandResult, run_command }
import ./fixtures {
  CropFigures, GreensFarm, boxed, edited, kale_figures, kale_goal, outline, plan_of, small_farm,
  small_farm_with,
}
import ./main { with_tool }

const both_goals = `{"crop": "kale"}, {"crop": "radish"}`

type Few = Int where 1 <= it <= 4

// The plan that follows the goals in order, however thin it is.
pub fn plan_in_order(farm: Farm) -> Plan {
  var plan = Plan.new(farm)
  fill_by_priority(edit plan, farm)
  plan
}

test "a short-lived crop is sown again, each time as late as it can be" {
  expect outline(plan_of(small_farm))
    == ["kale 64-115 on 1-17", "radish 69-101 on 18-24", "radish 83-115 on 25-31"]
}

test "cooler weather moves the sowings earlier" {
  expect outline(plan_of(small_farm_with([(`"high": 70`, `"high": 50`)])))
    == ["kale 34-115 on 1-17", "radish 44-101 on 18-24", "radish 58-115 on 25-31"]
}

test "seedlings are started earlier when the trays are busy" {
  plan = plan_of(small_farm_with([
    (`"trays": 4`, `"trays": 2`),
    (
      `"portions_per_foot": 3}`,
      `"portions_per_foot": 3}, "seedlings": {"days": 10, "cells_per_foot": 1, "cells_per_tray": 32}`,
    ),
    (`{"crop": "kale"}, {"crop": "radish"}`, `{"crop": "radish"}, {"crop": "kale"}`),
  ]))

  expect outline(plan) == ["radish 69-101 on 1-7", "radish 83-115 on 8-14", "kale 58-115 on 15-31"]
}

test "seedlings are started before the field opens, and go out after it" with scenarios {
  with_tool(() => {
    source = GreensFarm {
      feet: 10,
      goals: [kale_goal],
      crops: [CropFigures { ..kale_figures, seedling_days: 14 }],
      trays: 1,
      last_box: "2027-06-10",
    }.source()

    farm = edited(source, [(`"start"`, `"field_opens": "2027-05-20", "start"`)])
    expect run_command("plan -", input: farm) == CommandResult {
      stdout: """
        BOXES for 10 shares

        Jun 3   0 crops  THIN  (empty)
        Jun 10  1 crop         kale

        Thin weeks, with fewer than 1 crop: 1 of 2

        Goals that fall short:
        kale  Jun 3  no sowing date has it ready then

        TASKS

        Week of 2027-05-03
          Fri May 7   start       kale #1 in 1 tray of 10, to go out on May 21

        Week of 2027-05-17
          Fri May 21  transplant  kale #1 to North feet 1-10

        Week of 2027-05-31
          Thu Jun 3   pack        10 boxes of 0 crops (THIN)

        Week of 2027-06-07
          Thu Jun 10  pick        kale #1, 10 portions from North feet 1-10
          Thu Jun 10  pack        10 boxes of 1 crop
          Thu Jun 10  clear       kale #1 from North feet 1-10

        BEDS

        Bed    Where      Sowing   In the bed        Harvest window
        North  feet 1-10  kale #1  May 21 to Jun 10  Jun 10 to Jun 10

        GREENHOUSE

        Week of     Trays in use
        2027-05-03        1 of 1
        2027-05-10        1 of 1
        2027-05-17        1 of 1

        """,
    }
  })
}

test "a farm with no beds or no goals has an empty plan" {
  edit_out =
    each(`{"name": "North", "feet": 40, "history": []}`, `{"crop": "kale"}, {"crop": "radish"}`)
  expect plan_of(small_farm_with([(edit_out, "")])).sowings.is_empty()
}

test "a box isn't left thin while a crop stands ripe in the bed" {
  // Nothing grows from June 2, so the kale for June 10 is ripe a week earlier too.
  cold = `"06-02": {"low": 35, "high": 45}, "07-01": {"low": 35, "high": 45}`
  plan = plan_of(small_farm_with([
    (`"high": 70}`, `"high": 70}, ` + cold + `, "07-02": {"low": 50, "high": 70}`),
    (`"feet": 40`, `"feet": 21`),
    (both_goals, `{"crop": "radish", "portions": 3, "to": "2027-06-03"}, {"crop": "kale"}`),
  ]))

  expect boxed(plan, "kale") == [1, 1, 1, 1]
}

test "a box gets what's left of a crop that's picked once" {
  // The one foot of radishes yields three portions.
  plan = plan_of(small_farm_with([
    (`"shares": 10`, `"shares": 1`),
    (`"feet": 40`, `"feet": 3`),
    (both_goals, `{"crop": "radish", "portions": 2, "to": "2027-06-10"}, {"crop": "kale"}`),
  ]))

  expect boxed(plan, "radish") == [2, 1, 0, 0]
}

test "a crop isn't cleared while a box lacks it and nothing needs its feet" {
  plan = plan_of(small_farm_with([
    (`"shares": 10`, `"shares": 1`),
    (`"feet": 40`, `"feet": 5`),
    (both_goals, `{"crop": "kale", "portions": 3}, {"crop": "radish", "to": "2027-06-10"}`),
  ]))

  expect boxed(plan, "kale") == [1, 1, 2, 2]
}

test "a box never has more than was asked for, or less if one more sowing would help" (
  spare_feet: u8,
  trays: Few,
  portions: Few,
  has_rest: Bool,
) {
  plan = plan_of(small_farm_with([
    (`"feet": 40`, "\"feet\": {Int(spare_feet) + 1}"),
    (`"trays": 4`, "\"trays\": {trays}"),
    (`"brassica": 2`, if has_rest { `"brassica": 2` } else { `"brassica": 0` }),
    (`"crop": "kale"`, "\"crop\": \"kale\", \"portions\": {portions}"),
    (`"crop": "radish"`, "\"crop\": \"radish\", \"portions\": {portions}"),
  ]))

  for goal in plan.farm.merged_goals {
    for week, wanted in goal.portions {
      promised = boxes.promised(plan, goal.crop, week)
      expect promised <= wanted

      var rest: List<Size> = [0, 0, 0, 0], retried = copy plan
      rest[week] = wanted - promised
      for planted in 0..plan.farm.season.weather.size { retried.sow(goal.crop, planted, rest) }
      expect retried.sowings.size == plan.sowings.size
    }
  }
}
