// How sowings keep off a past crop's feet and their rest, before it and after it.

import server/scenarios { CommandResult, run_command }
import ./farm { PastCrop }
import ./fixtures {
  GreensFarm, edited, example_farm, kale_around, kale_farm, kale_goal, outline, past_crop, pickings,
  plan_of, recorded, small_farm_with, with_sown,
}
import ./main { with_tool }
import ./rotation { brassica, legume, stay }
import ./units { Day, Span }

fn past_brassica(planted: Day?) -> PastCrop {
  PastCrop {
    name: "mustard",
    family: brassica,
    feet: Span { first: 1, last: 10 },
    planted,
    cleared: 450,
  }
}

// The recorded kale is cleared on June 24, and the oats are planted on this day.
fn recorded_kale_before_oats(planted: Str) -> Text {
  source = kale_around(past_crop("oats", "grass", planted, "2027-09-01"))
  with_sown("2027-06-15", [recorded("kale", ("05-14", "06-24"), (1, 10))], source)
}

// The example, with its Orchard saved for garlic from this day.
fn orchard_garlic(planted: Str) -> Text {
  garlic = past_crop("garlic", "allium", planted, "2028-07-15")
  edited(example_farm, [(`"feet": 120`, "\"feet\": 120, \"history\": [{garlic}]")])
}

test "a past crop holds its feet from the day that it's planted to the day that it's cleared" {
  expect stay(legume, 0, 399).may_use_feet_of(past_brassica(400))
  expect not stay(legume, 0, each(400, 450, 500)).may_use_feet_of(past_brassica(400))
  expect not stay(legume, 450, 500).may_use_feet_of(past_brassica(each(400, 450)))
  expect stay(legume, 451, 500).may_use_feet_of(past_brassica(400))
}

test "nothing goes ahead of a past crop that has no planting date" {
  expect not stay(legume, 0, 1).may_use_feet_of(past_brassica(none))
}

test "a crop goes ahead of a past crop of its family only by a whole rest" {
  expect stay(brassica, 0, 33).may_use_feet_of(past_brassica(400))
  expect not stay(brassica, 0, 34).may_use_feet_of(past_brassica(400))
}

test "resting feet are passed over until their rest ends" {
  // Two years after this is day 71.
  history = `[{"crop": "kale", "cleared": "2025-05-11", "to_foot": 10}]`
  expect outline(plan_of(small_farm_with([("[]", history)])))
    == ["kale 64-115 on 11-27", "radish 69-101 on 28-34", "radish 83-115 on 1-7"]
}

test "feet that are saved for garlic in October grow kale in June" with scenarios {
  with_tool(() => {
    farm = kale_around(past_crop("garlic", "allium", "2027-10-15", "2028-07-15"))
    expect run_command("plan -", input: farm) == CommandResult {
      stdout: """
        BOXES for 10 shares

        Jun 3   1 crop    kale
        Jun 10  1 crop    kale
        Jun 17  1 crop    kale
        Jun 24  1 crop    kale

        Thin weeks, with fewer than 1 crop: 0 of 4
        Every goal is met.

        TASKS

        Week of 2027-05-10
          Fri May 14  sow         kale #1 in North feet 1-10

        Week of 2027-05-31
          Thu Jun 3   pick        kale #1, 10 portions from North feet 1-10
          Thu Jun 3   pack        10 boxes of 1 crop

        Week of 2027-06-07
          Thu Jun 10  pick        kale #1, 10 portions from North feet 1-10
          Thu Jun 10  pack        10 boxes of 1 crop

        Week of 2027-06-14
          Thu Jun 17  pick        kale #1, 10 portions from North feet 1-10
          Thu Jun 17  pack        10 boxes of 1 crop

        Week of 2027-06-21
          Thu Jun 24  pick        kale #1, 10 portions from North feet 1-10
          Thu Jun 24  pack        10 boxes of 1 crop
          Thu Jun 24  clear       kale #1 from North feet 1-10

        BEDS

        Bed    Where      Sowing   In the bed        Harvest window
        North  feet 1-10  kale #1  May 14 to Jun 24  Jun 3 to Jun 24

        GREENHOUSE

        No trays are used.

        """,
    }
  })
}

test "a sowing is gone by the day before a past crop is planted" with scenarios {
  with_tool(() => {
    farm = kale_around(past_crop("oats", "grass", "2027-06-18", "2027-09-01"))
    expect run_command("boxes -", input: farm) == CommandResult {
      stdout: """
        BOXES for 10 shares

        Jun 3   1 crop         kale
        Jun 10  1 crop         kale
        Jun 17  1 crop         kale
        Jun 24  0 crops  THIN  (empty)

        Thin weeks, with fewer than 1 crop: 1 of 4

        Goals that fall short:
        kale  Jun 24  too little bed space

        """,
    }
  })
}

test "a sowing isn't picked on the day that a past crop is planted" with scenarios {
  with_tool(() => {
    farm = kale_around(past_crop("oats", "grass", "2027-06-17", "2027-09-01"))
    expect run_command("boxes -", input: farm) == CommandResult {
      stdout: """
        BOXES for 10 shares

        Jun 3   1 crop         kale
        Jun 10  1 crop         kale
        Jun 17  0 crops  THIN  (empty)
        Jun 24  0 crops  THIN  (empty)

        Thin weeks, with fewer than 1 crop: 2 of 4

        Goals that fall short:
        kale  Jun 17 to Jun 24  too little bed space

        """,
    }
  })
}

test "a cover crop's feet are used before it and after it" with scenarios {
  with_tool(() => {
    farm = GreensFarm {
      feet: 10,
      goals: [`{"crop": "chard", "to": "2027-06-03"}`, `{"crop": "kale", "from": "2027-07-08"}`],
      history: [past_crop("oats", "grass", "2027-06-04", "2027-06-17")],
      last_box: "2027-07-08",
    }.source()

    expect run_command("space -", input: farm) == CommandResult {
      stdout: """
        BEDS

        Bed    Where      Sowing    In the bed       Harvest window
        North  feet 1-10  chard #1  May 14 to Jun 3  Jun 3 to Jun 30
        North  feet 1-10  kale #1   Jun 18 to Jul 8  Jul 8 to Jul 8

        GREENHOUSE

        No trays are used.

        """,
    }
  })
}

test "last year's garlic holds its feet, and next year's doesn't yet" with scenarios {
  with_tool(() => {
    history: List<Text> = [
      past_crop("garlic", "allium", "2026-10-15", "2027-07-15", feet: (1, 10)),
      past_crop("garlic", "allium", "2027-10-15", "2028-07-15", feet: (11, 20)),
    ]
    farm = GreensFarm { feet: 20, goals: [kale_goal], history }.source()
    expect run_command("space -", input: farm) == CommandResult {
      stdout: """
        BEDS

        Bed    Where       Sowing   In the bed        Harvest window
        North  feet 11-20  kale #1  May 14 to Jun 24  Jun 3 to Jun 24

        GREENHOUSE

        No trays are used.

        """,
    }
  })
}

test "a recorded sowing may be cleared on the day before a past crop is planted" with scenarios {
  with_tool(() => {
    expect run_command("tasks -", input: recorded_kale_before_oats("2027-06-25")) == CommandResult {
      stdout: """
        TASKS

        Week of 2027-06-14
          Thu Jun 17  pick        kale #1, 10 portions from North feet 1-10
          Thu Jun 17  pack        10 boxes of 1 crop

        Week of 2027-06-21
          Thu Jun 24  pick        kale #1, 10 portions from North feet 1-10
          Thu Jun 24  pack        10 boxes of 1 crop
          Thu Jun 24  clear       kale #1 from North feet 1-10

        """,
    }
  })
}

test "a recorded sowing that's still there when a past crop is planted exits with 1"
    with scenarios {
  with_tool(() => {
    problem = `it shares a foot with the past crop "oats" in bed "North"`
    expect run_command("tasks -", input: recorded_kale_before_oats("2027-06-24")) == CommandResult {
      exit_code: 1,
      stderr: "sowing: sown \"kale\", planted 2027-05-14: {problem}\n",
    }
  })
}

test "a recorded sowing doesn't stay on feet that a past crop needs" {
  (feet, planted, given): ((Int, Int), Str, List<Size>) = each(
    ((1, 10), "06-17", [1, 1, 0, 0]),
    ((1, 10), "06-18", [1, 1, 1, 0]),
    ((11, 20), "06-17", [1, 1, 1, 1]),
  )
  oats = past_crop("oats", "grass", "2027-{planted}", "2027-09-01", feet: (10, 10))
  farm = GreensFarm { ..kale_farm, history: [oats] }
  sown = [recorded("kale", ("05-14", "06-03"), feet)]
  plan = plan_of(with_sown("2027-06-01", sown, farm.source()))
  expect plan.sowings[0].portions == given
}

test "a recorded sowing doesn't stay into the rest that a past crop of its family needs" {
  // A year's rest is 366 days, so the kale has to be gone by June 10.
  farm = GreensFarm {
    ..kale_farm,
    history: [past_crop("mustard", "brassica", "2028-06-11", "2028-09-01")],
  }

  sown = [recorded("kale", ("05-14", "06-03"), (1, 10))]
  plan = plan_of(with_sown("2027-06-01", sown, farm.source()))
  expect pickings(plan) == [[1, 1, 0, 0]]
}

test "giving the example's garlic its planting date changes no report" with scenarios {
  with_tool(() => {
    farm = edited(example_farm, [(`"crop": "garlic"`, `"crop": "garlic", "planted": "2026-10-15"`)])
    expect run_command("plan -", input: farm) == run_command("plan -", input: example_farm)
  })
}

test "saving the example's Orchard for garlic from after the last box costs nothing"
    with scenarios {
  with_tool(() => {
    farm = orchard_garlic("2027-10-29")
    expect run_command("plan -", input: farm) == run_command("plan -", input: example_farm)
  })
}

test "saving the example's Orchard for garlic from October 15 leaves every box as it was"
    with scenarios {
  with_tool(() => {
    farm = orchard_garlic("2027-10-15")
    expect run_command("boxes -", input: farm) == run_command("boxes -", input: example_farm)
  })
}
