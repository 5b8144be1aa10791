// Planning from `today`: what recorded sowings hold and give, and the order that boxes draw on
// them.

import server/scenarios { CommandResult, run_command }
import ./fixtures {
  CropFigures, GreensFarm, as_of, boxed, chard_figures, chard_goal, kale_farm, kale_figures,
  kale_goal, pickings, plan_of, radish_goal, recorded, small_farm_with, with_sown,
}
import ./main { with_tool }

test "the reports leave out what's before today" with scenarios {
  with_tool(() => {
    leeks = `{"crop": "leek", "family": "allium", "cleared": "2027-06-03"}`
    farm = as_of("2027-06-18", small_farm_with([("[]", "[{leeks}]")]))
    expect run_command("plan -", input: farm) == CommandResult {
      stdout: """
        BOXES for 10 shares

        Jun 24  0 crops  THIN  (empty)

        Thin weeks, with fewer than 2 crops: 1 of 1

        Goals that fall short:
        kale    Jun 24  too late to sow it
        radish  Jun 24  too late to sow it

        TASKS

        Week of 2027-06-21
          Thu Jun 24  pack        10 boxes of 0 crops (THIN)

        BEDS

        Bed    Where  Sowing  In the bed  Harvest window
        North         (none)

        GREENHOUSE

        No trays are used.

        """,
    }
  })
}

test "a failed sowing gives nothing, and is replaced as soon as it can be" with scenarios {
  with_tool(() => {
    failed = recorded("kale", ("05-04", "05-24"), (1, 10))
    farm = with_sown("2027-05-25", [failed], GreensFarm { feet: 20, goals: [kale_goal] }.source())
    expect run_command("plan -", input: farm) == CommandResult {
      stdout: """
        BOXES for 10 shares

        Jun 3   0 crops  THIN  (empty)
        Jun 10  0 crops  THIN  (empty)
        Jun 17  1 crop         kale
        Jun 24  1 crop         kale

        Thin weeks, with fewer than 1 crop: 2 of 4

        Goals that fall short:
        kale  Jun 3 to Jun 10  too late to sow it

        TASKS

        Week of 2027-05-24
          Fri May 28  sow         kale #2 in North feet 11-20

        Week of 2027-05-31
          Thu Jun 3   pack        10 boxes of 0 crops (THIN)

        Week of 2027-06-07
          Thu Jun 10  pack        10 boxes of 0 crops (THIN)

        Week of 2027-06-14
          Thu Jun 17  pick        kale #2, 10 portions from North feet 11-20
          Thu Jun 17  pack        10 boxes of 1 crop

        Week of 2027-06-21
          Thu Jun 24  pick        kale #2, 10 portions from North feet 11-20
          Thu Jun 24  pack        10 boxes of 1 crop
          Thu Jun 24  clear       kale #2 from North feet 11-20

        BEDS

        Bed    Where       Sowing   In the bed        Harvest window
        North  feet 1-10   kale #1  May 4 to May 24   May 24 to Jun 20
        North  feet 11-20  kale #2  May 28 to Jun 24  Jun 17 to Jun 24

        GREENHOUSE

        No trays are used.

        """,
    }
  })
}

test "a recorded sowing holds its feet, though it has no goal and never ripens" with scenarios {
  with_tool(() => {
    slow_chard = CropFigures { ..chard_figures, degree_days: 900 }
    source = GreensFarm { feet: 10, goals: [kale_goal], crops: [slow_chard, kale_figures] }.source()
    farm = with_sown("2027-05-10", [recorded("chard", ("05-01", "05-27"), (1, 10))], source)
    expect run_command("plan -", input: farm) == CommandResult {
      stdout: """
        BOXES for 10 shares

        Jun 3   0 crops  THIN  (empty)
        Jun 10  0 crops  THIN  (empty)
        Jun 17  1 crop         kale
        Jun 24  1 crop         kale

        Thin weeks, with fewer than 1 crop: 2 of 4

        Goals that fall short:
        kale  Jun 3 to Jun 10  too little bed space

        TASKS

        Week of 2027-05-24
          Thu May 27  clear       chard #1 from North feet 1-10
          Fri May 28  sow         kale #1 in North feet 1-10

        Week of 2027-05-31
          Thu Jun 3   pack        10 boxes of 0 crops (THIN)

        Week of 2027-06-07
          Thu Jun 10  pack        10 boxes of 0 crops (THIN)

        Week of 2027-06-14
          Thu Jun 17  pick        kale #1, 10 portions from North feet 1-10
          Thu Jun 17  pack        10 boxes of 1 crop

        Week of 2027-06-21
          Thu Jun 24  pick        kale #1, 10 portions from North feet 1-10
          Thu Jun 24  pack        10 boxes of 1 crop
          Thu Jun 24  clear       kale #1 from North feet 1-10

        BEDS

        Bed    Where      Sowing    In the bed        Harvest window
        North  feet 1-10  chard #1  May 1 to May 27   none
        North  feet 1-10  kale #1   May 28 to Jun 24  Jun 17 to Jun 24

        GREENHOUSE

        No trays are used.

        """,
    }
  })
}

test "recorded seedlings hold their trays, which are shown from today on" with scenarios {
  with_tool(() => {
    source = GreensFarm {
      feet: 30,
      goals: [chard_goal, `{"crop": "kale", "to": "2027-06-10"}`],
      crops: [
        CropFigures { ..chard_figures, seedling_days: 7 },
        CropFigures { ..kale_figures, seedling_days: 14 },
      ],
      trays: 1,
    }.source()

    farm = with_sown("2027-05-12", [recorded("kale", ("05-20", "06-10"), (1, 10))], source)
    expect run_command("plan -", input: farm) == CommandResult {
      stdout: """
        BOXES for 10 shares

        Jun 3   0 crops  THIN  (empty)
        Jun 10  1 crop         kale
        Jun 17  1 crop         chard
        Jun 24  1 crop         chard

        Thin weeks, with fewer than 1 crop: 1 of 4

        Goals that fall short:
        chard  Jun 3   too late to sow it
        chard  Jun 10  too few greenhouse trays
        kale   Jun 3   no sowing date has it ready then

        TASKS

        Week of 2027-05-17
          Thu May 20  transplant  kale #1 to North feet 1-10
          Fri May 21  start       chard #1 in 1 tray of 10, to go out on May 28

        Week of 2027-05-24
          Fri May 28  transplant  chard #1 to North feet 11-20

        Week of 2027-05-31
          Thu Jun 3   pack        10 boxes of 0 crops (THIN)

        Week of 2027-06-07
          Thu Jun 10  pick        kale #1, 10 portions from North feet 1-10
          Thu Jun 10  pack        10 boxes of 1 crop
          Thu Jun 10  clear       kale #1 from North feet 1-10

        Week of 2027-06-14
          Thu Jun 17  pick        chard #1, 10 portions from North feet 11-20
          Thu Jun 17  pack        10 boxes of 1 crop

        Week of 2027-06-21
          Thu Jun 24  pick        chard #1, 10 portions from North feet 11-20
          Thu Jun 24  pack        10 boxes of 1 crop
          Thu Jun 24  clear       chard #1 from North feet 11-20

        BEDS

        Bed    Where       Sowing    In the bed        Harvest window
        North  feet 1-10   kale #1   May 20 to Jun 10  Jun 9 to Jun 24
        North  feet 11-20  chard #1  May 28 to Jun 24  Jun 17 to Jun 24

        GREENHOUSE

        Week of     Trays in use
        2027-05-10        1 of 1
        2027-05-17        1 of 1
        2027-05-24        1 of 1

        """,
    }
  })
}

test "a recorded sowing gives the whole portions that it has left, and stays for them"
    with scenarios {
  with_tool(() => {
    radish = recorded("radish", ("05-09", "06-10"), (1, 5), portions: 25)
    greens = GreensFarm { feet: 20, goals: [radish_goal] }
    farm = with_sown("2027-06-04", [radish], greens.source())
    expect run_command("plan -", input: farm) == CommandResult {
      stdout: """
        BOXES for 10 shares

        Jun 10  1 crop         radish
        Jun 17  1 crop         radish
        Jun 24  0 crops  THIN  (empty)

        Thin weeks, with fewer than 1 crop: 1 of 3

        Goals that fall short:
        radish  Jun 24  too late to sow it

        TASKS

        Week of 2027-06-07
          Thu Jun 10  pick        radish #1, 10 portions from North feet 1-5
          Thu Jun 10  pack        10 boxes of 1 crop

        Week of 2027-06-14
          Thu Jun 17  pick        radish #1, 10 portions from North feet 1-5
          Thu Jun 17  pack        10 boxes of 1 crop
          Thu Jun 17  clear       radish #1 from North feet 1-5

        Week of 2027-06-21
          Thu Jun 24  pack        10 boxes of 0 crops (THIN)

        BEDS

        Bed    Where     Sowing     In the bed       Harvest window
        North  feet 1-5  radish #1  May 9 to Jun 17  Jun 3 to Jun 24

        GREENHOUSE

        No trays are used.

        """,
    }
  })
}

test "what recorded sowings have left isn't pooled" {
  sown = [
    recorded("kale", ("05-14", "06-24"), (1, 10), portions: 9),
    recorded("kale", ("05-14", "06-24"), (11, 20), portions: 9),
  ]
  expect boxed(plan_of(with_sown("2027-06-03", sown, kale_farm.source())), "kale") == [0, 0, 0, 1]
}

test "a new sowing serves no box that a recorded one can" {
  // There's still time to sow for every box, and the recorded kale's window ends on June 18.
  sown = [recorded("kale", ("05-02", "05-30"), (1, 10))]
  plan = plan_of(with_sown("2027-05-03", sown, kale_farm.source()))
  expect pickings(plan) == [[1, 1, 1, 0], [0, 0, 0, 1]]
}

test "the recorded sowing that's cleared soonest is picked first" with scenarios {
  with_tool(() => {
    sown = [
      recorded("kale", ("05-14", "06-24"), (11, 20)),
      recorded("kale", ("05-04", "06-10"), (1, 10)),
    ]
    farm = with_sown("2027-06-03", sown, GreensFarm { feet: 30, goals: [kale_goal] }.source())
    expect run_command("tasks -", input: farm) == CommandResult {
      stdout: """
        TASKS

        Week of 2027-05-31
          Thu Jun 3   pick        kale #1, 10 portions from North feet 1-10
          Thu Jun 3   pack        10 boxes of 1 crop

        Week of 2027-06-07
          Thu Jun 10  pick        kale #1, 10 portions from North feet 1-10
          Thu Jun 10  pack        10 boxes of 1 crop
          Thu Jun 10  clear       kale #1 from North feet 1-10

        Week of 2027-06-14
          Thu Jun 17  pick        kale #2, 10 portions from North feet 11-20
          Thu Jun 17  pack        10 boxes of 1 crop

        Week of 2027-06-21
          Thu Jun 24  pick        kale #2, 10 portions from North feet 11-20
          Thu Jun 24  pack        10 boxes of 1 crop
          Thu Jun 24  clear       kale #2 from North feet 11-20

        """,
    }
  })
}

test "recorded sowings that have to stay longer are drawn on last, and by the list" {
  sown = [
    recorded("radish", ("05-09", "06-02"), (1, 2)),
    recorded("radish", ("05-09", "06-01"), (3, 4)),
    recorded("radish", ("05-09", "06-24"), (5, 6)),
    recorded("radish", ("05-09", "06-24"), (7, 8)),
  ]
  farm = GreensFarm { feet: 40, goals: [radish_goal] }
  expect pickings(plan_of(with_sown("2027-06-01", sown, farm.source())))
    == [[0, 0, 1, 0], [0, 0, 0, 1], [1, 0, 0, 0], [0, 1, 0, 0]]
}

test "a recorded sowing may stay longer unless it was cleared before today" {
  (today, given) = each(("2027-06-01", 1), ("2027-06-02", 0))
  sown = [recorded("kale", ("05-14", "06-01"), (1, 10))]
  plan = plan_of(with_sown(today, sown, kale_farm.source()))
  expect plan.sowings[0].portions == [given, given, given, given]
}

test "a recorded sowing doesn't stay on feet that another recorded one needs" {
  // The chard is still in its trays.
  transplanted_chard = CropFigures { ..chard_figures, seedling_days: 28 }
  farm = GreensFarm { ..kale_farm, crops: [transplanted_chard, kale_figures], trays: 1 }
  sown = [
    recorded("kale", ("05-14", "06-03"), (1, 10)),
    recorded("chard", ("06-17", "06-24"), (10, 10)),
  ]
  plan = plan_of(with_sown("2027-06-01", sown, farm.source()))
  expect plan.sowings[0].portions == [1, 1, 0, 0]
}
