import server/scenarios { CommandResult, run_command }
import ./fixtures { GreensFarm, as_of, kale_around, kale_goal, past_crop, small_farm_with }
import ./main { with_tool }

test "tasks lists each week's work" with scenarios {
  with_tool(() => {
    leeks = `[{"crop": "leek", "family": "allium", "cleared": "2027-04-11", "from_foot": 40}]`
    farm =
      small_farm_with([("[]", leeks), (`"crop": "kale"`, `"crop": "kale", "to": "2027-06-17"`)])
    expect run_command("tasks -", input: farm) == CommandResult {
      stdout: """
        TASKS

        Week of 2027-04-05
          Tue Apr 6   start       kale #1 in 2 trays of 32, to go out on May 4
          Sun Apr 11  clear       leek from North foot 40

        Week of 2027-05-03
          Tue May 4   transplant  kale #1 to North feet 1-17
          Sun May 9   sow         radish #1 in North feet 18-24

        Week of 2027-05-17
          Sun May 23  sow         radish #2 in North feet 25-31

        Week of 2027-05-31
          Thu Jun 3   pick        kale #1, 10 portions from North feet 1-17
          Thu Jun 3   pick        radish #1, 10 portions from North feet 18-24
          Thu Jun 3   pack        10 boxes of 2 crops

        Week of 2027-06-07
          Thu Jun 10  pick        kale #1, 10 portions from North feet 1-17
          Thu Jun 10  pick        radish #1, 10 portions from North feet 18-24
          Thu Jun 10  pack        10 boxes of 2 crops
          Thu Jun 10  clear       radish #1 from North feet 18-24

        Week of 2027-06-14
          Thu Jun 17  pick        kale #1, 10 portions from North feet 1-17
          Thu Jun 17  pick        radish #2, 10 portions from North feet 25-31
          Thu Jun 17  pack        10 boxes of 2 crops
          Thu Jun 17  clear       kale #1 from North feet 1-17

        Week of 2027-06-21
          Thu Jun 24  pick        radish #2, 10 portions from North feet 25-31
          Thu Jun 24  pack        10 boxes of 1 crop (THIN)
          Thu Jun 24  clear       radish #2 from North feet 25-31

        """,
    }
  })
}

test "a past crop with a planting date has a task to clear it, and is otherwise in no report"
    with scenarios {
  with_tool(() => {
    farm =
      kale_around(past_crop("garlic", "allium", each("2026-10-15", "2027-05-03"), "2027-05-13"))
    expect run_command("tasks -", input: farm) == CommandResult {
      stdout: """
        TASKS

        Week of 2027-05-10
          Thu May 13  clear       garlic from North feet 1-10
          Fri May 14  sow         kale #1 in North feet 1-10

        Week of 2027-05-31
          Thu Jun 3   pick        kale #1, 10 portions from North feet 1-10
          Thu Jun 3   pack        10 boxes of 1 crop

        Week of 2027-06-07
          Thu Jun 10  pick        kale #1, 10 portions from North feet 1-10
          Thu Jun 10  pack        10 boxes of 1 crop

        Week of 2027-06-14
          Thu Jun 17  pick        kale #1, 10 portions from North feet 1-10
          Thu Jun 17  pack        10 boxes of 1 crop

        Week of 2027-06-21
          Thu Jun 24  pick        kale #1, 10 portions from North feet 1-10
          Thu Jun 24  pack        10 boxes of 1 crop
          Thu Jun 24  clear       kale #1 from North feet 1-10

        """,
    }

    no_past_crop = GreensFarm { feet: 10, goals: [kale_goal] }.source()
    command = each("boxes -", "space -")
    expect run_command(command, input: farm) == run_command(command, input: no_past_crop)
  })
}

test "a past crop has a task to clear it only if it's due out from today to the last box"
    with scenarios {
  with_tool(() => {
    history = [
      past_crop("rye", "grass", "2027-05-01", "2027-06-14", feet: (1, 2)),
      past_crop("oats", "grass", "2027-05-01", "2027-06-15", feet: (3, 4)),
      past_crop("millet", "grass", "2027-06-16", "2027-06-24", feet: (5, 6)),
      past_crop("barley", "grass", "2027-06-16", "2027-06-25", feet: (7, 8)),
    ]
    farm = as_of("2027-06-15", GreensFarm { feet: 10, goals: [kale_goal], history }.source())
    expect run_command("tasks -", input: farm) == CommandResult {
      stdout: """
        TASKS

        Week of 2027-06-14
          Tue Jun 15  clear       oats from North feet 3-4
          Thu Jun 17  pack        10 boxes of 0 crops (THIN)

        Week of 2027-06-21
          Thu Jun 24  pack        10 boxes of 0 crops (THIN)
          Thu Jun 24  clear       millet from North feet 5-6

        """,
    }
  })
}
