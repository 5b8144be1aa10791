import server/scenarios { CommandResult, run_command, write_file }
import ./fixtures {
  GreensFarm, as_of, kale_around, kale_goal, past_crop, plan_of, recorded, small_farm,
  small_farm_with, with_sown,
}

// Runs a scene in which the command is installed, beside the small farm as farm.json.
pub fn with_tool(scene: fn()) {
  files: [(Str, [u8])] = [("farm.json", small_farm)]
  scenarios.run(main, autostart: false, files: files, scene)
}

// What `record` prints for the example on June 14. It's called inside `with_tool`.
pub fn junes_file() -> Text {
  run_command("record - 2027-06-14", input: example_farm).stdout
}

test "boxes marks thin weeks and explains missed goals" with scenarios {
  with_tool(() => {
    farm =
      small_farm_with([("03-01", "04-15"), (`"crop": "radish"`, `"crop": "radish", "portions": 2`)])
    expect run_command("boxes -", input: farm) == CommandResult {
      stdout: """
        BOXES for 10 shares

        Jun 3   1 crop   THIN  radish x2
        Jun 10  1 crop   THIN  radish x2
        Jun 17  2 crops        kale, radish
        Jun 24  2 crops        kale, radish

        Thin weeks, with fewer than 2 crops: 2 of 4

        Goals that fall short:
        kale    Jun 3 to Jun 10   no sowing date has it ready then
        radish  Jun 17 to Jun 24  too little bed space

        """,
    }

    expect run_command("boxes farm.json").stdout.ends_with("0 of 4\nEvery goal is met.\n")
  })
}

test "a mistake in the farm exits with 1, and one in the command with 2" with scenarios {
  with_tool(() => {
    expect run_command("boxes -", input: small_farm_with([(`"shares": 10`, `"shares": -1`)]))
      == CommandResult { exit_code: 1, stderr: "sowing: line 3: shares: must be 1 to 1000000\n" }
    expect run_command("boxes gone.json")
      == CommandResult { exit_code: 2, stderr: "sowing: \"gone.json\": no such file or folder\n" }
    expect run_command(each("", "boxes", "dig farm.json")).exit_code == 2
  })
}

test "a file in another encoding is refused" with scenarios {
  with_tool(() => {
    write_file("utf16.json", [0xFF, 0xFE, '{', 0, '}', 0])
    expect run_command("boxes utf16.json")
      == CommandResult { exit_code: 1, stderr: "sowing: the farm file has to be saved as UTF-8\n" }
  })
}

test "tasks lists each week's work" with scenarios {
  with_tool(() => {
    leeks = `[{"crop": "leek", "family": "allium", "cleared": "2027-04-11", "from_foot": 40}]`
    farm =
      small_farm_with([("[]", leeks), (`"crop": "kale"`, `"crop": "kale", "to": "2027-06-17"`)])
    expect run_command("tasks -", input: farm) == CommandResult {
      stdout: """
        TASKS

        Week of 2027-04-05
          Tue Apr 6   start       kale #1 in 2 trays of 32, to go out on May 4
          Sun Apr 11  clear       leek from North foot 40

        Week of 2027-05-03
          Tue May 4   transplant  kale #1 to North feet 1-17
          Sun May 9   sow         radish #1 in North feet 18-24

        Week of 2027-05-17
          Sun May 23  sow         radish #2 in North feet 25-31

        Week of 2027-05-31
          Thu Jun 3   pick        kale #1, 10 portions from North feet 1-17
          Thu Jun 3   pick        radish #1, 10 portions from North feet 18-24
          Thu Jun 3   pack        10 boxes of 2 crops

        Week of 2027-06-07
          Thu Jun 10  pick        kale #1, 10 portions from North feet 1-17
          Thu Jun 10  pick        radish #1, 10 portions from North feet 18-24
          Thu Jun 10  pack        10 boxes of 2 crops
          Thu Jun 10  clear       radish #1 from North feet 18-24

        Week of 2027-06-14
          Thu Jun 17  pick        kale #1, 10 portions from North feet 1-17
          Thu Jun 17  pick        radish #2, 10 portions from North feet 25-31
          Thu Jun 17  pack        10 boxes of 2 crops
          Thu Jun 17  clear       kale #1 from North feet 1-17

        Week of 2027-06-21
          Thu Jun 24  pick        radish #2, 10 portions from North feet 25-31
          Thu Jun 24  pack        10 boxes of 1 crop (THIN)
          Thu Jun 24  clear       radish #2 from North feet 25-31

        """,
    }
  })
}

test "space lists the beds and the trays" with scenarios {
  with_tool(() => {
    farm = small_farm_with([(`[]}`, `[]}, {"name": "Spare", "feet": 50}`)])
    expect run_command("space -", input: farm) == CommandResult {
      stdout: """
        BEDS

        Bed    Where       Sowing     In the bed        Harvest window
        North  feet 1-17   kale #1    May 4 to Jun 24   Jun 3 to Jun 24
        North  feet 18-24  radish #1  May 9 to Jun 10   Jun 3 to Jun 12
        North  feet 25-31  radish #2  May 23 to Jun 24  Jun 17 to Jun 24
        Spare              (none)

        GREENHOUSE

        Week of     Trays in use
        2027-04-05        2 of 4
        2027-04-12        2 of 4
        2027-04-19        2 of 4
        2027-04-26        2 of 4
        2027-05-03        2 of 4

        """,
    }
  })
}

test "plan prints every report" with scenarios {
  with_tool(() => {
    reports = ["boxes", "tasks", "space"].map(name => run_command("{name} farm.json").stdout)
    expect run_command("plan farm.json") == CommandResult { stdout: reports.join("\n") }
  })
}

test "dates have their years in a season of over a year" {
  source = small_farm_with([
    ("2027-06-24", "2028-06-22"),
    (`"degree_days": 600`, `"degree_days": 7500`),
    (`"degree_days": 500`, `"degree_days": 50000`),
    (`"crop": "kale"`, `"crop": "kale", "from": "2028-06-22"`),
  ])

  report = whole_report(plan_of(source))
  expect report.contains("kale #1  Jun 13, 2027 to Jun 22, 2028  ")
  expect report.contains("radish  Jun 3, 2027 to Jun 22, 2028  no sowing date")
}

test "the smallest and largest numbers give a plan" {
  source = small_farm_with([
    (`"shares": 10`, each(`"shares": 1`, `"shares": 1000000`)),
    (`"variety": 2`, `"variety": 1000000`),
    (`"trays": 4`, each(`"trays": 0`, `"trays": 1000000`)),
    (`"feet": 40`, each(`"feet": 1`, `"feet": 1000000`)),
    ("0.6", each("0.01", "10000")),
    (`"cells_per_foot": 2`, each(`"cells_per_foot": 0.01`, `"cells_per_foot": 10000`)),
    ("32", each("1", "1000000")),
    (`"crop": "kale"`, each(`"crop": "kale"`, `"crop": "kale", "portions": 1000000`)),
  ])

  expect whole_report(plan_of(source)).contains("crops: 4 of 4\n")
}

test "the ends of the calendar and a season of one day give a plan" {
  (start, box) =
    each(("0000-01-01", "0000-01-26"), ("9999-01-01", "9999-12-31"), ("2030-01-01", "2030-01-01"))
  source = small_farm_with([("2027-03-01", start), ("2027-06-03", box), ("2027-06-24", box)])
  expect whole_report(plan_of(source)).count("pack") == 1
}

test "a recorded sowing that breaks a rest exits with 1" with scenarios {
  with_tool(() => {
    turnip = `{"crop": "turnip", "family": "brassica", "cleared": "2026-10-01", "from_foot": 10}`
    source = GreensFarm { feet: 20, goals: [kale_goal], history: [turnip] }.source()
    farm = with_sown("2027-05-25", [recorded("kale", ("05-04", "06-24"), (1, 10))], source)
    problem = `it breaks its family's rest, with the past crop "turnip" in bed "North"`
    expect run_command("boxes -", input: farm) == CommandResult {
      exit_code: 1,
      stderr: "sowing: sown \"kale\", planted 2027-05-04: {problem}\n",
    }
  })
}

test "on April 14 the example has six sowings to record" with scenarios {
  with_tool(() => {
    run = run_command("record - 2027-04-14", input: example_farm)
    expect run.exit_code == 0 and run.stdout.count("planted") == 6
    expect run.stdout.contains(
      `{"crop": "kale", "planted": "2027-04-24", "cleared": "2027-06-24", `
        + `"where": [{"bed": "South 4", "from_foot": 1, "to_foot": 50}]}`
    )
    expect run_command("plan -", input: run.stdout).exit_code == 0
  })
}

test "record exits with 2 for a date that can't be today, and with 1 for a mistake in the farm"
    with scenarios {
  with_tool(() => {
    sown = [recorded("kale", ("05-04", "06-24"), (1, 10))]
    farm = with_sown("2027-05-25", sown, GreensFarm { feet: 20, goals: [kale_goal] }.source())
    (date, problem) = each(
      ("2027-04-30", "is before the season's start"),
      ("2027-05-24", "is before the farm file's today"),
      ("2027-06-25", "is after the season's last box"),
    )
    expect run_command("record - {date}", input: farm)
      == CommandResult { exit_code: 2, stderr: "sowing: {date} {problem}\n" }
    for malformed in ["", "June", "2027-06-31", "2027-6-1"] {
      expect run_command("record - {malformed}", input: farm).exit_code == 2
    }

    expect run_command("record - 2027-05-25", input: farm).exit_code == 0
    expect run_command("record - 2027-05-25", input: "[]").exit_code == 1
  })
}

test "a past crop that's planted after it's cleared exits with 1" with scenarios {
  with_tool(() => {
    farm = kale_around(past_crop("garlic", "allium", "2027-10-15", "2027-07-15"))
    expect run_command("boxes -", input: farm) == CommandResult {
      exit_code: 1,
      stderr: "sowing: bed \"North\", past crop \"garlic\": it's cleared before it's planted\n",
    }
  })
}

test "a past crop with a planting date has a task to clear it, and is otherwise in no report"
    with scenarios {
  with_tool(() => {
    farm =
      kale_around(past_crop("garlic", "allium", each("2026-10-15", "2027-05-03"), "2027-05-13"))
    expect run_command("tasks -", input: farm) == CommandResult {
      stdout: """
        TASKS

        Week of 2027-05-10
          Thu May 13  clear       garlic from North feet 1-10
          Fri May 14  sow         kale #1 in North feet 1-10

        Week of 2027-05-31
          Thu Jun 3   pick        kale #1, 10 portions from North feet 1-10
          Thu Jun 3   pack        10 boxes of 1 crop

        Week of 2027-06-07
          Thu Jun 10  pick        kale #1, 10 portions from North feet 1-10
          Thu Jun 10  pack        10 boxes of 1 crop

        Week of 2027-06-14
          Thu Jun 17  pick        kale #1, 10 portions from North feet 1-10
          Thu Jun 17  pack        10 boxes of 1 crop

        Week of 2027-06-21
          Thu Jun 24  pick        kale #1, 10 portions from North feet 1-10
          Thu Jun 24  pack        10 boxes of 1 crop
          Thu Jun 24  clear       kale #1 from North feet 1-10

        """,
    }

    no_past_crop = GreensFarm { feet: 10, goals: [kale_goal] }.source()
    command = each("boxes -", "space -")
    expect run_command(command, input: farm) == run_command(command, input: no_past_crop)
  })
}

test "a past crop has a task to clear it only if it's due out from today to the last box"
    with scenarios {
  with_tool(() => {
    history = [
      past_crop("rye", "grass", "2027-05-01", "2027-06-14", feet: (1, 2)),
      past_crop("oats", "grass", "2027-05-01", "2027-06-15", feet: (3, 4)),
      past_crop("millet", "grass", "2027-06-16", "2027-06-24", feet: (5, 6)),
      past_crop("barley", "grass", "2027-06-16", "2027-06-25", feet: (7, 8)),
    ]
    farm = as_of("2027-06-15", GreensFarm { feet: 10, goals: [kale_goal], history }.source())
    expect run_command("tasks -", input: farm) == CommandResult {
      stdout: """
        TASKS

        Week of 2027-06-14
          Tue Jun 15  clear       oats from North feet 3-4
          Thu Jun 17  pack        10 boxes of 0 crops (THIN)

        Week of 2027-06-21
          Thu Jun 24  pack        10 boxes of 0 crops (THIN)
          Thu Jun 24  clear       millet from North feet 5-6

        """,
    }
  })
}
