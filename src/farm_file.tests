import server/scenarios { CommandResult, run_command }
import ./fixtures { GreensFarm, as_of, kale_around, past_crop, small_farm, small_farm_with }
import ./main { with_tool }

fn mistake(before: Str, after: Str) -> Text {
  _ = parse(small_farm_with([(before, after)])) catch e { return e.message }
  "no mistake"
}

fn radish_portions(goals: Str) -> List<Size> {
  parse(small_farm_with([(`{"crop": "radish"}`, goals)])).merged_goals[1].portions
}

test "dates become days of the season" {
  season = parse(small_farm).season
  expect (season.first_box, season.weeks, season.weather.size) == (94, 4, 116)
  expect "{season.date(season.box_day(3))}" == "2027-06-24"
  expect parse(small_farm_with([("06-24", "06-23")])).season.weeks == 3
}

test "a goal covers the boxes within its dates" {
  expect radish_portions(`{"crop": "radish"}`) == [1, 1, 1, 1]
  expect radish_portions(`{"crop": "radish", "from": "2027-06-10", "to": "2027-06-17"}`)
    == [0, 1, 1, 0]
  expect radish_portions(`{"crop": "radish", "from": "2027-06-04", "every_weeks": 2}`)
    == [0, 1, 0, 1]
}

test "every_weeks counts from the first box within a goal's dates" with scenarios {
  with_tool(() => {
    goal = `{"crop": "kale", "from": "2027-06-04", "every_weeks": 2}`
    farm = GreensFarm { feet: 10, goals: [goal] }.source()
    expect run_command("boxes -", input: farm) == CommandResult {
      stdout: """
        BOXES for 10 shares

        Jun 3   0 crops  THIN  (empty)
        Jun 10  1 crop         kale
        Jun 17  0 crops  THIN  (empty)
        Jun 24  1 crop         kale

        Thin weeks, with fewer than 1 crop: 2 of 4
        Every goal is met.

        """,
    }
  })
}

test "where a crop's goals overlap, the larger counts" {
  goals = `{"crop": "radish", "portions": 3, "to": "2027-06-10"}, {"crop": "radish", "portions": 2}`
  expect radish_portions(goals) == [3, 3, 2, 2]
}

test "a past crop has its crop's family or its own, and the whole bed or a part" {
  past_kale = `{"crop": "kale", "cleared": "2027-02-27"}`
  garlic =
    `{"crop": "garlic", "family": "allium", "cleared": "2027-03-11", "from_foot": 5, "to_foot": 9}`
  expect parse(small_farm_with([("[]", "[{past_kale}, {garlic}]")])).beds[0].history == [
    PastCrop {
      name: "kale",
      family: Family { name: "brassica", rest_years: 2 },
      feet: Span { first: 1, last: 40 },
      cleared: -2,
    },
    PastCrop {
      name: "garlic",
      family: Family { name: "allium", rest_years: 3 },
      feet: Span { first: 5, last: 9 },
      cleared: 10,
    },
  ]
}

test "a past crop may be planted before the season, in it or after it, whatever today is" {
  (planted, day) = each(("2026-10-15", -137), ("2027-03-11", 10), ("2028-07-15", 502))
  source = small_farm_with([("[]", "[{past_crop("garlic", "allium", planted, "2028-07-15")}]")])
  past = parse(as_of(each("2027-03-01", "2027-06-24"), source)).beds[0].history[0]
  expect past.planted == day and past.cleared == 502
}

test "a past crop isn't planted after it's cleared" {
  expect mistake("[]", "[{past_crop("garlic", "allium", "2027-07-16", "2027-07-15")}]")
    == `bed "North", past crop "garlic": it's cleared before it's planted`
}

test "a past crop that's planted after it's cleared exits with 1" with scenarios {
  with_tool(() => {
    farm = kale_around(past_crop("garlic", "allium", "2027-10-15", "2027-07-15"))
    expect run_command("boxes -", input: farm) == CommandResult {
      exit_code: 1,
      stderr: "sowing: bed \"North\", past crop \"garlic\": it's cleared before it's planted\n",
    }
  })
}

test "past crops aren't checked against one another" {
  garlic = past_crop("garlic", "allium", "2027-04-01", "2027-07-15")
  expect mistake("[]", "[{garlic}, {garlic}]") == "no mistake"
}

test "a misspelled name can't slip past the rotation" {
  expect mistake("[]", `[{"crop": "kail", "cleared": "2026-10-01"}]`)
    == `bed "North", past crop "kail": it isn't in crops, so give its family`
  expect mistake("[]", `[{"crop": "turnip", "family": "brasica", "cleared": "2026-10-01"}]`)
    == `bed "North", past crop "turnip": the family "brasica" isn't in rest_years`
  expect mistake("[]", `[{"crop": "kale", "family": "allium", "cleared": "2026-10-01"}]`)
    == `bed "North", past crop "kale": crops gives its family as "brassica"`
  expect mistake("[]", `[{"crop": "Kale", "family": "allium", "cleared": "2026-10-01"}]`)
    == `bed "North", past crop "Kale": crops spells it "kale"`
  expect mistake(`"allium"`, `"Brassica"`) == `two families are named "Brassica"`
  expect mistake(`"brassica": 2,`, "") == `crop "kale": the family "brassica" isn't in rest_years`
}

test "a past crop that differs only in case from a listed crop exits with 1" with scenarios {
  with_tool(() => {
    farm = kale_around(past_crop("Kale", "aster", cleared: "2026-10-01"))
    expect run_command("boxes -", input: farm) == CommandResult {
      exit_code: 1,
      stderr: "sowing: bed \"North\", past crop \"Kale\": crops spells it \"kale\"\n",
    }
  })
}

test "a farm file's names, dates and feet have to agree with each other" {
  expect mistake(`[]}`, `[]}, {"name": "north", "feet": 5}`) == `two beds are named "north"`
  expect mistake(`"name": "radish"`, `"name": "kale"`) == `two crops are named "kale"`
  expect mistake(`"crop": "kale"`, `"crop": "okra"`) == `goal for "okra": it isn't in crops`
  expect mistake(`"crop": "kale"`, `"crop": "kale", "to": "2026-10-01"`)
    == `goal for "kale": no box falls within its dates`
  expect mistake("[]", `[{"crop": "kale", "cleared": "2026-10-01", "to_foot": 41}]`)
    == `bed "North", past crop "kale": feet 1 to 41 aren't a part of its 40 feet`
  expect mistake(`"start"`, `"field_opens": "2028-04-01", "start"`)
    == "season: field_opens is after last_box"
}

test "a mistyped year is refused" {
  expect mistake("2027-06-24", "2207-06-24") == "season: last_box is over two years after start"
  expect mistake("2027-03-01", "2028-03-01")
    == "line 2: season: must have start, first_box and last_box in that order"
}

test "a bad value is reported with its line" {
  (before, after, message) = each(
    (`"shares": 10`, `"shares": 0`, "line 3: shares: must be 1 to 1000000"),
    (
      "history",
      "histroy",
      "beds[0].histroy: line 8: histroy isn't allowed here. Did you mean history?",
    ),
    ("0.6", "0", "line 13: crops[0].harvest.portions_per_foot: must be 0.01 to 10000"),
    (`"low": 50`, `"low": 71`, "line 6: temperatures.06-01: has a low that's above its high"),
    (
      "06-01",
      "06-31",
      "line 6: temperatures.06-31: its name must be a month and a day, such as 04-15",
    ),
    ("North", `No\nrth`, "line 8: beds[0].name: must be a name, on one line"),
    (`"trays": 4,`, `"trays": 4`, "must be JSON, but has a syntax error at line 6, column 3"),
    (`"06-01": {"low": 50, "high": 70}`, "", "line 6: temperatures: needs at least one day"),
  )
  expect mistake(before, after) == message
}

test "a season may last two years, and not a day more" {
  expect mistake("2027-06-24", "2029-03-01") == "no mistake"
  expect mistake("2027-06-24", "2029-03-02") == "season: last_box is over two years after start"
}

test "a rest or a history can't be wiped out by giving it twice" {
  expect mistake(`"brassica": 2`, `"brassica": 2, "brassica": 0`)
    == "line 7: rest_years.brassica: appears twice"
  expect mistake("[]", `[{"crop": "kale", "cleared": "2026-10-01"}], "history": []`)
    == "line 8: beds[0].history: appears twice"
}

test "a yield is never rounded up" {
  expect mistake("0.6", "0.599")
    == "line 13: crops[0].harvest.portions_per_foot: must have at most 2 digits after the point"
}

test "a ceiling has to leave room to grow" {
  expect mistake("600", `600, "ceiling": 40`)
    == "line 12: crops[0].growth: has a ceiling that isn't above its base"
}

test "only the boxes from today on are left" {
  (today, first_box, weeks) = each(
    ("2027-03-01", 94, 4),
    ("2027-06-03", 94, 4),
    ("2027-06-04", 101, 3),
    ("2027-06-24", 115, 1),
  )
  season = parse(as_of(today, small_farm)).season
  expect ("{season.date(season.today)}", season.first_box, season.weeks)
    == (today, first_box, weeks)
}

test "goals keep their weeks as boxes go out, even if they have none left" {
  goals = `{"crop": "kale", "to": "2027-06-03"}, {"crop": "radish", "every_weeks": 2}`
  source = small_farm_with([(`{"crop": "kale"}, {"crop": "radish"}`, goals)])
  farm = parse(as_of("2027-06-04", source))
  expect farm.merged_goals[0].portions == [0, 0, 0] and farm.merged_goals[1].portions == [0, 1, 0]
}

test "today is within the season, and has a box left" {
  // The last box goes out on June 24, whatever last_box says.
  source = small_farm_with([("06-24", "06-30")])
  expect parse(as_of("2027-02-28", source)) fails Mistake {
    message: "today: 2027-02-28 is before the season's start",
  }

  expect parse(as_of("2027-06-25", source)) fails Mistake {
    message: "today: 2027-06-25 is after the season's last box",
  }
}
