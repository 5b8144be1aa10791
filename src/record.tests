import server/scenarios { CommandResult, run_command }
import ./farm_file
import ./fixtures {
  CropFigures, GreensFarm, example_farm, kale_figures, kale_goal, past_crop, plan_of,
  radish_figures, radish_goal, recorded, small_farm, small_farm_with, with_sown,
}
import ./wording
import ./main { with_tool }

type SeasonDay = Int where 0 <= it <= 115
type BedFeet = Int where 1 <= it <= 60

fn record_on(date: Str, source: Str) -> Text {
  plan = plan_of(source)
  today = plan.farm.season.as_of(Date.parse(date) else panic("it's a date")).today
  farm_text(source, plan, today)
}

fn entries_in(source: Str) -> List<Text> {
  source.lines()
    .filter(line => line.contains("planted"))
    .map(line => "{line.trim().trim_suffix(",")}")
}

test "the grower's file is kept as it's written, and gains a line for each sowing" {
  expect record_on("2027-06-04", small_farm) == small_farm.trim_suffix("\n}\n") + """
    ,
      "today": "2027-06-04",
      "sown": [
        {recorded("kale", ("05-04", "06-24"), (1, 17))},
        {recorded("radish", ("05-09", "06-10"), (18, 24), portions: 11)},
        {recorded("radish", ("05-23", "06-24"), (25, 31), portions: 21)}
      ]
    }

    """
}

test "a past crop keeps its planting date, and doesn't become a recorded sowing" {
  garlic =
    past_crop("garlic", "allium", each("2026-10-15", "2027-03-10", "2027-04-20"), "2027-04-30")
  source = small_farm_with([("[]", "[{garlic}]")])
  expect record_on("2027-04-01", source)
    == source.trim_suffix("\n}\n") + ",\n  \"today\": \"2027-04-01\",\n  \"sown\": []\n}\n"
}

test "a sowing is recorded from the day after its seed is sown" {
  expect record_on("2027-04-06", small_farm).ends_with("\"sown\": []\n}\n")
  expect entries_in(record_on("2027-04-07", small_farm))
    == [recorded("kale", ("05-04", "06-24"), (1, 17))]
}

test "recording again takes off only what was picked since, and has the plan's clearing dates" {
  sown = [
    recorded("radish", ("05-09", "06-10"), (1, 5), portions: 35),
    recorded("kale", ("05-01", "05-20"), (6, 10)),
    recorded("kale", ("05-14", "06-10"), (11, 30), portions: 12),
  ]
  source =
    with_sown("2027-06-04", sown, GreensFarm { feet: 30, goals: [kale_goal, radish_goal] }.source())
  expect entries_in(record_on("2027-06-17", source)) == [
    recorded("radish", ("05-09", "06-24"), (1, 5), portions: 25),
    recorded("kale", ("05-01", "05-20"), (6, 10)),
    recorded("kale", ("05-14", "06-24"), (11, 30), portions: 12),
  ]
}

test "odd names, a byte-order mark and millions of portions are read back" {
  source = small_farm_with([
    ("North", `N\"o\\rd é`),
    (`"shares": 10`, `"today": null, "sown": null, "shares": 1000000`),
    (`"feet": 40`, `"feet": 1000000`),
  ])
  farm = farm_file.parse(record_on("2027-05-24", "\u{FEFF}" + source))
  expect farm.beds[0].name == `N"o\rd é` and farm.recorded[0].portions_left == 2_000_001
}

test "on April 14 the example has six sowings to record" with scenarios {
  with_tool(() => {
    run = run_command("record - 2027-04-14", input: example_farm)
    expect run.exit_code == 0 and run.stdout.count("planted") == 6
    expect run.stdout.contains(
      `{"crop": "kale", "planted": "2027-04-24", "cleared": "2027-06-24", `
        + `"where": [{"bed": "South 4", "from_foot": 1, "to_foot": 50}]}`
    )
    expect run_command("plan -", input: run.stdout).exit_code == 0
  })
}

test "record gives what's left of a crop that's picked once, and not of a weekly one"
    with scenarios {
  with_tool(() => {
    crops: List<CropFigures> = [
      kale_figures,
      CropFigures { ..radish_figures, degree_days: 200, portions_per_foot: 2 },
    ]
    farm = GreensFarm { feet: 40, goals: [kale_goal, radish_goal], crops }.source()
    expect run_command("record - 2027-06-11", input: farm) == CommandResult {
      stdout: farm.trim_suffix("\n}") + """
        ,
          "today": "2027-06-11",
          "sown": [
            {recorded("kale", ("05-14", "06-24"), (1, 10))},
            {recorded("radish", ("05-14", "06-24"), (11, 30), portions: 20)}
          ]
        }

        """,
    }
  })
}

test "record exits with 2 for a date that can't be today, and with 1 for a mistake in the farm"
    with scenarios {
  with_tool(() => {
    sown = [recorded("kale", ("05-04", "06-24"), (1, 10))]
    farm = with_sown("2027-05-25", sown, GreensFarm { feet: 20, goals: [kale_goal] }.source())
    (date, problem) = each(
      ("2027-04-30", "is before the season's start"),
      ("2027-05-24", "is before the farm file's today"),
      ("2027-06-25", "is after the season's last box"),
    )
    expect run_command("record - {date}", input: farm)
      == CommandResult { exit_code: 2, stderr: "sowing: {date} {problem}\n" }
    for malformed in ["", "June", "2027-06-31", "2027-6-1"] {
      expect run_command("record - {malformed}", input: farm).exit_code == 2
    }

    expect run_command("record - 2027-05-25", input: farm).exit_code == 0
    expect run_command("record - 2027-05-25", input: "[]").exit_code == 1
  })
}

test "what's recorded on any two days is accepted, and each sowing keeps its number" (
  days: (SeasonDay, SeasonDay),
  feet: BedFeet,
  has_rest: Bool,
) {
  var source = small_farm_with([
    (`"feet": 40`, "\"feet\": {feet}"),
    (`"brassica": 2`, if has_rest { `"brassica": 2` } else { `"brassica": 0` }),
    (`{"crop": "radish"}`, `{"crop": "radish"}, {"crop": "radish", "portions": 2}`),
  ])

  for today in [days.0, days.1].sorted() {
    before = plan_of(source)
    source = farm_text(source, before, today)
    after = plan_of(source)
    labels = wording.labels(after.sowings)
    for at, label in wording.labels(before.sowings) {
      sowing = before.sowings[at]
      if sowing_day(sowing.crop, sowing.in_bed.first) >= today { continue }
      kept = after.farm.recorded[labels.find(label) else panic("it keeps its number")]
      expect kept.in_bed == sowing.in_bed and kept.strips == sowing.strips
    }
  }
}
