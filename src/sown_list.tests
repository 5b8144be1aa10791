import server/scenarios { CommandResult, run_command }
import ./farm_file
import ./fixtures {
  GreensFarm, edited, kale_goal, past_crop, recorded, small_farm, small_farm_with, with_sown,
}
import ./main { with_tool }

// The small farm's kale has 28 days in the greenhouse, at 16 feet to a tray.
fn kale_entry(planted: Str, feet: (Int, Int)) -> Text { recorded("kale", (planted, "06-24"), feet) }

fn mistake(sown: [Text], edits: [(Str, Str)] = []) -> Text {
  _ = farm_file.parse(with_sown("2027-05-01", sown, small_farm_with(edits))) catch e {
    return e.message
  }

  "no mistake"
}

test "a recorded sowing has its window and its trays, and the whole bed unless it says" {
  entry = `{"crop": "kale", "planted": "2027-05-04", "cleared": "2027-06-10", "where": [{"bed": "North"}]}`
  record = farm_file.parse(with_sown("2027-05-01", [entry], small_farm)).recorded[0]
  expect record.in_bed == Span { first: 64, last: 101 }
  expect record.window == Span { first: 94, last: 115 }
  expect record.strips == [Strip { bed: 0, feet: Span { first: 1, last: 40 } }]
    and record.trays == 3
}

test "sown needs a today, even if it's empty" {
  expect farm_file.parse(small_farm_with([(`"shares"`, `"sown": [], "shares"`)])) fails Mistake {
    message: "sown: the file has to give today too",
  }
}

test "a recorded sowing has a known crop, and feet in a known bed" {
  expect mistake([recorded("Kale", ("05-04", "06-24"), (1, 5))])
    == `sown "Kale", planted 2027-05-04: it isn't in crops`

  place = `{"bed": "North", "from_foot": 1, "to_foot": 5}`
  (places, problem) = each(
    ("", "it has no feet"),
    (`{"bed": "South"}`, `bed "South" isn't in beds`),
    (
      `{"bed": "North", "from_foot": 0}`,
      `feet 0 to 40 aren't a part of the 40 feet of bed "North"`,
    ),
    (`{"bed": "North", "to_foot": 41}`, `feet 1 to 41 aren't a part of the 40 feet of bed "North"`),
    (
      `{"bed": "North", "from_foot": 41}`,
      `feet 41 to 40 aren't a part of the 40 feet of bed "North"`,
    ),
    (
      `{"bed": "North", "to_foot": 5}, {"bed": "North", "from_foot": 5}`,
      `it lists a foot of bed "North" twice`,
    ),
  )
  expect mistake([edited(kale_entry("05-04", (1, 5)), [(place, places)])])
    == "sown \"kale\", planted 2027-05-04: {problem}"
}

test "a recorded sowing is started in the season and before today, and cleared by last_box" {
  (crop, in_bed, problem) = each(
    ("radish", ("04-30", "04-30"), "no mistake"),
    ("radish", ("05-01", "06-24"), "it isn't started before today"),
    ("kale", ("05-28", "06-24"), "no mistake"),
    ("kale", ("05-29", "06-24"), "it isn't started before today"),
    ("kale", ("03-29", "06-24"), "no mistake"),
    ("kale", ("03-28", "06-24"), "it's started before the season's start"),
    ("radish", ("03-10", "06-24"), "no mistake"),
    ("radish", ("03-09", "06-24"), "it's planted before field_opens"),
    ("radish", ("04-30", "04-29"), "it's cleared before it's planted"),
    ("radish", ("04-30", "06-25"), "it's cleared after last_box"),
  )
  opens = (`"start"`, `"field_opens": "2027-03-10", "start"`)
  expect mistake([recorded(crop, in_bed, (1, 5))], [opens]).ends_with(problem)
}

test "a recorded sowing has no more portions left than its feet yield" {
  expect mistake([recorded("kale", ("05-04", "06-24"), (1, 9), each(0, 5))]) == "no mistake"
  expect mistake([recorded("kale", ("05-04", "06-24"), (1, 9), 6)])
    == `sown "kale", planted 2027-05-04: it has 6 portions, but its feet yield 5`
}

test "a recorded sowing keeps off a past crop's feet and their rest" {
  (crop, family, cleared, problem) = each(
    ("leek", "allium", "2027-05-03", "no mistake"),
    ("leek", "allium", "2027-05-04", `it shares a foot with the past crop "leek" in bed "North"`),
    ("turnip", "brassica", "2025-05-02", "no mistake"),
    (
      "turnip",
      "brassica",
      "2025-05-03",
      `it breaks its family's rest, with the past crop "turnip" in bed "North"`,
    ),
  )
  past = "\"crop\": \"{crop}\", \"family\": \"{family}\", \"cleared\": \"{cleared}\""
  history = "[\{{past}, \"from_foot\": 10}]"
  expect mistake([kale_entry("05-04", (1, 10))], [("[]", history)]).ends_with(problem)
  expect mistake([kale_entry("05-04", (1, 9))], [("[]", history)]) == "no mistake"
}

test "a recorded sowing that breaks a rest exits with 1" with scenarios {
  with_tool(() => {
    turnip = `{"crop": "turnip", "family": "brassica", "cleared": "2026-10-01", "from_foot": 10}`
    source = GreensFarm { feet: 20, goals: [kale_goal], history: [turnip] }.source()
    farm = with_sown("2027-05-25", [recorded("kale", ("05-04", "06-24"), (1, 10))], source)
    problem = `it breaks its family's rest, with the past crop "turnip" in bed "North"`
    expect run_command("boxes -", input: farm) == CommandResult {
      exit_code: 1,
      stderr: "sowing: sown \"kale\", planted 2027-05-04: {problem}\n",
    }
  })
}

test "a recorded sowing may go ahead of a past crop, if it's gone in time for it and for their rest" {
  (family, planted, problem) = each(
    ("allium", "2027-06-25", "no mistake"),
    ("allium", "2027-06-24", `it shares a foot with the past crop "next" in bed "North"`),
    ("brassica", "2029-06-25", "no mistake"),
    (
      "brassica",
      "2029-06-24",
      `it breaks its family's rest, with the past crop "next" in bed "North"`,
    ),
    (
      "brassica",
      "2027-06-25",
      `it breaks its family's rest, with the past crop "next" in bed "North"`,
    ),
    ("brassica", "2027-06-24", `it shares a foot with the past crop "next" in bed "North"`),
  )
  history = "[{past_crop("next", family, planted, "2029-09-01")}]"
  expect mistake([kale_entry("05-04", (1, 10))], [("[]", history)]).ends_with(problem)
}

test "recorded sowings keep off each other's feet and their rest, however they're listed" {
  radish_entry = recorded("radish", ("04-01", "05-03"), (10, 20))
  expect mistake([radish_entry, kale_entry("05-03", (1, 10))])
    == `sown "kale", planted 2027-05-03: it shares a foot with the "radish" planted 2027-04-01`
  expect mistake([kale_entry("05-04", (1, 10)), radish_entry])
    == `sown "radish", planted 2027-04-01: it breaks its family's rest, with the "kale" planted 2027-05-04`
  expect mistake([radish_entry, kale_entry("05-03", (1, 9))]) == "no mistake"
  expect mistake([radish_entry, kale_entry("05-04", (1, 10))], [(`"brassica": 2`, `"brassica": 0`)])
    == "no mistake"
}

test "sowing again on a failed sowing's feet is accepted only in place of its entry"
    with scenarios {
  with_tool(() => {
    source = GreensFarm { feet: 10, goals: [kale_goal] }.source()
    failed = recorded("kale", ("05-04", "05-12"), (1, 10))
    again = recorded("kale", ("05-14", "06-24"), (1, 10))
    problem = `it breaks its family's rest, with the "kale" planted 2027-05-04`
    both = with_sown("2027-05-20", [failed, again], source)
    expect run_command("boxes -", input: both) == CommandResult {
      exit_code: 1,
      stderr: "sowing: sown \"kale\", planted 2027-05-14: {problem}\n",
    }

    replaced = with_sown("2027-05-20", [again], source)
    expect run_command("boxes -", input: replaced).stdout.ends_with("Every goal is met.\n")
  })
}

test "only the trays that recorded sowings use from today on have to be there" {
  one_tray = [(`"trays": 4`, `"trays": 1`)]
  expect mistake([kale_entry("04-30", (1, 24)), kale_entry("05-04", (25, 40))], one_tray)
    == "no mistake"
  expect mistake([kale_entry("05-01", (1, 16)), kale_entry("05-04", (25, 40))], one_tray)
    == `sown "kale", planted 2027-05-04: it brings the trays in use to 2, and the greenhouse has 1`
}
