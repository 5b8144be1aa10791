// The causes that are given for missed goals.

import server/scenarios { CommandResult, run_command }
import ./fixtures {
  CropFigures, GreensFarm, as_of, edited, kale_around, kale_goal, past_crop, plan_of,
  radish_figures, radish_goal, recorded, small_farm, small_farm_with, with_sown,
}
import ./main { junes_file, with_tool }

// Each of its shortfalls as the crop, its weeks and the cause.
fn missed(plan: Plan) -> List<Text> {
  find(plan).map(run => "{run.crop} {run.weeks.first}-{run.weeks.last} {run.cause}")
}

// Feet that kale left on this day rest until May 14, which is a day too late for the box of June 3.
const late_clearing = "2026-05-13"

test "a plan that meets its goals has no shortfall" { expect missed(plan_of(small_farm)) == [] }

test "each shortfall names what would mend it" {
  expect missed(plan_of(small_farm_with([("03-01", "04-15")]))) == ["kale 0-1 season"]
  expect missed(plan_of(small_farm_with([(`"trays": 4`, `"trays": 1`)]))) == ["kale 0-3 trays"]
  expect missed(plan_of(small_farm_with([(`"feet": 40`, `"feet": 28`)]))) == ["radish 3-3 beds"]
  expect missed(plan_of(small_farm_with([("[]", `[{"crop": "kale", "cleared": "2026-10-01"}]`)])))
    == ["kale 0-3 rotation", "radish 0-3 rotation"]
}

test "it's too late to sow once the last day to start the seedlings has passed" {
  // The kale for June 3 has to be started by April 6.
  expect missed(plan_of(as_of("2027-04-06", small_farm))) == []
  expect missed(plan_of(as_of("2027-04-07", small_farm))) == ["kale 0-0 too_late(0)"]
}

test "being too late to sow ranks after the season, and before the other causes" {
  source = small_farm_with([("03-01", "04-10"), (`"trays": 4`, `"trays": 0`)])
  expect missed(plan_of(as_of("2027-04-14", source)))
    == ["kale 0-0 season", "kale 1-1 too_late(0)", "kale 2-3 trays"]
}

test "a box that it's too late for is told of a ripe sowing that's too small" with scenarios {
  with_tool(() => {
    source = GreensFarm { feet: 10, goals: [kale_goal], shares: 11 }.source()
    farm = with_sown("2027-06-10", [recorded("kale", ("05-14", "06-17"), (1, 10))], source)
    expect run_command("boxes -", input: farm) == CommandResult {
      stdout: """
        BOXES for 11 shares

        Jun 10  0 crops  THIN  (empty)
        Jun 17  0 crops  THIN  (empty)
        Jun 24  0 crops  THIN  (empty)

        Thin weeks, with fewer than 1 crop: 3 of 3

        Goals that fall short:
        kale  Jun 10 to Jun 17  too late to sow it; a ripe sowing has only 10 portions left
        kale  Jun 24            too late to sow it

        """,
    }
  })
}

test "a box that it's too late for is told the most that one ripe sowing has unpromised"
    with scenarios {
  with_tool(() => {
    sown = [
      recorded("radish", ("05-14", "06-24"), (1, 11)),
      recorded("radish", ("05-21", "06-17"), (12, 20), portions: 4),
    ]
    crops: List<CropFigures> = [
      CropFigures { ..radish_figures, degree_days: 200, portions_per_foot: 1 },
    ]
    source = GreensFarm { feet: 20, goals: [radish_goal], crops }.source()
    farm = with_sown("2027-06-10", sown, source)
    expect run_command("boxes -", input: farm) == CommandResult {
      stdout: """
        BOXES for 10 shares

        Jun 10  1 crop         radish
        Jun 17  0 crops  THIN  (empty)
        Jun 24  0 crops  THIN  (empty)

        Thin weeks, with fewer than 1 crop: 2 of 3

        Goals that fall short:
        radish  Jun 17  too late to sow it; a ripe sowing has only 4 portions left
        radish  Jun 24  too late to sow it; a ripe sowing has only 1 portion left

        """,
    }
  })
}

test "the example with one more share in June is told why its peppers aren't picked"
    with scenarios {
  with_tool(() => {
    farm = edited(junes_file(), [(`"shares": 40`, `"shares": 41`)])
    expect run_command("boxes -", input: farm).stdout.lines().any(line => {
      line.starts_with("pepper")
        and line.ends_with("  too late to sow it; a ripe sowing has only 40 portions left")
    })
  })
}

test "a bed that rests for one day too long isn't called too small" with scenarios {
  with_tool(() => {
    farm = kale_around(`{"crop": "kale", "cleared": "2026-05-13"}`)
    expect run_command("boxes -", input: farm) == CommandResult {
      stdout: """
        BOXES for 10 shares

        Jun 3   0 crops  THIN  (empty)
        Jun 10  1 crop         kale
        Jun 17  1 crop         kale
        Jun 24  1 crop         kale

        Thin weeks, with fewer than 1 crop: 1 of 4

        Goals that fall short:
        kale  Jun 3  the free bed space is resting from its family

        """,
    }
  })
}

test "a bed that has to rest ahead of a past crop isn't called too small" with scenarios {
  with_tool(() => {
    farm = kale_around(past_crop("mustard", "brassica", "2028-06-24", "2028-09-01"))
    expect run_command("boxes -", input: farm) == CommandResult {
      stdout: """
        BOXES for 10 shares

        Jun 3   1 crop         kale
        Jun 10  1 crop         kale
        Jun 17  1 crop         kale
        Jun 24  0 crops  THIN  (empty)

        Thin weeks, with fewer than 1 crop: 1 of 4

        Goals that fall short:
        kale  Jun 24  the free bed space is resting from its family

        """,
    }
  })
}

test "a failed sowing's feet still have to rest" with scenarios {
  with_tool(() => {
    failed = `{"crop": "kale", "planted": "2027-05-04", "cleared": "2027-05-24", "where": [{"bed": "North"}]}`
    farm = with_sown("2027-05-25", [failed], GreensFarm { feet: 10, goals: [kale_goal] }.source())
    expect run_command("boxes -", input: farm) == CommandResult {
      stdout: """
        BOXES for 10 shares

        Jun 3   0 crops  THIN  (empty)
        Jun 10  0 crops  THIN  (empty)
        Jun 17  0 crops  THIN  (empty)
        Jun 24  0 crops  THIN  (empty)

        Thin weeks, with fewer than 1 crop: 4 of 4

        Goals that fall short:
        kale  Jun 3 to Jun 10   too late to sow it
        kale  Jun 17 to Jun 24  the free bed space is resting from its family

        """,
    }
  })
}

test "a later past crop takes bed space on its own days, and before them only from its family" {
  garlic = past_crop("garlic", "allium", "2027-06-17", "2028-07-15")
  expect missed(plan_of(small_farm_with([("[]", "[{garlic}]")])))
    == ["kale 2-3 beds", "radish 2-3 beds"]

  mustard = past_crop("mustard", "brassica", "2027-06-17", "2027-10-15")
  expect missed(plan_of(small_farm_with([("[]", "[{mustard}]")])))
    == ["kale 0-1 rotation", "kale 2-3 beds", "radish 0-1 rotation", "radish 2-3 beds"]
}

test "feet under the crop's own sowings count as resting where a past crop's rest keeps them" {
  (feet, resting, cause) = each((10, 10, "rotation"), (10, 9, "beds"), (11, 9, "rotation"))
  past_kale = past_crop("kale", cleared: late_clearing, feet: (1, resting))
  farm = GreensFarm { feet, goals: [kale_goal], history: [past_kale] }
  expect missed(plan_of(farm.source())) == ["kale 0-0 {cause}"]
}

test "resting feet are too little bed space while another crop holds them" {
  (cleared, cause) = each(("05-13", "rotation"), ("05-14", "beds"))
  past_kale = past_crop("kale", cleared: late_clearing)
  farm = GreensFarm { feet: 10, goals: [kale_goal], history: [past_kale] }
  oats = past_crop("oats", "grass", "2027-05-01", "2027-{cleared}")
  source = each(
    GreensFarm { ..farm, history: [past_kale, oats] }.source(),
    with_sown("2027-05-02", [recorded("chard", ("05-01", cleared), (1, 1))], farm.source()),
  )
  expect missed(plan_of(source)) == ["kale 0-0 {cause}"]
}

test "resting feet are too little bed space while another crop of the same family holds them" {
  (cleared, last_run) = each(("06-03", "kale 3-3 rotation"), ("06-04", "kale 0-3 beds"))
  mustard = past_crop("mustard", "brassica", "2028-06-24", "2028-09-01")
  source = GreensFarm { feet: 10, goals: [kale_goal], history: [mustard] }.source()
  radish = recorded("radish", ("05-01", cleared), (1, 1))
  expect missed(plan_of(with_sown("2027-05-02", [radish], source))).has(last_run)
}
