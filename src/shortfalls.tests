import ./fixtures {
  GreensFarm, as_of, kale_goal, past_crop, plan_of, recorded, small_farm, small_farm_with,
  with_sown,
}

// Each of its shortfalls as the crop, its weeks and the cause.
fn missed(plan: Plan) -> List<Text> {
  find(plan).map(run => "{run.crop} {run.weeks.first}-{run.weeks.last} {run.cause.name}")
}

// Feet that kale left on this day rest until May 14, which is a day too late for the box of June 3.
const late_clearing = "2026-05-13"

test "a plan that meets its goals has no shortfall" { expect missed(plan_of(small_farm)) == [] }

test "each shortfall names what would mend it" {
  expect missed(plan_of(small_farm_with([("03-01", "04-15")]))) == ["kale 0-1 season"]
  expect missed(plan_of(small_farm_with([(`"trays": 4`, `"trays": 1`)]))) == ["kale 0-3 trays"]
  expect missed(plan_of(small_farm_with([(`"feet": 40`, `"feet": 28`)]))) == ["radish 3-3 beds"]
  expect missed(plan_of(small_farm_with([("[]", `[{"crop": "kale", "cleared": "2026-10-01"}]`)])))
    == ["kale 0-3 rotation", "radish 0-3 rotation"]
}

test "a later past crop takes bed space on its own days, and before them only from its family" {
  garlic = past_crop("garlic", "allium", "2027-06-17", "2028-07-15")
  expect missed(plan_of(small_farm_with([("[]", "[{garlic}]")])))
    == ["kale 2-3 beds", "radish 2-3 beds"]

  mustard = past_crop("mustard", "brassica", "2027-06-17", "2027-10-15")
  expect missed(plan_of(small_farm_with([("[]", "[{mustard}]")])))
    == ["kale 0-1 rotation", "kale 2-3 beds", "radish 0-1 rotation", "radish 2-3 beds"]
}

test "it's too late to sow once the last day to start the seedlings has passed" {
  // The kale for June 3 has to be started by April 6.
  expect missed(plan_of(as_of("2027-04-06", small_farm))) == []
  expect missed(plan_of(as_of("2027-04-07", small_farm))) == ["kale 0-0 too_late"]
}

test "being too late to sow ranks after the season, and before the other causes" {
  source = small_farm_with([("03-01", "04-10"), (`"trays": 4`, `"trays": 0`)])
  expect missed(plan_of(as_of("2027-04-14", source)))
    == ["kale 0-0 season", "kale 1-1 too_late", "kale 2-3 trays"]
}

test "feet under the crop's own sowings count as resting where a past crop's rest keeps them" {
  (feet, resting, cause) = each((10, 10, "rotation"), (10, 9, "beds"), (11, 9, "rotation"))
  past_kale = past_crop("kale", cleared: late_clearing, feet: (1, resting))
  farm = GreensFarm { feet, goals: [kale_goal], history: [past_kale] }
  expect missed(plan_of(farm.source())) == ["kale 0-0 {cause}"]
}

test "resting feet are too little bed space while another crop holds them" {
  (cleared, cause) = each(("05-13", "rotation"), ("05-14", "beds"))
  past_kale = past_crop("kale", cleared: late_clearing)
  farm = GreensFarm { feet: 10, goals: [kale_goal], history: [past_kale] }
  oats = past_crop("oats", "grass", "2027-05-01", "2027-{cleared}")
  source = each(
    GreensFarm { ..farm, history: [past_kale, oats] }.source(),
    with_sown("2027-05-02", [recorded("chard", ("05-01", cleared), (1, 1))], farm.source()),
  )
  expect missed(plan_of(source)) == ["kale 0-0 {cause}"]
}

test "resting feet are too little bed space while another crop of the same family holds them" {
  (cleared, last_run) = each(("06-03", "kale 3-3 rotation"), ("06-04", "kale 0-3 beds"))
  mustard = past_crop("mustard", "brassica", "2028-06-24", "2028-09-01")
  source = GreensFarm { feet: 10, goals: [kale_goal], history: [mustard] }.source()
  radish = recorded("radish", ("05-01", cleared), (1, 1))
  expect missed(plan_of(with_sown("2027-05-02", [radish], source))).has(last_run)
}
