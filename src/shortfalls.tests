import ./farm_file
import ./fixtures { small_farm_with }

fn shortfalls_with(edits: [(Str, Str)]) -> List<Text> {
  find(schedule.make_plan(farm_file.parse(small_farm_with(edits))))
    .map(run => "{run.crop} {run.weeks.first}-{run.weeks.last} {run.cause.name}")
}

test "a plan that meets its goals has no shortfall" { expect shortfalls_with([]) == [] }

test "each shortfall names what would mend it" {
  expect shortfalls_with([("03-01", "04-15")]) == ["kale 0-1 season"]
  expect shortfalls_with([(`"trays": 4`, `"trays": 1`)]) == ["kale 0-3 trays"]
  expect shortfalls_with([(`"feet": 40`, `"feet": 28`)]) == ["radish 3-3 beds"]
  expect shortfalls_with([("[]", `[{"crop": "kale", "cleared": "2026-10-01"}]`)])
    == ["kale 0-3 rotation", "radish 0-3 rotation"]
}
