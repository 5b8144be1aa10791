import ./farm_file
import ./fixtures { as_of, dated, small_farm_with }

fn shortfalls_with(edits: [(Str, Str)]) -> List<Text> { shortfalls_in(small_farm_with(edits)) }

fn shortfalls_in(source: Str) -> List<Text> {
  find(schedule.make_plan(farm_file.parse(source)))
    .map(run => "{run.crop} {run.weeks.first}-{run.weeks.last} {run.cause.name}")
}

test "a plan that meets its goals has no shortfall" { expect shortfalls_with([]) == [] }

test "each shortfall names what would mend it" {
  expect shortfalls_with([("03-01", "04-15")]) == ["kale 0-1 season"]
  expect shortfalls_with([(`"trays": 4`, `"trays": 1`)]) == ["kale 0-3 trays"]
  expect shortfalls_with([(`"feet": 40`, `"feet": 28`)]) == ["radish 3-3 beds"]
  expect shortfalls_with([("[]", `[{"crop": "kale", "cleared": "2026-10-01"}]`)])
    == ["kale 0-3 rotation", "radish 0-3 rotation"]
}

test "a later past crop takes bed space on its own days, and before them only from its family" {
  expect shortfalls_with([("[]", "[{dated("garlic", "allium", "2027-06-17", "2028-07-15")}]")])
    == ["kale 2-3 beds", "radish 2-3 beds"]
  expect shortfalls_with([("[]", "[{dated("mustard", "brassica", "2027-06-17", "2027-10-15")}]")])
    == ["kale 0-1 rotation", "kale 2-3 beds", "radish 0-1 rotation", "radish 2-3 beds"]
}

test "it's too late once the last day to start the seedlings has passed" {
  // The kale for June 3 has to be started by April 6.
  expect shortfalls_in(as_of("2027-04-06", small_farm_with([]))) == []
  expect shortfalls_in(as_of("2027-04-07", small_farm_with([]))) == ["kale 0-0 too_late"]
}

test "being too late ranks after the season, and before the other causes" {
  source = small_farm_with([("03-01", "04-10"), (`"trays": 4`, `"trays": 0`)])
  expect shortfalls_in(as_of("2027-04-14", source))
    == ["kale 0-0 season", "kale 1-1 too_late", "kale 2-3 trays"]
}
