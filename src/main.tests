// The command itself: its arguments, its exit codes, and farms at the limits of what it accepts.

import server/scenarios { CommandResult, run_command, write_file }
import ./fixtures { plan_of, small_farm, small_farm_with }

// Runs a scene in which the command is installed, beside the small farm as farm.json.
pub fn with_tool(scene: fn()) {
  files: [(Str, [u8])] = [("farm.json", small_farm)]
  scenarios.run(main, autostart: false, files: files, scene)
}

// What `record` prints for the example on June 14. It's called inside `with_tool`.
pub fn junes_file() -> Text {
  run_command("record - 2027-06-14", input: example_farm).stdout
}

test "a mistake in the farm exits with 1, and one in the command with 2" with scenarios {
  with_tool(() => {
    expect run_command("boxes -", input: small_farm_with([(`"shares": 10`, `"shares": -1`)]))
      == CommandResult { exit_code: 1, stderr: "sowing: line 3: shares: must be 1 to 1000000\n" }
    expect run_command("boxes gone.json")
      == CommandResult { exit_code: 2, stderr: "sowing: \"gone.json\": no such file or folder\n" }
    expect run_command(each("", "boxes", "dig farm.json")).exit_code == 2
  })
}

test "a file in another encoding is refused" with scenarios {
  with_tool(() => {
    write_file("utf16.json", [0xFF, 0xFE, '{', 0, '}', 0])
    expect run_command("boxes utf16.json")
      == CommandResult { exit_code: 1, stderr: "sowing: the farm file has to be saved as UTF-8\n" }
  })
}

test "plan prints every report" with scenarios {
  with_tool(() => {
    reports = ["boxes", "tasks", "space"].map(name => run_command("{name} farm.json").stdout)
    expect run_command("plan farm.json") == CommandResult { stdout: reports.join("\n") }
  })
}

test "the smallest and largest numbers give a plan" {
  source = small_farm_with([
    (`"shares": 10`, each(`"shares": 1`, `"shares": 1000000`)),
    (`"variety": 2`, `"variety": 1000000`),
    (`"trays": 4`, each(`"trays": 0`, `"trays": 1000000`)),
    (`"feet": 40`, each(`"feet": 1`, `"feet": 1000000`)),
    ("0.6", each("0.01", "10000")),
    (`"cells_per_foot": 2`, each(`"cells_per_foot": 0.01`, `"cells_per_foot": 10000`)),
    ("32", each("1", "1000000")),
    (`"crop": "kale"`, each(`"crop": "kale"`, `"crop": "kale", "portions": 1000000`)),
  ])

  expect whole_report(plan_of(source)).contains("crops: 4 of 4\n")
}

test "the ends of the calendar and a season of one day give a plan" {
  (start, box) =
    each(("0000-01-01", "0000-01-26"), ("9999-01-01", "9999-12-31"), ("2030-01-01", "2030-01-01"))
  source = small_farm_with([("2027-03-01", start), ("2027-06-03", box), ("2027-06-24", box)])
  expect whole_report(plan_of(source)).count("pack") == 1
}
