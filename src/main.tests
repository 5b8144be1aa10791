import server/scenarios { CommandResult, run_command }
import ./fixtures { small_farm, small_farm_with }

fn with_tool(scene: fn()) {
  files: [(Str, [u8])] = [("farm.json", small_farm)]
  scenarios.run(main, autostart: false, files: files, scene)
}

test "boxes marks thin weeks and explains missed goals" with scenarios {
  with_tool(() => {
    farm =
      small_farm_with([("03-01", "04-15"), (`"crop": "radish"`, `"crop": "radish", "portions": 2`)])
    expect run_command("boxes -", input: farm) == CommandResult {
      stdout: """
        BOXES for 10 shares

        Jun 3   1 crop   THIN  radish x2
        Jun 10  1 crop   THIN  radish x2
        Jun 17  2 crops        kale, radish x2
        Jun 24  1 crop   THIN  kale

        Thin weeks, with fewer than 2 crops: 3 of 4

        Goals that fall short:
        kale    Jun 3 to Jun 10  no sowing date has it ready then
        radish  Jun 24           too little bed space

        """,
    }

    expect run_command("boxes farm.json").stdout.ends_with("0 of 4\nEvery goal is met.\n")
  })
}

test "a mistake in the farm exits with 1, and one in the command with 2" with scenarios {
  with_tool(() => {
    expect run_command("boxes -", input: small_farm_with([(`"shares": 10`, `"shares": -1`)]))
      == CommandResult { exit_code: 1, stderr: "sowing: line 3: shares: must be 1 to 1000000\n" }
    expect run_command("boxes gone.json")
      == CommandResult { exit_code: 2, stderr: "sowing: \"gone.json\": no such file or folder\n" }
    expect run_command(each("", "boxes", "dig farm.json")).exit_code == 2
  })
}
