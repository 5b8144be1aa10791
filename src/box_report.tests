import server/scenarios { CommandResult, run_command }
import ./fixtures { small_farm_with }
import ./main { with_tool }

test "boxes marks thin weeks and explains missed goals" with scenarios {
  with_tool(() => {
    farm =
      small_farm_with([("03-01", "04-15"), (`"crop": "radish"`, `"crop": "radish", "portions": 2`)])
    expect run_command("boxes -", input: farm) == CommandResult {
      stdout: """
        BOXES for 10 shares

        Jun 3   1 crop   THIN  radish x2
        Jun 10  1 crop   THIN  radish x2
        Jun 17  2 crops        kale, radish
        Jun 24  2 crops        kale, radish

        Thin weeks, with fewer than 2 crops: 2 of 4

        Goals that fall short:
        kale    Jun 3 to Jun 10   no sowing date has it ready then
        radish  Jun 17 to Jun 24  too little bed space

        """,
    }

    expect run_command("boxes farm.json").stdout.ends_with("0 of 4\nEvery goal is met.\n")
  })
}
