import server/scenarios { CommandResult, run_command }
import ./fixtures { small_farm_with }
import ./main { with_tool }

test "space lists the beds and the trays" with scenarios {
  with_tool(() => {
    farm = small_farm_with([(`[]}`, `[]}, {"name": "Spare", "feet": 50}`)])
    expect run_command("space -", input: farm) == CommandResult {
      stdout: """
        BEDS

        Bed    Where       Sowing     In the bed        Harvest window
        North  feet 1-17   kale #1    May 4 to Jun 24   Jun 3 to Jun 24
        North  feet 18-24  radish #1  May 9 to Jun 10   Jun 3 to Jun 12
        North  feet 25-31  radish #2  May 23 to Jun 24  Jun 17 to Jun 24
        Spare              (none)

        GREENHOUSE

        Week of     Trays in use
        2027-04-05        2 of 4
        2027-04-12        2 of 4
        2027-04-19        2 of 4
        2027-04-26        2 of 4
        2027-05-03        2 of 4

        """,
    }
  })
}
