import server/scenarios { CommandResult, run_command }
import ./box_report
import ./farm_file
import ./fixtures { GreensFarm, edited, kale_goal, plan_of, small_farm_with }
import ./main { with_tool }
import ./space_report

type Days = Int where 0 <= it <= 731

test "no two days of a season are written alike" (delay: Days, length: Days) {
  start = time.Date { year: 2027, month: 1, day: 1 }.plus_days(delay) else panic("it's a date")
  box = start.plus_days(each(length, 364, 365, 366)) else panic("it's a date")
  dates = "\"start\": \"{start}\", \"first_box\": \"{box}\", \"last_box\": \"{box}\""
  usual = `"start": "2027-03-01", "first_box": "2027-06-03", "last_box": "2027-06-24"`
  season = farm_file.parse(small_farm_with([(usual, dates)])).season
  written = List.filled_by(season.weather.size, day => short_date(season, day))
  expect Set.of(written).size == written.size
}

test "dates have their years in a season of over a year" {
  source = small_farm_with([
    ("2027-06-24", "2028-06-22"),
    (`"degree_days": 600`, `"degree_days": 7500`),
    (`"degree_days": 500`, `"degree_days": 50000`),
    (`"crop": "kale"`, `"crop": "kale", "from": "2028-06-22"`),
  ])

  plan = plan_of(source)
  expect space_report.text(plan).contains("kale #1  Jun 13, 2027 to Jun 22, 2028  ")
  expect box_report.text(plan).contains("radish  Jun 3, 2027 to Jun 22, 2028  no sowing date")
}

test "dates have their years if the boxes are over a year after the start" with scenarios {
  with_tool(() => {
    source = GreensFarm { feet: 10, goals: [kale_goal], last_box: "2028-06-08" }.source()
    farm = edited(source, [("2027-06-03", "2028-06-01")])
    expect run_command("space -", input: farm) == CommandResult {
      stdout: """
        BEDS

        Bed    Where      Sowing   In the bed                   Harvest window
        North  feet 1-10  kale #1  May 12, 2028 to Jun 8, 2028  Jun 1, 2028 to Jun 8, 2028

        GREENHOUSE

        No trays are used.

        """,
    }
  })
}
