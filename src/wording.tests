import ./farm_file
import ./fixtures { small_farm_with }

type Days = Int where 0 <= it <= 731

test "no two days of a season are written alike" (delay: Days, length: Days) {
  start = time.Date { year: 2027, month: 1, day: 1 }.plus_days(delay) else panic("it's a date")
  box = start.plus_days(each(length, 364, 365, 366)) else panic("it's a date")
  dates = "\"start\": \"{start}\", \"first_box\": \"{box}\", \"last_box\": \"{box}\""
  usual = `"start": "2027-03-01", "first_box": "2027-06-03", "last_box": "2027-06-24"`
  season = farm_file.parse(small_farm_with([(usual, dates)])).season
  written = List.filled_by(season.weather.size, day => short_date(season, day))
  expect Set.of(written).size == written.size
}
