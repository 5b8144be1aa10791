const two_days = `{"01-11": {"low": 10, "high": 30}, "12-22": {"low": 20, "high": 50.4}}`

fn weather_on(source: Str, date: Str) -> Weather {
  typical_weather(json.decode<Climate>(source), time.Date.read(date) else panic("that's a date"))
}

test "a listed day has its own temperatures" {
  expect weather_on(two_days, "2027-12-22") == Weather { low: 20, high: 50.4 }
}

test "temperatures are filled in between the listed days, across New Year too" {
  expect weather_on(two_days, "2027-01-01") == Weather { low: 15, high: 40.2 }
  expect weather_on(two_days, "2027-12-24") == Weather { low: 19, high: 48.3 }
  expect weather_on(two_days, "2027-07-02") == Weather { low: 15, high: 40.2 }
}

test "one listed day's temperatures stand for the whole year" (date: time.Date) {
  expect weather_on(`{"02-29": {"low": -3, "high": 8}}`, "{date}") == Weather { low: -3, high: 8 }
}

test "no filled-in temperature is beyond the listed ones" (date: time.Date) {
  weather = weather_on(two_days, "{date}")
  expect 10 <= weather.low <= 20 and 30 <= weather.high <= 50.4
}

test "a day with temperatures has to be in the calendar" {
  expect MonthDay.read(each("02-30", "13-01", "4-15", "", "2027-04-15")) is none
}
