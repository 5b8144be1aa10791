// Typical temperatures for every day of the year, from the days that the grower lists.

import json { Json }
import time

// Fahrenheit or Celsius, as long as the whole farm uses the same scale.
pub type Degrees = Decimal(1)
pub type Temperature = Degrees where -200 <= it <= 200

pub data Weather { low: Temperature, high: Temperature }
  where low <= high, "has a low that's above its high"

pub Weather is Json

// A day that comes round every year, written as 04-15. It's kept as a date in a leap year, so that
// 02-29 has a place.
pub type MonthDay { date: time.Date }

const leap_year = 2000
const days_in_leap_year = 366

pub MonthDay is Shown {
  fn text(self) -> Text { "{@date.month.zero_pad(2)}-{@date.day.zero_pad(2)}" }
}

pub MonthDay is FromText {
  misfit = "must be a month and a day, such as 04-15"

  fn read(text: Str) -> MonthDay? { MonthDay { date: try time.Date.read("{leap_year}-{text}") } }
}

pub type Climate = Map<MonthDay, Weather> where it.size > 0, "needs at least one day"

// Counts forward, past New Year if it has to.
fn MonthDay.days_until(self, later: MonthDay) -> Int {
  time.days_between(@date, later.date).floor_mod(days_in_leap_year)
}

fn between(from: Temperature, to: Temperature, step: Int, steps: Int) -> Temperature {
  Degrees.units(from.units + ((to.units - from.units) * step).floor_div(steps))
}

// A day that isn't listed lies on the straight line between the listed days on either side of it.
pub fn typical_weather(climate: Climate, date: time.Date) -> Weather {
  day = MonthDay { date: time.Date { ..date, year: leap_year } }
  if climate.get(day) is some(weather) { return weather }

  listed = climate.entry_list()
  before = listed.min_by(entry => entry.key.days_until(day)) else panic("a climate has a day")
  after = listed.min_by(entry => day.days_until(entry.key)) else panic("a climate has a day")
  step = before.key.days_until(day)
  steps = step + day.days_until(after.key)
  Weather {
    low: between(before.value.low, after.value.low, step, steps),
    high: between(before.value.high, after.value.high, step, steps),
  }
}
