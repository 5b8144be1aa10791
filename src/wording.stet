// Phrases that several reports use.

import time
import ./farm { Season }
import ./sowing { Sowing }
import ./units { Day, Span }

// As in "Jun 3".
pub fn month_and_day(date: time.Date) -> Text {
  "{time.month_names[date.month - 1].first_bytes(3)} {date.day}"
}

// It has the year too, as in "Jun 3, 2027", if the season is long enough for a day to come twice.
pub fn short_date(season: Season, day: Day) -> Text {
  date = season.date(day)
  if season.weather.size > 365 { "{month_and_day(date)}, {date.year}" } else { month_and_day(date) }
}

pub fn feet_text(feet: Span) -> Text {
  if feet.length() == 1 { "foot {feet.first}" } else { "feet {feet.first}-{feet.last}" }
}

// A name for each sowing, as in "radish #2", which numbers a crop's sowings by date.
pub fn labels(sowings: [Sowing]) -> List<Text> {
  by_date = List.filled_by(sowings.size, at => at).sorted_by(at => sowings[at].in_bed.first)
  var names: List<Text> = List.filled(sowings.size, ""), counts = Map<Text, Int>()
  for at in by_date {
    crop = sowings[at].crop.name
    edit count = counts.get_or_insert(crop, 0)
    count += 1
    names[at] = "{crop} #{count}"
  }

  names
}
