// Phrases that several reports use.

import time
import ./farm { Season }
import ./units { Day }

// As in "Jun 3".
pub fn short_date(season: Season, day: Day) -> Text {
  date = season.date(day)
  "{time.month_names[date.month - 1].first_bytes(3)} {date.day}"
}
