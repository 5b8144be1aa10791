// How many trays the sowings hold in the greenhouse, day by day.

import ./sowing { Sowing, sowing_day }
import ./units { Day, Span, max_count, max_day }

// A sowing's trays are held until the end of the day that it's planted out.
pub fn trays_on(sowing: Sowing, day: Day) -> Size {
  require sowing.in_bed.first >= 0
  claim never panics

  if sowing_day(sowing.crop, sowing.in_bed.first) <= day <= sowing.in_bed.first {
    sowing.trays
  } else {
    0
  }
}

// The trays in use on each of these days.
fn trays_by_day(sowings: [Sowing], days: Span) -> List<Int> {
  proved require 0 <= days.first and days.last <= max_day
  proved require every sowing in sowings { sowing.in_bed.first >= 0 }
  proved require every day in days.first..=days.last {
    sowings.sum(sowing => trays_on(sowing, day)) <= max_count
  }

  claim never panics
  claim result.size == days.length()
  claim every day in days.first..=days.last {
    result[day - days.first] == sowings.sum(sowing => trays_on(sowing, day))
  }

  var in_use = List.filled(days.length(), 0)
  for at, sowing in sowings {
    invariant every day in days.first..=days.last {
      in_use[day - days.first] == sowings[..at].sum(one => trays_on(one, day))
    }

    add_trays(sowing, edit in_use, days)
  }

  in_use
}

fn add_trays(sowing: Sowing, edit in_use: List<Int>, days: Span) {
  proved require 0 <= days.first and days.last <= max_day and sowing.in_bed.first >= 0
  proved require in_use.size == days.length()
  proved require every day in days.first..=days.last { 0 <= in_use[day - days.first] <= max_count }
  claim never panics
  claim in_use.size == days.length()
  claim every day in days.first..=days.last {
    in_use[day - days.first] == (old in_use)[day - days.first] + trays_on(sowing, day)
  }

  first = max(sowing_day(sowing.crop, sowing.in_bed.first), days.first)
  for day in first..min(sowing.in_bed.first, days.last) + 1 {
    in_use[day - days.first] += sowing.trays
  }
}

// The most trays that are in use on any one of these days.
pub fn peak_trays(sowings: [Sowing], days: Span) -> Int {
  require 0 <= days.first and days.last <= max_day
  proved require every sowing in sowings { sowing.in_bed.first >= 0 }
  proved require every day in days.first..=days.last {
    sowings.sum(sowing => trays_on(sowing, day)) <= max_count
  }

  claim never panics
  claim result == 0
    or any day in days.first..=days.last { sowings.sum(sowing => trays_on(sowing, day)) == result }
  claim result >= 0
  claim every day in days.first..=days.last {
    sowings.sum(sowing => trays_on(sowing, day)) <= result
  }

  in_use = trays_by_day(sowings, days)
  var peak = 0
  for day in days.first..days.last + 1 { peak = max(peak, in_use[day - days.first]) }

  peak
}
