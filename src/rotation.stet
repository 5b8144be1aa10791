// When one crop may follow another on the same feet.

import ./farm { Family }
import ./units { Day, Span }

// Allows for as many leap days as the years could hold, so a rest is never short of the calendar's.
pub fn rest_days(family: Family) -> Int {
  claim 4 * result >= 1461 * family.rest_years > 4 * (result - 1)

  365 * family.rest_years + family.rest_years.ceil_div(4)
}

// A crop's time in the ground, from planting to clearing.
pub data Stay { family: read Family, days: Span }

pub fn Stay.may_follow(self, family: Family, cleared: Day) -> Bool {
  rest = if family.name == @family.name { rest_days(family) } else { 0 }
  @days.first > cleared + rest
}

pub fn Stay.may_share_feet(self, other: Stay) -> Bool {
  @may_follow(other.family, other.days.last) or other.may_follow(@family, @days.last)
}
