// When one crop may follow another on the same feet.

import ./farm { Family, PastCrop }
import ./units { Day, Span }

// Allows for as many leap days as the years could hold, so a rest is never short of the calendar's.
pub fn rest_days(family: Family) -> Int {
  claim 4 * result >= 1461 * family.rest_years > 4 * (result - 1)

  365 * family.rest_years + family.rest_years.ceil_div(4)
}

// The days that feet have to stand empty between two crops.
fn rest_between(earlier: Family, later: Family) -> Int {
  if earlier.name == later.name { rest_days(earlier) } else { 0 }
}

// A crop's time in the ground, from planting to clearing.
pub data Stay { family: read Family, days: Span }

pub fn Stay.may_follow(self, family: Family, cleared: Day) -> Bool {
  @days.first > cleared + rest_between(family, @family)
}

fn Stay.may_precede(self, family: Family, planted: Day) -> Bool {
  planted > @days.last + rest_between(@family, family)
}

pub fn Stay.may_share_feet(self, other: Stay) -> Bool {
  @may_follow(other.family, other.days.last) or @may_precede(other.family, other.days.first)
}

// Nothing can go ahead of a past crop that has no planting date.
pub fn Stay.may_use_feet_of(self, past: PastCrop) -> Bool {
  @may_follow(past.family, past.cleared)
    or (past.planted is some(planted) and @may_precede(past.family, planted))
}
