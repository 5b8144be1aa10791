// When a crop is ready, going by the warmth that it gathers in the bed.

import json { Json }
import ./climate { Temperature, Weather }
import ./units { Count, Day, Span }

pub data Growth {
  base: Temperature,             // it doesn't grow below this
  ceiling: Temperature? = none,  // it grows no faster above this
  degree_days: Count,            // the warmth that it needs, from the day that it goes in the bed
  harvest_days: Count,           // how long it stays fit to pick
  coldest: Temperature? = none,  // a lower low ends it
  hottest: Temperature? = none,  // a higher high ends it
} where ceiling is not some(top) or top > base, "has a ceiling that isn't above its base"

pub Growth is Json

// The spec functions here are README.md's rule for growth. They call none of the code below them,
// so that one slip can't change both.

// A day's warmth in twentieths of a degree day, since that's the mean of two numbers of tenths.
spec fn Growth.twentieths(self, day: Weather) -> Int {
  top = (@ceiling else day.high).units
  max(min(day.low.units, top) + min(day.high.units, top) - 2 * @base.units, 0)
}

spec fn Growth.is_ripe_after(self, days: [Weather]) -> Bool {
  days.sum(day => @twentieths(day)) >= 20 * @degree_days
}

spec fn Growth.can_stand(self, day: Weather) -> Bool {
  (@coldest else day.low) <= day.low and day.high <= (@hottest else day.high)
}

// A window opens on the day that the crop is ripe. It has no day when the crop is too old, and none
// after weather that would have ruined it. It's known to have lived through the days before
// `at_risk`, so theirs can't.
pub spec fn Growth.allows(
  self,
  window: Span,
  weather: [Weather],
  planted: Day,
  at_risk: Day,
) -> Bool {
  0 <= planted < window.first <= window.last < weather.size
    and @is_ripe_after(weather[planted..window.first])
    and not @is_ripe_after(weather[planted..window.first - 1])
    and window.last < window.first + @harvest_days
    and every day in planted..=window.last { day < at_risk or @can_stand(weather[day]) }
}

// Two places hold the mean of two temperatures exactly.
type DegreeDays = Decimal(2)
type DayOfWarmth = DegreeDays where 0 <= it <= 400

fn Growth.capped(self, temperature: Temperature) -> Temperature {
  if @ceiling is some(top) and temperature > top { top } else { temperature }
}

// How far the day's mean temperature is above the base.
fn Growth.warmth(self, day: Weather) -> DayOfWarmth {
  claim result.units == 5 * @twentieths(day)

  mean_hundredths = (@capped(day.low).units + @capped(day.high).units) * 5
  DegreeDays.units(max(mean_hundredths - @base.units * 10, 0))
}

fn Growth.warmth_needed(self) -> DegreeDays { DegreeDays.units(@degree_days * 100) }

fn Growth.survives(self, day: Weather) -> Bool {
  claim result == @can_stand(day)

  is_too_cold = @coldest is some(limit) and day.low < limit
  is_too_hot = @hottest is some(limit) and day.high > limit
  not is_too_cold and not is_too_hot
}

// The first morning on which the crop has all its warmth, if it lives that long.
fn Growth.ripening_day(self, weather: [Weather], planted: Day, at_risk: Day) -> Day? {
  require 0 <= planted < weather.size
  claim if result is some(ripe) {
    planted < ripe <= weather.size
      and @is_ripe_after(weather[planted..ripe])
      and not @is_ripe_after(weather[planted..ripe - 1])
      and every day in planted..ripe { day < at_risk or @can_stand(weather[day]) }
  }

  claim every window: Span {
    if @allows(window, weather, planted, at_risk) { result == window.first }
  }

  var gathered: DegreeDays = 0
  for day in planted..weather.size {
    invariant gathered.units == 5 * weather[planted..day].sum(past => @twentieths(past))
    invariant every end in planted..=day { not @is_ripe_after(weather[planted..end]) }

    if day >= at_risk and not @survives(weather[day]) { return none }
    gathered += @warmth(weather[day])
    if gathered >= @warmth_needed() { return day + 1 }
  }

  none
}

// The days on which a crop that goes in the bed on `planted` can be picked. `weather` has an item
// for each day of the season, and can end the crop only from `at_risk` on.
pub fn Growth.harvest_window(self, weather: [Weather], planted: Day, at_risk: Day) -> Span? {
  require 0 <= planted < weather.size
  claim if result is some(window) { @allows(window, weather, planted, at_risk) }

  // No day of picking is left out.
  claim every other: Span {
    if @allows(other, weather, planted, at_risk) {
      result is some(window) and window.first == other.first and window.last >= other.last
    }
  }

  ripe = try @ripening_day(weather, planted, at_risk)
  var end = ripe
  while end < weather.size and end - ripe < @harvest_days {
    if end >= at_risk and not @survives(weather[end]) { break }
    end += 1
  }

  if end > ripe { Span { first: ripe, last: end - 1 } } else { none }
}
