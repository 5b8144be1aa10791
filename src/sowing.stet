// One sowing of a crop: its days, its feet and what it has to give.

import ./farm { Crop, Season }
import ./rotation { Stay }
import ./sizing
import ./strips { Strip, total_feet }
import ./units { Day, Span }

pub data Sowing {
  crop: Crop,
  in_bed: Span,   // from planting to clearing
  window: Span?,  // the days on which it can be picked. A recorded one may have none
  strips: List<Strip>,
  trays: Size,
  portions: List<Size>,         // what it puts in each share's box, week by week
  portions_left: Size? = none,  // for all shares, if the grower recorded how many
}

pub fn Sowing.is_in_window(self, day: Day) -> Bool { @window is some(window) and window.has(day) }

// It was picked out or it failed, and either way it gives nothing more.
pub fn Sowing.is_finished(self, season: Season) -> Bool { @in_bed.last < season.today }

pub fn Sowing.feet(self) -> Int {
  claim result == total_feet(@strips)

  @strips.sum(strip => strip.length())
}

// The whole portions that it has for all shares, before this plan picks any.
pub fn Sowing.harvest_left(self) -> Size {
  harvest = sizing.whole_portions(@crop.harvest, @feet())
  min(harvest, @portions_left else harvest)
}

// What each share is promised from the harvest that this week's box would draw on.
pub fn Sowing.promised(self, week: Size) -> Int {
  match @crop.harvest.picked {
    :once => @portions.sum()
    :weekly => @portions[week]
  }
}

pub fn Sowing.stay(self) -> Stay { Stay { family: @crop.family, days: @in_bed } }

pub fn Sowing.shares_feet_with(self, other: Sowing) -> Bool {
  claim result == any mine in @strips {
    any theirs in other.strips { mine.overlaps(theirs) }
  }

  @strips.any(mine => other.strips.any(theirs => {
    mine.bed == theirs.bed
      and mine.feet.first <= theirs.feet.last
      and theirs.feet.first <= mine.feet.last
  }))
}

// The day that the seed is sown, for a crop that goes in the bed on `planted`.
pub fn sowing_day(crop: Crop, planted: Day) -> Day {
  if crop.seedlings is some(seedlings) { planted - seedlings.days } else { planted }
}

// A new sowing's harvest window, or none if it's too early to start or plant, or yields nothing.
pub fn window_for(crop: Crop, planted: Day, season: Season) -> Span? {
  if not season.field_opens <= planted < season.weather.size { return none }
  if sowing_day(crop, planted) < season.today { return none }
  crop.growth.harvest_window(season.weather, planted, at_risk: season.today)
}
