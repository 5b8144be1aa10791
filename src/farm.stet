// What the grower supplies, with names looked up and dates turned into days of the season.

import json { Json }
import time
import ./climate { Weather }
import ./growth { Growth }
import ./sowing { Sowing }
import ./units { Amount, Count, Day, Span, max_count, max_day }

pub data Farm {
  season: Season,
  shares: Count,
  variety: Count,  // a box with fewer different crops is thin
  trays: Amount,
  beds: List<Bed>,
  // all that's wanted of each crop, in the order of the crops' first goals
  goals: List<Goal>,            // as the grower listed them, most important first
  merged_goals: List<Goal>,     // one for each crop, in the order of the crops' first goals
  recorded: List<Sowing> = [],  // the file's `sown`, as the grower listed them
}

// A goal above this one is for the same crop.
pub fn Farm.repeats_a_crop(self, rank: Size) -> Bool {
  proved require rank < @goals.size

  @goals[..rank].any(above => above.crop.name == @goals[rank].crop.name)
}

// What the planner relies on, and what reading the file makes sure of.
pub spec fn Farm.is_consistent(self) -> Bool {
  (every goal in @merged_goals { goal.covers(@season) })
    and (every i, goal in @merged_goals {
      every j in 0..i { @merged_goals[j].crop.name != goal.crop.name }
    })
    and are_merged(@merged_goals, @goals)
    and @season.today <= @season.first_box
    and @season.first_box + 7 * (@season.weeks - 1) < @season.weather.size <= max_day
    and @beds.size <= max_count
    and every bed in @beds { bed.holds_its_history() }
}

pub data Season {
  start: time.Date,
  field_opens: Size,
  today: Size,      // nothing new is started before it. It's 0 if the grower gives none
  first_box: Size,  // the first from today on, since only those are planned
  weeks: Size,
  weather: List<Weather>,  // for each day from the start to the last box
}

// Weeks count from 0, which has the first box.
pub fn Season.box_day(self, week: Int) -> Day { @first_box + 7 * week }

pub fn Season.date(self, day: Day) -> time.Date {
  @start.plus_days(day) else panic("the season lies between two dates")
}

pub table UnfitToday | text: Str {
  before_start       | "is before the season's start"
  before_today       | "is before the farm file's today"
  no_box_left        | "is after the season's last box"
}

// What's left of the season on this date.
pub fn Season.as_of(self, date: time.Date) -> Season {
  spec day = time.days_between(@start, date)
  claim succeeds == (@today <= day <= @first_box + 7 * (@weeks - 1) and @weeks > 0)
  claim if succeeds {
    result == Season { ..self, today: day, first_box: result.first_box, weeks: result.weeks }
  }

  // It has every box from that day on, and no other.
  claim if succeeds {
    0 < result.weeks <= @weeks
      and result.first_box == @first_box + 7 * (@weeks - result.weeks)
      and day <= result.first_box
      and (result.weeks == @weeks or result.first_box - 7 < day)
  }

  today = time.days_between(@start, date)
  if today < 0 { fail UnfitToday.before_start }
  if today < @today { fail UnfitToday.before_today }

  weeks_gone = max(today - @first_box, 0).ceil_div(7)
  if weeks_gone >= @weeks { fail UnfitToday.no_box_left }
  Season { ..self, today, first_box: @box_day(weeks_gone), weeks: @weeks - weeks_gone }
}

pub data Bed { name: Text, feet: Count, history: List<PastCrop> = [] }

pub spec fn Bed.holds_its_history(self) -> Bool {
  every past in @history {
    1 <= past.feet.first and past.feet.last <= @feet and past.cleared <= max_day
  }
}

// A past crop holds its feet from `planted` to `cleared`, or on every day up to `cleared` if it has
// no planting date. Either day may be before this season, in it or after it.
pub data PastCrop { name: Text, family: Family, feet: Span, planted: Day? = none, cleared: Day }

pub fn PastCrop.is_in_bed_during(self, days: Span) -> Bool {
  days.first <= @cleared and (@planted is not some(planted) or planted <= days.last)
}

pub data Family { name: Text, rest_years: Amount }

pub data Crop {
  name: Text,
  family: Family,
  growth: Growth,
  harvest: Harvest,
  seedlings: Seedlings? = none,  // none if it's sown straight in the bed
}

pub type Hundredths = Decimal(2)
pub type PerFoot = Hundredths where 0.01 <= it <= 10_000

// A crop that's picked once, like a carrot, yields its portions once, for any of the boxes in its
// window. One that's picked weekly, like kale, yields them for each box, and none carry over.
pub type Picked = once | weekly

pub data Harvest { picked: Picked, portions_per_foot: PerFoot }
pub data Seedlings { days: Count, cells_per_foot: PerFoot, cells_per_tray: Count }

pub Harvest is Json
pub Seedlings is Json

// `portions` says how many each share should get, week by week.
pub data Goal { crop: Crop, portions: List<Size> }

pub spec fn Goal.covers(self, season: Season) -> Bool {
  @portions.size == season.weeks and every portions in @portions { portions <= max_count }
}

// It asks for no more than one of these goals does.
pub spec fn Goal.is_within(self, goals: [Goal]) -> Bool {
  any whole in goals {
    whole.crop == @crop
      and whole.portions.size == @portions.size
      and every week, portions in @portions { portions <= whole.portions[week] }
  }
}

// Each week, a crop's merged goal asks for as much as the largest of its listed ones.
pub spec fn are_merged(merged: [Goal], listed: [Goal]) -> Bool {
  (every goal in listed { goal.is_within(merged) }) and every whole in merged {
    every week, portions in whole.portions {
      portions == 0 or any goal in listed {
        goal.crop == whole.crop and goal.portions.get(week) == portions
      }
    }
  }
}
