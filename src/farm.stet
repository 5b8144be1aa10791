// What the grower supplies, with names looked up and dates turned into days of the season.

import json { Json }
import time
import ./climate { Weather }
import ./growth { Growth }
import ./units { Amount, Count, Day, Span, max_count, max_day }

pub data Farm {
  season: Season,
  shares: Count,
  variety: Count,  // a box with fewer different crops is thin
  trays: Amount,
  beds: List<Bed>,
  goals: List<Goal>,  // all that's wanted of each crop, in the order of the crops' first goals
  ranked_goals: List<Goal>,  // as the grower listed them, most important first
}

// A goal above this one is for the same crop.
pub fn Farm.is_later_goal(self, rank: Size) -> Bool {
  proved require rank < @ranked_goals.size

  @ranked_goals[..rank].any(above => above.crop.name == @ranked_goals[rank].crop.name)
}

// What the planner relies on, and what reading the file makes sure of.
pub spec fn Farm.is_consistent(self) -> Bool {
  (every goal in @goals { goal.covers(@season) })
    and (every i, goal in @goals {
      every j in 0..i { @goals[j].crop.name != goal.crop.name }
    })
    and are_merged(@goals, @ranked_goals)
    and @season.first_box + 7 * (@season.weeks - 1) < @season.weather.size <= max_day
    and @beds.size <= max_count
    and every bed in @beds { bed.holds_its_history() }
}

pub data Season {
  start: time.Date,
  field_opens: Size,
  first_box: Size,
  weeks: Size,
  weather: List<Weather>,  // for each day from the start to the last box
}

// Weeks count from 0, which has the first box.
pub fn Season.box_day(self, week: Int) -> Day { @first_box + 7 * week }

pub fn Season.date(self, day: Day) -> time.Date {
  @start.plus_days(day) else panic("the season lies between two dates")
}

pub data Bed { name: Text, feet: Count, history: List<PastCrop> = [] }

pub spec fn Bed.holds_its_history(self) -> Bool {
  every past in @history {
    1 <= past.feet.first and past.feet.last <= @feet and past.cleared <= max_day
  }
}

// A past crop holds its feet on every day up to `cleared`, which may be in this season.
pub data PastCrop { name: Text, family: Family, feet: Span, cleared: Day }

pub data Family { name: Text, rest_years: Amount }

pub data Crop {
  name: Text,
  family: Family,
  growth: Growth,
  harvest: Harvest,
  seedlings: Seedlings? = none,  // none if it's sown straight in the bed
}

pub type Hundredths = Decimal(2)
pub type PerFoot = Hundredths where 0.01 <= it <= 10_000

// A crop that's picked once, like a carrot, yields its portions once, for any of the boxes in its
// window. One that's picked weekly, like kale, yields them for each box, and none carry over.
pub type Picked = once | weekly

pub data Harvest { picked: Picked, portions_per_foot: PerFoot }
pub data Seedlings { days: Count, cells_per_foot: PerFoot, cells_per_tray: Count }

pub Harvest is Json
pub Seedlings is Json

// `portions` says how many each share should get, week by week.
pub data Goal { crop: Crop, portions: List<Size> }

pub spec fn Goal.covers(self, season: Season) -> Bool {
  @portions.size == season.weeks and every portions in @portions { portions <= max_count }
}

// It asks for no more than one of these goals does.
pub spec fn Goal.is_within(self, goals: [Goal]) -> Bool {
  any whole in goals {
    whole.crop == @crop
      and whole.portions.size == @portions.size
      and every week, portions in @portions { portions <= whole.portions[week] }
  }
}

// Each week, a crop's merged goal asks for as much as the largest of its listed ones.
pub spec fn are_merged(merged: [Goal], listed: [Goal]) -> Bool {
  (every goal in listed { goal.is_within(merged) }) and every whole in merged {
    every week, portions in whole.portions {
      portions == 0 or any goal in listed {
        goal.crop == whole.crop and goal.portions.get(week) == portions
      }
    }
  }
}
