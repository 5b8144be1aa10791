// Chooses what to sow and when, working backward from each box.

import ./boxes
import ./farm { Crop, Farm, Goal, Season }
import ./plan { Plan }
import ./sowing
import ./units { Day, Span }

// For each week, the planting days that have the crop ready for that box, latest first.
pub fn planting_days(crop: Crop, season: Season) -> List<List<Day>> {
  var by_week = List.filled(season.weeks, List<Day>())
  for planted in reverse 0..season.weather.size {
    window = sowing.window_for(crop, planted, season) else continue
    for week in 0..season.weeks {
      if window.has(season.box_day(week)) { by_week[week].push(planted) }
    }
  }

  by_week
}

// The latest day with room for all the portions, since that holds the bed for the least time and
// reaches the most later boxes. Failing that, the day with room for the most.
fn best_day(plan: Plan, crop: Crop, days: [Day], week: Size, portions: Size) -> Day? {
  var best: Day? = none, most = 0
  for planted in days {
    in_bed = Span { first: planted, last: plan.farm.season.box_day(week) }
    capacity = plan.capacity(crop, in_bed, plan.tray_room(crop, planted))
    if capacity >= portions { return planted }
    if capacity > most { (best, most) = (planted, capacity) }
  }

  best
}

fn missing(plan: Plan, goal: Goal, week: Size) -> Size {
  max(goal.portions[week] - boxes.promised(plan, goal.crop, week), 0)
}

// Sows until this week's goal is met or there's no room. Each sowing serves later weeks too.
fn fill_week(edit plan: Plan, goal: Goal, days: [Day], week: Size) {
  while missing(plan, goal, week) > 0 {
    planted = best_day(plan, goal.crop, days, week, missing(plan, goal, week)) else return
    wanted = List.filled_by(goal.portions.size, later => if later < week {
      0
    } else {
      missing(plan, goal, later)
    })

    plan.sow(goal.crop, planted, wanted)
  }
}

pub fn make_plan(farm: Farm) -> Plan {
  claim result.farm == farm

  var plan = Plan.new(farm)
  for goal in farm.goals {
    for week, days in planting_days(goal.crop, farm.season) {
      fill_week(edit plan, goal, days, week)
    }
  }

  plan
}
