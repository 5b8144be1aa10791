// Why planning ends, though a dropped sowing sends it back to the first goal.

part of plan

import ../farm { Goal }

// The portions that the sowings give a share, less one for each sowing. Sowing and picking never
// lower it, dropping a sowing raises it, and the goals set a limit to it.
pub spec fn Plan.progress(self) -> Int { @sowings.sum(one => one.portions.sum() - 1) }

pub spec fn most_progress(farm: Farm) -> Int {
  farm.merged_goals.size * (farm.season.weeks * max_count)
}

pub proof fn progress_is_limited(plan: Plan) {
  claim plan.progress() <= most_progress(plan.farm)

  spec goals = plan.farm.merged_goals
  prove every goal in goals {
    plan.sowings.sum(one => all_portions_from(one, goal)) <= plan.farm.season.weeks * max_count
  } by {
    crop_is_limited(plan, goal)
  }

  sum_bounds(
    goals,
    goal => plan.sowings.sum(one => all_portions_from(one, goal)),
    0,
    plan.farm.season.weeks * max_count,
  )
  sum_by_rows_or_columns(
    plan.sowings,
    goals,
    (one, goal) => all_portions_from(one, goal),
    one => goals.sum(goal => all_portions_from(one, goal)),
    goal => plan.sowings.sum(one => all_portions_from(one, goal)),
  )
  sum_le(
    plan.sowings,
    one => one.portions.sum() - 1,
    one => goals.sum(goal => all_portions_from(one, goal)),
  )
}

spec fn all_portions_from(one: Sowing, goal: Goal) -> Int {
  claim result >= 0

  if one.crop.name == goal.crop.name { one.portions.sum() } else { 0 }
}

proof fn crop_is_limited(plan: Plan, goal: Goal) {
  require plan.farm.merged_goals.has(goal)
  claim plan.sowings.sum(one => all_portions_from(one, goal)) <= plan.farm.season.weeks * max_count

  spec weeks = range_list(0, plan.farm.season.weeks)
  spec name = goal.crop.name
  sum_by_rows_or_columns(
    plan.sowings,
    weeks,
    (one, week) => rules.portions_from(one, name, week),
    one => all_portions_from(one, goal),
    week => rules.portions_in_box(plan.sowings, name, week),
  )
}
