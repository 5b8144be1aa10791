// Adds up what Plan claims of each sowing, to get the same for a box.

part of boxes

import ../sowing { Sowing }
import ../units { max_count }

// Adding up a box can't overflow, since it stays within its goal.
proof fn subtotals_fit(plan: Plan, crop: Crop, week: Size) {
  require week < plan.farm.season.weeks
  claim every n in 0..=plan.sowings.size {
    subtotal =
      plan.sowings[..n].sum(one => if one.crop.name == crop.name { one.portions[week] } else { 0 })
    0 <= subtotal <= max_count
  }

  spec total = rules.portions_in_box(plan.sowings, crop.name, week)
  prove total <= max_count by {
    cases any goal in plan.farm.merged_goals { goal.crop.name == crop.name }
  }

  prove every n in 0..=plan.sowings.size {
    rules.portions_in_box(plan.sowings[..n], crop.name, week) <= total
  }
}

proof fn harvest_covers_week(plan: Plan, goal: Goal, week: Size) {
  require plan.farm.merged_goals.has(goal)

  spec day = plan.farm.season.first_box + 7 * week
  claim rules.portions_in_box(plan.sowings, goal.crop.name, week) * plan.farm.shares
    <= rules.ready_harvest(plan.sowings, goal.crop, day, day)

  harvests_add_up(plan, goal.crop, day, day, one => rules.portions_from(one, goal.crop.name, week))
}

proof fn harvest_covers_weeks(plan: Plan, goal: Goal, first: Size, last: Size) {
  require plan.farm.merged_goals.has(goal) and goal.crop.harvest.picked is :once
  require first <= last < plan.farm.season.weeks

  spec weeks = range_list(first, last + 1)
  spec name = goal.crop.name
  spec from = plan.farm.season.first_box + 7 * first
  spec to = plan.farm.season.first_box + 7 * last
  claim weeks.sum(week => rules.portions_in_box(plan.sowings, name, week)) * plan.farm.shares
    <= rules.ready_harvest(plan.sowings, goal.crop, from, to)

  prove every one in plan.sowings {
    weeks.sum(week => rules.portions_from(one, name, week)) * plan.farm.shares
      <= if rules.is_ready(one, goal.crop, from, to) { rules.harvest_left(one) } else { 0 }
  } by {
    if rules.is_ready(one, goal.crop, from, to) {
      prove one.portions[first..=last].sum() <= one.portions.sum()
    }
  }

  sum_by_rows_or_columns(
    plan.sowings,
    weeks,
    (one, week) => rules.portions_from(one, name, week),
    one => weeks.sum(week => rules.portions_from(one, name, week)),
    week => rules.portions_in_box(plan.sowings, name, week),
  )
  harvests_add_up(
    plan,
    goal.crop,
    from,
    to,
    one => weeks.sum(week => rules.portions_from(one, name, week)),
  )
}

proof fn harvests_add_up(plan: Plan, crop: Crop, from: Int, to: Int, given: fn(Sowing) -> Int) {
  require every one in plan.sowings {
    given(one) * plan.farm.shares
      <= if rules.is_ready(one, crop, from, to) { rules.harvest_left(one) } else { 0 }
  }

  claim plan.sowings.sum(given) * plan.farm.shares
    <= rules.ready_harvest(plan.sowings, crop, from, to)

  sum_scaled(plan.sowings, plan.farm.shares, given, one => given(one) * plan.farm.shares)
}
