// Chooses what to sow and when, working backward from each box.

import ./boxes
import ./farm { Crop, Farm, Goal, Season }
import ./plan { Plan, is_first_wanted, most_progress, progress_is_limited }
import ./rules { can_be_ready }
import ./sizing
import ./sowing
import ./units { Day, Span, max_count }

pub spec fn are_planting_days(days: [Day], crop: Crop, season: Season, week: Int) -> Bool {
  every planted in days { can_be_ready(crop, season, planted, week) }
}

// For each week, the planting days that have the crop ready for that box, latest first.
pub fn planting_days(crop: Crop, season: Season) -> List<List<Day>> {
  claim result.size == season.weeks
  claim every week, days in result { are_planting_days(days, crop, season, week) }

  var by_week = List.filled(season.weeks, List<Day>())
  for planted in reverse 0..season.weather.size {
    window = sowing.window_for(crop, planted, season) else continue
    for week in 0..season.weeks {
      if window.has(season.box_day(week)) { by_week[week].push(planted) }
    }
  }

  by_week
}

// The latest day with room for all the portions, since that holds the bed for the least time and
// reaches the most later boxes. Failing that, the day with room for the most.
fn best_day(plan: Plan, crop: Crop, days: [Day], week: Size, portions: Size) -> Day? {
  proved require portions > 0 and are_planting_days(days, crop, plan.farm.season, week)
  claim match result {
    some(planted) => plan.can_serve(crop, planted, week)
    none => every planted in days { not plan.can_serve(crop, planted, week) }
  }

  var best: Day? = none, most = 0
  for at, planted in days {
    invariant match best {
      some(day) => plan.can_serve(crop, day, week)
      none => most == 0 and every i in 0..at { not plan.can_serve(crop, days[i], week) }
    }

    in_bed = Span { first: planted, last: plan.farm.season.box_day(week) }
    capacity = plan.capacity(crop, in_bed, plan.tray_room(crop, planted))
    if capacity >= portions { return planted }
    if capacity > most { (best, most) = (planted, capacity) }
  }

  best
}

fn missing(plan: Plan, goal: Goal, week: Size) -> Size {
  proved require week < goal.portions.size == plan.farm.season.weeks
  claim never panics

  // A goal may be for a single box, and adding up each of the others would be slow.
  if goal.portions[week] == 0 { return 0 }
  max(goal.portions[week] - boxes.promised(plan, goal.crop, week), 0)
}

fn is_met(plan: Plan, goal: Goal) -> Bool {
  proved require goal.portions.size == plan.farm.season.weeks

  for week in 0..goal.portions.size {
    if missing(plan, goal, week) > 0 { return false }
  }

  true
}

// Sows until this week's goal is met or there's no room. Each sowing serves later weeks too.
fn fill_week(edit plan: Plan, goal: Goal, days: [Day], week: Size) {
  proved require goal.is_within(plan.farm.merged_goals) and week < plan.farm.season.weeks
  proved require are_planting_days(days, goal.crop, plan.farm.season, week)
  claim terminates
  claim never panics
  claim plan.farm == old plan.farm and plan.progress() >= (old plan).progress()
  claim missing(plan, goal, week) == 0
    or every planted in days { not plan.can_serve(goal.crop, planted, week) }

  while missing(plan, goal, week) > 0 {
    decreases goal.portions[week] - rules.portions_in_box(plan.sowings, goal.crop.name, week)

    planted = best_day(plan, goal.crop, days, week, missing(plan, goal, week)) else return
    wanted = List.filled_by(goal.portions.size, later => if later < week {
      0
    } else {
      missing(plan, goal, later)
    })

    // So this week's box does get more, and the loop ends.
    prove is_first_wanted(wanted, week)
    plan.sow(goal.crop, planted, wanted)
  }
}

// Gives the boxes that are short of this goal whatever the crop's new sowings can spare.
fn pick_spare_portions(edit plan: Plan, goal: Goal) {
  proved require goal.is_within(plan.farm.merged_goals)
  claim plan.farm == old plan.farm and plan.progress() >= (old plan).progress()

  for at in plan.first_new()..plan.sowings.size {
    if plan.sowings[at].crop.name != goal.crop.name { continue }
    for week in 0..goal.portions.size { plan.pick_more(at, week, missing(plan, goal, week)) }
  }
}

// The order to draw on recorded sowings for a box on this day. Those that are due to be in the bed
// come first, soonest cleared first, and those that would have to stay longer all tie for last.
fn picking_order(in_bed: Span, day: Day) -> Day {
  if in_bed.last >= day { in_bed.last } else { Int.max_value() }
}

// Gives this goal's boxes, earliest first, whatever the crop's recorded sowings can spare.
fn draw_on_recorded(edit plan: Plan, goal: Goal) {
  proved require goal.is_within(plan.farm.merged_goals)
  claim plan.farm == old plan.farm and plan.progress() >= (old plan).progress()

  var recorded = List<Size>()
  for at, record in plan.farm.recorded {
    if record.crop.name == goal.crop.name { recorded.push(at) }
  }

  for week in 0..goal.portions.size {
    // Picking drops no sowing, so these positions stay good.
    invariant every at in recorded {
      at < plan.sowings.size and plan.sowings[at].crop == goal.crop
    }

    day = plan.farm.season.box_day(week)
    ripe = recorded.filter(at => plan.sowings[at].is_in_window(day))
    for at in ripe.sorted_by(one => picking_order(plan.sowings[one].in_bed, day)) {
      wanted = missing(plan, goal, week)
      if wanted == 0 { break }
      plan.pick_more(at, week, wanted)
    }
  }
}

// Gives a goal all the room that it can use, and the crop's sowings that can stay for it.
fn fill_goal(edit plan: Plan, farm: Farm, rank: Size) {
  proved require plan.farm == farm and rank < farm.goals.size
  claim plan.farm == farm and plan.progress() >= (old plan).progress()

  // Each dropped sowing gives the goals another turn, and by then most have all that they ask for.
  goal = farm.goals[rank]
  if is_met(plan, goal) { return }

  // This waits for the goal's turn, or it could take portions or feet from the goals above it.
  draw_on_recorded(edit plan, goal)

  // What was sown for the crop's goals above this one may be enough for it too.
  if farm.repeats_a_crop(rank) { pick_spare_portions(edit plan, goal) }

  for week, days in planting_days(goal.crop, farm.season) { fill_week(edit plan, goal, days, week) }

  // Putting variety first fills a crop's boxes out of order, and one portion at a time. So a sowing
  // may have portions to spare for a box that it wasn't sown for.
  pick_spare_portions(edit plan, goal)
}

// Goes down the list, of which `filled` goals have had their turn. A goal waits until the plan for
// those above it is final, so it can take nothing from them.
fn fill_by_priority(edit plan: Plan, farm: Farm, filled: Size = 0) {
  proved require plan.farm == farm and filled <= farm.goals.size
  claim plan.farm == farm
  claim rules.are_all_needed(plan.sowings, farm)

  // Each drop is progress, and that has a limit, so the list is begun again only so often.
  proof progress_is_limited(plan)

  var rank = filled
  loop {
    decreases (most_progress(farm) - plan.progress(), farm.goals.size - rank)

    // The room that a dropped sowing leaves is offered to the goals from the top.
    if plan.drop_needless() { rank = 0 }
    if rank == farm.goals.size { return }
    fill_goal(edit plan, farm, rank)
    rank += 1
  }
}

// Fills goals until one repeats a crop, and returns how many. No sowing is dropped before then, so
// dropping one only adds to what they get. A crop's later goal has to wait, or it could take room
// that a dropped sowing would leave to the goals above it.
fn fill_first_goals(edit plan: Plan, farm: Farm) -> Size {
  proved require plan.farm == farm
  claim plan.farm == farm and result <= farm.goals.size

  for rank in 0..farm.goals.size {
    if farm.repeats_a_crop(rank) { return rank }
    fill_goal(edit plan, farm, rank)
  }

  farm.goals.size
}

// The goal, with no more than one portion in any box.
fn single_portions(goal: Goal) -> Goal {
  Goal { ..goal, portions: goal.portions.map(portions => min(portions, 1)) }
}

// A way to add one more crop to a week's box. Its goal asks for single portions.
data Choice { goal: Goal, days: List<Day>, cost: F64, rank: Size }

spec fn Choice.is_usable(self, farm: Farm, week: Int) -> Bool {
  @goal.is_within(farm.merged_goals) and are_planting_days(@days, @goal.crop, farm.season, week)
}

spec fn are_usable(by_week: [List<Choice>], farm: Farm) -> Bool {
  every week, choices in by_week {
    every choice in choices { choice.is_usable(farm, week) }
  }
}

// The bed space that a sowing would take, in foot-days, for each box from `week` on that it serves.
fn cost_per_box(farm: Farm, goal: Goal, days_by_week: [List<Day>], week: Size) -> F64 {
  proved require farm.is_consistent() and goal.covers(farm.season)
  proved require week < days_by_week.size == farm.season.weeks and days_by_week[week].size > 0
  proved require are_planting_days(days_by_week[week], goal.crop, farm.season, week)
  claim never panics

  planted = days_by_week[week][0]
  var served = 0, last_day = planted
  for later in week..farm.season.weeks {
    if goal.portions[later] > 0 and days_by_week[later].has(planted) {
      served += 1
      last_day = farm.season.box_day(later)
    }
  }

  size = match goal.crop.harvest.picked {
    :once => served
    :weekly => 1
  }

  feet = sizing.feet_to_yield(goal.crop.harvest, size * farm.shares)
  F64(feet) * F64(last_day - planted + 1) / F64(served)
}

// For each week, its choices in the order to pop them: cheapest first, and then by priority.
fn choices_by_week(farm: Farm) -> List<List<Choice>> {
  proved require farm.is_consistent()
  claim never panics
  claim result.size == farm.season.weeks and are_usable(result, farm)

  var by_week = List.filled(farm.season.weeks, List<Choice>())
  for goal in farm.merged_goals {
    single = single_portions(goal)
    days_by_week = planting_days(goal.crop, farm.season)
    for week, days in days_by_week {
      if goal.portions[week] == 0 or days.is_empty() { continue }
      cost = cost_per_box(farm, goal, days_by_week, week)
      rank = farm.goals.find_where(
        one => one.crop.name == goal.crop.name and one.portions[week] > 0
      ) else panic("a listed goal asks for it")
      by_week[week].push(Choice { goal: single, days, cost, rank })
    }
  }

  for edit choices in by_week { choices.sort_by(choice => (-choice.cost, -choice.rank)) }
  by_week
}

// Gives every box one crop, then every box a second, and so on until none is thin.
fn fill_for_variety(edit plan: Plan, farm: Farm) {
  proved require plan.farm == farm
  claim plan.farm == farm

  for goal in farm.merged_goals { draw_on_recorded(edit plan, single_portions(goal)) }

  var choices = choices_by_week(farm)
  for variety in 1..=min(farm.variety, farm.merged_goals.size) {
    invariant are_usable(choices, farm)

    for week in 0..farm.season.weeks {
      while boxes.box_for(plan, week).variety() < variety {
        choice = choices[week].pop() else break
        fill_week(edit plan, choice.goal, choice.days, week)
      }
    }
  }
}

// How many crops the thin boxes lack between them, and then how many boxes are thin.
fn thinness(plan: Plan) -> (Int, Int) {
  claim never panics

  thin = boxes.all_boxes(plan).filter(box => box.is_thin)

  // The sum can't overflow.
  prove every n in 0..=thin.size {
    0 <= thin[..n].sum(box => plan.farm.variety - box.variety()) <= n * max_count
  } by {
    sum_bounds(thin[..n], box => plan.farm.variety - box.variety(), 0, max_count)
  }

  (thin.sum(box => plan.farm.variety - box.variety()), thin.size)
}

// Follows the order of the grower's goals, unless putting variety first makes the boxes less thin.
pub fn make_plan(farm: Farm) -> Plan {
  proved require farm.is_consistent() and rules.are_sound_records(farm.recorded, farm)
  claim terminates
  claim never panics
  claim result.farm == farm
  claim rules.are_all_needed(result.sowings, farm)

  var by_priority = Plan.new(farm)
  fill_by_priority(edit by_priority, farm)
  if thinness(by_priority) == (0, 0) { return by_priority }

  var for_variety = Plan.new(farm)
  fill_for_variety(edit for_variety, farm)
  filled = fill_first_goals(edit for_variety, farm)
  fill_by_priority(edit for_variety, farm, filled)
  if thinness(for_variety) < thinness(by_priority) { for_variety } else { by_priority }
}
