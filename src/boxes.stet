// What a plan puts in each week's box.

part proofs/boxes

import ./farm { Crop, Goal }
import ./plan { Plan }
import ./rules

// Portions are for each share, since every share gets the same box.
pub data Item { crop: read Crop, wanted: Size, portions: Size }

// It has an item for each of the farm's merged goals, in their order, even if that has no portions.
pub data ShareBox { items: List<Item>, is_thin: Bool }

pub fn ShareBox.variety(self) -> Size { @items.count(item => item.portions > 0) }

pub fn promised(plan: Plan, crop: Crop, week: Size) -> Size {
  proved require week < plan.farm.season.weeks
  claim never panics
  claim result == rules.portions_in_box(plan.sowings, crop.name, week)
  claim if result > 0 {
    any sowing in plan.sowings {
      sowing.crop.name == crop.name
        and rules.window_has(sowing, plan.farm.season.first_box + 7 * week)
    }
  }

  proof subtotals_fit(plan, crop, week)
  plan.sowings.sum(sowing => if sowing.crop.name == crop.name { sowing.portions[week] } else { 0 })
}

// It lists each goal's crop with just what the sowings put in, and that's never more than the goal.
pub spec fn ShareBox.follows_goals(self, plan: Plan, week: Int) -> Bool {
  @items.size == plan.farm.merged_goals.size and every at, item in @items {
    item.crop == plan.farm.merged_goals[at].crop
      and plan.farm.merged_goals[at].portions.get(week) == item.wanted
      and item.portions == rules.portions_in_box(plan.sowings, item.crop.name, week)
      and item.portions <= item.wanted
  }
}

// Each crop in it has a sowing that's in the bed that day, and in the window that its growth gives.
pub spec fn ShareBox.is_in_season(self, plan: Plan, week: Int) -> Bool {
  day = plan.farm.season.first_box + 7 * week
  every item in @items {
    item.portions == 0 or any sowing in plan.sowings {
      rules.is_ready(sowing, item.crop, day, day)
        and sowing.window is some(window)
        and rules.could_be_window(sowing, window, plan.farm.season)
    }
  }
}

// There are enough whole portions ready that day to fill it for every share.
pub spec fn ShareBox.is_within_harvest(self, plan: Plan, week: Int) -> Bool {
  day = plan.farm.season.first_box + 7 * week
  every item in @items {
    item.portions * plan.farm.shares <= rules.ready_harvest(plan.sowings, item.crop, day, day)
  }
}

// No crop is listed twice, so it's different crops that count toward its variety.
pub spec fn ShareBox.is_marked_truly(self, variety: Int) -> Bool {
  @is_thin == (@items.count(item => item.portions > 0) < variety) and every i, item in @items {
    every j in 0..i { @items[j].crop.name != item.crop.name }
  }
}

pub fn box_for(plan: Plan, week: Size) -> ShareBox {
  proved require week < plan.farm.season.weeks
  claim never panics
  claim result.follows_goals(plan, week)
  claim result.is_in_season(plan, week)
  claim result.is_within_harvest(plan, week)
  claim result.is_marked_truly(plan.farm.variety)

  spec day = plan.farm.season.first_box + 7 * week
  prove every goal in plan.farm.merged_goals {
    rules.portions_in_box(plan.sowings, goal.crop.name, week) * plan.farm.shares
      <= rules.ready_harvest(plan.sowings, goal.crop, day, day)
  } by {
    harvest_covers_week(plan, goal, week)
  }

  items = plan.farm.merged_goals.map(goal => Item {
    crop: goal.crop,
    wanted: goal.portions[week],
    portions: promised(plan, goal.crop, week),
  })

  ShareBox { is_thin: items.count(item => item.portions > 0) < plan.farm.variety, items }
}

pub fn all_boxes(plan: Plan) -> List<ShareBox> {
  claim never panics
  claim result.size == plan.farm.season.weeks
  claim every week, box in result { box.follows_goals(plan, week) }
  claim every week, box in result { box.is_in_season(plan, week) }
  claim every week, box in result { box.is_within_harvest(plan, week) }
  claim every box in result { box.is_marked_truly(plan.farm.variety) }

  List.filled_by(plan.farm.season.weeks, week => box_for(plan, week))
}

// A carrot can't be promised twice. Over any run of weeks, the boxes hold no more of a crop that's
// picked once than the sowings that are ready in those weeks yield.
pub proof fn nothing_is_picked_twice(
  plan: Plan,
  weekly: [ShareBox],
  at: Size,
  first: Size,
  last: Size,
) {
  require weekly == all_boxes(plan)
  require at < plan.farm.merged_goals.size and first <= last < weekly.size

  spec crop = plan.farm.merged_goals[at].crop

  require crop.harvest.picked is :once

  spec weeks = range_list(first, last + 1)
  spec first_box = plan.farm.season.first_box
  claim weeks.sum(week => weekly[week].items[at].portions) * plan.farm.shares
    <= rules.ready_harvest(plan.sowings, crop, first_box + 7 * first, first_box + 7 * last)

  harvest_covers_weeks(plan, plan.farm.merged_goals[at], first, last)
}
