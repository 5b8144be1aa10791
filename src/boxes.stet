// What a plan puts in each week's box.

import ./farm { Crop }
import ./plan { Plan }
import ./rules

// Portions are for each share, since every share gets the same box.
pub data Item { crop: read Crop, wanted: Size, portions: Size }

// It has an item for each of the farm's goals, in their order, even if that has no portions.
pub data ShareBox { items: List<Item>, is_thin: Bool }

pub fn ShareBox.variety(self) -> Size { @items.count(item => item.portions > 0) }

pub fn promised(plan: Plan, crop: Crop, week: Size) -> Size {
  claim result == rules.portions_in_box(plan.sowings, crop.name, week)
  claim if result > 0 {
    any sowing in plan.sowings {
      sowing.crop.name == crop.name
        and sowing.window.first <= plan.farm.season.first_box + 7 * week <= sowing.window.last
    }
  }

  plan.sowings.sum(sowing => if sowing.crop.name == crop.name { sowing.portions[week] } else { 0 })
}

pub fn box_for(plan: Plan, week: Size) -> ShareBox {
  claim result.items.size == plan.farm.goals.size
  claim every at, item in result.items { item.crop == plan.farm.goals[at].crop }
  claim every item in result.items { item.portions == promised(plan, item.crop, week) }
  claim result.is_thin == (result.items.count(item => item.portions > 0) < plan.farm.variety)

  items = plan.farm.goals.map(goal => Item {
    crop: goal.crop,
    wanted: goal.portions[week],
    portions: promised(plan, goal.crop, week),
  })

  ShareBox { is_thin: items.count(item => item.portions > 0) < plan.farm.variety, items }
}

pub fn all_boxes(plan: Plan) -> List<ShareBox> {
  List.filled_by(plan.farm.season.weeks, week => box_for(plan, week))
}
