// A season's sowings, which begin as the recorded ones, and the farm's rules that they always keep.
//
// Each way to change a plan has a part in plan/: adding a sowing, picking more from one, and
// dropping those that are needless. They keep the rules on whatever day they're asked to plant or
// pick, so the scheduler only has to ask for no more than the goals still lack.

part plan/sow, plan/pick, plan/needless, plan/guarantees, proofs/plan

import ./farm { Crop, Farm }
import ./rotation { Stay }
import ./rules
import ./sowing { Sowing, sowing_day, window_for }
import ./strips { max_feet }
import ./units { Day, Span, max_count, max_day }

pub type Plan {
  pub readonly farm: Farm,
  pub readonly sowings: List<Sowing>,

  // No sowing has changed since the needless ones were dropped. It's only here for speed: the
  // scheduler asks to drop them before every goal's turn, and most turns change nothing.
  is_searched_for_needless: Bool = false,
}
  claim @farm.is_consistent()
  claim if @is_searched_for_needless { rules.are_all_needed(@sowings, @farm) }
  claim @farm.recorded.size <= @sowings.size
  claim every at, one in @sowings {
    if rules.is_recorded(at, @farm) {
      rules.keeps_to_record(one, @farm.recorded[at], @farm.season)
    } else {
      rules.is_for_a_goal(one, @farm)
        and rules.is_cleared_at_a_picking(one, @farm.season)
        and not rules.starts_before_today(one.crop, one.in_bed.first, @farm.season)
    }
  }
  claim every one in @sowings {
    rules.is_for_a_goal(one, @farm) or rules.is_unwanted(one, @farm)
  }
  claim every one in @sowings {
    one.portions.size == @farm.season.weeks and one.in_bed.last < @farm.season.weather.size
  }
  claim every goal in @farm.merged_goals { rules.stay_within_goal(@sowings, goal) }
  claim every one in @sowings { rules.lies_in_beds(one, @farm.beds) }
  claim every one in @sowings { strips.total_feet(one.strips) <= max_feet }
  claim every one in @sowings { rules.respects_history(one, @farm.beds) }
  claim every i, one in @sowings {
    every j in 0..i { rules.respect_each_other(one, @sowings[j]) }
  }
  claim every one in @sowings { rules.starts_in_season(one, @farm.season) }
  claim every one in @sowings { rules.is_picked_in_window(one, @farm.season) }
  claim every one in @sowings { rules.has_whole_window(one, @farm.season) }
  claim every one in @sowings { rules.yields_its_portions(one, @farm.shares) }
  claim every one in @sowings { rules.has_enough_cells(one) }
  claim rules.have_enough_trays(@sowings, @farm)

pub fn Plan.new(take farm: Farm) -> Plan {
  proved require farm.is_consistent() and rules.are_sound_records(farm.recorded, farm)

  Plan { sowings: farm.recorded, farm }
}

// The recorded sowings come first, as the file lists them, and are never dropped. So the new ones
// always begin at this position.
pub fn Plan.first_new(self) -> Size { @farm.recorded.size }

fn Plan.is_recorded(self, at: Size) -> Bool { at < @first_new() }

// As they stand in this plan, with their pickings.
pub fn Plan.recorded_sowings(self) -> [Sowing] { @sowings[..@first_new()] }

pub fn Plan.new_sowings(self) -> [Sowing] { @sowings[@first_new()..] }

// The farm has a goal for this crop, and each week's box is at least this far short of it.
pub spec fn Plan.lacks(self, crop: Crop, wanted: [Size]) -> Bool {
  any goal in @farm.merged_goals {
    goal.crop == crop and wanted.size == goal.portions.size and every week, more in wanted {
      rules.portions_in_box(@sowings, crop.name, week) + more <= goal.portions[week]
    }
  }
}

// The same, of one week's box.
pub spec fn Plan.lacks_in_week(self, crop: Crop, week: Size, wanted: Size) -> Bool {
  any goal in @farm.merged_goals {
    goal.crop == crop
      and week < goal.portions.size
      and rules.portions_in_box(@sowings, crop.name, week) + wanted <= goal.portions[week]
  }
}
