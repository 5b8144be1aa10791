// The goals that a plan misses, and what stands in the way of each.

import ./bed_space { taken_by_past_crops }
import ./boxes
import ./farm { Bed, Crop, Season }
import ./plan { Plan }
import ./rotation { Stay }
import ./schedule
import ./sizing
import ./sowing { sowing_day }
import ./strips { Strip }
import ./units { Day, Span, max_day }

pub type Cause =
  | season
  | too_late(left_ripe: Size)  // the most portions that one recorded sowing has left for the box
  | trays
  | rotation
  | beds

pub fn Cause.text(self) -> Text {
  match self {
    :season => "no sowing date has it ready then"
    :too_late(0) => "too late to sow it"
    :too_late(left) =>
      "too late to sow it; a ripe sowing has only {left.with_noun("portion", "portions")} left"
    :trays => "too few greenhouse trays"
    :rotation => "the free bed space is resting from its family"
    :beds => "too little bed space"
  }
}

// A run of weeks in which a crop is short for the same cause.
pub data Shortfall { crop: Text, weeks: Span, cause: Cause }

// The parts of a strip that the bed's past crops and their rests leave to this stay.
fn rested_parts(strip: Strip, bed: Bed, stay: Stay) -> List<Span> {
  proved require bed.holds_its_history() and stay.days.last <= max_day

  strips.gaps(strip.bed, bed.feet, taken_by_past_crops(bed, stay))
    .filter_map(gap => gap.feet.shared_with(strip.feet))
}

// The feet that no crop holds on these days. Where a past crop's rest keeps this crop out anyway,
// its own sowings aren't what's in the way, so those feet count too.
fn free_or_resting_feet(plan: Plan, crop: Crop, days: Span) -> Int {
  proved require days.last <= max_day

  (beds, stay) = (plan.farm.beds, Stay { family: crop.family, days })
  var held = beds.map(bed => {
    bed.history.filter_map(past => if past.is_in_bed_during(days) { past.feet } else { none })
  })

  for sowing in plan.sowings {
    if not sowing.in_bed.meets(days) { continue }
    for strip in sowing.strips {
      if sowing.crop.name == crop.name {
        held[strip.bed].append(rested_parts(strip, beds[strip.bed], stay))
      } else {
        held[strip.bed].push(strip.feet)
      }
    }
  }

  var feet = 0
  for at, bed in beds {
    feet += strips.gaps(at, bed.feet, held[at]).sum(gap => gap.length())
  }

  feet
}

// The most portions that one of the crop's recorded sowings has ready for this box, unpromised.
fn most_left_ripe(plan: Plan, crop: Crop, week: Size) -> Size {
  day = plan.farm.season.box_day(week)
  var most: Size = 0
  for sowing in plan.recorded_sowings() {
    if sowing.crop.name == crop.name and sowing.in_bed.has(day) and sowing.is_in_window(day) {
      most = max(most, sowing.harvest_left() - sowing.promised(week) * plan.farm.shares)
    }
  }

  most
}

// The same boxes, but with every sowing date since the start still open. A box that one of the
// passed dates could have filled is too late to sow for, and not out of season.
fn with_passed_dates(season: Season) -> Season { Season { ..season, today: 0 } }

// Why one more portion for each share can't be planted on any of these days.
fn cause_of(plan: Plan, crop: Crop, days: [Day], week: Size) -> Cause {
  proved require schedule.are_planting_days(days, crop, with_passed_dates(plan.farm.season), week)

  if days.is_empty() { return :season }
  if sowing_day(crop, days[0]) < plan.farm.season.today {
    return :too_late(most_left_ripe(plan, crop, week))
  }

  // The latest planting has the shortest stay, and so the most room.
  in_bed = Span { first: days[0], last: plan.farm.season.box_day(week) }
  feet = sizing.feet_to_yield(crop.harvest, plan.farm.shares)
  if plan.bed_room(Stay { family: crop.family, days: in_bed }) >= feet { return :trays }
  if free_or_resting_feet(plan, crop, in_bed) >= feet { :rotation } else { :beds }
}

pub fn find(plan: Plan) -> List<Shortfall> {
  season = with_passed_dates(plan.farm.season)
  var found = List<Shortfall>()
  for goal in plan.farm.merged_goals {
    for week, days in schedule.planting_days(goal.crop, season) {
      if boxes.promised(plan, goal.crop, week) >= goal.portions[week] { continue }

      cause = cause_of(plan, goal.crop, days, week)
      if edit found.last() is some(run)
          and run.crop == goal.crop.name
          and run.cause == cause
          and run.weeks.last == week - 1 {
        run.weeks.last = week
      } else {
        found.push(Shortfall {
          crop: goal.crop.name,
          weeks: Span { first: week, last: week },
          cause,
        })
      }
    }
  }

  found
}
