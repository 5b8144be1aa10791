// The harms that no plan can do, as someone standing at one foot of a bed or holding one box would
// see them. Each is proved from Plan's claims, so a mistake in the wording of a rule shows up here.

part of plan

// No foot of any bed holds two sowings on the same day.
pub proof fn one_crop_to_a_foot(plan: Plan, i: Size, j: Size, bed: Size, foot: Int, day: Day) {
  require i < j < plan.sowings.size
  claim not (rules.holds(plan.sowings[i], bed, foot, day)
    and rules.holds(plan.sowings[j], bed, foot, day))
}

// The feet that the grower saved for a past crop are there for it, on each day that they gave.
pub proof fn past_crops_have_their_feet(
  plan: Plan,
  sowing: Sowing,
  bed: Size,
  foot: Int,
  day: Day,
) {
  require plan.sowings.has(sowing) and rules.holds(sowing, bed, foot, day)
  claim every past in plan.farm.beds[bed].history {
    not (past.feet.first <= foot <= past.feet.last
      and (past.planted else day) <= day <= past.cleared)
  }
}

// Nobody is promised a portion from a sowing that isn't in the ground, or that has no ground.
pub proof fn portions_come_from_the_ground(plan: Plan, at: Size, week: Size) {
  require at < plan.sowings.size and week < plan.sowings[at].portions.size
  require plan.sowings[at].portions[week] > 0
  claim strips.total_feet(plan.sowings[at].strips) > 0
  claim plan.sowings[at].in_bed.first
    < plan.farm.season.first_box + 7 * week
    <= plan.sowings[at].in_bed.last
}

// No foot is denied its rest. Whatever of a sowing's family grew there before it, in this plan or
// in the past, was cleared more than the rest's years earlier. A past crop of its family that's
// still to come goes in as long after.
pub proof fn each_foot_has_its_rest(plan: Plan, sowing: Sowing, bed: Size, foot: Int, day: Day) {
  require plan.sowings.has(sowing) and rules.holds(sowing, bed, foot, day)
  claim every past in plan.farm.beds[bed].history {
    if past.family.name == sowing.crop.family.name and past.feet.first <= foot <= past.feet.last {
      day - past.cleared > 365 * past.family.rest_years
        or (past.planted is some(planted) and planted - day > 365 * sowing.crop.family.rest_years)
    }
  }

  claim every earlier in plan.sowings {
    if earlier.crop.family.name == sowing.crop.family.name
        and earlier.in_bed.first < sowing.in_bed.first
        and rules.holds(earlier, bed, foot, earlier.in_bed.first) {
      day - earlier.in_bed.last > 365 * earlier.crop.family.rest_years
    }
  }
}

// The grower is never told to undo what's done, or to do anything in the past. What they sowed
// holds each of its feet on every day that they said, and no seed is sown before today but theirs.
pub proof fn the_past_stands(plan: Plan, at: Size, bed: Size, foot: Int, day: Day) {
  require at < plan.sowings.size

  spec sowing = plan.sowings[at]
  claim rules.is_recorded(at, plan.farm)
    or sowing_day(sowing.crop, sowing.in_bed.first) >= plan.farm.season.today
  claim if rules.is_recorded(at, plan.farm)
      and rules.holds(plan.farm.recorded[at], bed, foot, day) {
    sowing.crop == plan.farm.recorded[at].crop and rules.holds(sowing, bed, foot, day)
  }
}

// Nobody is promised a portion from a sowing that has failed, or one that it no longer has.
pub proof fn lost_portions_are_not_promised(plan: Plan, at: Size, week: Size) {
  require rules.is_recorded(at, plan.farm) and week < plan.farm.season.weeks

  spec (record, promised) = (plan.farm.recorded[at], plan.sowings[at].portions)
  claim if record.in_bed.last < plan.farm.season.today { promised[week] == 0 }
  claim if record.portions_left is some(left) {
    promised[week] * plan.farm.shares <= left
      and (record.crop.harvest.picked is :weekly or promised.sum() * plan.farm.shares <= left)
  }
}

// Nobody is promised a portion from a crop that a typical frost or heat wave is still to end.
pub proof fn no_box_counts_on_luck(plan: Plan, sowing: Sowing, week: Size, day: Day) {
  require plan.sowings.has(sowing) and week < sowing.portions.size and sowing.portions[week] > 0

  spec season = plan.farm.season

  require max(season.today, sowing.in_bed.first) <= day <= season.first_box + 7 * week

  claim if sowing.crop.growth.coldest is some(limit) { season.weather[day].low >= limit }
  claim if sowing.crop.growth.hottest is some(limit) { season.weather[day].high <= limit }
}
