// Picking more from a sowing that's already in the plan, and keeping it in the bed for that.

part of plan

// It would keep the rules with the past crops, and with every other sowing but `dropped`, if it
// were left in the bed until `day`.
spec fn Plan.keeps_rules_if_left_until(self, at: Size, day: Day, dropped: Size?) -> Bool {
  require at < @sowings.size

  sowing = @sowings[at]
  if day <= sowing.in_bed.last { return true }

  longer = Sowing { ..sowing, in_bed: Span { first: sowing.in_bed.first, last: day } }
  rules.respects_history(longer, @farm.beds) and every other_at, other in @sowings {
    other_at == at or other_at == dropped or rules.respect_each_other(longer, other)
  }
}

fn Plan.may_stay_until(self, at: Size, day: Day, dropped: Size? = none) -> Bool {
  proved require at < @sowings.size and day <= max_day
  claim never panics
  claim result == @keeps_rules_if_left_until(at, day, dropped)

  sowing = @sowings[at]
  if day <= sowing.in_bed.last { return true }

  longer = Stay { family: sowing.crop.family, days: Span { ..sowing.in_bed, last: day } }
  for strip in sowing.strips {
    for past in @farm.beds[strip.bed].history {
      if not longer.may_use_feet_of(past) and past.feet.meets(strip.feet) { return false }
    }
  }

  for other_at, other in @sowings {
    if other_at == at or other_at == dropped or longer.may_share_feet(other.stay()) { continue }
    if sowing.shares_feet_with(other) { return false }
  }

  true
}

// The whole portions for each share that a sowing has to give.
fn Plan.yield_per_share(self, at: Size) -> Size {
  proved require at < @sowings.size
  claim never panics
  claim result == rules.harvest_left(@sowings[at]) / @farm.shares

  sowing = @sowings[at]
  prove every n in 0..=sowing.strips.size {
    0 <= sowing.strips[..n].sum(strip => strip.length()) <= max_feet
  }

  sowing.harvest_left() / @farm.shares
}

// How many more portions for each share a sowing could give this week's box, from the feet it has.
fn Plan.spare_portions(self, at: Size, week: Size) -> Size {
  proved require at < @sowings.size and week < @farm.season.weeks
  claim never panics
  claim if result > 0 {
    @keeps_rules_if_left_until(at, @farm.season.first_box + 7 * week, none)
  }

  sowing = @sowings[at]
  day = @farm.season.box_day(week)
  if not sowing.is_in_window(day) or sowing.is_finished(@farm.season) { return 0 }

  spare = @yield_per_share(at) - sowing.promised(week)
  if spare > 0 and @may_stay_until(at, day) { spare } else { 0 }
}

// Has a sowing give each share as much of `wanted` as it can spare for this week's box, and leaves
// it in the bed until then.
pub fn Plan.pick_more(edit self, at: Size, week: Size, wanted: Size) {
  proved require at < @sowings.size and week < @farm.season.weeks
  proved require @lacks_in_week(@sowings[at].crop, week, wanted)
  claim never panics
  claim @farm == old @farm and @sowings.size == (old @sowings).size
  claim @sowings[at].crop == (old @sowings)[at].crop
  claim @progress() >= (old self).progress()

  more = min(wanted, @spare_portions(at, week))
  if more == 0 { return }

  day = @farm.season.box_day(week)
  edit sowing = @sowings[at]
  sowing.portions[week] += more
  sowing.in_bed.last = max(sowing.in_bed.last, day)
  @is_searched_for_needless = false
}
