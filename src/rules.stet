// The rules in NOTES.md, as Plan claims them. They're written out apart from the code that keeps
// them, so that one slip can't change both.

import ./farm { Bed, Crop, Family, Farm, Goal, PastCrop, Season }
import ./sowing { Sowing }
import ./strips { are_apart, max_feet, total_feet }
import ./units { Day, Span }

pub spec fn lies_in_beds(sowing: Sowing, beds: [Bed]) -> Bool {
  are_apart(sowing.strips) and every strip in sowing.strips { strip.is_in(beds) }
}

// The earlier crop is gone, and if it's of the same family, has been for years of 365.25 days.
spec fn comes_after(sowing: Sowing, family: Family, cleared: Int) -> Bool {
  empty_days = sowing.in_bed.first - cleared - 1
  empty_days >= 0
    and (sowing.crop.family.name != family.name or 4 * empty_days >= 1461 * family.rest_years)
}

// The past crop has a planting date, and by then the sowing is gone in the same way.
spec fn comes_before(sowing: Sowing, past: PastCrop) -> Bool {
  planted = past.planted else return false
  empty_days = planted - sowing.in_bed.last - 1
  family = sowing.crop.family
  empty_days >= 0
    and (past.family.name != family.name or 4 * empty_days >= 1461 * family.rest_years)
}

pub spec fn respects_history(sowing: Sowing, beds: [Bed]) -> Bool {
  every strip in sowing.strips {
    strip.bed < beds.size and every past in beds[strip.bed].history {
      if strip.feet.overlaps(past.feet) {
        comes_after(sowing, past.family, past.cleared) or comes_before(sowing, past)
      }
    }
  }
}

pub spec fn respect_each_other(a: Sowing, b: Sowing) -> Bool {
  comes_after(a, b.crop.family, b.in_bed.last)
    or comes_after(b, a.crop.family, a.in_bed.last)
    or every strip in a.strips {
      every other in b.strips { not strip.overlaps(other) }
    }
}

pub spec fn starts_in_season(sowing: Sowing, season: Season) -> Bool {
  season.field_opens <= sowing.in_bed.first
    and if sowing.crop.seedlings is some(seedlings) { sowing.in_bed.first >= seedlings.days }
}

pub spec fn starts_before_today(crop: Crop, planted: Day, season: Season) -> Bool {
  planted - (crop.seedlings?.days else 0) < season.today
}

// A new sowing may go in the bed on `planted`, and could then be picked for this week's box.
pub spec fn can_be_ready(crop: Crop, season: Season, planted: Day, week: Int) -> Bool {
  season.field_opens <= planted
    and not starts_before_today(crop, planted, season)
    and any window: Span {
      crop.growth.allows(window, season.weather, planted, season.today)
        and window.first <= season.first_box + 7 * week <= window.last
    }
}

pub spec fn window_has(sowing: Sowing, day: Int) -> Bool {
  sowing.window is some(window) and window.first <= day <= window.last
}

// Its crop could be picked on these days. It has lived through each day that's before today and no
// later than its clearing, whatever the typical weather was.
pub spec fn could_be_window(sowing: Sowing, window: Span, season: Season) -> Bool {
  at_risk = min(season.today, sowing.in_bed.last + 1)
  sowing.crop.growth.allows(window, season.weather, sowing.in_bed.first, at_risk)
}

pub spec fn is_picked_in_window(sowing: Sowing, season: Season) -> Bool {
  (sowing.window is not some(window) or could_be_window(sowing, window, season))
    and every week, portions in sowing.portions {
      day = season.first_box + 7 * week
      if portions > 0 { window_has(sowing, day) and day <= sowing.in_bed.last }
    }
}

// Its window leaves out no day on which it could be picked.
pub spec fn has_whole_window(sowing: Sowing, season: Season) -> Bool {
  every other: Span {
    if could_be_window(sowing, other, season) {
      window_has(sowing, other.first) and window_has(sowing, other.last)
    }
  }
}

pub spec fn is_cleared_at_a_picking(sowing: Sowing, season: Season) -> Bool {
  any week, portions in sowing.portions {
    portions > 0 and sowing.in_bed.last == season.first_box + 7 * week
  }
}

pub spec fn whole_harvest(sowing: Sowing) -> Int {
  claim result >= 0

  total_feet(sowing.strips) * sowing.crop.harvest.portions_per_foot.units / 100
}

// No more than its feet yield, and no more than the grower says that it has left.
pub spec fn harvest_left(sowing: Sowing) -> Int {
  claim 0 <= result <= whole_harvest(sowing)

  left = sowing.portions_left else return whole_harvest(sowing)
  min(left, whole_harvest(sowing))
}

pub spec fn yields_its_portions(sowing: Sowing, shares: Int) -> Bool {
  harvested = harvest_left(sowing)
  match sowing.crop.harvest.picked {
    :once => sowing.portions.sum() * shares <= harvested
    :weekly => every portions in sowing.portions { portions * shares <= harvested }
  }
}

pub spec fn has_enough_cells(sowing: Sowing) -> Bool {
  seedlings = sowing.crop.seedlings else return sowing.trays == 0
  total_feet(sowing.strips) * seedlings.cells_per_foot.units
    <= sowing.trays * seedlings.cells_per_tray * 100
}

// A sowing has its trays for all of its seedlings' days, and on the day that they're planted out.
pub spec fn trays_in_use(sowings: [Sowing], day: Int) -> Int {
  sowings.sum(sowing => match sowing.crop.seedlings {
    some(seedlings) if 0 <= sowing.in_bed.first - day <= seedlings.days => sowing.trays
    else => 0
  })
}

pub spec fn have_enough_trays(sowings: [Sowing], farm: Farm) -> Bool {
  every day: Day {
    day < farm.season.today or trays_in_use(sowings, day) <= farm.trays
  }
}

// Its crop is one that the farm wants, with the same family and figures.
pub spec fn is_for_a_goal(sowing: Sowing, farm: Farm) -> Bool {
  any goal in farm.merged_goals { goal.crop == sowing.crop }
}

// Its crop is one that no goal names, and nothing is picked from it.
pub spec fn is_unwanted(sowing: Sowing, farm: Farm) -> Bool {
  (every goal in farm.merged_goals { goal.crop.name != sowing.crop.name })
    and every portions in sowing.portions { portions == 0 }
}

// It was started before today and keeps the rules for one sowing, and nothing is picked from it
// yet.
pub spec fn is_sound_record(record: Sowing, farm: Farm) -> Bool {
  starts_before_today(record.crop, record.in_bed.first, farm.season)
    and starts_in_season(record, farm.season)
    and record.in_bed.last < farm.season.weather.size
    and lies_in_beds(record, farm.beds)
    and total_feet(record.strips) <= max_feet
    and respects_history(record, farm.beds)
    and is_picked_in_window(record, farm.season)
    and has_whole_window(record, farm.season)
    and has_enough_cells(record)
    and (is_for_a_goal(record, farm) or is_unwanted(record, farm))
    and record.portions.size == farm.season.weeks
    and every portions in record.portions { portions == 0 }
}

pub spec fn are_sound_records(records: [Sowing], farm: Farm) -> Bool {
  have_enough_trays(records, farm) and every i, record in records {
    is_sound_record(record, farm) and every j in 0..i { respect_each_other(record, records[j]) }
  }
}

// A plan's sowing at this position is the farm's recorded one at the same position.
pub spec fn is_recorded(at: Size, farm: Farm) -> Bool { at < farm.recorded.size }

// It's the recorded sowing still. It may stay longer for a picking, unless it was cleared before
// today.
pub spec fn keeps_to_record(sowing: Sowing, record: Sowing, season: Season) -> Bool {
  stays_longer = season.today <= record.in_bed.last < sowing.in_bed.last
  sowing.crop == record.crop
    and sowing.strips == record.strips
    and sowing.portions_left == record.portions_left
    and sowing.in_bed.first == record.in_bed.first
    and (sowing.in_bed.last == record.in_bed.last
      or (stays_longer and is_cleared_at_a_picking(sowing, season)))
}

// What one sowing puts in each share's box, of the crop with this name.
pub spec fn portions_from(sowing: Sowing, name: Str, week: Int) -> Int {
  if sowing.crop.name == name and 0 <= week < sowing.portions.size {
    sowing.portions[week]
  } else {
    0
  }
}

pub spec fn portions_in_box(sowings: [Sowing], name: Str, week: Int) -> Int {
  sowings.sum(sowing => portions_from(sowing, name, week))
}

pub spec fn stay_within_goal(sowings: [Sowing], goal: Goal) -> Bool {
  every week, wanted in goal.portions { portions_in_box(sowings, goal.crop.name, week) <= wanted }
}

// It has enough for the other sowing's portions as well as its own.
pub spec fn yields_for_both(sowing: Sowing, other: Sowing, shares: Int) -> Bool {
  harvested = harvest_left(sowing)
  match sowing.crop.harvest.picked {
    :once => (sowing.portions.sum() + other.portions.sum()) * shares <= harvested
    :weekly => every week, portions in other.portions {
      (portions_from(sowing, other.crop.name, week) + portions) * shares <= harvested
    }
  }
}

// The sowing at `kept` could give all the portions of the one at `dropped` too: in its own window,
// from its own feet, and by staying on them only while no third sowing or past crop needs them or
// their rest. A recorded sowing is never dropped, and one that's finished stands in for none.
pub spec fn could_stand_in(sowings: [Sowing], kept: Size, dropped: Size, farm: Farm) -> Bool {
  require kept < sowings.size and dropped < sowings.size

  (sowing, other) = (sowings[kept], sowings[dropped])
  last = max(sowing.in_bed.last, other.in_bed.last)
  longer = Sowing { ..sowing, in_bed: Span { first: sowing.in_bed.first, last } }
  kept != dropped
    and not is_recorded(dropped, farm)
    and sowing.in_bed.last >= farm.season.today
    and sowing.crop.name == other.crop.name
    and (every week, portions in other.portions {
      portions == 0 or window_has(sowing, farm.season.first_box + 7 * week)
    })
    and yields_for_both(sowing, other, farm.shares)
    and respects_history(longer, farm.beds)
    and every at, third in sowings {
      at == kept or at == dropped or respect_each_other(longer, third)
    }
}

pub spec fn are_all_needed(sowings: [Sowing], farm: Farm) -> Bool {
  every dropped in 0..sowings.size {
    every kept in 0..sowings.size { not could_stand_in(sowings, kept, dropped, farm) }
  }
}

// On some day from `first` to `last`, it has this crop in its window and still in the bed.
pub spec fn is_ready(sowing: Sowing, crop: Crop, first: Int, last: Int) -> Bool {
  sowing.crop == crop
    and sowing.window is some(window)
    and max(first, window.first) <= min(last, min(window.last, sowing.in_bed.last))
}

// The whole portions of a crop that there are to pick on those days.
pub spec fn ready_harvest(sowings: [Sowing], crop: Crop, first: Int, last: Int) -> Int {
  sowings.sum(sowing => if is_ready(sowing, crop, first, last) { harvest_left(sowing) } else { 0 })
}

pub spec fn holds(sowing: Sowing, bed: Int, foot: Int, day: Int) -> Bool {
  sowing.in_bed.first <= day <= sowing.in_bed.last and any strip in sowing.strips {
    strip.bed == bed and strip.feet.first <= foot <= strip.feet.last
  }
}
