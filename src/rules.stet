// The rules in NOTES.md, as Plan claims them. They're written out apart from the code that keeps
// them, so that one slip can't change both.

import ./farm { Bed, Crop, Family, Farm, Goal, Season }
import ./sowing { Sowing }
import ./strips { are_apart, total_feet }
import ./units { Day, Span }

pub spec fn lies_in_beds(sowing: Sowing, beds: [Bed]) -> Bool {
  are_apart(sowing.strips) and every strip in sowing.strips { strip.is_in(beds) }
}

// The earlier crop is gone, and if it's of the same family, has been for years of 365.25 days.
spec fn comes_after(sowing: Sowing, family: Family, cleared: Int) -> Bool {
  empty_days = sowing.in_bed.first - cleared - 1
  empty_days >= 0
    and (sowing.crop.family.name != family.name or 4 * empty_days >= 1461 * family.rest_years)
}

pub spec fn respects_history(sowing: Sowing, beds: [Bed]) -> Bool {
  every strip in sowing.strips {
    strip.bed < beds.size and every past in beds[strip.bed].history {
      if strip.feet.overlaps(past.feet) { comes_after(sowing, past.family, past.cleared) }
    }
  }
}

pub spec fn respect_each_other(a: Sowing, b: Sowing) -> Bool {
  comes_after(a, b.crop.family, b.in_bed.last)
    or comes_after(b, a.crop.family, a.in_bed.last)
    or every strip in a.strips {
      every other in b.strips { not strip.overlaps(other) }
    }
}

pub spec fn starts_in_season(sowing: Sowing, season: Season) -> Bool {
  season.field_opens <= sowing.in_bed.first
    and if sowing.crop.seedlings is some(seedlings) { sowing.in_bed.first >= seedlings.days }
}

pub spec fn starts_before_today(crop: Crop, planted: Day, season: Season) -> Bool {
  planted - (crop.seedlings?.days else 0) < season.today
}

// A new sowing may go in the bed on `planted`, and could then be picked for this week's box.
pub spec fn can_be_ready(crop: Crop, season: Season, planted: Day, week: Int) -> Bool {
  season.field_opens <= planted
    and not starts_before_today(crop, planted, season)
    and any window: Span {
      crop.growth.allows(window, season.weather, planted)
        and window.first <= season.first_box + 7 * week <= window.last
    }
}

pub spec fn is_picked_in_window(sowing: Sowing, season: Season) -> Bool {
  sowing.crop.growth.allows(sowing.window, season.weather, sowing.in_bed.first)
    and every week, portions in sowing.portions {
      day = season.first_box + 7 * week
      if portions > 0 {
        sowing.window.first <= day <= sowing.window.last and day <= sowing.in_bed.last
      }
    }
}

// Its window leaves out no day on which it could be picked.
pub spec fn has_whole_window(sowing: Sowing, season: Season) -> Bool {
  every other: Span {
    if sowing.crop.growth.allows(other, season.weather, sowing.in_bed.first) {
      sowing.window.first <= other.first and other.last <= sowing.window.last
    }
  }
}

pub spec fn is_cleared_at_a_picking(sowing: Sowing, season: Season) -> Bool {
  any week, portions in sowing.portions {
    portions > 0 and sowing.in_bed.last == season.first_box + 7 * week
  }
}

pub spec fn whole_harvest(sowing: Sowing) -> Int {
  claim result >= 0

  total_feet(sowing.strips) * sowing.crop.harvest.portions_per_foot.units / 100
}

pub spec fn yields_its_portions(sowing: Sowing, shares: Int) -> Bool {
  harvested = whole_harvest(sowing)
  match sowing.crop.harvest.picked {
    :once => sowing.portions.sum() * shares <= harvested
    :weekly => every portions in sowing.portions { portions * shares <= harvested }
  }
}

pub spec fn has_enough_cells(sowing: Sowing) -> Bool {
  seedlings = sowing.crop.seedlings else return sowing.trays == 0
  total_feet(sowing.strips) * seedlings.cells_per_foot.units
    <= sowing.trays * seedlings.cells_per_tray * 100
}

// A sowing has its trays for all of its seedlings' days, and on the day that they're planted out.
pub spec fn trays_in_use(sowings: [Sowing], day: Int) -> Int {
  sowings.sum(sowing => match sowing.crop.seedlings {
    some(seedlings) if 0 <= sowing.in_bed.first - day <= seedlings.days => sowing.trays
    else => 0
  })
}

// Its crop is one that the farm wants, with the same family and figures.
pub spec fn is_for_a_goal(sowing: Sowing, farm: Farm) -> Bool {
  sowing.portions.size == farm.season.weeks and any goal in farm.goals { goal.crop == sowing.crop }
}

// What one sowing puts in each share's box, of the crop with this name.
pub spec fn portions_from(sowing: Sowing, name: Str, week: Int) -> Int {
  if sowing.crop.name == name and 0 <= week < sowing.portions.size {
    sowing.portions[week]
  } else {
    0
  }
}

pub spec fn portions_in_box(sowings: [Sowing], name: Str, week: Int) -> Int {
  sowings.sum(sowing => portions_from(sowing, name, week))
}

pub spec fn stay_within_goal(sowings: [Sowing], goal: Goal) -> Bool {
  every week, wanted in goal.portions { portions_in_box(sowings, goal.crop.name, week) <= wanted }
}

// Its feet yield enough for the other sowing's portions as well as its own.
pub spec fn yields_for_both(sowing: Sowing, other: Sowing, shares: Int) -> Bool {
  harvested = whole_harvest(sowing)
  match sowing.crop.harvest.picked {
    :once => (sowing.portions.sum() + other.portions.sum()) * shares <= harvested
    :weekly => every week, portions in other.portions {
      (portions_from(sowing, other.crop.name, week) + portions) * shares <= harvested
    }
  }
}

// The sowing at `kept` could give all the portions of the one at `dropped` too: in its own window,
// from its own feet, and by staying on them only while no third sowing needs them or their rest.
pub spec fn could_stand_in(sowings: [Sowing], kept: Size, dropped: Size, farm: Farm) -> Bool {
  require kept < sowings.size and dropped < sowings.size

  (sowing, other) = (sowings[kept], sowings[dropped])
  last = max(sowing.in_bed.last, other.in_bed.last)
  longer = Sowing { ..sowing, in_bed: Span { first: sowing.in_bed.first, last } }
  kept != dropped
    and sowing.crop.name == other.crop.name
    and (every week, portions in other.portions {
      portions == 0 or sowing.window.first <= farm.season.first_box + 7 * week <= sowing.window.last
    })
    and yields_for_both(sowing, other, farm.shares)
    and every at, third in sowings {
      at == kept or at == dropped or respect_each_other(longer, third)
    }
}

pub spec fn are_all_needed(sowings: [Sowing], farm: Farm) -> Bool {
  every dropped in 0..sowings.size {
    every kept in 0..sowings.size { not could_stand_in(sowings, kept, dropped, farm) }
  }
}

// On some day from `first` to `last`, it has this crop in its window and still in the bed.
pub spec fn is_ready(sowing: Sowing, crop: Crop, first: Int, last: Int) -> Bool {
  sowing.crop == crop
    and max(first, sowing.window.first) <= min(last, min(sowing.window.last, sowing.in_bed.last))
}

// The whole portions of a crop that there are to pick on those days.
pub spec fn ready_harvest(sowings: [Sowing], crop: Crop, first: Int, last: Int) -> Int {
  sowings.sum(sowing => if is_ready(sowing, crop, first, last) { whole_harvest(sowing) } else { 0 })
}

pub spec fn holds(sowing: Sowing, bed: Int, foot: Int, day: Int) -> Bool {
  sowing.in_bed.first <= day <= sowing.in_bed.last and any strip in sowing.strips {
    strip.bed == bed and strip.feet.first <= foot <= strip.feet.last
  }
}
