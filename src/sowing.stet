// One sowing of a crop, and the space that a list of them leaves free.

import ./farm { Bed, Crop, Season }
import ./rotation { Stay }
import ./sizing
import ./strips { Strip, are_apart, could_be_feet, total_feet }
import ./units { Day, Span, max_count, max_day }

pub data Sowing {
  crop: Crop,
  in_bed: Span,   // from planting to clearing
  window: Span?,  // the days on which it can be picked. A recorded one may have none
  strips: List<Strip>,
  trays: Size,
  portions: List<Size>,         // what it puts in each share's box, week by week
  portions_left: Size? = none,  // for all shares, if the grower recorded how many
}

pub fn Sowing.is_in_window(self, day: Day) -> Bool { @window is some(window) and window.has(day) }

// It was picked out or it failed, and either way it gives nothing more.
pub fn Sowing.is_finished(self, season: Season) -> Bool { @in_bed.last < season.today }

pub fn Sowing.feet(self) -> Int {
  claim result == total_feet(@strips)

  @strips.sum(strip => strip.length())
}

// The whole portions that it has for all shares, before this plan picks any.
pub fn Sowing.harvest_left(self) -> Size {
  harvest = sizing.whole_portions(@crop.harvest, @feet())
  min(harvest, @portions_left else harvest)
}

// What each share is promised from the harvest that this week's box would draw on.
pub fn Sowing.promised(self, week: Size) -> Int {
  match @crop.harvest.picked {
    :once => @portions.sum()
    :weekly => @portions[week]
  }
}

pub fn Sowing.stay(self) -> Stay { Stay { family: @crop.family, days: @in_bed } }

pub fn Sowing.shares_feet_with(self, other: Sowing) -> Bool {
  claim result == any mine in @strips {
    any theirs in other.strips { mine.overlaps(theirs) }
  }

  @strips.any(mine => other.strips.any(theirs => {
    mine.bed == theirs.bed
      and mine.feet.first <= theirs.feet.last
      and theirs.feet.first <= mine.feet.last
  }))
}

// For each crop's name, the positions of its sowings.
pub fn positions_by_crop(sowings: [Sowing]) -> Map<Text, List<Size>> {
  claim never panics
  claim every at, sowing in sowings {
    result.get(sowing.crop.name) is some(positions) and positions.has(at)
  }

  claim every _, positions in result {
    every at in positions { at < sowings.size }
  }

  var by_crop = Map<Text, List<Size>>()
  for at, sowing in sowings { by_crop.get_or_insert(sowing.crop.name, []).push(at) }
  by_crop
}

// The day that the seed is sown, for a crop that goes in the bed on `planted`.
pub fn sowing_day(crop: Crop, planted: Day) -> Day {
  if crop.seedlings is some(seedlings) { planted - seedlings.days } else { planted }
}

// A new sowing's harvest window, or none if it's too early to start or plant, or yields nothing.
pub fn window_for(crop: Crop, planted: Day, season: Season) -> Span? {
  if not season.field_opens <= planted < season.weather.size { return none }
  if sowing_day(crop, planted) < season.today { return none }
  crop.growth.harvest_window(season.weather, planted)
}

// Its trays are held until the end of the day that it's planted out.
pub fn Sowing.trays_on(self, day: Day) -> Size {
  require @in_bed.first >= 0
  claim never panics

  if sowing_day(@crop, @in_bed.first) <= day <= @in_bed.first { @trays } else { 0 }
}

// The trays in use on each of these days.
fn trays_by_day(sowings: [Sowing], days: Span) -> List<Int> {
  proved require 0 <= days.first and days.last <= max_day
  proved require every sowing in sowings { sowing.in_bed.first >= 0 }
  proved require every day in days.first..=days.last {
    sowings.sum(sowing => sowing.trays_on(day)) <= max_count
  }

  claim never panics
  claim result.size == days.length()
  claim every day in days.first..=days.last {
    result[day - days.first] == sowings.sum(sowing => sowing.trays_on(day))
  }

  var in_use = List.filled(days.length(), 0)
  for at, sowing in sowings {
    invariant every day in days.first..=days.last {
      in_use[day - days.first] == sowings[..at].sum(one => one.trays_on(day))
    }

    sowing.add_trays(edit in_use, days)
  }

  in_use
}

fn Sowing.add_trays(self, edit in_use: List<Int>, days: Span) {
  proved require 0 <= days.first and days.last <= max_day and @in_bed.first >= 0
  proved require in_use.size == days.length()
  proved require every day in days.first..=days.last { 0 <= in_use[day - days.first] <= max_count }
  claim never panics
  claim in_use.size == days.length()
  claim every day in days.first..=days.last {
    in_use[day - days.first] == (old in_use)[day - days.first] + @trays_on(day)
  }

  first = max(sowing_day(@crop, @in_bed.first), days.first)
  for day in first..min(@in_bed.first, days.last) + 1 { in_use[day - days.first] += @trays }
}

// The most trays that are in use on any one of these days.
pub fn peak_trays(sowings: [Sowing], days: Span) -> Int {
  require 0 <= days.first and days.last <= max_day
  proved require every sowing in sowings { sowing.in_bed.first >= 0 }
  proved require every day in days.first..=days.last {
    sowings.sum(sowing => sowing.trays_on(day)) <= max_count
  }

  claim never panics
  claim result == 0
    or any day in days.first..=days.last { sowings.sum(sowing => sowing.trays_on(day)) == result }
  claim result >= 0
  claim every day in days.first..=days.last {
    sowings.sum(sowing => sowing.trays_on(day)) <= result
  }

  in_use = trays_by_day(sowings, days)
  var peak = 0
  for day in days.first..days.last + 1 { peak = max(peak, in_use[day - days.first]) }

  peak
}

// Every foot is in its bed, and no day is so far off that adding a rest to it would overflow.
pub spec fn are_in_range(beds: [Bed], sowings: [Sowing], stay: Stay) -> Bool {
  stay.days.last <= max_day
    and (every bed in beds { bed.holds_its_history() })
    and every sowing in sowings {
      sowing.in_bed.last <= max_day and every strip in sowing.strips { strip.is_in(beds) }
    }
}

spec fn are_all_feet(taken: [List<Span>]) -> Bool {
  every spans in taken {
    every span in spans { could_be_feet(span) }
  }
}

// For each bed, the feet that past crops and other sowings keep from this stay.
fn taken_feet(beds: [Bed], sowings: [Sowing], stay: Stay) -> List<List<Span>> {
  proved require are_in_range(beds, sowings, stay)
  claim never panics
  claim result.size == beds.size and are_all_feet(result)
  claim every at, bed in beds {
    every past in bed.history { stay.may_use_feet_of(past) or result[at].has(past.feet) }
  }

  claim every sowing in sowings {
    stay.may_share_feet(sowing.stay()) or every strip in sowing.strips { is_listed(strip, result) }
  }

  var taken = beds.map(bed => taken_by_past_crops(bed, stay))
  for sowing in sowings {
    if not stay.may_share_feet(sowing.stay()) { list_by_bed(edit taken, sowing.strips) }
  }

  taken
}

pub fn taken_by_past_crops(bed: Bed, stay: Stay) -> List<Span> {
  proved require bed.holds_its_history() and stay.days.last <= max_day
  claim never panics
  claim every span in result { could_be_feet(span) }
  claim every past in bed.history { stay.may_use_feet_of(past) or result.has(past.feet) }

  bed.history.filter_map(past => if stay.may_use_feet_of(past) { none } else { past.feet })
}

fn list_by_bed(edit taken: List<List<Span>>, added: [Strip]) {
  proved require are_all_feet(taken)
  proved require every strip in added { strip.bed < taken.size and could_be_feet(strip.feet) }
  claim never panics
  claim includes(taken, old taken) and are_all_feet(taken)
  claim every strip in added { is_listed(strip, taken) }

  for strip in added { taken[strip.bed].push(strip.feet) }
}

spec fn is_listed(strip: Strip, taken: [List<Span>]) -> Bool {
  strip.bed < taken.size and taken[strip.bed].has(strip.feet)
}

spec fn includes(more: [List<Span>], fewer: [List<Span>]) -> Bool {
  more.size == fewer.size and every bed, spans in fewer {
    every span in spans { more[bed].has(span) }
  }
}

pub spec fn is_free(strip: Strip, stay: Stay, beds: [Bed], sowings: [Sowing]) -> Bool {
  strip.is_in(beds)
    and (every past in beds[strip.bed].history {
      stay.may_use_feet_of(past) or not strip.feet.overlaps(past.feet)
    })
    and every sowing in sowings {
      stay.may_share_feet(sowing.stay())
        or every other in sowing.strips { not strip.overlaps(other) }
    }
}

// The strips that are empty for the whole of this stay, and rested from its family.
pub fn free_strips(beds: [Bed], sowings: [Sowing], stay: Stay) -> List<Strip> {
  proved require are_in_range(beds, sowings, stay)
  claim never panics
  claim are_apart(result) and total_feet(result) <= beds.size * max_count
  claim every strip in result { is_free(strip, stay, beds, sowings) }

  taken = taken_feet(beds, sowings, stay)
  var free = List<Strip>()
  for at, bed in beds {
    invariant total_feet(free) <= at * max_count
    invariant every strip in free { strip.bed < at and is_free(strip, stay, beds, sowings) }

    free.append(strips.gaps(at, bed.feet, taken[at]))
  }

  free
}
