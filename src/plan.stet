// A season's sowings, which begin as the recorded ones. `Plan.sow` is the only way to add one,
// `Plan.pick_more` picks more from one, and `Plan.drop_needless` takes out those that others can
// stand in for. They keep the farm's rules on whatever day they're asked to plant or pick. The
// scheduler only has to ask for no more than the goals still lack.

part proofs/plan

import ./bed_space { free_strips }
import ./farm { Crop, Farm }
import ./greenhouse { peak_trays }
import ./rotation { Stay }
import ./rules
import ./sizing
import ./sowing { Sowing, sowing_day, window_for }
import ./strips { max_feet }
import ./units { Day, Span, max_count, max_day }

pub type Plan {
  pub readonly farm: Farm,
  pub readonly sowings: List<Sowing>,
  is_pruned: Bool = false,  // no sowing has changed since the needless ones were dropped
}
  claim @farm.is_consistent()
  claim if @is_pruned { rules.are_all_needed(@sowings, @farm) }
  claim @farm.recorded.size <= @sowings.size
  claim every at, one in @sowings {
    if rules.is_recorded(at, @farm) {
      rules.keeps_to_record(one, @farm.recorded[at], @farm.season)
    } else {
      rules.is_for_a_goal(one, @farm)
        and rules.is_cleared_at_a_picking(one, @farm.season)
        and not rules.starts_before_today(one.crop, one.in_bed.first, @farm.season)
    }
  }
  claim every one in @sowings {
    rules.is_for_a_goal(one, @farm) or rules.is_unwanted(one, @farm)
  }
  claim every one in @sowings {
    one.portions.size == @farm.season.weeks and one.in_bed.last < @farm.season.weather.size
  }
  claim every goal in @farm.merged_goals { rules.stay_within_goal(@sowings, goal) }
  claim every one in @sowings { rules.lies_in_beds(one, @farm.beds) }
  claim every one in @sowings { strips.total_feet(one.strips) <= max_feet }
  claim every one in @sowings { rules.respects_history(one, @farm.beds) }
  claim every i, one in @sowings {
    every j in 0..i { rules.respect_each_other(one, @sowings[j]) }
  }
  claim every one in @sowings { rules.starts_in_season(one, @farm.season) }
  claim every one in @sowings { rules.is_picked_in_window(one, @farm.season) }
  claim every one in @sowings { rules.has_whole_window(one, @farm.season) }
  claim every one in @sowings { rules.yields_its_portions(one, @farm.shares) }
  claim every one in @sowings { rules.has_enough_cells(one) }
  claim rules.have_enough_trays(@sowings, @farm)

pub fn Plan.new(take farm: Farm) -> Plan {
  proved require farm.is_consistent() and rules.are_sound_records(farm.recorded, farm)

  Plan { sowings: farm.recorded, farm }
}

// The recorded sowings come first, as the file lists them, and are never dropped. So the new ones
// always begin at this position.
pub fn Plan.first_new(self) -> Size { @farm.recorded.size }

fn Plan.is_recorded(self, at: Size) -> Bool { at < @first_new() }

// As they stand in this plan, with their pickings.
pub fn Plan.recorded_sowings(self) -> [Sowing] { @sowings[..@first_new()] }

pub fn Plan.new_sowings(self) -> [Sowing] { @sowings[@first_new()..] }

// The farm has a goal for this crop, and each week's box is at least this far short of it.
pub spec fn Plan.lacks(self, crop: Crop, wanted: [Size]) -> Bool {
  any goal in @farm.merged_goals {
    goal.crop == crop and wanted.size == goal.portions.size and every week, more in wanted {
      rules.portions_in_box(@sowings, crop.name, week) + more <= goal.portions[week]
    }
  }
}

// The same, of one week's box.
pub spec fn Plan.lacks_in_week(self, crop: Crop, week: Size, wanted: Size) -> Bool {
  any goal in @farm.merged_goals {
    goal.crop == crop
      and week < goal.portions.size
      and rules.portions_in_box(@sowings, crop.name, week) + wanted <= goal.portions[week]
  }
}

// The feet of bed that are free for this stay.
pub fn Plan.bed_room(self, stay: Stay) -> Size {
  proved require stay.days.last <= max_day
  claim never panics
  claim result == strips.total_feet(free_strips(@farm.beds, @sowings, stay))
  claim result <= max_feet

  free_strips(@farm.beds, @sowings, stay).sum(strip => strip.length())
}

// The feet that the free trays can raise seedlings for, or none if the crop needs no trays.
pub fn Plan.tray_room(self, crop: Crop, planted: Day) -> Size? {
  proved require 0 <= planted <= max_day
    and not rules.starts_before_today(crop, planted, @farm.season)
  claim never panics
  claim if crop.seedlings is some(seedlings) {
    result is some(feet) and every day in planted - seedlings.days..=planted {
      free = @farm.trays - rules.trays_in_use(@sowings, day)
      feet * seedlings.cells_per_foot.units <= free * seedlings.cells_per_tray * 100
    }
  }

  seedlings = try crop.seedlings
  in_use = peak_trays(@sowings, Span { first: sowing_day(crop, planted), last: planted })
  sizing.feet_from_trays(seedlings, @farm.trays - in_use)
}

// The feet that are free on these days would yield this many portions for each share.
pub spec fn Plan.has_feet_for(self, crop: Crop, in_bed: Span, portions: Int) -> Bool {
  in_bed.last <= max_day
    and portions * @farm.shares * 100
      <= @bed_room(Stay { family: crop.family, days: in_bed })
        * crop.harvest.portions_per_foot.units
}

// The most portions for each share that a new sowing could yield, if it's in the bed on these days.
pub fn Plan.capacity(self, crop: Crop, in_bed: Span, tray_room: Size?) -> Size {
  proved require in_bed.last <= max_day
  claim never panics
  claim @has_feet_for(crop, in_bed, result)
  claim if tray_room is some(room) {
    result * @farm.shares * 100 <= room * crop.harvest.portions_per_foot.units
  }

  var feet = @bed_room(Stay { family: crop.family, days: in_bed })
  if tray_room is some(room) { feet = min(feet, room) }
  sizing.whole_portions(crop.harvest, feet) / @farm.shares
}

// What a new sowing will give each share: `portions` week by week, out of a harvest of `size`.
data Pickings { portions: List<Size>, size: Size, last_day: Day }

// Takes on the wanted weeks in order, while there's room. Each one keeps the bed for longer, so the
// room can only shrink.
fn Plan.pickings(
  self,
  crop: Crop,
  planted: Day,
  window: Span,
  tray_room: Size?,
  wanted: [Size],
) -> Pickings {
  proved require planted < window.first and window.last <= max_day
  claim never panics
  claim planted <= result.last_day <= window.last
  claim @has_feet_for(crop, Span { first: planted, last: result.last_day }, result.size)
  claim result.portions.size == wanted.size
  claim every week in 0..wanted.size {
    if is_first_wanted(wanted, week) and @has_room(crop, planted, window, tray_room, week) {
      result.portions[week] > 0
    }
  }

  claim every week, given in result.portions { given <= wanted[week] }
  claim result.fits(@farm, crop, window, tray_room)

  var pickings = Pickings { portions: List.filled(wanted.size, 0), size: 0, last_day: planted }
  for week, asked in wanted {
    // The weeks so far make a sound sowing, so the loop can stop at any point.
    invariant pickings.fits(@farm, crop, window, tray_room)

    // This is why `sow` can always cut its feet out of the free ones.
    invariant @has_feet_for(crop, Span { first: planted, last: pickings.last_day }, pickings.size)

    day = @farm.season.box_day(week)
    if asked == 0 or not window.has(day) { continue }

    capacity = @capacity(crop, Span { first: planted, last: day }, tray_room)
    spent = match crop.harvest.picked {
      :once => pickings.size
      :weekly => 0
    }

    if capacity < pickings.size or capacity == spent { break }
    given = min(asked, capacity - spent)
    pickings.portions[week] = given
    pickings.size = max(pickings.size, spent + given)
    pickings.last_day = day
  }

  pickings
}

pub spec fn is_first_wanted(wanted: [Size], week: Size) -> Bool {
  week < wanted.size and wanted[week] > 0 and every earlier in 0..week { wanted[earlier] == 0 }
}

// `can_serve`, for a window and trays that are already worked out.
spec fn Plan.has_room(
  self,
  crop: Crop,
  planted: Day,
  window: Span,
  tray_room: Size?,
  week: Size,
) -> Bool {
  day = @farm.season.first_box + 7 * week
  planted < window.first <= day <= window.last <= max_day
    and @capacity(crop, Span { first: planted, last: day }, tray_room) > 0
}

// A sowing on this day would be ready for the week's box, and has room to give each share a
// portion.
pub spec fn Plan.can_serve(self, crop: Crop, planted: Day, week: Size) -> Bool {
  rules.can_be_ready(crop, @farm.season, planted, week)
    and @capacity(
      crop,
      Span { first: planted, last: @farm.season.first_box + 7 * week },
      @tray_room(crop, planted),
    ) > 0
}

spec fn Pickings.fits(self, farm: Farm, crop: Crop, window: Span, tray_room: Size?) -> Bool {
  (every week, given in @portions {
    day = farm.season.first_box + 7 * week
    given <= @size and (given == 0 or (window.first <= day <= window.last and day <= @last_day))
  })
    and (@size == 0 or any week, given in @portions {
      given > 0 and @last_day == farm.season.first_box + 7 * week
    })
    and (crop.harvest.picked is :weekly or @portions.sum() == @size)
    and (@size == 0
      or tray_room is not some(room)
      or @size * farm.shares * 100 <= room * crop.harvest.portions_per_foot.units)
}

// Adds a sowing that goes in the bed on `planted`, and gives each share as much of `wanted`, week
// by week, as its window and the free space allow. If that's nothing, it sows nothing.
pub fn Plan.sow(edit self, crop: Crop, planted: Day, wanted: [Size]) {
  proved require @lacks(crop, wanted)
  claim never panics
  claim terminates
  claim @farm == old @farm and @progress() >= (old self).progress()

  // If there's room for the first week that's wanted, that week's box does get more.
  claim every week in 0..wanted.size {
    if is_first_wanted(wanted, week) and (old self).can_serve(crop, planted, week) {
      rules.portions_in_box(@sowings, crop.name, week)
        > rules.portions_in_box(old @sowings, crop.name, week)
    }
  }

  window = window_for(crop, planted, @farm.season) else return
  tray_room = @tray_room(crop, planted)
  pickings = @pickings(crop, planted, window, tray_room, wanted)
  if pickings.size == 0 { return }

  in_bed = Span { first: planted, last: pickings.last_day }
  spec bed_room = @bed_room(Stay { family: crop.family, days: in_bed })
  prove pickings.size * @farm.shares * 100 <= max_feet * 1_000_000
  feet = sizing.feet_to_yield(crop.harvest, pickings.size * @farm.shares)
  prove feet <= bed_room
  free = free_strips(@farm.beds, @sowings, Stay { family: crop.family, days: in_bed })
  pieces = strips.cut(free, feet) else panic("the pickings fit in the free feet")
  trays = if crop.seedlings is some(seedlings) { sizing.trays_to_fill(seedlings, feet) } else { 0 }
  prove tray_room is not some(room) or feet <= room
  prove every day in sowing_day(crop, planted)..=planted {
    rules.trays_in_use(@sowings, day) + trays <= @farm.trays
  }

  @sowings.push(Sowing { crop, in_bed, window, strips: pieces, trays, portions: pickings.portions })
  @is_pruned = false
}

// It would keep the rules with the past crops, and with every other sowing but `dropped`, if it
// were left in the bed until `day`.
spec fn Plan.has_feet_until(self, at: Size, day: Day, dropped: Size?) -> Bool {
  require at < @sowings.size

  sowing = @sowings[at]
  if day <= sowing.in_bed.last { return true }

  longer = Sowing { ..sowing, in_bed: Span { first: sowing.in_bed.first, last: day } }
  rules.respects_history(longer, @farm.beds) and every other_at, other in @sowings {
    other_at == at or other_at == dropped or rules.respect_each_other(longer, other)
  }
}

fn Plan.may_stay_until(self, at: Size, day: Day, dropped: Size? = none) -> Bool {
  proved require at < @sowings.size and day <= max_day
  claim never panics
  claim result == @has_feet_until(at, day, dropped)

  sowing = @sowings[at]
  if day <= sowing.in_bed.last { return true }

  longer = Stay { family: sowing.crop.family, days: Span { ..sowing.in_bed, last: day } }
  for strip in sowing.strips {
    for past in @farm.beds[strip.bed].history {
      if not longer.may_use_feet_of(past) and past.feet.meets(strip.feet) { return false }
    }
  }

  for other_at, other in @sowings {
    if other_at == at or other_at == dropped or longer.may_share_feet(other.stay()) { continue }
    if sowing.shares_feet_with(other) { return false }
  }

  true
}

// The whole portions for each share that a sowing has to give.
fn Plan.yield_per_share(self, at: Size) -> Size {
  proved require at < @sowings.size
  claim never panics
  claim result == rules.harvest_left(@sowings[at]) / @farm.shares

  sowing = @sowings[at]
  prove every n in 0..=sowing.strips.size {
    0 <= sowing.strips[..n].sum(strip => strip.length()) <= max_feet
  }

  sowing.harvest_left() / @farm.shares
}

// How many more portions for each share a sowing could give this week's box, from the feet it has.
fn Plan.spare_portions(self, at: Size, week: Size) -> Size {
  proved require at < @sowings.size and week < @farm.season.weeks
  claim never panics
  claim if result > 0 { @has_feet_until(at, @farm.season.first_box + 7 * week, none) }

  sowing = @sowings[at]
  day = @farm.season.box_day(week)
  if not sowing.is_in_window(day) or sowing.is_finished(@farm.season) { return 0 }

  spare = @yield_per_share(at) - sowing.promised(week)
  if spare > 0 and @may_stay_until(at, day) { spare } else { 0 }
}

// Has a sowing give each share as much of `wanted` as it can spare for this week's box, and leaves
// it in the bed until then.
pub fn Plan.pick_more(edit self, at: Size, week: Size, wanted: Size) {
  proved require at < @sowings.size and week < @farm.season.weeks
  proved require @lacks_in_week(@sowings[at].crop, week, wanted)
  claim never panics
  claim @farm == old @farm and @sowings.size == (old @sowings).size
  claim @sowings[at].crop == (old @sowings)[at].crop
  claim @progress() >= (old self).progress()

  more = min(wanted, @spare_portions(at, week))
  if more == 0 { return }

  day = @farm.season.box_day(week)
  edit sowing = @sowings[at]
  sowing.portions[week] += more
  sowing.in_bed.last = max(sowing.in_bed.last, day)
  @is_pruned = false
}

// The sowing at `kept` could give all the portions of the one at `dropped`, as well as its own.
fn Plan.can_stand_in(self, kept: Size, dropped: Size) -> Bool {
  proved require kept < @sowings.size and dropped < @sowings.size
  claim never panics
  claim result == rules.could_stand_in(@sowings, kept, dropped, @farm)

  (sowing, other) = (@sowings[kept], @sowings[dropped])
  if kept == dropped or sowing.crop.name != other.crop.name { return false }
  if @is_recorded(dropped) or sowing.is_finished(@farm.season) { return false }

  for week, portions in other.portions {
    if portions > 0 and not sowing.is_in_window(@farm.season.box_day(week)) { return false }
  }

  harvest = @yield_per_share(kept)
  has_enough = match sowing.crop.harvest.picked {
    :once => other.portions.sum() <= harvest - sowing.portions.sum()
    :weekly => @joint_portions(kept, dropped).all(portions => portions <= harvest)
  }

  has_enough and @may_stay_until(kept, other.in_bed.last, dropped)
}

// What two sowings of a crop put in each share's box between them, week by week.
fn Plan.joint_portions(self, a: Size, b: Size) -> List<Size> {
  proved require a < @sowings.size and b < @sowings.size
  claim never panics
  claim result.size == @farm.season.weeks
  claim every week, both in result {
    both == @sowings[a].portions[week] + @sowings[b].portions[week]
  }

  claim result.sum() == @sowings[a].portions.sum() + @sowings[b].portions.sum()

  var joint = List<Size>()
  for week, portions in @sowings[a].portions {
    // The total is what a crop that's picked once has to yield.
    invariant joint.sum() == @sowings[a].portions[..week].sum() + @sowings[b].portions[..week].sum()

    joint.push(portions + @sowings[b].portions[week])
  }

  joint
}

// For each crop's name, the positions of its sowings.
fn positions_by_crop(sowings: [Sowing]) -> Map<Text, List<Size>> {
  claim never panics
  claim every at, sowing in sowings {
    result.get(sowing.crop.name) is some(positions) and positions.has(at)
  }

  claim every _, positions in result {
    every at in positions { at < sowings.size }
  }

  var by_crop = Map<Text, List<Size>>()
  for at, sowing in sowings { by_crop.get_or_insert(sowing.crop.name, []).push(at) }
  by_crop
}

// A sowing that can stand in for another, and that other. Of two that could each stand in for the
// other, the one that was made first is kept.
fn Plan.find_stand_in(self) -> (Size, Size)? {
  claim never panics
  claim match result {
    some((kept, dropped)) => kept < @sowings.size
      and dropped < @sowings.size
      and rules.could_stand_in(@sowings, kept, dropped, @farm)
    none => rules.are_all_needed(@sowings, @farm)
  }

  by_crop = positions_by_crop(@sowings)
  for dropped in reverse @first_new()..@sowings.size {
    invariant every later in dropped..@sowings.size {
      every kept in 0..@sowings.size { not rules.could_stand_in(@sowings, kept, later, @farm) }
    }

    alike = by_crop[@sowings[dropped].crop.name]
    if alike.first_where(at => @can_stand_in(at, dropped)) is some(kept) { return (kept, dropped) }
  }

  none
}

// Every box holds just what it does in the other plan.
pub spec fn Plan.has_same_boxes(self, other: Plan) -> Bool {
  every goal in @farm.merged_goals {
    every week in 0..@farm.season.weeks {
      rules.portions_in_box(@sowings, goal.crop.name, week)
        == rules.portions_in_box(other.sowings, goal.crop.name, week)
    }
  }
}

fn Plan.stand_in(edit self, kept: Size, dropped: Size) {
  proved require kept < @sowings.size and dropped < @sowings.size
  proved require rules.could_stand_in(@sowings, kept, dropped, @farm)
  claim never panics
  claim @farm == old @farm and @sowings.size == (old @sowings).size - 1
  claim @has_same_boxes(old self) and @progress() > (old self).progress()

  portions = @joint_portions(kept, dropped)
  cleared = max(@sowings[kept].in_bed.last, @sowings[dropped].in_bed.last)
  edit sowing = @sowings[kept]
  sowing.portions = portions
  sowing.in_bed.last = cleared
  _ = @sowings.remove(dropped)
}

// Drops each sowing that another can stand in for, and returns whether there were any.
pub fn Plan.drop_needless(edit self) -> Bool {
  claim never panics
  claim terminates
  claim @farm == old @farm and @has_same_boxes(old self)
  claim rules.are_all_needed(@sowings, @farm)
  claim if result { @progress() > (old self).progress() } else { @sowings == old @sowings }

  if @is_pruned { return false }

  count = @sowings.size
  while @find_stand_in() is some((kept, dropped)) { @stand_in(kept, dropped) }
  @is_pruned = true
  @sowings.size < count
}

// The first rule again, as someone standing at one foot of one bed would see it.
pub proof fn one_crop_to_a_foot(plan: Plan, i: Size, j: Size, bed: Size, foot: Int, day: Day) {
  require i < j < plan.sowings.size
  claim not (rules.holds(plan.sowings[i], bed, foot, day)
    and rules.holds(plan.sowings[j], bed, foot, day))
}

// The feet that the grower saved for a past crop are there for it, on each day that they gave.
pub proof fn past_crops_have_their_feet(
  plan: Plan,
  sowing: Sowing,
  bed: Size,
  foot: Int,
  day: Day,
) {
  require plan.sowings.has(sowing) and rules.holds(sowing, bed, foot, day)
  claim every past in plan.farm.beds[bed].history {
    not (past.feet.first <= foot <= past.feet.last
      and (past.planted else day) <= day <= past.cleared)
  }
}

// Nobody is promised a portion from a sowing that isn't in the ground, or that has no ground.
pub proof fn portions_come_from_the_ground(plan: Plan, at: Size, week: Size) {
  require at < plan.sowings.size and week < plan.sowings[at].portions.size
  require plan.sowings[at].portions[week] > 0
  claim strips.total_feet(plan.sowings[at].strips) > 0
  claim plan.sowings[at].in_bed.first
    < plan.farm.season.first_box + 7 * week
    <= plan.sowings[at].in_bed.last
}

// The second rule from the same place. Whatever of its family grew on a foot before a sowing, in
// this plan or in the past, was cleared more than the rest's years earlier. A past crop of its
// family that's still to come goes in as long after.
pub proof fn each_foot_has_its_rest(plan: Plan, sowing: Sowing, bed: Size, foot: Int, day: Day) {
  require plan.sowings.has(sowing) and rules.holds(sowing, bed, foot, day)
  claim every past in plan.farm.beds[bed].history {
    if past.family.name == sowing.crop.family.name and past.feet.first <= foot <= past.feet.last {
      day - past.cleared > 365 * past.family.rest_years
        or (past.planted is some(planted) and planted - day > 365 * sowing.crop.family.rest_years)
    }
  }

  claim every earlier in plan.sowings {
    if earlier.crop.family.name == sowing.crop.family.name
        and earlier.in_bed.first < sowing.in_bed.first
        and rules.holds(earlier, bed, foot, earlier.in_bed.first) {
      day - earlier.in_bed.last > 365 * earlier.crop.family.rest_years
    }
  }
}

// The grower is never told to undo what's done, or to do anything in the past. What they sowed
// holds each of its feet on every day that they said, and no seed is sown before today but theirs.
pub proof fn the_past_stands(plan: Plan, at: Size, bed: Size, foot: Int, day: Day) {
  require at < plan.sowings.size

  spec sowing = plan.sowings[at]
  claim rules.is_recorded(at, plan.farm)
    or sowing_day(sowing.crop, sowing.in_bed.first) >= plan.farm.season.today
  claim if rules.is_recorded(at, plan.farm)
      and rules.holds(plan.farm.recorded[at], bed, foot, day) {
    sowing.crop == plan.farm.recorded[at].crop and rules.holds(sowing, bed, foot, day)
  }
}

// Nobody is promised a portion from a sowing that has failed, or one that it no longer has.
pub proof fn lost_portions_are_not_promised(plan: Plan, at: Size, week: Size) {
  require rules.is_recorded(at, plan.farm) and week < plan.farm.season.weeks

  spec (record, promised) = (plan.farm.recorded[at], plan.sowings[at].portions)
  claim if record.in_bed.last < plan.farm.season.today { promised[week] == 0 }
  claim if record.portions_left is some(left) {
    promised[week] * plan.farm.shares <= left
      and (record.crop.harvest.picked is :weekly or promised.sum() * plan.farm.shares <= left)
  }
}

// Nobody is promised a portion from a crop that a typical frost or heat wave is still to end.
pub proof fn no_box_counts_on_luck(plan: Plan, sowing: Sowing, week: Size, day: Day) {
  require plan.sowings.has(sowing) and week < sowing.portions.size and sowing.portions[week] > 0

  spec season = plan.farm.season

  require max(season.today, sowing.in_bed.first) <= day <= season.first_box + 7 * week

  claim if sowing.crop.growth.coldest is some(limit) { season.weather[day].low >= limit }
  claim if sowing.crop.growth.hottest is some(limit) { season.weather[day].high <= limit }
}
