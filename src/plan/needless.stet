// Dropping a new sowing when another of its crop can stand in for it.

part of plan

// The sowing at `kept` could give all the portions of the one at `dropped`, as well as its own.
fn Plan.can_stand_in(self, kept: Size, dropped: Size) -> Bool {
  proved require kept < @sowings.size and dropped < @sowings.size
  claim never panics
  claim result == rules.could_stand_in(@sowings, kept, dropped, @farm)

  (sowing, other) = (@sowings[kept], @sowings[dropped])
  if kept == dropped or sowing.crop.name != other.crop.name { return false }
  if @is_recorded(dropped) or sowing.is_finished(@farm.season) { return false }

  for week, portions in other.portions {
    if portions > 0 and not sowing.is_in_window(@farm.season.box_day(week)) { return false }
  }

  harvest = @yield_per_share(kept)
  has_enough = match sowing.crop.harvest.picked {
    :once => other.portions.sum() <= harvest - sowing.portions.sum()
    :weekly => @joint_portions(kept, dropped).all(portions => portions <= harvest)
  }

  has_enough and @may_stay_until(kept, other.in_bed.last, dropped)
}

// What two sowings of a crop put in each share's box between them, week by week.
fn Plan.joint_portions(self, a: Size, b: Size) -> List<Size> {
  proved require a < @sowings.size and b < @sowings.size
  claim never panics
  claim result.size == @farm.season.weeks
  claim every week, both in result {
    both == @sowings[a].portions[week] + @sowings[b].portions[week]
  }

  claim result.sum() == @sowings[a].portions.sum() + @sowings[b].portions.sum()

  var joint = List<Size>()
  for week, portions in @sowings[a].portions {
    // The total is what a crop that's picked once has to yield.
    invariant joint.sum() == @sowings[a].portions[..week].sum() + @sowings[b].portions[..week].sum()

    joint.push(portions + @sowings[b].portions[week])
  }

  joint
}

// For each crop's name, the positions of its sowings.
fn positions_by_crop(sowings: [Sowing]) -> Map<Text, List<Size>> {
  claim never panics
  claim every at, sowing in sowings {
    result.get(sowing.crop.name) is some(positions) and positions.has(at)
  }

  claim every _, positions in result {
    every at in positions { at < sowings.size }
  }

  var by_crop = Map<Text, List<Size>>()
  for at, sowing in sowings { by_crop.get_or_insert(sowing.crop.name, []).push(at) }
  by_crop
}

// A sowing that can stand in for another, and that other. Of two that could each stand in for the
// other, the one that was made first is kept.
fn Plan.find_stand_in(self) -> (Size, Size)? {
  claim never panics
  claim match result {
    some((kept, dropped)) => kept < @sowings.size
      and dropped < @sowings.size
      and rules.could_stand_in(@sowings, kept, dropped, @farm)
    none => rules.are_all_needed(@sowings, @farm)
  }

  by_crop = positions_by_crop(@sowings)
  for dropped in reverse @first_new()..@sowings.size {
    invariant every later in dropped..@sowings.size {
      every kept in 0..@sowings.size { not rules.could_stand_in(@sowings, kept, later, @farm) }
    }

    alike = by_crop[@sowings[dropped].crop.name]
    if alike.first_where(at => @can_stand_in(at, dropped)) is some(kept) { return (kept, dropped) }
  }

  none
}

// Every box holds just what it does in the other plan.
pub spec fn Plan.has_same_boxes(self, other: Plan) -> Bool {
  every goal in @farm.merged_goals {
    every week in 0..@farm.season.weeks {
      rules.portions_in_box(@sowings, goal.crop.name, week)
        == rules.portions_in_box(other.sowings, goal.crop.name, week)
    }
  }
}

fn Plan.stand_in(edit self, kept: Size, dropped: Size) {
  proved require kept < @sowings.size and dropped < @sowings.size
  proved require rules.could_stand_in(@sowings, kept, dropped, @farm)
  claim never panics
  claim @farm == old @farm and @sowings.size == (old @sowings).size - 1
  claim @has_same_boxes(old self) and @progress() > (old self).progress()

  portions = @joint_portions(kept, dropped)
  cleared = max(@sowings[kept].in_bed.last, @sowings[dropped].in_bed.last)
  edit sowing = @sowings[kept]
  sowing.portions = portions
  sowing.in_bed.last = cleared
  _ = @sowings.remove(dropped)
}

// Drops each sowing that another can stand in for, and returns whether there were any.
pub fn Plan.drop_needless(edit self) -> Bool {
  claim never panics
  claim terminates
  claim @farm == old @farm and @has_same_boxes(old self)
  claim rules.are_all_needed(@sowings, @farm)
  claim if result { @progress() > (old self).progress() } else { @sowings == old @sowings }

  if @is_searched_for_needless { return false }

  count = @sowings.size
  while @find_stand_in() is some((kept, dropped)) { @stand_in(kept, dropped) }
  @is_searched_for_needless = true
  @sowings.size < count
}
