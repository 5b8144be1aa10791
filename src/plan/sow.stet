// Adding a sowing: the room that there is for it, and the boxes that it can serve.

part of plan

import ../bed_space { free_strips }
import ../greenhouse { peak_trays }
import ../sizing

// The feet of bed that are free for this stay.
pub fn Plan.bed_room(self, stay: Stay) -> Size {
  proved require stay.days.last <= max_day
  claim never panics
  claim result == strips.total_feet(free_strips(@farm.beds, @sowings, stay))
  claim result <= max_feet

  free_strips(@farm.beds, @sowings, stay).sum(strip => strip.length())
}

// The feet that the free trays can raise seedlings for, or none if the crop needs no trays.
pub fn Plan.tray_room(self, crop: Crop, planted: Day) -> Size? {
  proved require 0 <= planted <= max_day
    and not rules.starts_before_today(crop, planted, @farm.season)
  claim never panics
  claim if crop.seedlings is some(seedlings) {
    result is some(feet) and every day in planted - seedlings.days..=planted {
      free = @farm.trays - rules.trays_in_use(@sowings, day)
      feet * seedlings.cells_per_foot.units <= free * seedlings.cells_per_tray * 100
    }
  }

  seedlings = try crop.seedlings
  in_use = peak_trays(@sowings, Span { first: sowing_day(crop, planted), last: planted })
  sizing.feet_from_trays(seedlings, @farm.trays - in_use)
}

// The feet that are free on these days would yield this many portions for each share.
pub spec fn Plan.free_feet_would_yield(self, crop: Crop, in_bed: Span, portions: Int) -> Bool {
  in_bed.last <= max_day
    and portions * @farm.shares * 100
      <= @bed_room(Stay { family: crop.family, days: in_bed })
        * crop.harvest.portions_per_foot.units
}

// The most portions for each share that a new sowing could yield, if it's in the bed on these days.
pub fn Plan.capacity(self, crop: Crop, in_bed: Span, tray_room: Size?) -> Size {
  proved require in_bed.last <= max_day
  claim never panics
  claim @free_feet_would_yield(crop, in_bed, result)
  claim if tray_room is some(room) {
    result * @farm.shares * 100 <= room * crop.harvest.portions_per_foot.units
  }

  var feet = @bed_room(Stay { family: crop.family, days: in_bed })
  if tray_room is some(room) { feet = min(feet, room) }
  sizing.whole_portions(crop.harvest, feet) / @farm.shares
}

// What a new sowing will give each share: `portions` week by week, out of a harvest of `size`.
data Pickings { portions: List<Size>, size: Size, last_day: Day }

// Takes on the wanted weeks in order, while there's room. Each one keeps the bed for longer, so the
// room can only shrink.
fn Plan.pickings(
  self,
  crop: Crop,
  planted: Day,
  window: Span,
  tray_room: Size?,
  wanted: [Size],
) -> Pickings {
  proved require planted < window.first and window.last <= max_day
  claim never panics
  claim planted <= result.last_day <= window.last
  claim @free_feet_would_yield(crop, Span { first: planted, last: result.last_day }, result.size)
  claim result.portions.size == wanted.size
  claim every week in 0..wanted.size {
    if is_first_wanted(wanted, week)
        and @can_serve_in_window(crop, planted, window, tray_room, week) {
      result.portions[week] > 0
    }
  }

  claim every week, given in result.portions { given <= wanted[week] }
  claim result.fits(@farm, crop, window, tray_room)

  var pickings = Pickings { portions: List.filled(wanted.size, 0), size: 0, last_day: planted }
  for week, asked in wanted {
    // The weeks so far make a sound sowing, so the loop can stop at any point.
    invariant pickings.fits(@farm, crop, window, tray_room)

    // This is why `sow` can always cut its feet out of the free ones.
    invariant @free_feet_would_yield(
      crop,
      Span { first: planted, last: pickings.last_day },
      pickings.size,
    )

    day = @farm.season.box_day(week)
    if asked == 0 or not window.has(day) { continue }

    capacity = @capacity(crop, Span { first: planted, last: day }, tray_room)
    spent = match crop.harvest.picked {
      :once => pickings.size
      :weekly => 0
    }

    if capacity < pickings.size or capacity == spent { break }
    given = min(asked, capacity - spent)
    pickings.portions[week] = given
    pickings.size = max(pickings.size, spent + given)
    pickings.last_day = day
  }

  pickings
}

pub spec fn is_first_wanted(wanted: [Size], week: Size) -> Bool {
  week < wanted.size and wanted[week] > 0 and every earlier in 0..week { wanted[earlier] == 0 }
}

// `can_serve`, for a window and trays that are already worked out.
spec fn Plan.can_serve_in_window(
  self,
  crop: Crop,
  planted: Day,
  window: Span,
  tray_room: Size?,
  week: Size,
) -> Bool {
  day = @farm.season.first_box + 7 * week
  planted < window.first <= day <= window.last <= max_day
    and @capacity(crop, Span { first: planted, last: day }, tray_room) > 0
}

// A sowing on this day would be ready for the week's box, and has room to give each share a
// portion.
pub spec fn Plan.can_serve(self, crop: Crop, planted: Day, week: Size) -> Bool {
  rules.can_be_ready(crop, @farm.season, planted, week)
    and @capacity(
      crop,
      Span { first: planted, last: @farm.season.first_box + 7 * week },
      @tray_room(crop, planted),
    ) > 0
}

spec fn Pickings.fits(self, farm: Farm, crop: Crop, window: Span, tray_room: Size?) -> Bool {
  (every week, given in @portions {
    day = farm.season.first_box + 7 * week
    given <= @size and (given == 0 or (window.first <= day <= window.last and day <= @last_day))
  })
    and (@size == 0 or any week, given in @portions {
      given > 0 and @last_day == farm.season.first_box + 7 * week
    })
    and (crop.harvest.picked is :weekly or @portions.sum() == @size)
    and (@size == 0
      or tray_room is not some(room)
      or @size * farm.shares * 100 <= room * crop.harvest.portions_per_foot.units)
}

// Adds a sowing that goes in the bed on `planted`, and gives each share as much of `wanted`, week
// by week, as its window and the free space allow. If that's nothing, it sows nothing.
pub fn Plan.sow(edit self, crop: Crop, planted: Day, wanted: [Size]) {
  proved require @lacks(crop, wanted)
  claim never panics
  claim terminates
  claim @farm == old @farm and @progress() >= (old self).progress()

  // If there's room for the first week that's wanted, that week's box does get more.
  claim every week in 0..wanted.size {
    if is_first_wanted(wanted, week) and (old self).can_serve(crop, planted, week) {
      rules.portions_in_box(@sowings, crop.name, week)
        > rules.portions_in_box(old @sowings, crop.name, week)
    }
  }

  window = window_for(crop, planted, @farm.season) else return
  tray_room = @tray_room(crop, planted)
  pickings = @pickings(crop, planted, window, tray_room, wanted)
  if pickings.size == 0 { return }

  in_bed = Span { first: planted, last: pickings.last_day }
  spec bed_room = @bed_room(Stay { family: crop.family, days: in_bed })
  prove pickings.size * @farm.shares * 100 <= max_feet * 1_000_000
  feet = sizing.feet_to_yield(crop.harvest, pickings.size * @farm.shares)
  prove feet <= bed_room
  free = free_strips(@farm.beds, @sowings, Stay { family: crop.family, days: in_bed })
  pieces = strips.cut(free, feet) else panic("the pickings fit in the free feet")
  trays = if crop.seedlings is some(seedlings) { sizing.trays_to_fill(seedlings, feet) } else { 0 }
  prove tray_room is not some(room) or feet <= room
  prove every day in sowing_day(crop, planted)..=planted {
    rules.trays_in_use(@sowings, day) + trays <= @farm.trays
  }

  @sowings.push(Sowing { crop, in_bed, window, strips: pieces, trays, portions: pickings.portions })
  @is_searched_for_needless = false
}
