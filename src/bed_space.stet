// The feet of bed that past crops and sowings leave free for another stay.

import ./farm { Bed }
import ./rotation { Stay }
import ./sowing { Sowing }
import ./strips { Strip, are_apart, could_be_feet, total_feet }
import ./units { Span, max_count, max_day }

// Every foot is in its bed, and no day is so far off that adding a rest to it would overflow.
pub spec fn are_in_range(beds: [Bed], sowings: [Sowing], stay: Stay) -> Bool {
  stay.days.last <= max_day
    and (every bed in beds { bed.holds_its_history() })
    and every sowing in sowings {
      sowing.in_bed.last <= max_day and every strip in sowing.strips { strip.is_in(beds) }
    }
}

spec fn are_all_feet(taken: [List<Span>]) -> Bool {
  every spans in taken {
    every span in spans { could_be_feet(span) }
  }
}

// For each bed, the feet that past crops and other sowings keep from this stay.
fn taken_feet(beds: [Bed], sowings: [Sowing], stay: Stay) -> List<List<Span>> {
  proved require are_in_range(beds, sowings, stay)
  claim never panics
  claim result.size == beds.size and are_all_feet(result)
  claim every at, bed in beds {
    every past in bed.history { stay.may_use_feet_of(past) or result[at].has(past.feet) }
  }

  claim every sowing in sowings {
    stay.may_share_feet(sowing.stay()) or every strip in sowing.strips { is_listed(strip, result) }
  }

  var taken = beds.map(bed => taken_by_past_crops(bed, stay))
  for sowing in sowings {
    if not stay.may_share_feet(sowing.stay()) { list_by_bed(edit taken, sowing.strips) }
  }

  taken
}

pub fn taken_by_past_crops(bed: Bed, stay: Stay) -> List<Span> {
  proved require bed.holds_its_history() and stay.days.last <= max_day
  claim never panics
  claim every span in result { could_be_feet(span) }
  claim every past in bed.history { stay.may_use_feet_of(past) or result.has(past.feet) }

  bed.history.filter_map(past => if stay.may_use_feet_of(past) { none } else { past.feet })
}

fn list_by_bed(edit taken: List<List<Span>>, added: [Strip]) {
  proved require are_all_feet(taken)
  proved require every strip in added { strip.bed < taken.size and could_be_feet(strip.feet) }
  claim never panics
  claim includes(taken, old taken) and are_all_feet(taken)
  claim every strip in added { is_listed(strip, taken) }

  for strip in added { taken[strip.bed].push(strip.feet) }
}

spec fn is_listed(strip: Strip, taken: [List<Span>]) -> Bool {
  strip.bed < taken.size and taken[strip.bed].has(strip.feet)
}

spec fn includes(more: [List<Span>], fewer: [List<Span>]) -> Bool {
  more.size == fewer.size and every bed, spans in fewer {
    every span in spans { more[bed].has(span) }
  }
}

pub spec fn is_free(strip: Strip, stay: Stay, beds: [Bed], sowings: [Sowing]) -> Bool {
  strip.is_in(beds)
    and (every past in beds[strip.bed].history {
      stay.may_use_feet_of(past) or not strip.feet.overlaps(past.feet)
    })
    and every sowing in sowings {
      stay.may_share_feet(sowing.stay())
        or every other in sowing.strips { not strip.overlaps(other) }
    }
}

// The strips that are empty for the whole of this stay, and rested from its family.
pub fn free_strips(beds: [Bed], sowings: [Sowing], stay: Stay) -> List<Strip> {
  proved require are_in_range(beds, sowings, stay)
  claim never panics
  claim are_apart(result) and total_feet(result) <= beds.size * max_count
  claim every strip in result { is_free(strip, stay, beds, sowings) }

  taken = taken_feet(beds, sowings, stay)
  var free = List<Strip>()
  for at, bed in beds {
    invariant total_feet(free) <= at * max_count
    invariant every strip in free { strip.bed < at and is_free(strip, stay, beds, sowings) }

    free.append(strips.gaps(at, bed.feet, taken[at]))
  }

  free
}
