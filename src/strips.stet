// Lengths of bed: finding the free ones, and fitting a sowing into them.

import ./farm { Bed }
import ./units { Count, Span, max_count }

// No farm has more feet than this.
pub const max_feet = max_count * max_count

// `bed` is a position in the farm's beds, and feet count from 1.
pub data Strip { bed: Size, feet: Span }

pub fn Strip.length(self) -> Int { @feet.length() }

pub spec fn Strip.overlaps(self, other: Strip) -> Bool {
  @bed == other.bed and @feet.overlaps(other.feet)
}

pub spec fn Strip.is_part_of(self, whole: Strip) -> Bool {
  @bed == whole.bed and whole.feet.first <= @feet.first and @feet.last <= whole.feet.last
}

pub spec fn Strip.is_in(self, beds: [Bed]) -> Bool {
  @bed < beds.size and 1 <= @feet.first and @feet.last <= beds[@bed].feet
}

pub spec fn are_apart(strips: [Strip]) -> Bool {
  every i in 0..strips.size {
    every j in 0..i { not strips[i].overlaps(strips[j]) }
  }
}

pub spec fn total_feet(strips: [Strip]) -> Int {
  strips.sum(strip => strip.feet.last - strip.feet.first + 1)
}

pub spec fn could_be_feet(span: Span) -> Bool { 1 <= span.first and span.last <= max_count }

// What's left of a bed without the `taken` feet, which may overlap and come in any order.
pub fn gaps(bed: Size, feet: Count, taken: [Span]) -> List<Strip> {
  proved require every span in taken { could_be_feet(span) }
  claim never panics
  claim are_apart(result) and total_feet(result) <= feet
  claim every gap in result {
    gap.bed == bed and 1 <= gap.feet.first and gap.feet.last <= feet
  }

  claim every gap in result {
    every span in taken { not gap.feet.overlaps(span) }
  }

  in_order = taken.sorted_by(span => span.first)
  var found = List<Strip>(), next = 1
  for at, span in in_order {
    invariant total_feet(found) <= min(next - 1, feet)
    invariant every i in 0..at { in_order[i].last < next }
    invariant every gap in found {
      gap.bed == bed and 1 <= gap.feet.first and gap.feet.last <= feet and gap.feet.last < next
    }

    last = min(span.first - 1, feet)
    if next <= last { found.push(Strip { bed, feet: Span { first: next, last } }) }
    next = max(next, span.last + 1)
  }

  if next <= feet {
    found.push(Strip { bed, feet: Span { first: next, last: feet } })
  }

  found
}

// The shortest strip that holds all the feet, which saves long ones for large sowings. If none
// does, the longest, so that the sowing is in few pieces.
fn best_fit(free: [Strip], feet: Int) -> Size? {
  free.find_min_by(strip => (strip.length() < feet, (strip.length() - feet).abs()))
}

// Cuts `feet` out of the free strips, or returns none if they're too short.
pub fn cut(free: [Strip], feet: Int) -> List<Strip>? {
  require feet >= 0
  proved require are_apart(free) and every strip in free { could_be_feet(strip.feet) }
  claim never panics
  claim terminates
  claim (result is none) == (total_feet(free) < feet)
  claim if result is some(pieces) {
    total_feet(pieces) == feet and are_apart(pieces) and every piece in pieces {
      any strip in free { piece.is_part_of(strip) }
    }
  }

  var unused = copy free, pieces = List<Strip>(), needed = feet
  while needed > 0 {
    invariant needed >= 0 and total_feet(pieces) + needed == feet
    invariant feet - needed <= total_feet(free) - total_feet(unused)
    invariant needed == 0 or total_feet(unused) + feet - needed == total_feet(free)
    invariant are_apart(unused) and are_apart(pieces)
    invariant every strip in unused { free.has(strip) }
    invariant every piece in pieces {
      every strip in unused { not piece.overlaps(strip) }
    }

    strip = unused.remove(try best_fit(unused, needed))
    length = min(strip.length(), needed)
    pieces.push(Strip {
      bed: strip.bed,
      feet: Span { first: strip.feet.first, last: strip.feet.first + length - 1 },
    })

    needed -= length
  }

  pieces
}
