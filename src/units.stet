// The numbers that the rest of the program counts in.

// Numbers that the grower gives. The limit is far beyond any farm, and keeps products exact.
pub const max_count = 1_000_000

pub type Count = Int where 1 <= it <= max_count
pub type Amount = Int where 0 <= it <= max_count

// Days since the season's start, which is day 0. A past crop's days may be negative.
pub type Day = Int

// No two dates are further apart than this.
pub const max_day = 7_000_000

// A run of days or of feet, which includes both of its ends.
pub data Span { first: Int, last: Int } where first <= last

pub fn Span.length(self) -> Int { @last - @first + 1 }

pub fn Span.has(self, point: Int) -> Bool { @first <= point <= @last }

pub fn Span.meets(self, other: Span) -> Bool {
  claim result == @overlaps(other)

  max(@first, other.first) <= min(@last, other.last)
}

pub fn Span.shared_with(self, other: Span) -> Span? {
  if not @meets(other) { return none }
  Span { first: max(@first, other.first), last: min(@last, other.last) }
}

pub spec fn Span.overlaps(self, other: Span) -> Bool {
  @first <= other.last and other.first <= @last
}
