type Foot = Int where 1 <= it <= 12

fn strip(bed: Size, first: Int, last: Int) -> Strip { Strip { bed, feet: Span { first, last } } }

test "gaps lie around the feet that are taken" {
  taken = [Span { first: 8, last: 9 }, Span { first: 3, last: 6 }, Span { first: 4, last: 5 }]
  expect gaps(2, 12, taken) == [strip(2, 1, 2), strip(2, 7, 7), strip(2, 10, 12)]
  expect gaps(2, 12, []) == [strip(2, 1, 12)]
}

test "each foot is either taken or in a gap" (ends: List<(Foot, Foot)>, foot: Foot) {
  taken = ends.map(((a, b)) => Span { first: min(a, b), last: max(a, b) })
  expect gaps(0, 12, taken).any(gap => gap.feet.has(foot)) != taken.any(span => span.has(foot))
}

test "a sowing takes the tightest strip, and is split only if it has to be" {
  free = [strip(0, 1, 10), strip(1, 21, 25), strip(2, 1, 3)]
  expect cut(free, 4) == [strip(1, 21, 24)]
  expect cut(free, 10) == [strip(0, 1, 10)]
  expect cut(free, 12) == [strip(0, 1, 10), strip(2, 1, 2)]
  expect cut(free, 18) == free
  expect cut(free, 19) is none
}
