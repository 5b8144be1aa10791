import ./farm { Family, PastCrop }
import ./fixtures { kale_sowing }
import ./units { Day }

const brassica = Family { name: "brassica", rest_years: 2 }
const allium = Family { name: "allium", rest_years: 3 }
const legume = Family { name: "legume", rest_years: 1 }

// The bed has garlic on feet 31 to 40 until day 20, and kale from day 50 to day 100.
fn free_feet(family: Family, first: Day, last: Day) -> List<(Int, Int)> {
  garlic = PastCrop {
    name: "garlic",
    family: allium,
    feet: Span { first: 31, last: 40 },
    cleared: 20,
  }

  bed = Bed { name: "North", feet: 40, history: [garlic] }
  free_strips([bed], [kale_sowing(50, 1)], Stay { family, days: Span { first, last } })
    .map(strip => (strip.feet.first, strip.feet.last))
}

test "feet are free only if they're empty for the whole stay" {
  expect free_feet(legume, 21, 49) == [(1, 40)]
  expect free_feet(legume, 20, 49) == [(1, 30)]
  expect free_feet(legume, 21, 50) == [(11, 40)]
  expect free_feet(legume, 101, 150) == [(1, 40)]
}

test "only the feet that a family grew on have to rest from it" {
  expect free_feet(brassica, 101, 150) == [(11, 40)]
  expect free_feet(allium, 101, 150) == [(1, 30)]
}
