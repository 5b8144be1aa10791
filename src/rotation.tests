import time

pub const brassica = Family { name: "brassica", rest_years: 1 }
pub const legume = Family { name: "legume", rest_years: 0 }

pub fn stay(family: Family, first: Day, last: Day) -> Stay {
  Stay { family, days: Span { first, last } }
}

test "another family may go in the day after a clearing" {
  expect not stay(legume, 50, 90).may_follow(brassica, 50)
  expect stay(legume, 51, 90).may_follow(brassica, 50)
}

test "a family waits out its rest before it returns" {
  expect not stay(brassica, 416, 500).may_follow(brassica, 50)
  expect stay(brassica, 417, 500).may_follow(brassica, 50)
  expect stay(legume, 51, 90).may_follow(legume, 50)
}

test "a crop can't go in less than a rest ahead of its own family" {
  expect not stay(brassica, 0, 30).may_share_feet(stay(brassica, 100, 130))
  expect stay(legume, 0, 30).may_share_feet(stay(brassica, 100, 130))
}

test "a rest lasts until the anniversary at least" (cleared: time.Date, years: u8) {
  anniversary = cleared.plus_months(12 * Int(years)) else return
  expect rest_days(Family { ..brassica, rest_years: years })
    >= time.days_between(cleared, anniversary)
}
