import time

const brassica = Family { name: "brassica", rest_years: 1 }
const legume = Family { name: "legume", rest_years: 0 }

fn stay(family: Family, first: Day, last: Day) -> Stay {
  Stay { family, days: Span { first, last } }
}

test "another family may go in the day after a clearing" {
  expect not stay(legume, 50, 90).may_follow(brassica, 50)
  expect stay(legume, 51, 90).may_follow(brassica, 50)
}

test "a family waits out its rest before it returns" {
  expect not stay(brassica, 416, 500).may_follow(brassica, 50)
  expect stay(brassica, 417, 500).may_follow(brassica, 50)
  expect stay(legume, 51, 90).may_follow(legume, 50)
}

test "a crop can't go in less than a rest ahead of its own family" {
  expect not stay(brassica, 0, 30).may_share_feet(stay(brassica, 100, 130))
  expect stay(legume, 0, 30).may_share_feet(stay(brassica, 100, 130))
}

fn past_brassica(planted: Day?) -> PastCrop {
  PastCrop {
    name: "mustard",
    family: brassica,
    feet: Span { first: 1, last: 10 },
    planted,
    cleared: 450,
  }
}

test "a past crop holds its feet from the day that it's planted to the day that it's cleared" {
  expect stay(legume, 0, 399).may_use_feet_of(past_brassica(400))
  expect not stay(legume, 0, each(400, 450, 500)).may_use_feet_of(past_brassica(400))
  expect not stay(legume, 450, 500).may_use_feet_of(past_brassica(each(400, 450)))
  expect stay(legume, 451, 500).may_use_feet_of(past_brassica(400))
}

test "nothing goes ahead of a past crop that has no planting date" {
  expect not stay(legume, 0, 1).may_use_feet_of(past_brassica(none))
}

test "a crop goes ahead of a past crop of its family only by a whole rest" {
  expect stay(brassica, 0, 33).may_use_feet_of(past_brassica(400))
  expect not stay(brassica, 0, 34).may_use_feet_of(past_brassica(400))
}

test "a rest lasts until the anniversary at least" (cleared: time.Date, years: u8) {
  anniversary = cleared.plus_months(12 * Int(years)) else return
  expect rest_days(Family { ..brassica, rest_years: years })
    >= time.days_between(cleared, anniversary)
}
