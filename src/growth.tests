const bean = Growth { base: 50, degree_days: 100, harvest_days: 4 }
const mild = Weather { low: 50, high: 70 }  // 10 degree days
const hot = Weather { low: 60, high: 100 }  // 30
const frosty = Weather { low: 30, high: 50 }

fn spell(days: Size, weather: Weather) -> List<Weather> { List.filled(days, weather) }

test "warm weather ripens a crop sooner" {
  weather = spell(20, mild) + spell(20, hot)
  expect bean.harvest_window(weather, 0) == Span { first: 10, last: 13 }
  expect bean.harvest_window(weather, 16) == Span { first: 22, last: 25 }
  expect bean.harvest_window(weather, 20) == Span { first: 24, last: 27 }
}

test "a day's warmth is its mean above the base" {
  expect bean.warmth(Weather { low: 45, high: 55.1 }) == 0.05
  expect bean.warmth(frosty) == 0
  expect Growth { ..bean, ceiling: 80 }.warmth(hot) == 20
  expect Growth { ..bean, ceiling: 55 }.warmth(hot) == 5
}

test "cold or heat closes the harvest window early" {
  tender = Growth { ..bean, coldest: 50, hottest: 70 }
  weather = spell(12, mild) + [each(frosty, hot)] + spell(20, mild)
  expect tender.harvest_window(weather, 0) == Span { first: 10, last: 11 }
  expect tender.harvest_window(weather, each(2..13)) is none
  expect tender.harvest_window(weather, 13) == Span { first: 23, last: 26 }
}

test "a day that the crop has lived through gives its warmth, and doesn't end it" {
  tender = Growth { ..bean, hottest: 70 }
  weather = [hot] + spell(8, mild) + [hot] + spell(20, mild)
  expect tender.harvest_window(weather, 0, at_risk: 0) is none
  expect tender.harvest_window(weather, 0, at_risk: each(1, 9)) == Span { first: 8, last: 8 }
  expect tender.harvest_window(weather, 0, at_risk: 10) == Span { first: 8, last: 11 }
}

test "the harvest window ends with the season" {
  expect bean.harvest_window(spell(11, mild), 0) == Span { first: 10, last: 10 }
  expect bean.harvest_window(spell(10, mild), 0) is none
  expect bean.harvest_window(spell(300, frosty), 0) is none
}

test "a crop stands a day that's exactly at its limits" {
  tender = Growth { ..bean, coldest: -2, hottest: 30 }
  expect tender.survives(Weather { low: -2, high: 30 })
  expect not tender.survives(each(Weather { low: -2.1, high: 30 }, Weather { low: -2, high: 30.1 }))
}
