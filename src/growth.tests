// How warmth ripens a crop, and when typical weather ends one, whether it's new or recorded.

import server/scenarios { CommandResult, run_command }
import ./farm_file
import ./fixtures { CropFigures, GreensFarm, recorded, with_sown }
import ./main { junes_file, with_tool }

const bean = Growth { base: 50, degree_days: 100, harvest_days: 4 }
const mild = Weather { low: 50, high: 70 }  // 10 degree days
const hot = Weather { low: 60, high: 100 }  // 30
const frosty = Weather { low: 30, high: 50 }

fn spell(days: Size, weather: Weather) -> List<Weather> { List.filled(days, weather) }

// Tomatoes that went in on May 4, though the typical low is under their limit until May 6.
fn early_tomatoes(today: Str, cleared: Str = "06-24") -> Text {
  cold_start = `"05-01": {"low": 40, "high": 80}, "05-11": {"low": 50, "high": 70}`
  farm = GreensFarm {
    feet: 10,
    goals: [`{"crop": "tomato"}`],
    crops: [CropFigures { name: "tomato", family: "brassica", harvest_days: 35, coldest: 45 }],
    temperatures: cold_start + `, "12-31": {"low": 50, "high": 70}`,
  }

  with_sown(today, [recorded("tomato", ("05-04", cleared), (1, 10))], farm.source())
}

test "warm weather ripens a crop sooner" {
  weather = spell(20, mild) + spell(20, hot)
  expect bean.harvest_window(weather, 0, at_risk: 0) == Span { first: 10, last: 13 }
  expect bean.harvest_window(weather, 16, at_risk: 0) == Span { first: 22, last: 25 }
  expect bean.harvest_window(weather, 20, at_risk: 0) == Span { first: 24, last: 27 }
}

test "a day's warmth is its mean above the base" {
  expect bean.warmth(Weather { low: 45, high: 55.1 }) == 0.05
  expect bean.warmth(frosty) == 0
  expect Growth { ..bean, ceiling: 80 }.warmth(hot) == 20
  expect Growth { ..bean, ceiling: 55 }.warmth(hot) == 5
}

test "cold or heat closes the harvest window early" {
  tender = Growth { ..bean, coldest: 50, hottest: 70 }
  weather = spell(12, mild) + [each(frosty, hot)] + spell(20, mild)
  expect tender.harvest_window(weather, 0, at_risk: 0) == Span { first: 10, last: 11 }
  expect tender.harvest_window(weather, each(2..13), at_risk: 0) is none
  expect tender.harvest_window(weather, 13, at_risk: 0) == Span { first: 23, last: 26 }
}

test "a ceiling slows a new sowing, and typical heat ends it" with scenarios {
  with_tool(() => {
    temperatures: List<Text> = [
      `"05-01": {"low": 50, "high": 70}`,
      `"06-10": {"low": 50, "high": 70}`,
      `"06-20": {"low": 50, "high": 90}`,
      `"12-31": {"low": 50, "high": 70}`,
    ]
    lettuce = CropFigures {
      name: "lettuce",
      family: "aster",
      degree_days: 100,
      ceiling: 60,
      hottest: 85,
    }

    farm = GreensFarm {
      feet: 10,
      goals: [`{"crop": "lettuce"}`],
      crops: [lettuce],
      temperatures: temperatures.join(", "),
    }.source()

    expect run_command("space -", input: farm) == CommandResult {
      stdout: """
        BEDS

        Bed    Where      Sowing      In the bed        Harvest window
        North  feet 1-10  lettuce #1  May 14 to Jun 17  Jun 3 to Jun 17

        GREENHOUSE

        No trays are used.

        """,
    }
  })
}

test "the harvest window ends with the season" {
  expect bean.harvest_window(spell(11, mild), 0, at_risk: 0) == Span { first: 10, last: 10 }
  expect bean.harvest_window(spell(10, mild), 0, at_risk: 0) is none
  expect bean.harvest_window(spell(300, frosty), 0, at_risk: 0) is none
}

test "a crop stands a day that's exactly at its limits" {
  tender = Growth { ..bean, coldest: -2, hottest: 30 }
  expect tender.survives(Weather { low: -2, high: 30 })
  expect not tender.survives(each(Weather { low: -2.1, high: 30 }, Weather { low: -2, high: 30.1 }))
}

test "a day that the crop has lived through gives its warmth, and doesn't end it" {
  tender = Growth { ..bean, hottest: 70 }
  weather = [hot] + spell(8, mild) + [hot] + spell(20, mild)
  expect tender.harvest_window(weather, 0, at_risk: 0) is none
  expect tender.harvest_window(weather, 0, at_risk: each(1, 9)) == Span { first: 8, last: 8 }
  expect tender.harvest_window(weather, 0, at_risk: 10) == Span { first: 8, last: 11 }
}

test "a recorded sowing that has lived through the typical cold is picked" with scenarios {
  with_tool(() => {
    expect run_command("plan -", input: early_tomatoes("2027-05-06")) == CommandResult {
      stdout: """
        BOXES for 10 shares

        Jun 3   1 crop    tomato
        Jun 10  1 crop    tomato
        Jun 17  1 crop    tomato
        Jun 24  1 crop    tomato

        Thin weeks, with fewer than 1 crop: 0 of 4
        Every goal is met.

        TASKS

        Week of 2027-05-31
          Thu Jun 3   pick        tomato #1, 10 portions from North feet 1-10
          Thu Jun 3   pack        10 boxes of 1 crop

        Week of 2027-06-07
          Thu Jun 10  pick        tomato #1, 10 portions from North feet 1-10
          Thu Jun 10  pack        10 boxes of 1 crop

        Week of 2027-06-14
          Thu Jun 17  pick        tomato #1, 10 portions from North feet 1-10
          Thu Jun 17  pack        10 boxes of 1 crop

        Week of 2027-06-21
          Thu Jun 24  pick        tomato #1, 10 portions from North feet 1-10
          Thu Jun 24  pack        10 boxes of 1 crop
          Thu Jun 24  clear       tomato #1 from North feet 1-10

        BEDS

        Bed    Where      Sowing     In the bed       Harvest window
        North  feet 1-10  tomato #1  May 4 to Jun 24  May 24 to Jun 24

        GREENHOUSE

        No trays are used.

        """,
    }
  })
}

test "today's typical cold ends a recorded sowing" with scenarios {
  with_tool(() => {
    expect run_command("space -", input: early_tomatoes("2027-05-05")) == CommandResult {
      stdout: """
        BEDS

        Bed    Where      Sowing     In the bed       Harvest window
        North  feet 1-10  tomato #1  May 4 to Jun 24  none

        GREENHOUSE

        No trays are used.

        """,
    }
  })
}

test "typical cold after the day that a recorded sowing was cleared ends its window" {
  (cleared, window): (Str, Span?) = each(("05-04", none), ("05-05", Span { first: 23, last: 54 }))
  expect farm_file.parse(early_tomatoes("2027-05-20", cleared)).recorded[0].window == window
}

test "the example's tomatoes fill the same boxes if they're recorded three days early"
    with scenarios {
  with_tool(() => {
    (june, on_time) = (junes_file(), `"tomato", "planted": "2027-05-14"`)
    expect june.count(on_time) == 2
    early = june.replace(on_time, `"tomato", "planted": "2027-05-11"`)
    expect run_command("boxes -", input: early) == run_command("boxes -", input: june)
  })
}
