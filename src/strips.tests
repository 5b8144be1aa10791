import server/scenarios { CommandResult, run_command }
import ./fixtures { GreensFarm, chard_goal, edited }
import ./main { with_tool }

type Foot = Int where 1 <= it <= 12

fn strip(bed: Size, first: Int, last: Int) -> Strip { Strip { bed, feet: Span { first, last } } }

test "gaps lie around the feet that are taken" {
  taken = [Span { first: 8, last: 9 }, Span { first: 3, last: 6 }, Span { first: 4, last: 5 }]
  expect gaps(2, 12, taken) == [strip(2, 1, 2), strip(2, 7, 7), strip(2, 10, 12)]
  expect gaps(2, 12, []) == [strip(2, 1, 12)]
}

test "each foot is either taken or in a gap" (ends: List<(Foot, Foot)>, foot: Foot) {
  taken = ends.map(((a, b)) => Span { first: min(a, b), last: max(a, b) })
  expect gaps(0, 12, taken).any(gap => gap.feet.has(foot)) != taken.any(span => span.has(foot))
}

test "a sowing takes the tightest strip, and is split only if it has to be" {
  free = [strip(0, 1, 10), strip(1, 21, 25), strip(2, 1, 3)]
  expect cut(free, 4) == [strip(1, 21, 24)]
  expect cut(free, 10) == [strip(0, 1, 10)]
  expect cut(free, 12) == [strip(0, 1, 10), strip(2, 1, 2)]
  expect cut(free, 18) == free
  expect cut(free, 19) is none
}

test "a sowing that no one bed holds is split among several" with scenarios {
  with_tool(() => {
    goals: List<Text> = [chard_goal, `{"crop": "kale", "portions": 2}`]
    source = GreensFarm { feet: 12, goals, last_box: "2027-06-03" }.source()
    more_beds =
      `{"name": "South", "feet": 10}, {"name": "East", "feet": 7}, {"name": "West", "feet": 5}`
    farm = edited(source, [("[]}", "[]}, {more_beds}")])
    expect run_command("tasks -", input: farm) == CommandResult {
      stdout: """
        TASKS

        Week of 2027-05-10
          Fri May 14  sow         chard #1 in South feet 1-10
          Fri May 14  sow         kale #1 in North feet 1-12 and East feet 1-7 and West foot 1

        Week of 2027-05-31
          Thu Jun 3   pick        chard #1, 10 portions from South feet 1-10
          Thu Jun 3   pick        kale #1, 20 portions from North feet 1-12 and East feet 1-7 and West foot 1
          Thu Jun 3   pack        10 boxes of 2 crops
          Thu Jun 3   clear       chard #1 from South feet 1-10
          Thu Jun 3   clear       kale #1 from North feet 1-12 and East feet 1-7 and West foot 1

        """,
    }
  })
}
