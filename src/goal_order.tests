// Which goal gets the room when there isn't enough for all, and when variety comes first.

import ./box_report
import ./boxes
import ./farm { Farm }
import ./farm_file
import ./fixtures {
  CropFigures, GreensFarm, boxed, chard_figures, chard_goal, edited, example_farm, kale_figures,
  kale_goal, outline, pickings, plan_of, radish_figures, radish_goal, recorded, small_farm_with,
  two_chard_goal, with_sown,
}
import ./plan { Plan }
import ./schedule { make_plan, plan_in_order }
import ./space_report

type Few = Int where 1 <= it <= 4
type Green = chard | kale | radish
type Week = Int where 0 <= it <= 3

const box_dates = ["2027-06-03", "2027-06-10", "2027-06-17", "2027-06-24"]

data DrawnGoal { crop: Green, portions: Few, weeks: (Week, Week) }

fn DrawnGoal.source(self) -> Text {
  (from, to) = (box_dates[min(@weeks.0, @weeks.1)], box_dates[max(@weeks.0, @weeks.1)])
  "\{\"crop\": \"{@crop.name}\", \"portions\": {@portions}, \"from\": \"{from}\", \"to\": \"{to}\"}"
}

type BedFeet = Int where 10 <= it <= 70
type DrawnGoals = List<DrawnGoal> where it.size <= 8

data DrawnFarm {
  feet: BedFeet,
  variety: Few,
  has_rest: Bool,
  chard_per_foot: Few,
  goals: DrawnGoals,
}

// The farm with only so many of its goals.
fn DrawnFarm.with_first(self, count: Size) -> Farm {
  greens = GreensFarm {
    feet: @feet,
    goals: @goals[..count].map(goal => goal.source()),
    variety: @variety,
    rest_years: if @has_rest { 1 } else { 0 },
    crops: [
      CropFigures { ..chard_figures, portions_per_foot: @chard_per_foot },
      kale_figures,
      radish_figures,
    ],
  }

  farm_file.parse(greens.source())
}

fn expect_nothing_lost(before: Plan, after: Plan) {
  for goal in before.farm.merged_goals {
    for week in 0..before.farm.season.weeks {
      expect boxes.promised(after, goal.crop, week) >= boxes.promised(before, goal.crop, week)
    }
  }
}

test "a crop's later goal takes no room from the goals above it" {
  farm = GreensFarm { feet: 20, goals: [chard_goal, kale_goal, two_chard_goal] }
  expect box_report.text(plan_of(farm.source())) == """
    BOXES for 10 shares

    Jun 3   2 crops    chard, kale
    Jun 10  2 crops    chard, kale
    Jun 17  2 crops    chard, kale
    Jun 24  2 crops    chard, kale

    Thin weeks, with fewer than 1 crop: 0 of 4

    Goals that fall short:
    chard  Jun 3 to Jun 24  too little bed space

    """
}

test "a crop's later goal for other weeks takes no room from the goals above it" {
  goals: List<Text> = [
    `{"crop": "radish", "to": "2027-06-03"}`,
    kale_goal,
    `{"crop": "radish", "portions": 2}`,
  ]
  farm = GreensFarm { feet: 12, goals }
  expect box_report.text(plan_of(farm.source())) == """
    BOXES for 10 shares

    Jun 3   2 crops    radish, kale
    Jun 10  1 crop     kale
    Jun 17  1 crop     kale
    Jun 24  1 crop     kale

    Thin weeks, with fewer than 1 crop: 0 of 4

    Goals that fall short:
    radish  Jun 3 to Jun 24  too little bed space

    """
}

test "a crop's later goal asks only for what the box still lacks" {
  farm = GreensFarm { feet: 40, goals: [chard_goal, kale_goal, two_chard_goal] }
  expect box_report.text(plan_of(farm.source())) == """
    BOXES for 10 shares

    Jun 3   2 crops    chard x2, kale
    Jun 10  2 crops    chard x2, kale
    Jun 17  2 crops    chard x2, kale
    Jun 24  2 crops    chard x2, kale

    Thin weeks, with fewer than 1 crop: 0 of 4
    Every goal is met.

    """
}

test "a crop's first goal comes first, however large it is" {
  farm = GreensFarm { feet: 20, goals: [two_chard_goal, kale_goal, chard_goal] }
  expect box_report.text(plan_of(farm.source())) == """
    BOXES for 10 shares

    Jun 3   1 crop    chard x2
    Jun 10  1 crop    chard x2
    Jun 17  1 crop    chard x2
    Jun 24  1 crop    chard x2

    Thin weeks, with fewer than 1 crop: 0 of 4

    Goals that fall short:
    kale  Jun 3 to Jun 24  too little bed space

    """
}

test "a later goal is served by a sowing that's already growing" {
  goals: List<Text> = [
    `{"crop": "chard", "to": "2027-06-03"}`,
    kale_goal,
    `{"crop": "chard", "from": "2027-06-10"}`,
  ]
  farm = GreensFarm { feet: 30, goals }
  expect space_report.text(plan_of(farm.source())) == """
    BEDS

    Bed    Where       Sowing    In the bed        Harvest window
    North  feet 1-10   chard #1  May 14 to Jun 24  Jun 3 to Jun 24
    North  feet 11-20  kale #1   May 14 to Jun 24  Jun 3 to Jun 24

    GREENHOUSE

    No trays are used.

    """
}

test "a goal at the end of the list takes no portion out of any box" (drawn: DrawnFarm) {
  for count in 0..drawn.goals.size {
    (shorter, longer) = (drawn.with_first(count), drawn.with_first(count + 1))
    in_order = plan_in_order(shorter)
    expect_nothing_lost(in_order, plan_in_order(longer))
    if not boxes.all_boxes(in_order).any(box => box.is_thin) {
      expect_nothing_lost(make_plan(shorter), make_plan(longer))
    }
  }
}

test "extras at the end of the example's goals take nothing from its staples" {
  // With 40 shares and a variety of 6, variety is put first.
  (shares, variety) = each((30, 4), (40, 6))
  staples = edited(example_farm, [
    (`"shares": 40`, "\"shares\": {shares}"),
    (`"variety": 6`, "\"variety\": {variety}"),
  ])

  last_goal = `"2027-09-28", "every_weeks": 2}`
  extras =
    `, {"crop": "lettuce", "portions": 2}, {"crop": "carrot", "from": "2027-07-01", "portions": 2}`
  before = plan_of(staples)
  after = plan_of(edited(staples, [(last_goal, last_goal + extras)]))
  expect box_report.text(after).contains("lettuce x2")
  expect_nothing_lost(before, after)
}

test "a lower goal doesn't keep a recorded sowing on feet that a higher one needs" {
  sown = [recorded("kale", ("05-01", "05-27"), (1, 10))]
  late_chard = `{"crop": "chard", "from": "2027-06-17"}`
  goals: List<Text> = [late_chard, `{"crop": "kale", "from": "2027-06-17", "to": "2027-06-17"}`]
  plan = plan_of(with_sown("2027-05-20", sown, GreensFarm { feet: 10, goals }.source()))
  expect (boxed(plan, "chard"), boxed(plan, "kale")) == ([0, 0, 1, 1], [0, 0, 0, 0])
}

test "a lower goal doesn't use up a recorded sowing that a higher one needs" {
  sown = [recorded("radish", ("05-09", "06-24"), (1, 2))]
  goals: List<Text> = [`{"crop": "radish", "from": "2027-06-24"}`, radish_goal]
  plan = plan_of(with_sown("2027-06-03", sown, GreensFarm { feet: 2, goals }.source()))
  expect boxed(plan, "radish") == [0, 0, 0, 1]
}

test "the first goal is served in full if the boxes are varied enough" {
  plan = plan_of(small_farm_with([
    (`"crop": "kale"`, `"crop": "kale", "portions": 2`),
    (`"variety": 2`, `"variety": 1`),
  ]))
  expect plan.sowings[0].portions == [2, 2, 2, 2]
}

test "a second portion gives way to a second crop" {
  greedy = (`"crop": "kale"`, `"crop": "kale", "portions": 2`)
  expect outline(plan_of(small_farm_with([greedy])))
    == ["radish 69-101 on 1-7", "radish 83-115 on 8-14", "kale 64-115 on 15-31"]
}

test "variety comes before a crop's second goal" {
  farm = GreensFarm { feet: 20, variety: 2, goals: [chard_goal, two_chard_goal, kale_goal] }
  expect box_report.text(plan_of(farm.source())) == """
    BOXES for 10 shares

    Jun 3   2 crops    chard, kale
    Jun 10  2 crops    chard, kale
    Jun 17  2 crops    chard, kale
    Jun 24  2 crops    chard, kale

    Thin weeks, with fewer than 2 crops: 0 of 4

    Goals that fall short:
    chard  Jun 3 to Jun 24  too little bed space

    """
}

test "between crops that add variety as cheaply, the higher goal for that week is chosen" {
  // Eight radishes would leave three boxes empty. With one, there's room for chard or for kale.
  goals: List<Text> = [
    `{"crop": "radish", "portions": 8, "to": "2027-06-03"}`,
    `{"crop": "chard", "to": "2027-06-03"}`,
    kale_goal,
    chard_goal,
  ]

  plan = plan_of(GreensFarm { feet: 12, goals }.source())
  expect (boxed(plan, "kale"), boxed(plan, "chard")) == ([0, 1, 1, 1], [0, 0, 0, 0])
}

test "with variety first, a recorded sowing is spread over the boxes before any is sown" {
  sown = [recorded("radish", ("05-09", "06-03"), (1, 5))]
  farm = GreensFarm { feet: 5, goals: [`{"crop": "radish", "portions": 2}`] }
  expect pickings(plan_of(with_sown("2027-05-10", sown, farm.source()))) == [[1, 1, 1, 1]]
}
