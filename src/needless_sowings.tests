// When one sowing stands in for another, and who gets the feet of the one that's dropped.

import server/scenarios { run_command }
import ./box_report
import ./fixtures {
  CropFigures, GreensFarm, boxed, chard_figures, chard_goal, example_farm, kale_farm, kale_figures,
  kale_goal, outline, past_crop, pickings, plan_of, recorded, with_sown,
}
import ./main { with_tool }
import ./plan { empty_plan, kale, radish }
import ./units { Span }

// Putting variety first sows kale for June 24 before it sows kale for the boxes before.
const chard_and_kale = GreensFarm {
  feet: 25,
  variety: 2,
  crops: [CropFigures { ..chard_figures, portions_per_foot: 2 }, kale_figures],
  goals: [`{"crop": "chard", "portions": 4, "to": "2027-06-17"}`, kale_goal],
}

test "a crop that's picked once stands in for another sowing only if its feet yield both" {
  // Each sowing has one foot, which yields three portions.
  var plan = empty_plan([(`"shares": 10`, `"shares": 1`)])
  (later, expected): (Size, List<List<Size>>) =
    each((1, [[2, 1, 0, 0]]), (2, [[2, 0, 0, 0], [0, 2, 0, 0]]))
  plan.sow(radish(), 69, [2, 0, 0, 0])
  plan.sow(radish(), 76, [0, later, 0, 0])
  expect plan.drop_needless() == (expected.size == 1)
  expect plan.sowings.map(sowing => copy sowing.portions) == expected
}

test "a crop that's picked weekly stands in only if its feet yield both in every week" {
  var plan = empty_plan([])
  (shared, count) = each((0, 1), (1, 2))
  plan.sow(kale(), 35, [1, 1, 0, 0])
  plan.sow(kale(), 64, [0, shared, 1, 1])
  _ = plan.drop_needless()
  expect plan.sowings.size == count
}

test "a sowing stays to stand in for another unless a third one needs its feet" {
  var plan = empty_plan([
    (`"feet": 40`, `"feet": 34`),
    (`"brassica": 2`, `"brassica": 0`),
    ("06-24", "07-08"),
  ])
  (kale, radish) = (plan.farm.merged_goals[0].crop, plan.farm.merged_goals[1].crop)
  (third_planted, count) = each((101, 3), (102, 2))
  plan.sow(kale, 64, [1, 0, 0, 0, 0, 0])
  plan.sow(kale, 71, [0, 1, 0, 0, 0, 0])
  plan.sow(radish, third_planted, [0, 0, 0, 0, 0, 1])
  expect plan.sowings[2].shares_feet_with(plan.sowings[0])
  _ = plan.drop_needless()
  expect plan.sowings.size == count
}

test "a sowing may stay on feet that only the dropped one needed" {
  var plan = empty_plan([
    (`"feet": 40`, `"feet": 17`),
    (`"brassica": 2`, `"brassica": 0`),
    ("06-24", "07-08"),
  ])
  unrested = plan.farm.merged_goals[0].crop
  plan.sow(unrested, 64, [1, 0, 0, 0, 0, 0])
  plan.sow(unrested, 97, [0, 0, 0, 0, 0, 1])
  expect plan.drop_needless()
  expect plan.sowings.map(sowing => sowing.in_bed) == [Span { first: 64, last: 129 }]
}

test "a sowing that another can stand in for leaves its feet to a goal that's short"
    with scenarios {
  expect box_report.text(plan_of(chard_and_kale.source())) == """
    BOXES for 10 shares

    Jun 3   2 crops        chard x3, kale
    Jun 10  2 crops        chard x3, kale
    Jun 17  2 crops        chard x3, kale
    Jun 24  1 crop   THIN  kale

    Thin weeks, with fewer than 2 crops: 1 of 4

    Goals that fall short:
    chard  Jun 3 to Jun 17  too little bed space

    """
  with_tool(() => {
    report = run_command("plan -", input: chard_and_kale.source()).stdout
    expect report.contains("kale #1") and not report.contains("kale #2")
  })
}

test "a second sowing stays if the first one's window ends too soon" {
  brief_kale = CropFigures { ..kale_figures, harvest_days: 21 }
  farm = GreensFarm { ..chard_and_kale, crops: [chard_and_kale.crops[0], brief_kale] }
  expect box_report.text(plan_of(farm.source())) == """
    BOXES for 10 shares

    Jun 3   2 crops        chard x3, kale
    Jun 10  2 crops        chard, kale
    Jun 17  2 crops        chard, kale
    Jun 24  1 crop   THIN  kale

    Thin weeks, with fewer than 2 crops: 1 of 4

    Goals that fall short:
    chard  Jun 3 to Jun 17  too little bed space

    """
}

test "the feet of a dropped sowing go to the highest goal that's short" {
  four_chard_goal = `{"crop": "chard", "portions": 4, "to": "2027-06-17"}`
  two_kale_goal = `{"crop": "kale", "portions": 2, "to": "2027-06-17"}`
  farm = GreensFarm {
    feet: 25,
    variety: 2,
    crops: [CropFigures { ..chard_figures, portions_per_foot: 2 }, kale_figures],
    goals: [four_chard_goal, kale_goal, two_kale_goal],
  }

  chard_first = plan_of(farm.source())
  expect (boxed(chard_first, "chard"), boxed(chard_first, "kale")) == ([3, 3, 3, 0], [1, 1, 1, 1])

  swapped = GreensFarm { ..farm, goals: [kale_goal, two_kale_goal, four_chard_goal] }
  kale_first = plan_of(swapped.source())
  expect (boxed(kale_first, "chard"), boxed(kale_first, "kale")) == ([1, 1, 1, 0], [2, 2, 2, 1])
}

test "what's sown for a later goal can stand in for an earlier goal's sowing" {
  goals: List<Text> = [`{"crop": "chard", "from": "2027-06-24"}`, chard_goal]
  expect outline(plan_of(GreensFarm { feet: 20, goals }.source())) == ["chard 13-54 on 11-20"]
}

test "a new sowing stays to stand in for another unless a past crop needs its feet" {
  goals: List<Text> = [`{"crop": "kale", "to": "2027-06-03"}`, kale_goal]
  (planted, expected): (Str, List<Text>) = each(
    ("06-24", ["kale 13-47 on 1-10", "kale 34-54 on 11-20"]),
    ("06-25", ["kale 13-54 on 1-10"]),
  )
  oats = past_crop("oats", "grass", "2027-{planted}", "2027-09-01", feet: (10, 10))
  farm = GreensFarm { feet: 20, goals, history: [oats] }
  expect outline(plan_of(farm.source())) == expected
}

test "a recorded sowing is neither dropped nor cleared early when another could do for both" {
  sown = [
    recorded("kale", ("05-14", "06-24"), (1, 20)),
    recorded("kale", ("05-14", "06-24"), (21, 30)),
  ]
  plan = plan_of(with_sown("2027-06-03", sown, kale_farm.source()))
  expect outline(plan) == ["kale 13-54 on 1-20", "kale 13-54 on 21-30"]
  expect pickings(plan) == [[1, 1, 1, 1], [0, 0, 0, 0]]
}

test "the example's peppers come from one sowing" {
  plan = plan_of(example_farm)
  peppers = plan.sowings.filter(sowing => sowing.crop.name == "pepper")
  expect peppers.size == 1 and peppers[0].portions.sum() == 7
}
