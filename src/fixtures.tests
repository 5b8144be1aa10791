// The farms and helpers that the tests share.

import ./boxes
import ./farm { Picked }
import ./farm_file
import ./plan { Plan }
import ./schedule
import ./sowing { Sowing }
import ./strips { Strip }
import ./units { Day, Span }

pub fn plan_of(source: Str) -> Plan { schedule.make_plan(farm_file.parse(source)) }

// Each sowing as its crop, its days in the bed and its feet.
pub fn outline(plan: Plan) -> List<Text> {
  plan.sowings.map(sowing => {
    feet = sowing.strips.map(strip => "{strip.feet.first}-{strip.feet.last}").join(",")
    "{sowing.crop.name} {sowing.in_bed.first}-{sowing.in_bed.last} on {feet}"
  })
}

// What each share gets of the crop, week by week.
pub fn boxed(plan: Plan, name: Str) -> List<Size> {
  goal =
    plan.farm.merged_goals.first_where(one => one.crop.name == name) else panic("it has a goal")
  List.filled_by(plan.farm.season.weeks, week => boxes.promised(plan, goal.crop, week))
}

// What each sowing gives a share, week by week.
pub fn pickings(plan: Plan) -> List<List<Size>> { plan.sowings.map(sowing => copy sowing.portions) }

// A file with some of its text replaced. An edit that doesn't match exactly once fails the test.
pub fn edited(source: Str, edits: [(Str, Str)]) -> Text {
  var text: Text = source
  for (before, after) in edits {
    if text.count(before) != 1 { panic("an edit matches one place in the file") }
    text = text.replace(before, after)
  }

  text
}

// A farm's file with a `today`.
pub fn as_of(today: Str, source: Str) -> Text {
  edited(source, [(`"shares"`, "\"today\": \"{today}\", \"shares\"")])
}

// A farm's file with a `today`, and the sowings that were recorded by then.
pub fn with_sown(today: Str, sown: [Text], source: Str) -> Text {
  edited(as_of(today, source), [(`"shares"`, "\"sown\": [{sown.join(", ")}], \"shares\"")])
}

// A recorded sowing on some feet of the bed "North". Its dates are in 2027, and written as 05-04.
pub fn recorded(crop: Str, in_bed: (Str, Str), feet: (Int, Int), portions: Int? = none) -> Text {
  dates = "\"planted\": \"2027-{in_bed.0}\", \"cleared\": \"2027-{in_bed.1}\""
  place = "\{\"bed\": \"North\", \"from_foot\": {feet.0}, \"to_foot\": {feet.1}}"
  "\{\"crop\": \"{crop}\", {dates}, \"where\": [{place}]{optional_field("portions", portions)}}"
}

// An entry in a bed's history. It has the whole bed unless it's given its first and last foot.
pub fn past_crop(
  crop: Str,
  family: Str? = none,
  planted: Str? = none,
  cleared: Str,
  feet: (Int, Int)? = none,
) -> Text {
  var fields: List<Text> = ["\"crop\": \"{crop}\""]
  if family is some(name) { fields.push("\"family\": \"{name}\"") }
  if planted is some(date) { fields.push("\"planted\": \"{date}\"") }
  fields.push("\"cleared\": \"{cleared}\"")
  if feet is some((first, last)) { fields.push("\"from_foot\": {first}, \"to_foot\": {last}") }
  "\{{fields.join(", ")}}"
}

pub const example_farm: Str = embed "../examples/farm.json"

// A farm that's small enough to plan by hand. Each day gives both crops 20 degree days, so radishes
// take 25 days, and kale takes 30 after its 28 in the greenhouse. The boxes are on days 94, 101,
// 108 and 115.
pub const small_farm: Str = embed "../test/small_farm.json"

pub fn small_farm_with(edits: [(Str, Str)]) -> Text { edited(small_farm, edits) }

// A sowing of the small farm's kale. It's in the greenhouse for the 28 days before `planted`, and
// then on feet 1 to 10 for 50 more.
pub fn kale_sowing(planted: Day, trays: Size) -> Sowing {
  Sowing {
    crop: farm_file.parse(small_farm).merged_goals[0].crop,
    in_bed: Span { first: planted, last: planted + 50 },
    window: Span { first: planted + 30, last: planted + 50 },
    strips: [Strip { bed: 0, feet: Span { first: 1, last: 10 } }],
    trays,
    portions: [],
  }
}

// An edit that asks for three portions of each of the small farm's crops in every box.
pub const three_of_each: (Str, Str) = (
  `{"crop": "kale"}, {"crop": "radish"}`,
  `{"crop": "kale", "portions": 3}, {"crop": "radish", "portions": 3}`,
)

// A farm of one bed, with boxes on June 3, 10, 17 and 24. Each day gives its crops 10 degree days.
pub data GreensFarm {
  feet: Int,
  goals: List<Text>,
  history: List<Text> = [],
  crops: List<CropFigures> = [chard_figures, kale_figures, radish_figures],
  shares: Int = 10,
  variety: Int = 1,
  trays: Int? = none,
  rest_years: Int = 1,
  last_box: Text = "2027-06-24",
  temperatures: Text = `"01-01": {"low": 50, "high": 70}`,
}

pub fn GreensFarm.source(self) -> Text {
  """
    \{
      "season": \{"start": "2027-05-01", "first_box": "2027-06-03", "last_box": "{@last_box}"},
      "shares": {@shares},
      "variety": {@variety}{optional_field("trays", @trays)},
      "temperatures": \{{@temperatures}},
      "rest_years": \{
        "amaranth": {@rest_years}, "brassica": {@rest_years},
        "allium": 3, "aster": 1, "grass": 0
      },
      "beds": [\{"name": "North", "feet": {@feet}, "history": [{@history.join(", ")}]}],
      "crops": [{@crops.map(crop => crop.source()).join(", ")}],
      "goals": [{@goals.join(", ")}]
    }
    """
}

// A crop of the greens farm. Unless it's changed, it takes 20 days and is picked weekly.
pub data CropFigures {
  name: Text,
  family: Text,
  degree_days: Int = 200,
  harvest_days: Int = 28,
  ceiling: Int? = none,
  coldest: Int? = none,
  hottest: Int? = none,
  picked: Picked = :weekly,
  portions_per_foot: Int = 1,
  seedling_days: Int? = none,  // if it's transplanted, a tray holds the seedlings for 10 feet
}

fn CropFigures.source(self) -> Text {
  growth = "\"base\": 50, \"degree_days\": {@degree_days}, \"harvest_days\": {@harvest_days}"
  limits = optional_field("ceiling", @ceiling)
    + optional_field("coldest", @coldest)
    + optional_field("hottest", @hottest)
  var fields: List<Text> = [
    "\"name\": \"{@name}\", \"family\": \"{@family}\"",
    "\"growth\": \{{growth}{limits}}",
    "\"harvest\": \{\"picked\": \"{@picked.name}\", \"portions_per_foot\": {@portions_per_foot}}",
  ]
  if @seedling_days is some(days) {
    fields.push("\"seedlings\": \{\"days\": {days}, \"cells_per_foot\": 1, \"cells_per_tray\": 10}")
  }

  "\{{fields.join(", ")}}"
}

// The text to add after another field, which is empty if there's no number.
fn optional_field(name: Str, number: Int?) -> Text {
  if number is some(given) { ", \"{name}\": {given}" } else { "" }
}

pub const chard_figures = CropFigures { name: "chard", family: "amaranth" }
pub const kale_figures = CropFigures { name: "kale", family: "brassica" }

pub const radish_figures = CropFigures {
  name: "radish",
  family: "brassica",
  degree_days: 250,
  picked: :once,
  portions_per_foot: 8,
}

pub const chard_goal: Str = `{"crop": "chard"}`
pub const two_chard_goal: Str = `{"crop": "chard", "portions": 2}`
pub const kale_goal: Str = `{"crop": "kale"}`
pub const radish_goal: Str = `{"crop": "radish"}`

pub const kale_farm = GreensFarm { feet: 40, goals: [kale_goal] }

// Ten feet for kale, in a bed that has this past crop.
pub fn kale_around(past: Str) -> Text {
  GreensFarm { feet: 10, goals: [kale_goal], history: [past] }.source()
}
