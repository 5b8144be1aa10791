// Farms and helpers that the tests share.

import ./farm_file
import ./plan { Plan }
import ./schedule

pub fn plan_of(source: Str) -> Plan { schedule.make_plan(farm_file.parse(source)) }

// A farm that's small enough to plan by hand. Each day gives both crops 20 degree days, so radishes
// take 25 days, and kale takes 30 after its 28 in the greenhouse. The boxes are on days 94, 101,
// 108 and 115.
pub const small_farm: Str = embed "../test/small_farm.json"

// An edit that asks for three portions of each crop in every box.
pub const three_of_each: (Str, Str) = (
  `{"crop": "kale"}, {"crop": "radish"}`,
  `{"crop": "kale", "portions": 3}, {"crop": "radish", "portions": 3}`,
)

// A farm's file with a `today`.
pub fn as_of(today: Str, source: Str) -> Text {
  source.replace(`"shares"`, "\"today\": \"{today}\", \"shares\"")
}

// A recorded sowing on some feet of the bed "North". Its dates are in 2027, and written as 05-04.
pub fn recorded(crop: Str, in_bed: (Str, Str), feet: (Int, Int), portions: Int? = none) -> Text {
  dates = "\"planted\": \"2027-{in_bed.0}\", \"cleared\": \"2027-{in_bed.1}\""
  place = "\{\"bed\": \"North\", \"from_foot\": {feet.0}, \"to_foot\": {feet.1}}"
  left = if portions is some(count) { ", \"portions\": {count}" } else { "" }
  "\{\"crop\": \"{crop}\", {dates}, \"where\": [{place}]{left}}"
}

// A farm's file with a `today`, and the sowings that were recorded by then.
pub fn with_sown(today: Str, sown: [Text], source: Str) -> Text {
  as_of(today, source).replace(`"shares"`, "\"sown\": [{sown.join(", ")}], \"shares\"")
}

// An entry in a bed's history. It has the whole bed unless it's given its first and last foot.
pub fn past_crop(
  crop: Str,
  family: Str? = none,
  planted: Str? = none,
  cleared: Str,
  feet: (Int, Int)? = none,
) -> Text {
  var fields: List<Text> = ["\"crop\": \"{crop}\""]
  if family is some(name) { fields.push("\"family\": \"{name}\"") }
  if planted is some(date) { fields.push("\"planted\": \"{date}\"") }
  fields.push("\"cleared\": \"{cleared}\"")
  if feet is some((first, last)) { fields.push("\"from_foot\": {first}, \"to_foot\": {last}") }
  "\{{fields.join(", ")}}"
}

// The small farm's file with some of its text replaced.
pub fn small_farm_with(edits: [(Str, Str)]) -> Text {
  var source: Text = small_farm
  for (before, after) in edits {
    if source.count(before) != 1 { panic("an edit matches one place in the file") }
    source = source.replace(before, after)
  }

  source
}

// A farm of one bed for 10 shares, with boxes on June 3, 10, 17 and 24. Chard and kale take 20 days
// and are picked weekly, and radishes take 25 and are picked once.
pub data GreensFarm {
  feet: Int,
  goals: List<Text>,
  variety: Int = 1,
  rest_years: Int = 1,
  chard_per_foot: Int = 1,
  chard_degree_days: Int = 200,
  kale_harvest_days: Int = 28,
  history: List<Text> = [],
}

pub fn GreensFarm.source(self) -> Text {
  """
    \{
      "season": \{"start": "2027-05-01", "first_box": "2027-06-03", "last_box": "2027-06-24"},
      "shares": 10,
      "variety": {@variety},
      "temperatures": \{"01-01": \{"low": 50, "high": 70}},
      "rest_years": \{"amaranth": {@rest_years}, "brassica": {@rest_years}, "allium": 3, "grass": 0},
      "beds": [\{"name": "North", "feet": {@feet}, "history": [{@history.join(", ")}]}],
      "crops": [
        \{
          "name": "chard", "family": "amaranth",
          "growth": \{"base": 50, "degree_days": {@chard_degree_days}, "harvest_days": 28},
          "harvest": \{"picked": "weekly", "portions_per_foot": {@chard_per_foot}}
        },
        \{
          "name": "kale", "family": "brassica",
          "growth": \{"base": 50, "degree_days": 200, "harvest_days": {@kale_harvest_days}},
          "harvest": \{"picked": "weekly", "portions_per_foot": 1}
        },
        \{
          "name": "radish", "family": "brassica",
          "growth": \{"base": 50, "degree_days": 250, "harvest_days": 28},
          "harvest": \{"picked": "once", "portions_per_foot": 8}
        }
      ],
      "goals": [{@goals.join(", ")}]
    }
    """
}

pub const chard_goal: Str = `{"crop": "chard"}`
pub const two_chard_goal: Str = `{"crop": "chard", "portions": 2}`
pub const kale_goal: Str = `{"crop": "kale"}`
pub const radish_goal: Str = `{"crop": "radish"}`
