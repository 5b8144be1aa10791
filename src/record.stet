// Writes the farm file again for a later day, with the sowings that its plan has started by then.

import json
import time { Date }
import ./farm { Season }
import ./plan { Plan }
import ./rules
import ./sowing { Sowing, sowing_day }
import ./units { Day }

// What it gives each share before this day, in the first so many weeks.
spec fn picked_before(sowing: Sowing, season: Season, day: Day, weeks: Int) -> Int {
  range_list(0, weeks).sum(week => if season.first_box + 7 * week < day {
    rules.portions_from(sowing, sowing.crop.name, week)
  } else {
    0
  })
}

// What it has left for all shares on this day, or none if that's still its feet's weekly yield.
fn portions_left(plan: Plan, sowing: Sowing, today: Day) -> Size? {
  claim if sowing.crop.harvest.picked is :once {
    result is some(left)
      and left
          + plan.farm.shares * picked_before(sowing, plan.farm.season, today, sowing.portions.size)
        == rules.harvest_left(sowing)
  }

  if sowing.crop.harvest.picked is :weekly { return sowing.portions_left }

  var left = sowing.harvest_left()
  for week, portions in sowing.portions {
    invariant left + plan.farm.shares * picked_before(sowing, plan.farm.season, today, week)
      == rules.harvest_left(sowing)

    if plan.farm.season.box_day(week) < today { left -= portions * plan.farm.shares }
  }

  left
}

// The recorded sowings keep their order, which breaks ties, and the new ones follow by date.
fn started_before(plan: Plan, today: Day) -> List<Sowing> {
  started =
    plan.new_sowings().filter(sowing => sowing_day(sowing.crop, sowing.in_bed.first) < today)
  plan.recorded_sowings() + started.sorted_by(sowing => sowing.in_bed.first)
}

fn entry_text(plan: Plan, sowing: Sowing, today: Day) -> Text {
  season = plan.farm.season
  places = sowing.strips.map(strip => {
    bed = json.quote(plan.farm.beds[strip.bed].name)
    "\{\"bed\": {bed}, \"from_foot\": {strip.feet.first}, \"to_foot\": {strip.feet.last}}"
  })

  var fields: List<Text> = [
    "\"crop\": {json.quote(sowing.crop.name)}",
    "\"planted\": \"{season.date(sowing.in_bed.first)}\"",
    "\"cleared\": \"{season.date(sowing.in_bed.last)}\"",
    "\"where\": [{places.join(", ")}]",
  ]
  if portions_left(plan, sowing, today) is some(left) { fields.push("\"portions\": {left}") }
  "\{{fields.join(", ")}}"
}

// Every field but today and sown, with its value laid out as the grower had it.
fn other_fields(source: Str) -> List<Text> {
  file = json.parse(source)
  var fields = List<Text>()
  for field in file.root().entries() {
    if field.name is "today" | "sown" { continue }
    fields.push("{json.quote(field.name)}: {field.value.raw().text()}")
  }

  fields
}

// `source` is the file that the plan's farm was read from.
pub fn farm_text(source: Str, plan: Plan, today: Day) -> Text {
  lines = started_before(plan, today).map(sowing => "\n    {entry_text(plan, sowing, today)}")
  var fields = other_fields(source) catch e { panic("the file was read once already: {e}") }
  fields.push("\"today\": \"{plan.farm.season.date(today)}\"")
  fields.push(if lines.is_empty() { "\"sown\": []" } else { "\"sown\": [{lines.join(",")}\n  ]" })
  "\{\n  {fields.join(",\n  ")}\n}\n"
}
