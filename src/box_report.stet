// The expected boxes, and the goals that they miss.

import unicode
import ./boxes { Item, ShareBox }
import ./farm { Season }
import ./plan { Plan }
import ./shortfalls { Shortfall }
import ./wording { short_date }

fn box_date(season: Season, week: Int) -> Text { short_date(season, season.box_day(week)) }

fn item_text(item: Item) -> Text {
  if item.portions == 1 { item.crop.name } else { "{item.crop.name} x{item.portions}" }
}

fn box_row(date: Str, box: ShareBox) -> List<Text> {
  contents = box.items.filter(item => item.portions > 0).map(item => item_text(item))
  [
    date,
    box.variety().with_noun("crop", "crops"),
    if box.is_thin { "THIN" } else { "" },
    if contents.is_empty() { "(empty)" } else { contents.join(", ") },
  ]
}

fn shortfall_row(season: Season, run: Shortfall) -> List<Text> {
  (first, last) = (box_date(season, run.weeks.first), box_date(season, run.weeks.last))
  [run.crop, if run.weeks.length() == 1 { first } else { "{first} to {last}" }, run.cause.text()]
}

pub fn text(plan: Plan) -> Text {
  farm = plan.farm
  weekly = boxes.all_boxes(plan)
  rows = List.filled_by(weekly.size, week => box_row(box_date(farm.season, week), weekly[week]))
  var report = "BOXES for {farm.shares.with_noun("share", "shares")}\n\n"
  report.add(unicode.format_table(rows, []))
  report.add("\nThin weeks, with fewer than {farm.variety.with_noun("crop", "crops")}: ")
  report.add("{weekly.count(box => box.is_thin)} of {weekly.size}\n")

  missed = shortfalls.find(plan)
  if missed.is_empty() { return report + "Every goal is met.\n" }
  report.add("\nGoals that fall short:\n")
  report + unicode.format_table(missed.map(run => shortfall_row(farm.season, run)), [])
}
