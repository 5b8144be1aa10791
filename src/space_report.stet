// What holds each bed, and how full the greenhouse gets.

import unicode
import ./farm { Season }
import ./greenhouse { peak_trays }
import ./plan { Plan }
import ./units { Span }
import ./wording { feet_text, short_date }

fn dates_text(season: Season, days: Span) -> Text {
  "{short_date(season, days.first)} to {short_date(season, days.last)}"
}

data Plot { feet: Span, in_bed: Span, window: Span?, label: Text }

fn plots_by_bed(plan: Plan) -> List<List<Plot>> {
  var by_bed = List.filled(plan.farm.beds.size, List<Plot>())
  for at, label in wording.labels(plan.sowings) {
    sowing = plan.sowings[at]
    for strip in sowing.strips {
      by_bed[strip.bed].push(Plot {
        feet: strip.feet,
        in_bed: sowing.in_bed,
        window: sowing.window,
        label,
      })
    }
  }

  by_bed
}

fn beds_text(plan: Plan) -> Text {
  season = plan.farm.season
  var rows: List<List<Text>> = [["Bed", "Where", "Sowing", "In the bed", "Harvest window"]]
  for at, plots in plots_by_bed(plan) {
    bed = plan.farm.beds[at]
    if plots.is_empty() { rows.push([bed.name, "", "(none)"]) }
    for plot in plots.sorted_by(one => (one.feet.first, one.in_bed.first)) {
      rows.push([
        bed.name,
        feet_text(plot.feet),
        plot.label,
        dates_text(season, plot.in_bed),
        if plot.window is some(window) { dates_text(season, window) } else { "none" },
      ])
    }
  }

  "BEDS\n\n" + unicode.format_table(rows, [])
}

fn greenhouse_text(plan: Plan) -> Text {
  season = plan.farm.season
  days = List.filled_by(season.weather.size, day => day)
  var rows: List<List<Text>> = [["Week of", "Trays in use"]]
  for week in days.chunks_by(day => season.date(day).monday()) {
    (first, last) = (max(week[0], season.today), week[week.size - 1])
    if first > last { continue }

    peak = peak_trays(plan.sowings, Span { first, last })
    if peak > 0 {
      rows.push(["{season.date(week[0]).monday()}", "{peak} of {plan.farm.trays}"])
    }
  }

  if rows.size == 1 { return "GREENHOUSE\n\nNo trays are used.\n" }
  "GREENHOUSE\n\n" + unicode.format_table(rows, [:left, :right])
}

pub fn text(plan: Plan) -> Text { "{beds_text(plan)}\n{greenhouse_text(plan)}" }
