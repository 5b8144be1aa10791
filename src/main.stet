import cli
import io
import system
import time { Date }
import ./box_report
import ./farm { Farm }
import ./farm_file
import ./plan { Plan }
import ./record
import ./schedule
import ./space_report
import ./task_list

const example_farm: Str = embed "../examples/farm.json"

// Works backward from a farm's weekly boxes to sowing dates and bed space.
type Command =
  | plan(farm: cli.FileOrDash)                // print all three reports
  | tasks(farm: cli.FileOrDash)               // list the work, week by week
  | boxes(farm: cli.FileOrDash)               // list the expected boxes, with thin weeks marked
  | space(farm: cli.FileOrDash)               // list what holds each bed, and the trays in use
  | record(farm: cli.FileOrDash, date: Date)  // print the farm file as of DATE, with what's sown
  | example                                   // print a farm file to start from

Command is cli.Cli

fn whole_report(plan: Plan) -> Text {
  [box_report.text(plan), task_list.text(plan), space_report.text(plan)].join("\n")
}

fn print(text: Str) -> u8 {
  Console.print(text.trim_end())
  0
}

// Passes on the file's text and its farm, or reports why it can't. Returns the exit code.
fn with_farm(file: cli.FileOrDash, run: fn(Str, Farm) -> u8) -> u8 {
  bytes = io.reader_or_stdin(file.path()).read_all() catch e { return io.report(2, "sowing: {e}") }
  source = bytes.utf8() else return io.report(1, "sowing: the farm file has to be saved as UTF-8")
  farm = farm_file.parse(source) catch e {
    return io.report(1, "sowing: {system.unquoted_line(e.message)}")
  }

  run(source, farm)
}

fn print_report(file: cli.FileOrDash, report: fn(Plan) -> Text) -> u8 {
  with_farm(file, (_, farm) => print(report(schedule.make_plan(farm))))
}

fn print_record(file: cli.FileOrDash, date: Date) -> u8 {
  with_farm(file, (source, farm) => {
    season = farm.season.as_of(date) catch e {
      return io.report(2, "sowing: {date} {system.unquoted_line(e.text)}")
    }

    print(record.farm_text(source, schedule.make_plan(farm), season.today))
  })
}

fn main() -> u8 {
  command = cli.read<Command>("sowing") catch e { return cli.report(e) }
  match command {
    :plan(file) => print_report(file, whole_report)
    :tasks(file) => print_report(file, task_list.text)
    :boxes(file) => print_report(file, box_report.text)
    :space(file) => print_report(file, space_report.text)
    :record(file, date) => print_record(file, date)
    :example => print(example_farm)
  }
}
