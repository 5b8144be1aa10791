import cli
import io
import system
import ./box_report
import ./farm_file
import ./plan { Plan }
import ./schedule
import ./space_report
import ./task_list

const example_farm: Str = embed "../examples/farm.json"

// Works backward from a farm's weekly boxes to sowing dates and bed space.
type Command =
  | plan(farm: cli.FileOrDash)   // print all three reports
  | tasks(farm: cli.FileOrDash)  // list the work, week by week
  | boxes(farm: cli.FileOrDash)  // list the expected boxes, with thin weeks marked
  | space(farm: cli.FileOrDash)  // list what holds each bed, and the trays in use
  | example                      // print a farm file to start from

Command is cli.Cli

fn whole_report(plan: Plan) -> Text {
  [box_report.text(plan), task_list.text(plan), space_report.text(plan)].join("\n")
}

fn print(text: Str) -> u8 {
  Console.print(text.trim_end())
  0
}

fn print_report(file: cli.FileOrDash, report: fn(Plan) -> Text) -> u8 {
  bytes = io.reader_or_stdin(file.path()).read_all() catch e { return io.report(2, "sowing: {e}") }
  source = bytes.utf8() else return io.report(1, "sowing: the farm file has to be saved as UTF-8")
  farm = farm_file.parse(source) catch e {
    return io.report(1, "sowing: {system.unquoted_line(e.message)}")
  }

  print(report(schedule.make_plan(farm)))
}

fn main() -> u8 {
  command = cli.read<Command>("sowing") catch e { return cli.report(e) }
  match command {
    :plan(file) => print_report(file, whole_report)
    :tasks(file) => print_report(file, task_list.text)
    :boxes(file) => print_report(file, box_report.text)
    :space(file) => print_report(file, space_report.text)
    :example => print(example_farm)
  }
}
