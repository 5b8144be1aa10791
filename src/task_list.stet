// The work that a plan takes, week by week.

import ./boxes
import ./farm { Bed, Farm, PastCrop }
import ./plan { Plan }
import ./sowing { Sowing, sowing_day }
import ./units { Day }
import ./wording { feet_text, month_and_day, short_date }

// In the order that they're done within a day.
type Job = start | sow | transplant | pick | pack | clear

data Task { day: Day, job: Job, details: Text }

const weekday_names = ["Mon", "Tue", "Wed", "Thu", "Fri", "Sat", "Sun"]

fn place_of(sowing: Sowing, farm: Farm) -> Text {
  sowing.strips.map(strip => "{farm.beds[strip.bed].name} {feet_text(strip.feet)}").join(" and ")
}

// Those that are still to do. A recorded sowing has had some of its tasks done before today.
fn sowing_tasks(sowing: Sowing, label: Str, farm: Farm) -> List<Task> {
  (planted, place) = (sowing.in_bed.first, place_of(sowing, farm))
  var tasks = List<Task>()
  if sowing.crop.seedlings is some(seedlings) {
    trays = "{sowing.trays.with_noun("tray", "trays")} of {seedlings.cells_per_tray}"
    details = "{label} in {trays}, to go out on {short_date(farm.season, planted)}"
    tasks.push(Task { day: sowing_day(sowing.crop, planted), job: :start, details })
    tasks.push(Task { day: planted, job: :transplant, details: "{label} to {place}" })
  } else {
    tasks.push(Task { day: planted, job: :sow, details: "{label} in {place}" })
  }

  for week, portions in sowing.portions {
    if portions == 0 { continue }
    details = "{label}, {(portions * farm.shares).with_noun("portion", "portions")} from {place}"
    tasks.push(Task { day: farm.season.box_day(week), job: :pick, details })
  }

  tasks.push(Task { day: sowing.in_bed.last, job: :clear, details: "{label} from {place}" })
  tasks.retain(task => task.day >= farm.season.today)
  tasks
}

fn clearing_task(past: PastCrop, bed: Bed) -> Task {
  details = "{past.name} from {bed.name} {feet_text(past.feet)}"
  Task { day: past.cleared, job: :clear, details }
}

// The plan counts on past crops being gone when the grower said they would be. So each one that's
// due out from today to the last box has a task to clear it.
spec fn is_every_past_crop_cleared(tasks: [Task], farm: Farm) -> Bool {
  every bed in farm.beds {
    every past in bed.history {
      if farm.season.today <= past.cleared < farm.season.weather.size {
        any task in tasks {
          task.day == past.cleared
            and task.job is :clear
            and task.details == clearing_task(past, bed).details
        }
      }
    }
  }
}

fn past_crop_tasks(farm: Farm) -> List<Task> {
  claim is_every_past_crop_cleared(result, farm)

  var tasks = List<Task>()
  for bed in farm.beds {
    for past in bed.history {
      if farm.season.today <= past.cleared < farm.season.weather.size {
        tasks.push(clearing_task(past, bed))
      }
    }
  }

  tasks
}

fn packing_tasks(plan: Plan) -> List<Task> {
  List.filled_by(plan.farm.season.weeks, week => {
    box = boxes.box_for(plan, week)
    count = plan.farm.shares.with_noun("box", "boxes")
    mark = if box.is_thin { " (THIN)" } else { "" }
    details = "{count} of {box.variety().with_noun("crop", "crops")}{mark}"
    Task { day: plan.farm.season.box_day(week), job: :pack, details }
  })
}

fn all_tasks(plan: Plan) -> List<Task> {
  claim is_every_past_crop_cleared(result, plan.farm)

  var tasks = past_crop_tasks(plan.farm) + packing_tasks(plan)
  for at, label in wording.labels(plan.sowings) {
    tasks.append(sowing_tasks(plan.sowings[at], label, plan.farm))
  }

  tasks.sort_by(task => (task.day, Int(task.job)))
  tasks
}

pub fn text(plan: Plan) -> Text {
  season = plan.farm.season
  var report = "TASKS\n"
  for week in all_tasks(plan).chunks_by(task => season.date(task.day).monday()) {
    report.add("\nWeek of {season.date(week[0].day).monday()}\n")
    for task in week {
      date = season.date(task.day)
      when = "{weekday_names[date.weekday() - 1]} {month_and_day(date)}"
      report.add("  {when.pad_end(10)}  {task.job.name.pad_end(10)}  {task.details}\n")
    }
  }

  report
}
