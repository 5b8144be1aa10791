# Sowing for Weekly Shares

`sowing` works backward from a farm's weekly vegetable boxes. It schedules repeated sowings by the
warmth that each crop needs, fits them into beds around the rotation, and reserves greenhouse trays.

    stet build -o tmp/sowing
    tmp/sowing example > tmp/farm.json   # a farm to edit. Its crop figures are only illustrations
    tmp/sowing boxes tmp/farm.json       # the expected boxes, thin weeks and missed goals
    tmp/sowing tasks tmp/farm.json       # the work, week by week
    tmp/sowing space tmp/farm.json       # what holds each bed, and the trays in use
    tmp/sowing plan tmp/farm.json        # all three
    tmp/sowing record tmp/farm.json 2027-06-14 > tmp/june.json   # the farm as of that day, to replan

Some lines from the example's boxes and tasks:

    Sep 16  6 crops        lettuce, tomato x2, carrot, kale, zucchini, pepper
    Sep 23  4 crops  THIN  lettuce, carrot, kale, pepper

    Goals that fall short:
    carrot  Jun 17 to Jun 24  no sowing date has it ready then
    bean    Aug 5 to Aug 26   too little bed space

    Week of 2027-03-22
      Mon Mar 22  start       lettuce #1 in 1 tray of 128, to go out on Apr 19

A file named `-` is standard input. It exits with 0 for a plan, even a thin one, with 1 for a mistake
in the farm file, with 2 for a wrong command or date or a file that can't be read, and with 101 if the
report can't be written, as on a full disk. It writes no files.

## The farm file

It's JSON, like [examples/farm.json](examples/farm.json). Fields in *italics* may be left out.

| Field | What it says |
|-|-|
| season | `start` is the first day to sow anything, and *field_opens* the first to plant in a bed. Boxes go out every 7 days from `first_box` until `last_box`. |
| shares | How many boxes there are each week. |
| variety | A box with fewer different crops than this is thin. |
| *trays* | How many trays the greenhouse holds at once. None, if it's left out. |
| temperatures | The typical `low` and `high` by month and day. List every day or just some, and the rest are filled in along straight lines. Use Fahrenheit or Celsius throughout the file. |
| rest_years | For each plant family, the years from its clearing until it may return to the same feet. |
| beds | Each has a `name`, its `feet` and a *history* of past crops. |
| crops | Each has a `name`, a `family`, its `growth` and `harvest`, and *seedlings* if it's transplanted. |
| goals | Most important first. A later goal for a crop gets only the room that the goals above it leave. Each asks for *portions* (1) of a `crop` in each box *from* one date *to* another (all season), once in *every_weeks* (1). |
| *today* | The day to plan from. It's `start` or later, and has a box left. |
| *sown* | The recorded sowings, which were started before `today`. It needs `today`. |

| Within those | What it says |
|-|-|
| history | The `crop`, its *family* if it isn't in crops, the dates that it was or will be *planted* and `cleared`, and *from_foot* and *to_foot* if it had only part of the bed. Feet count from 1. |
| growth | It needs `degree_days` of warmth, from the day that it goes in the bed. A day gives the mean of its low and high, each held to *ceiling*, less `base`. It can then be picked for `harvest_days`. A typical low below *coldest* or high above *hottest* ends it, so leave a margin for real frosts. |
| harvest | `portions_per_foot`, either in all if it's `"picked": "once"`, or for each box if `"weekly"`. Allow for losses here. |
| seedlings | The `days` in the greenhouse, the `cells_per_foot` to sow with spares included, and the `cells_per_tray`. |
| sown | The `crop`, the date that it was or will be `planted` in the bed, and `cleared`. `where` lists its feet, each as a `bed` with *from_foot* and *to_foot* as in history. *portions* is what it has left for all shares, in all if it's picked once or else each week, and is its feet's whole yield by default. |

To save feet for garlic or a cover crop, put it in the bed's history with the day that it goes in:

    {"crop": "garlic", "family": "allium", "planted": "2027-10-15", "cleared": "2028-07-15"}

It holds them from `planted` to `cleared`, both days included, and without `planted`, on every day until
it's cleared. Sowings can use them before then, but one of the same family has to be gone a whole rest
earlier. Any past crop has a task to clear it, if that's due from `today` to `last_box`, and none to plant it.

## How it plans

It takes the goals in order, and for each box that still needs the crop, sows on the latest day that
has room. If that leaves thin weeks, it plans again with variety first: one portion each of the
crops that take least bed space, spread over all the weeks, and only then the rest of the goals. It
keeps the plan whose thin boxes lack fewer crops in all.

In its turn, a goal also gets whatever the crop's sowings can spare, and such a sowing stays in the bed
longer if nothing needs its feet. If one sowing can give all of another's portions in that way, the
other is dropped, and its feet and trays are offered to the goals from the top. It never moves or
enlarges a sowing, so a better plan may exist.

## Replanning in season

`sowing record FARM DATE` prints the farm file with `today` set to DATE, and with a line in `sown` for
each sowing that its plan starts before then:

    {"crop": "kale", "planted": "2027-04-24", "cleared": "2027-06-24", "where": [{"bed": "South 4", "from_foot": 1, "to_foot": 50}]}

Save that under a new name, correct it to what really happened, and plan from it. For a sowing that
failed, set `cleared` to a day before `today`. For a poor one, lower its `portions`. Remove one that
never reached the bed. An entry that breaks the rules on dates, feet, rests, yields or trays is a
mistake, which names its crop and planting date.

Typical weather doesn't end a recorded sowing on a day that it has lived through: one before `today`, and
no later than its `cleared`. Those days give their warmth as usual.

Nothing new is started before `today`, and the boxes, tasks and trays are shown from then on. A recorded
sowing holds its feet and trays whether or not a goal wants it. In a goal's turn, its boxes draw on the
recorded sowings before anything is sown, earliest box first. They take those that are due to be in the
bed, soonest cleared first, and then those that can stay longer. A box that only an earlier start could
have filled is short because it's `too late to sow it`. What isn't yet sown is planned afresh, so it
can differ from the old plan even if nothing was corrected.

**Sowings aren't pooled, so one more share can empty the boxes.** Every share gets the same box, and a sowing
is picked only if it alone can give each share a whole portion. One that was sized for 40 shares gives nothing
to 41, even if there's another like it. Lowering its `portions` below `shares` does the same. Where it's too
late to sow more, `boxes` gives the most that one recorded sowing has ripe in the bed and not promised, for
that week if it's picked weekly, and otherwise in all:

    pepper  Aug 12 to Sep 23  too late to sow it; a ripe sowing has only 40 portions left

## What's proved, and what's tested

The proofs are about the plan, once the file is read and before anything is printed. They don't say that
it's a good plan: one that sows nothing new would keep every rule for sowings and boxes below.

Proved of every sowing, recorded or new (src/plan.stet and src/schedule.stet). These rules are written
apart from the planner, in src/rules.stet and src/growth.stet, and call none of its code.
- No foot of bed holds two sowings at once, or a sowing and a past crop. No sowing runs off its bed.
- A family never returns to a foot before its rest ends, between two sowings, or between a sowing and a
  past crop in either order. Past crops aren't checked against one another, even those still to be planted.
- Nothing is sown before `start`, or goes in a bed before `field_opens`.
- Nothing new is started before `today`, and only the goals' crops are newly sown.
- A recorded sowing keeps its crop, feet and planting day, and is never cleared early. It stays longer
  only for a picking. If it was cleared before `today`, it gives nothing.
- A sowing is picked only during its harvest window, and a new one is cleared at its last picking. The
  window opens once the crop has its warmth, and ends after `harvest_days` or when the typical weather
  would end the crop. From its planting on, that weather counts on every day but those that a recorded
  sowing has lived through, so on all of them from `today`.
- A sowing never promises more whole portions than its feet yield, or than it's recorded to have left.
- Every seedling has a cell, and no day from `today` on needs more trays than there are.
- No new sowing is needless. It would be if one other sowing of its crop could give all of its portions
  too, within that other's window and yield, and without taking feet or a rest that anything else needs.
  Dropping a needless sowing leaves every box as it was.

Proved of every week's box (src/boxes.stet):
- It holds just what the sowings put in it, and no more of a crop than the largest goal for that week.
- Each crop in it has a sowing that's in the bed, and in its window, on that day. Those sowings have
  enough whole portions for every share.
- A crop that's picked once is never promised twice: no run of boxes holds more of it than the sowings
  that are ready in those weeks have.
- It's marked thin exactly when it has fewer different crops than `variety`.

Proved of the list of tasks (src/task_list.stet):
- Every past crop that's due out from `today` to `last_box` has a task to clear it on that day. The task's
  wording and the rest of the list are only tested.

Proved of a farm file that's accepted (src/farm_file.stet, src/sown_list.stet and src/schedule.stet):
- The plan uses the file's shares, variety, trays and `today`, and its figures for each crop and rest.
- No bed, past crop or recorded sowing is lost. Each bed keeps its length, each past crop its family, dates
  and feet, and each recorded sowing its crop, dates, feet and portions.
- Planning always ends, and never crashes unless memory runs out. That doesn't limit how long it takes.

Only tested:
- **The rest of reading the file.** That's decoding the JSON, the season's dates, each day's filled-in
  temperatures, and the goals: that none is lost, and each has the crop, weeks, portions and rank that you
  gave it. The rules above take all of these as they were read.
- **Refusals.** That a sound file is accepted, and that one is refused if its names or families disagree,
  or a past crop is planted after it's cleared.
- **All that's printed.** That's the reports, the causes of missed goals, and the file that `record` prints,
  including that it's accepted as a farm file. So is the promise that reading and printing never crash.
- **How well goals are met.** It's proved that the planner goes on sowing a crop for a box until the goal is
  met or it finds no room. It's only tested that it finds all the room and every spare portion, that every
  goal gets its turn, and that a last goal takes nothing from those above it while no week is thin.
- **Thrift and speed.** That boxes draw on recorded sowings first and in the right order, that a sowing
  takes no more feet or trays than it needs, and how long a large farm takes.

test/audit.py checks the printed plans with none of the program's code, on 100 variations of the example
and 200 farms with invented crops, climates and seasons. It follows the printed tasks foot by foot, checks
each rule again, and compares every other report with what it found. Where a box falls short, it
tries every planting day and every sowing, to confirm the cause, that no further sowing would fit,
and that none has a portion to spare. It also plans each farm again one goal at a time, with no week
thin, to see that no box loses a portion. test/audit_replans.py records 100 such farms twice each, fails
and alters their sowings, gives them a day of harsh weather, and audits the new plans in the same way. It
also mistypes entries, to see that just the unsound ones are refused. test/audit_dated.py gives past crops
planting dates, and runs the first audit on 120 such farms and the second on 80. test/audit_rests.py audits
200 crowded farms whose rests end or begin among the boxes. test/size.py runs very large farms, and
test/goal_order.py times a goal for each crop and box in several orders, and checks that no plan has changed.
