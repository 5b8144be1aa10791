# Sowing for Weekly Shares

`sowing` is a command for growers who pack a box of vegetables for their subscribers every week. You
describe your beds, your crops, your typical temperatures and what you want in the boxes. It works backward
from each box to say what to sow, when and where. It fits the sowings around your crop rotation, reserves
greenhouse trays for the seedlings, and marks the weeks whose boxes will be thin.

## Planning a season

Build the command in this folder with `stet build -o tmp/sowing`. Then have it print a farm file to start
from. The example's crop figures are only illustrations, so replace them with your own.

    $ tmp/sowing example > tmp/farm.json

`boxes` shows what each subscriber gets, week by week. It ends with the goals that the plan misses, and why.

    $ tmp/sowing boxes tmp/farm.json | head -n 6
    BOXES for 40 shares

    Jun 3   5 crops  THIN  lettuce, kale, radish, spinach, scallion
    Jun 10  5 crops  THIN  lettuce, kale, radish, spinach, scallion
    Jun 17  5 crops  THIN  lettuce, kale, pea, radish, scallion
    Jun 24  6 crops        lettuce, kale, pea, radish, beet, scallion
    $ tmp/sowing boxes tmp/farm.json | tail -n 7
    Thin weeks, with fewer than 6 crops: 4 of 22

    Goals that fall short:
    carrot  Jun 17 to Jun 24  no sowing date has it ready then
    bean    Aug 5 to Aug 26   too little bed space
    bean    Sep 9             too little bed space
    beet    Sep 16            too little bed space

`tasks` lists the work for each week.

    $ tmp/sowing tasks tmp/farm.json | head -n 8
    TASKS

    Week of 2027-03-08
      Tue Mar 9   start       scallion #1 in 2 trays of 128, to go out on Apr 13

    Week of 2027-03-22
      Mon Mar 22  start       lettuce #1 in 1 tray of 128, to go out on Apr 19
      Sat Mar 27  start       kale #1 in 2 trays of 72, to go out on Apr 24

`space` shows what holds each bed, and then how many trays are in use.

    $ tmp/sowing space tmp/farm.json | head -n 6
    BEDS

    Bed      Where         Sowing       In the bed        Harvest window
    North 1  feet 1-67     spinach #1   Apr 25 to Jun 10  Jun 3 to Jun 16
    North 1  feet 1-67     carrot #3    Jun 24 to Sep 2   Aug 12 to Sep 8
    North 1  feet 68-147   carrot #2    May 20 to Aug 5   Jul 15 to Aug 11

`plan` prints all three reports. The command writes no files, and reads standard input if you give `-` as
the file. It exits with 0 for a plan, even a thin one, and with 1 for a mistake in the farm file. It exits
with 2 for a wrong command or date or a file that can't be read, and with 101 if the report can't be
written, as on a full disk.

## The farm file

The farm file is JSON, like [examples/farm.json](examples/farm.json). Fields in *italics* may be left out.

| Field | What it says |
|-|-|
| season | `start` is the first day to sow anything, and *field_opens* the first to plant in a bed. Boxes go out every 7 days from `first_box` until `last_box`. |
| shares | How many boxes there are each week. |
| variety | A box with fewer different crops than this is thin. |
| *trays* | How many trays the greenhouse holds at once. None, if it's left out. |
| temperatures | The typical `low` and `high` by month and day. List every day or just some, and the rest are filled in along straight lines. Use Fahrenheit or Celsius throughout the file. |
| rest_years | For each plant family, the years from its clearing until it may return to the same feet. |
| beds | Each has a `name`, its `feet` and a *history* of past crops. |
| crops | Each has a `name`, a `family`, its `growth` and `harvest`, and *seedlings* if it's transplanted. |
| goals | Most important first. A later goal for a crop gets only the room that the goals above it leave. Each asks for *portions* (1) of a `crop` in each box *from* one date *to* another (all season), once in *every_weeks* (1). |
| *today* | The day to plan from. It's `start` or later, and has a box left. |
| *sown* | The recorded sowings, which were started before `today`. It needs `today`. |

| Within those | What it says |
|-|-|
| history | The `crop`, its *family* if it isn't in crops, the dates that it was or will be *planted* and `cleared`, and *from_foot* and *to_foot* if it had only part of the bed. Feet count from 1. |
| growth | It needs `degree_days` of warmth, from the day that it goes in the bed. A day gives the mean of its low and high, each held to *ceiling*, less `base`. It can then be picked for `harvest_days`. A typical low below *coldest* or high above *hottest* ends it, so leave a margin for real frosts. |
| harvest | `portions_per_foot`, either in all if it's `"picked": "once"`, or for each box if `"weekly"`. Allow for losses here. |
| seedlings | The `days` in the greenhouse, the `cells_per_foot` to sow with spares included, and the `cells_per_tray`. |
| sown | The `crop`, the date that it was or will be `planted` in the bed, and `cleared`. `where` lists its feet, each as a `bed` with *from_foot* and *to_foot* as in history. *portions* is what it has left for all shares, in all if it's picked once or else each week, and is its feet's whole yield by default. |

To save feet for garlic or a cover crop, put it in the bed's history with the day that it goes in:

    {"crop": "garlic", "family": "allium", "planted": "2027-10-15", "cleared": "2028-07-15"}

It holds them from `planted` to `cleared`, both days included, and without `planted`, on every day until
it's cleared. Sowings can use them before then, but one of the same family has to be gone a whole rest
earlier. Any past crop has a task to clear it, if that's due from `today` to `last_box`, and none to plant it.

## How it plans

The planner takes the goals in order, and for each box that still needs the crop, sows on the latest day that
has room. If that leaves thin weeks, it plans again with variety first: one portion each of the
crops that take least bed space, spread over all the weeks, and only then the rest of the goals. It
keeps the plan whose thin boxes lack fewer crops in all.

In its turn, a goal also gets whatever the crop's sowings can spare, and such a sowing stays in the bed
longer if nothing needs its feet. If one sowing can give all of another's portions in that way, the
other is dropped, and its feet and trays are offered to the goals from the top. The planner never moves or
enlarges a sowing, so a better plan may exist.

## Replanning in season

`record` prints the farm file as of a date. It sets `today` to that date, and adds a line to `sown` for each
sowing that the plan starts before then. Save it under a new name.

    $ tmp/sowing record tmp/farm.json 2027-06-14 > tmp/june.json
    $ grep -m 1 planted tmp/june.json
        {"crop": "scallion", "planted": "2027-04-13", "cleared": "2027-06-24", "where": [{"bed": "North 2", "from_foot": 1, "to_foot": 40}], "portions": 80},

**Run `record` before you edit anything,** since it records the plan of the file as it stands. If you change
the shares first, say, it records sowings that you were never told to make. **Use it to move `today` on, too.**
Moving `today` by hand forgets what was sown meanwhile, so the new plan may sow over it.

Then correct the new file to what really happened, and plan from it.
- If a sowing failed, set its `cleared` to a day before `today`.
- If you sowed again on a failed sowing's feet, replace the failed entry with the new one. Listing both is
  refused if it breaks the family's rest.
- If a sowing is poor, lower its `portions`.
- If a sowing never reached the bed, remove its entry.

An entry that breaks the rules on dates, feet, rests, yields or trays is refused, with a message that names
its crop and planting date.

Typical weather doesn't end a recorded sowing on a day that it has lived through: one before `today`, and
no later than its `cleared`. Those days give their warmth as usual.

Nothing new is started before `today`, and the boxes, tasks and trays are shown from then on. A recorded
sowing holds its feet and trays whether or not a goal wants it. In a goal's turn, its boxes draw on the
recorded sowings before anything is sown, earliest box first. They take those that are due to be in the
bed, soonest cleared first, and then those that can stay longer. A box that only an earlier start could
have filled is short because it's `too late to sow it`. What isn't yet sown is planned afresh, so it
can differ from the old plan even if nothing was corrected.

**Sowings aren't pooled, so one more share can empty the boxes.** Every share gets the same box, and a sowing
is made or picked only if it alone can give each share a whole portion. One that was sized for 40 shares gives
nothing to 41, even if there's another like it. Lowering its `portions` below `shares` does the same. Where it's
too late to sow more, `boxes` gives the most that one recorded sowing has ripe in the bed and not promised, for
that week if it's picked weekly, and otherwise in all.

    $ sed 's/"shares": 40/"shares": 41/' tmp/june.json | tmp/sowing boxes - | grep ^pepper
    pepper    Aug 12 to Sep 23  too late to sow it; a ripe sowing has only 40 portions left

## What's proved, and what's tested

The proofs are about the plan, once the file is read and before anything is printed. They don't say that
it's a good plan: one that sows nothing new would keep every rule for sowings and boxes below.

These rules are proved of every sowing, whether it's recorded or new. They're written apart from the planner,
in src/rules.stet and src/growth.stet, and call none of its code.
- No foot of bed holds two sowings at once, or a sowing and a past crop. No sowing runs off its bed.
- A family never returns to a foot before its rest ends, between two sowings, or between a sowing and a
  past crop in either order. Past crops aren't checked against one another, even those still to be planted.
- Nothing is sown before `start`, or goes in a bed before `field_opens`.
- Nothing new is started before `today`, and only the goals' crops are newly sown.
- A recorded sowing keeps its crop, feet and planting day, and is never cleared early. It stays longer
  only for a picking. If it was cleared before `today`, it gives nothing.
- A sowing is picked only during its harvest window, and a new one is cleared at its last picking. The
  window opens once the crop has its warmth, and ends after `harvest_days` or when the typical weather
  would end the crop. From its planting on, that weather counts on every day but those that a recorded
  sowing has lived through, so on all of them from `today`.
- A sowing never promises more whole portions than its feet yield, or than it's recorded to have left.
- Every seedling has a cell, and no day from `today` on needs more trays than there are.
- No new sowing is needless. It would be if one other sowing of its crop could give all of its portions
  too, within that other's window and yield, and without taking feet or a rest that anything else needs.
  Dropping a needless sowing leaves every box as it was.

These are proved of every week's box.
- It holds just what the sowings put in it, and no more of a crop than the largest goal for that week.
- Each crop in it has a sowing that's in the bed, and in its window, on that day. Those sowings have
  enough whole portions for every share.
- A crop that's picked once is never promised twice: no run of boxes holds more of it than the sowings
  that are ready in those weeks have.
- It's marked thin exactly when it has fewer different crops than `variety`.

It's proved that every past crop that's due out from `today` to `last_box` has a task to clear it on that
day. The task's wording and the rest of the list of tasks are only tested.

These are proved of every farm file that's accepted.
- The plan uses the file's shares, variety, trays and `today`, and its figures for each crop and rest.
- No bed, past crop or recorded sowing is lost. Each bed keeps its length, each past crop its family, dates
  and feet, and each recorded sowing its crop, dates, feet and portions.
- Planning always ends, and never crashes unless memory runs out. That doesn't limit how long it takes.

The rest is only tested.
- **Reading the rest of the file is tested.** That covers decoding the JSON, the season's dates, each day's
  filled-in temperatures, and the goals: that none is lost, and each has the crop, weeks, portions and rank
  that you gave it. The rules above take all of these as they were read.
- **Refusals are tested.** The tests check that a sound file is accepted, and that one is refused if its
  names or families disagree, or a past crop is planted after it's cleared.
- **All that's printed is tested.** That covers the reports, the causes of missed goals, and the file that
  `record` prints, including that it's accepted as a farm file. So is the promise that reading and printing
  never crash.
- **How well goals are met is tested.** It's proved that the planner goes on sowing a crop for a box
  until the goal is met or it finds no room. It's only tested that it finds all the room and every spare
  portion, that every goal gets its turn, and that a last goal takes nothing from those above it while no
  week is thin.
- **Thrift and speed are tested.** The tests check that boxes draw on recorded sowings first and in the right
  order, and that a sowing takes no more feet or trays than it needs. They also time some very large farms.

Besides the small farms that are worked out by hand, the tests audit hundreds of random ones, both as first
planned and after a season's mishaps. The audits share no code with the program. They follow each printed
task list foot by foot, check every rule again, and search for room that the plan missed.

To check the proofs, run `stet prove`. To run the tests and the audits, run `stet test --scripts`.
