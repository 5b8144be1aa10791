# Notes

## Open questions
- **When does a rest period start?** SPEC.md doesn't say. Here it runs from the day that the crop is
  cleared, foot by foot, and also binds sowings within the season. So with a rest of 3 years,
  tomatoes cleared in October 2024 can't return in May 2027. A grower who means "every third
  season" should write 2.
- **What makes a week thin?** Here, a box with fewer different crops than the grower's `variety`.
  A goal that's missed in a box that's varied enough is listed, but doesn't mark the week.
- **Is a plan that wastes some room good enough?** A sowing is never moved, enlarged, dropped or
  cleared in part. The example gives pepper #2 58 feet for one box that pepper #1 could fill, while
  other goals lack bed space. And a whole sowing is cleared when the next needs a few of its feet.
- **Should a past crop have a planting date?** Here it holds its feet on every day until it's
  cleared. So garlic that will go in this October can't be listed without losing the summer before.
- **May two past crops of one name have different families?** Here they may, if the name isn't in
  `crops`, which suits "cover crop". But a turnip that's given the wrong family once goes unnoticed.

## Rules that always hold
1. No foot of bed holds two crops at once, and no planting runs off the end of its bed.
2. A plant family never returns to a foot of bed before its rest period ends.
3. A crop goes into a box only during its calculated harvest window.
4. Promised portions never exceed the expected whole portions harvested.
5. Every seedling has a cell, and the greenhouse is never asked for more trays than it has.
6. Every thin week is marked, and no other.
7. Only the goals' crops are sown, and no box gets more than its goal.
8. No box is short of a crop while a sowing in its window could give every share another portion,
   and could keep all its feet until that day.
9. Where following the goals in order leaves no thin week, adding a goal at the end of the list
   takes no portion out of any box.

## Other rules
- Every share gets the same box. Nothing is sown or picked that can't give each share a whole
  portion, so what's left over from two sowings isn't pooled.
- Where a crop's goals cover the same week, the larger counts, so the later one asks only for what
  the box still lacks. The reports list crops in the order of their first goals, and a crop's
  shortfall in a week once.
- `every_weeks` counts from the first box within the goal's dates, and not from `from` itself.
- Sowings take whole feet, and are split between strips only if no one strip holds them. Crops don't
  share a foot side by side, and sowings don't share a tray.
- Picking is done on the box's day, and nothing is stored. A sowing is cleared at its last picking,
  and its feet are free the next day. Trays are free the day after transplanting.
- A missed goal is given one cause: the first that applies of the season, bed space, rotation and trays.
- Work may fall on any day of the week.
- A year of rest is 365.25 days, and the total is rounded up, so a rest can run a day over.
- Filled-in temperatures round down to a tenth. Harvest windows are cut off at `last_box`.
- Names have to match exactly. Two beds, crops or families that differ only in case are refused, and
  so is a past crop that differs only in case from one in `crops`.
- Unknown or repeated fields are refused, and so is a goal whose dates hold no box.
- The season needn't be June to October, but ends within two years of its start. If it has more than
  365 days, the reports' dates have their years. A task's own date has it in the week's heading.
- Whole numbers go up to 1,000,000, and rates per foot from 0.01 to 10,000, with two decimal places.
  Temperatures go from -200 to 200, with one. A farm has at most 1,000,000 beds.
