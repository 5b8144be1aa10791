# Notes

## Open questions
- **Should a last goal be harmless when variety is put first, too?** Rule 9 is read as being about
  the list before the goal is added. If that leaves thin weeks, a last goal for a new crop or other
  weeks can still cost the goals above it. It may be sown for variety ahead of them, take feet that
  a sowing would have stayed on to stand in for another, or change which of the two plans is kept.

## Rules that always hold
1. No foot of bed holds two crops at once, and no planting runs off the end of its bed.
2. A plant family never returns to a foot of bed before its rest period ends.
3. A crop goes into a box only during its calculated harvest window.
4. Promised portions never exceed the expected whole portions harvested.
5. Every seedling has a cell, and the greenhouse is never asked for more trays than it has.
6. Every thin week is marked, and no other.
7. Only the goals' crops are sown, and no box gets more than its goal.
8. No goal falls short while one more sowing could give every share another portion, or one that's
   already growing could, in its window and keeping all its feet until that day.
9. Where following the goals in order leaves no thin week, adding a goal at the end of the list
   takes no portion out of any box.
10. No plan has a needless sowing: one whose portions could all come from one other sowing of its
    crop, in that other's window and from the whole portions that its feet yield. The other may stay
    longer for this only where no third sowing needs its feet or their rest.

## Other rules
- A rest runs from the day of clearing, foot by foot, and also binds sowings within the season. So
  with a rest of 3 years, tomatoes cleared in October 2024 can't return in May 2027.
- A box is thin when it has fewer different crops than `variety`. A goal that's missed in a box that's
  varied enough is listed, but doesn't mark the week.
- A past crop has no planting date, and holds its feet on every day until it's cleared.
- Past crops of one name may have different families, if the name isn't in `crops`.
- Doing without a needless sowing takes no portion from any box. Its feet and trays go to the goals
  that fall short, in their order. Of two sowings that could each do for both, the one that was
  planned first is kept. A crop's sowings are numbered by date, from 1 with no gaps.
- The plan in the goals' order and the one with variety first are compared when neither has a needless
  sowing left.
- A sowing is never moved, enlarged or cleared in part. So a crop's later goal gets sowings of its
  own for what the earlier ones can't spare, and two goals can take more sowings than one for the same.
- Every share gets the same box. Nothing is sown or picked that can't give each share a whole
  portion, so what's left over from two sowings isn't pooled.
- Where a crop's goals cover the same week, the larger counts, so the later one asks only for what
  the box still lacks. The reports list crops in the order of their first goals, and a crop's
  shortfall in a week once.
- `every_weeks` counts from the first box within the goal's dates, and not from `from` itself.
- Sowings take whole feet, and are split between strips only if no one strip holds them. Crops don't
  share a foot side by side, and sowings don't share a tray.
- Picking is done on the box's day, and nothing is stored. A sowing is cleared at its last picking,
  and its feet are free the next day. Trays are free the day after transplanting.
- A missed goal is given one cause: the first that applies of the season, bed space, rotation and trays.
- Work may fall on any day of the week.
- A year of rest is 365.25 days, and the total is rounded up, so a rest can run a day over.
- Filled-in temperatures round down to a tenth. Harvest windows are cut off at `last_box`.
- Names have to match exactly. Two beds, crops or families that differ only in case are refused, and
  so is a past crop that differs only in case from one in `crops`.
- Unknown or repeated fields are refused, and so is a goal whose dates hold no box.
- The season needn't be June to October, but ends within two years of its start. If it has more than
  365 days, the reports' dates have their years. A task's own date has it in the week's heading.
- Whole numbers go up to 1,000,000, and rates per foot from 0.01 to 10,000, with two decimal places.
  Temperatures go from -200 to 200, with one. A farm has at most 1,000,000 beds.
