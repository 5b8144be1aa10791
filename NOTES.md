# Notes

## Open questions
None.

## Rules that always hold
A sowing here is a recorded or a new one, unless the rule says which.

1. No foot of bed holds two crops at once, and no planting runs off the end of its bed. So no sowing
   is on a past crop's feet on any day that the past crop holds them.
2. A plant family never returns to a foot of bed before its rest period ends, whether a sowing follows
   a past crop or goes ahead of it.
3. A crop goes into a box only during its calculated harvest window. So no box counts on a crop after
   typical weather from `today` on would end it.
4. Promised portions never exceed the expected whole portions harvested, or what a recorded sowing
   has left. One that was cleared before `today` gives nothing.
5. Every seedling has a cell, and from `today` on the greenhouse is never asked for more trays than
   it has.
6. Every thin week from `today` on is marked, and no other.
7. New sowings are only of the goals' crops, and no box gets more than its goal.
8. No goal falls short while one more sowing could give every share another portion, or one that's
   already growing could, in its window and keeping all its feet until that day.
9. Where following the goals in order leaves no thin week, adding a goal at the end of the list
   takes no portion out of any box.
10. No plan has a needless new sowing: one whose portions could all come from one other sowing of its
    crop, in that other's window and from the whole portions that it has to give. The other may stay
    longer for this only where no third sowing or past crop needs its feet or their rest.
11. Replanning never rewrites the past: nothing new starts before `today`, and each recorded sowing
    keeps its crop, feet and planting day, and is never cleared early.
12. Whatever `record` prints is accepted as a farm file.
13. A farm with no recorded sowings gets the same sowings and boxes as it did at commit 5818a72.
14. Every past crop that's due out from `today` to `last_box` has a task to clear it.

## Other rules
- A rest runs from the day of clearing, foot by foot, and also binds sowings within the season. So
  with a rest of 3 years, tomatoes cleared in October 2024 can't return in May 2027.
- A box is thin when it has fewer different crops than `variety`. A goal that's missed in a box that's
  varied enough is listed, but doesn't mark the week.
- A past crop's `planted` may be any day up to `cleared`, whatever the season and `today` are.
- Past crops aren't checked against one another, so rules 1 and 2 don't hold between two of them.
- Feet that a later past crop needs count as too little bed space, and those that only its rest
  needs as resting from the family.
- Feet that a past crop's rest keeps from a box count as free but resting, even while sowings of the
  same crop hold them, whether recorded or new. Any other crop on them, even of that family, makes them
  too little bed space. Both are judged for the box's latest planting day.
- Past crops of one name may have different families, if the name isn't in `crops`.
- Doing without a needless sowing takes no portion from any box. Its feet and trays go to the goals
  that fall short, in their order. Of two sowings that could each do for both, the one that was
  planned first is kept. A crop's sowings are numbered by date, from 1 with no gaps.
- Variety comes before rule 9. Where the goals in order leave thin weeks, a last goal for a new crop
  or other weeks can still cost the goals above it.
- The plan in the goals' order and the one with variety first are compared when neither has a needless
  sowing left.
- A sowing is never moved, enlarged or cleared in part. So a crop's later goal gets sowings of its
  own for what the earlier ones can't spare, and two goals can take more sowings than one for the same.
- Every share gets the same box. Nothing is sown or picked that can't give each share a whole
  portion, so what's left over from two sowings isn't pooled.
- Where a crop's goals cover the same week, the larger counts, so the later one asks only for what
  the box still lacks. The reports list crops in the order of their first goals, and a crop's
  shortfall in a week once.
- `every_weeks` counts from the first box within the goal's dates, and not from `from` itself.
- Sowings take whole feet, and are split between strips only if no one strip holds them. Crops don't
  share a foot side by side, and sowings don't share a tray.
- Picking is done on the box's day, and nothing is stored. A sowing is cleared at its last picking,
  or on its recorded day if that's later, and its feet are free the next day. Trays are free the day
  after transplanting.
- A missed goal is given one cause: the first that applies of the season, being too late to sow, bed
  space, rotation and trays. It says why no new sowing can help. Only "too late to sow it" goes on to
  say what a recorded one has left. Weeks share a line only if their whole cause is the same.
- For those words, a recorded sowing is in the bed until the plan clears it, which may be after its
  `cleared`. It isn't kept longer for portions that are too few to pick.
- `today` itself is still to come: its box is planned, and a sowing that's cleared on it can be picked
  or stay longer.
- A recorded sowing is taken to be alive up to `today` unless its `cleared` says otherwise. So one that
  today's typical weather writes off is picked again if it's still in a later day's file.
- Goals keep their weeks whatever `today` is, and one whose boxes have all gone out isn't a mistake.
- Boxes draw on recorded sowings in each goal's turn. So a higher goal's late box may take portions
  that were a lower goal's only hope for an early one, even where it could have had a new sowing.
- A recorded sowing that the plan already keeps longer counts as due in the bed until then. Those that
  would have to stay longer are drawn on in the order of the list, whenever they were to be cleared.
- When variety is put first, every box draws one portion of each crop from the recorded sowings before
  anything is sown, or any box gets a second.
- `record` keeps the file's entries in their order, and adds the new ones after them by planting date.
  It gives `portions` for every crop that's picked once, and for a weekly one only if the file did.
- Work may fall on any day of the week.
- A year of rest is 365.25 days, and the total is rounded up, so a rest can run a day over.
- Filled-in temperatures round down to a tenth. Harvest windows are cut off at `last_box`.
- Names have to match exactly. Two beds, crops or families that differ only in case are refused, and
  so is a past crop that differs only in case from one in `crops`.
- Unknown or repeated fields are refused, and so is a goal whose dates hold no box.
- The season needn't be June to October, but ends within two years of its start. If it has more than
  365 days, the reports' dates have their years. A task's own date has it in the week's heading.
- Whole numbers go up to 1,000,000, and rates per foot from 0.01 to 10,000, with two decimal places.
  Temperatures go from -200 to 200, with one. A farm has at most 1,000,000 beds. A recorded sowing's
  `portions` go from 0 to whatever its feet yield, even over 1,000,000.
