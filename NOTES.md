# Notes

## Rules that always hold
A sowing here is a recorded or a new one, unless the rule says which.

1. No foot of bed holds two crops at once, unless both are past crops, and no planting runs off the end
   of its bed. So no sowing is on a past crop's feet on any day that the past crop holds them.
2. A plant family never returns to a foot of bed before its rest period ends, whether a sowing follows
   another sowing, follows a past crop or goes ahead of one.
3. A crop goes into a box only during its calculated harvest window. So no box counts on a crop after
   typical weather from `today` on would end it.
4. Promised portions never exceed the expected whole portions harvested, or what a recorded sowing
   has left. One that was cleared before `today` gives nothing.
5. Every seedling has a cell, and from `today` on the greenhouse is never asked for more trays than
   it has.
6. Every thin week from `today` on is marked, and no other.
7. New sowings are only of the goals' crops, and no box gets more than its goal.
8. No goal falls short while one more sowing could give every share another portion, or one that's
   already growing could, in its window and keeping all its feet until that day.
9. Where following the goals in order leaves no thin week, adding a goal at the end of the list
   takes no portion out of any box. Elsewhere variety comes first, so a last goal for a new crop or
   other weeks can cost the goals above it.
10. No plan has a needless new sowing: one whose portions could all come from one other sowing of its
    crop, in that other's window and from the whole portions that it has to give. The other may stay
    longer for this only where no third sowing or past crop needs its feet or their rest.
11. Replanning never rewrites the past: nothing new starts before `today`, and each recorded sowing
    keeps its crop, feet and planting day, and is never cleared early.
12. Whatever `record` prints is accepted as a farm file.
13. Every past crop that's due out from `today` to `last_box` has a task to clear it.

## Other rules

### The farm file
- Names have to match exactly. Two beds, crops or families that differ only in case are refused, and
  so is a past crop that differs only in case from one in `crops`.
- Unknown or repeated fields are refused.
- The season needn't be June to October, but ends within two years of its start.
- Whole numbers go up to 1,000,000, and rates per foot from 0.01 to 10,000, with two decimal places.
  Temperatures go from -200 to 200, with one, and those that are filled in round down to a tenth. A farm
  has at most 1,000,000 beds. A recorded sowing's `portions` go from 0 to whatever its feet yield, even
  over 1,000,000.
- A past crop's `planted` may be any day up to `cleared`, whatever the season and `today` are.
- Past crops of one name may have different families, if the name isn't in `crops`.

### Goals
- A goal's weeks are counted in the whole season, whatever `today` is, and `every_weeks` counts from the
  first box within its dates. A goal whose dates hold no box is refused, but one whose boxes have all
  gone out isn't.
- Where a crop's goals cover the same week, the larger counts, so the later one asks only for what the
  box still lacks. It gets sowings of its own for what the earlier ones can't spare, so two goals can
  take more sowings than one for the same.

### Sowings
- Sowings take whole feet, and are split between strips only if no one strip holds them. Crops don't
  share a foot side by side, and sowings don't share a tray.
- Work may fall on any day of the week. Picking is done on the box's day, and nothing is stored. Harvest
  windows are cut off at `last_box`.
- A sowing is cleared whole, at its last picking or on its recorded day if that's later, and its feet
  are free the next day. Trays are free the day after transplanting.
- A rest is kept foot by foot. A year of it is 365.25 days, and the total is rounded up, so a rest can
  run a day over.
- Of two sowings that could each do for both, the one that was planned first is kept. The plan in the
  goals' order and the one with variety first are compared when neither has a needless sowing left.

### Replanning
- `today` itself is still to come: its box is planned, and a sowing that's cleared on it can be picked
  or stay longer.
- A recorded sowing is taken to be alive up to `today` unless its `cleared` says otherwise. So one that
  today's typical weather writes off is picked again if it's still in a later day's file.
- A recorded sowing is due in the bed until the plan clears it, which may be after its `cleared`. That
  goes for the order in which boxes draw on it, and for what a missed goal is told is ripe. It isn't kept
  longer for portions that are too few to pick. Those that would have to stay longer for a box are drawn
  on in the order of the list, whenever they were to be cleared.
- A higher goal's late box may take recorded portions that were a lower goal's only hope for an early
  one, even where it could have had a new sowing. But when variety is put first, every box draws one
  portion of each crop from the recorded sowings before anything is sown, or any box gets a second.
- `record` keeps the file's entries in their order, and adds the new ones after them by planting date.
  It gives `portions` for every crop that's picked once, and for a weekly one only if the file did.

### Reports
- Every missed goal is listed, even in a box that isn't thin, with one cause, which says why no new
  sowing can help. A crop is listed once for a week, and weeks share a line only if their whole cause is
  the same. The cause is the first of these that applies, with bed space and rests judged for the box's
  latest planting day:
  1. No sowing date in the season has the crop ready.
  2. It's too late to sow it. Only this cause goes on to say what a recorded sowing has left.
  3. There's too little bed space, even with the resting feet. Feet that a later past crop needs aren't
     free, and nor are those that any other crop holds, even one of the same family.
  4. The free bed space is resting from the family, after an earlier crop or ahead of a later one. Feet
     that a past crop's rest keeps from the box count as free but resting even while sowings of the same
     crop hold them, whether recorded or new.
  5. There are too few trays.
- The reports list crops in the order of their first goals. A crop's sowings are numbered by date, from
  1 with no gaps.
- If the season has more than 365 days, the reports' dates have their years. A task's own date has it in
  the week's heading.
