# Notes

## Open questions
- **When does a rest period start?** SPEC.md doesn't say. Here it runs from the day that the crop is
  cleared, foot by foot, and also binds sowings within the season. So with a rest of 3 years,
  tomatoes cleared in October 2024 can't return in May 2027. A grower who means "every third
  season" should write 2.
- **What makes a week thin?** Here, a box with fewer different crops than the grower's `variety`.
  A goal that's missed in a box that's varied enough is listed, but doesn't mark the week.

## Rules that always hold
1. No foot of bed holds two crops at once, and no planting runs off the end of its bed.
2. A plant family never returns to a foot of bed before its rest period ends.
3. A crop goes into a box only during its calculated harvest window.
4. Promised portions never exceed the expected whole portions harvested.
5. Every seedling has a cell, and the greenhouse is never asked for more trays than it has.
6. Every thin week is marked, and no other.
