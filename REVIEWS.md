# Reviews

## 2027-01-08, at 46f15f2
One bug, of speed. I found no wrong plan, lost data or panic.

### What I tried
- About 80 odd files, each planned, and recorded and planned again if it was accepted: cut short, doubled,
  with a BOM, with repeated, escaped or null fields, with numbers and dates at their limits, and with
  quotes, emoji and near twins in names. Also a link, a folder, a full disk, and `record` piped into itself.
- The example recorded on each of its 256 days, and week after week.
- The audits in test/ on 2,600 new farms, each replanned three times. Most came from a generator of my own,
  with a few feet of bed, many ties, a leap day, and past crops planted within a day of a box or a rest's end.
- About 70 large farms, of up to 140 crops, 100,000 beds or 2,184 goals, with the goals in several orders.

### Bug: goals listed box by box, latest first, take many minutes
**Input.** A year-round farm of 42 crops and 200 beds. Each crop has a goal for each box, from the last box
back to the first, as from a spreadsheet that's sorted newest first. It's an unusual way to list goals, but
it breaks no limit. Save this as slow.py, and run `tmp/main example | python3 slow.py | tmp/main plan -`.

    import json, sys, datetime as D
    f = json.load(sys.stdin)
    f.update(shares=100, variety=10, trays=60)
    f["season"] = {"start": "2026-10-01", "first_box": "2027-01-07", "last_box": "2027-12-30"}
    f["temperatures"] = {"01-15": {"low": 42, "high": 60}, "07-15": {"low": 56, "high": 76}}
    f["beds"] = [{"name": f"Bed {n}", "feet": 100} for n in range(200)]
    f["crops"] = [{**c, "name": f"{c['name']} {n}"} for n in range(3) for c in f["crops"]]
    days = [str(D.date(2027, 12, 30) - D.timedelta(7 * w)) for w in range(52)]
    f["goals"] = [{"crop": c["name"], "from": d, "to": d} for c in f["crops"] for d in days]
    print(json.dumps(f))

**Right answer.** A plan within seconds. The same boxes take 0.6 s when they're asked for with one goal for
each crop, and these very goals take 7 s when they're sorted by date, earliest first.

**What it did.** It had printed nothing when I stopped it, after 9 min 20 s. With 28 crops and 100 beds
(`range(2)` and `range(100)`), `boxes` takes 117 s, against 0.4 s with one goal for each crop. The full farm
takes 26 s with each crop's boxes earliest first. A June to October season of that size took 8 s at worst.

### For the owner to decide
These follow README.md or NOTES.md, but could hurt a grower. "June's file" is what `record` prints for the
example on 2027-06-14.

1. **Should a recorded sowing be written off for the typical weather on days that it has already lived
   through?** In June's file, change the two tomatoes planted on May 14 to May 11, when the typical low is
   just under their `coldest`. Both then give nothing, and Jul 29 and Aug 12 turn thin. `boxes` says
   "too late to sow it", and the only sign of the reason is `none` in the beds report. May 12 is fine.
2. **Should the grower be able to record sowing again where a sowing failed?** In June's file, clear the
   Apr 21 carrots on May 5, and add carrots on the same feet on May 6. The file is refused for a broken
   rest, so the grower has to leave out something that happened.
3. **Should a past crop that's still to be planted be checked against the others?** The example's South 1
   has garlic until 2027-07-15. Saving it for garlic again from 2027-10-15 is accepted in silence, though
   alliums rest for 3 years. So is an entry that's planted there on Jun 1, on top of the first garlic.
4. **Should `planted` take away the task to clear a past crop?** (NOTES.md asks this too.) Give that first
   garlic its true `"planted": "2026-10-15"`. The list still sows beans on its feet on Jul 17, but no longer
   says to clear it on Jul 15.
5. **Should saving feet be refused for what has already grown there?** (NOTES.md asks this too.) In June's
   file, saving North 2's feet 1 to 40 for garlic from Oct 15 is refused, and the message blames the
   scallions that were planted there in April.
6. **Should replanning with nothing corrected be able to lose what was promised?** Recording the example
   on 15 of its 256 days, such as Jul 1, makes a week thin that wasn't. There Oct 21 loses its cabbage for
   "too little bed space", though the old plan still fits. On 58 days the boxes get fewer portions in all.
7. **Should a last goal cost so much for so little variety?** Add `{"crop": "leek"}` to the end of the
   example's goals. Sep 23 gains a crop and is still thin, and the second goal on the list loses half of its
   tomatoes in all nine of its boxes.
8. **Should goals for single boxes share sowings?** With only carrots wanted from Jul 1, the example sows
   them 5 times. The same boxes as 18 goals take 18 sowings.

## 2027-01-08, at a140bca, a second look
I found no new bug. The code is as it was for the review above, so its slow case is still open.

### What I tried
- 900 random farms, before and after `record`, each changed in ways that shouldn't matter: crops and
  temperatures reordered, past crops split foot by foot or planted long ago, a goal repeated, the scale of
  temperature shifted, the dates moved by 400 years, and shares and yields tripled together. No plan changed.
- The 450 of those with no dated past crop, against a build of 3249d0a. Plans and records are the same to
  the byte, as rule 13 asks. Recording again on the same day changed the boxes of 5 of the 900, as in question 6.
- The example with one figure varied at a time, and June's file with the corrections that a grower would make.
- About 80 more odd files, with repeated keys in `rest_years` and `temperatures`, other spellings of numbers
  and dates, names that differ in Unicode form, and empty lists. Also a dozen odd command lines.
- 384 large farms with goals in tiers, by month or on alternate weeks, and with tiny beds, scarce trays or
  dated past crops. 160 were replanned with a fifth of their sowings lost. The slowest run took 49 s, for
  56 crops, 2,000 beds and a two-year season. No June to October season took over 8 s.

### For the owner to decide
These go on from the list above. They too follow README.md or NOTES.md, but could hurt a grower.

9. **Should one more subscriber empty the boxes?** In June's file, change `shares` from 40 to 41. Thin weeks
   go from 2 to 16 of 20, and each share gets 77 portions where it had 132. Sowings were sized for 40 and
   aren't pooled, so no tomato or pepper is ever picked, though two tomato sowings have 80 portions a week
   between them. The tasks say to clear them unpicked, and `boxes` says only "too late to sow it". Likewise,
   lowering the pepper's `portions` to 39, as the README advises for a poor sowing, drops it from all 7 boxes.
10. **Should the README warn that `record` has to come before any edit?** It records the plan of the file as
    it now stands. Change the example to 41 shares and then record Jun 14: none of the 26 entries has the crop,
    day and feet of a sowing that the grower was told to make, and the boxes look fine, with 2 thin weeks.
    Moving `today` by hand is as quiet. Set it to Jul 5 in June's file, and carrots are sown on Jul 8 in
    North 1, over those that the same file had the grower sow there on Jun 24.
11. **Should the grower be able to put off a transplanting?** An entry's start is worked out from `planted`.
    Record the example on Jun 1, and move the lettuce that was started on May 31 from Jun 28 to Jun 29. The file
    is refused, since "it isn't started before today", though the seedlings are in their tray.
12. **Should more land be able to give less?** Add an empty bed of 20 feet to the end of the example's beds.
    Each share gets 136 portions where it had 142. Tomatoes, the second goal, were met in full, and now fall
    short in 6 of their 9 boxes, 4 of them for "too little bed space".
