#!/usr/bin/env python3
"""Plans the example and many random farms, and follows each printed task list foot by foot.

It then checks the other reports against what it found. It shares no code with the program, and works
from the farm file and the printed reports alone.
"""

import json
import os
import random
import re
import subprocess
from bisect import bisect_left
from collections import Counter, defaultdict
from dataclasses import dataclass, field, replace
from datetime import date, timedelta
from fractions import Fraction
from functools import cache
from itertools import groupby
from math import ceil, floor

iso = date.fromisoformat

NO_DATE = "no sowing date has it ready then"
TOO_LATE = "too late to sow it"
NO_TRAYS = "too few greenhouse trays"
RESTING = "the free bed space is resting from its family"
NO_BEDS = "too little bed space"


@dataclass
class Sowing:
    """What the task list says to do with one sowing."""

    crop: dict
    started: date
    trays: int
    planted: date
    feet: list
    cleared: date = None
    picks: Counter = field(default_factory=Counter)
    entry: dict = None  # its entry in the farm file, if it's recorded
    lived_to: date = date.min  # the last day that it's known to have lived through

    def ripe_days(self, window):
        return window(self.crop["name"], self.planted, self.lived_to)

    def spare(self, day):
        """What its feet could give on this day, beyond what the tasks pick."""
        harvest = self.crop["harvest"]
        taken = sum(self.picks.values()) if harvest["picked"] == "once" else self.picks[day]
        return (self.entry or {}).get("portions", len(self.feet) * harvest["portions_per_foot"]) - taken


def run(*args, source=""):
    command = [os.environ["PROGRAM"], *args]
    done = subprocess.run(command, input=source, capture_output=True, text=True, timeout=60)
    assert (done.returncode, done.stderr) == (0, ""), done.stderr
    return done.stdout


def days(first, last):
    return [first + timedelta(n) for n in range((last - first).days + 1)]


def short(farm, day):
    length = (iso(farm["season"]["last_box"]) - iso(farm["season"]["start"])).days + 1
    return f"{day:%b} {day.day}" + (f", {day.year}" if length > 365 else "")


def field_opens(farm):
    return iso(farm["season"].get("field_opens", farm["season"]["start"]))


def today_of(farm):
    return iso(farm.get("today", farm["season"]["start"]))


def weather_of(farm):
    listed = sorted(
        (iso(f"2000-{day}").toordinal() + shift, both["low"], both["high"])
        for day, both in farm["temperatures"].items()
        for shift in (-366, 0, 366)
    )

    @cache
    def weather(day):
        at = day.replace(year=2000).toordinal()
        before, after = next((a, b) for a, b in zip(listed, listed[1:]) if a[0] <= at < b[0])
        part = Fraction(at - before[0], after[0] - before[0])
        return [Fraction((a + (b - a) * part) * 10 // 1, 10) for a, b in zip(before[1:], after[1:])]

    return weather


def is_harsh(growth, low, high):
    return low < growth.get("coldest", low) or high > growth.get("hottest", high)


def warmth_of(growth, low, high):
    """A day's warmth in hundredths of a degree day."""
    ceiling = growth.get("ceiling", high)
    return int(100 * max(Fraction(min(low, ceiling) + min(high, ceiling), 2) - growth["base"], 0))


def windows_of(farm):
    weather = weather_of(farm)
    growths = {crop["name"]: crop["growth"] for crop in farm["crops"]}
    season = days(iso(farm["season"]["start"]), iso(farm["season"]["last_box"]))

    @cache
    def daily_warmth(name):
        growth = growths[name]
        return [(day, warmth_of(growth, *weather(day)), is_harsh(growth, *weather(day))) for day in season]

    @cache
    def window(name, planted, lived_to=date.min):
        """The days on which the crop can be picked."""
        needed, ripe = growths[name]["degree_days"] * 100, []
        for day, warmth, harsh in daily_warmth(name)[season.index(planted) :]:
            if (harsh and day > lived_to) or len(ripe) == growths[name]["harvest_days"]:
                break
            if needed <= 0:
                ripe.append(day)
            needed -= warmth
        return ripe

    return window


def table_after(heading, report):
    """The cells in each row of the table that follows a heading."""
    table = report.partition(heading)[2].partition("\n\n")[0]
    return [re.split("  +", line) for line in table.splitlines()]


def tasks_in(report):
    for line in report[report.index("TASKS\n") : report.index("BEDS\n")].splitlines():
        if line.startswith("Week of "):
            monday = iso(line[-10:])
        elif found := re.fullmatch(r"  (\w+ \w+ \d+) +(\w+) +(.*)", line):
            week = days(monday, monday + timedelta(6))
            [day] = [day for day in week if f"{day:%a %b} {day.day}" == found[1]]
            yield day, found[2], found[3]


def feet_in(details):
    place = re.split(" in | to | from ", details)[-1]
    strips = [re.fullmatch(r"(.+) f..t (\d+)-?(\d*)", part).groups() for part in place.split(" and ")]
    return [(bed, foot) for bed, a, b in strips for foot in range(int(a), int(b or a) + 1)]


def past_stays(farm):
    """For every foot of the farm, its past crops as (family, planted, cleared)."""
    families, stays = {crop["name"]: crop["family"] for crop in farm["crops"]}, {}
    for bed in farm["beds"]:
        stays.update({(bed["name"], foot): [] for foot in range(1, bed["feet"] + 1)})
        for past in bed.get("history", []):
            family = past.get("family") or families[past["crop"]]
            stay = (family, iso(past.get("planted", "0001-01-01")), iso(past["cleared"]))
            for foot in range(past.get("from_foot", 1), past.get("to_foot", bed["feet"]) + 1):
                stays[bed["name"], foot].append(stay)
    return stays


def recorded_sowings(farm):
    """The file's recorded sowings by label, in the order of its list."""
    crops = {crop["name"]: crop for crop in farm["crops"]}
    lengths = {bed["name"]: bed["feet"] for bed in farm["beds"]}
    entries, sowings = farm.get("sown", []), {}
    for at, entry in enumerate(entries):
        crop, planted = crops[entry["crop"]], iso(entry["planted"])
        feet = [
            (place["bed"], foot)
            for place in entry["where"]
            for foot in range(place.get("from_foot", 1), place.get("to_foot", lengths[place["bed"]]) + 1)
        ]
        started, trays = planted, 0
        if seedlings := crop.get("seedlings"):
            started -= timedelta(seedlings["days"])
            trays = ceil(Fraction(len(feet) * seedlings["cells_per_foot"], seedlings["cells_per_tray"]))
        number = sum(
            other["crop"] == entry["crop"] and (other["planted"], n) <= (entry["planted"], at)
            for n, other in enumerate(entries)
        )
        sown = Sowing(crop, started, trays, planted, feet, iso(entry["cleared"]), entry=entry)
        sown.lived_to = min(sown.cleared, today_of(farm) - timedelta(1))
        sowings[f"{crop['name']} #{number}"] = sown
    return sowings


def check_rest(farm, earlier, cleared, later, planted):
    """One family follows another on a foot, and if they're the same, after its rest's anniversary."""
    rest = farm["rest_years"][earlier] if earlier == later else 0
    assert planted.timetuple()[:3] > (cleared.year + rest, cleared.month, cleared.day)


def follow_tasks(farm, window, report):
    """Returns the sowings by label, and the portions that are picked by day and crop."""
    crops = {crop["name"]: crop for crop in farm["crops"]}
    clearings = {foot: [] for foot in past_stays(farm)}
    occupant, trays, started, sowings = {}, {}, {}, recorded_sowings(farm)
    picked = defaultdict(Counter)
    today = today_of(farm)
    for label, sown in sowings.items():
        if sown.planted >= today:
            trays[label], started[label] = sown.trays, sown.started
        elif sown.cleared >= today:
            occupant.update(dict.fromkeys(sown.feet, label))
        else:
            for foot in sown.feet:
                clearings[foot].append((sown.crop["family"], sown.cleared))

    for day, job, details in tasks_in(report):
        assert day >= today
        today = day
        found = re.match(r"(.+) #\d+", details)
        if not found:
            assert job in ("pack", "clear")
            continue

        label, crop = found[0], crops[found[1]]
        if job == "start":
            assert label not in sowings
            trays[label], started[label] = int(re.search(r"(\d+) tray", details)[1]), day
            assert sum(trays.values()) <= farm["trays"]
            out = short(farm, day + timedelta(crop["seedlings"]["days"]))
            assert details.endswith(f" of {crop['seedlings']['cells_per_tray']}, to go out on {out}")
            continue

        feet = feet_in(details)
        if job in ("sow", "transplant"):
            assert day >= field_opens(farm)
            sowings.setdefault(label, Sowing(crop, started.get(label, day), trays.get(label, 0), day, feet))
            assert (sowings[label].planted, sowings[label].feet) == (day, feet)
            if seedlings := crop.get("seedlings"):
                assert (day - started[label]).days == seedlings["days"]
                cells = trays.pop(label) * seedlings["cells_per_tray"]
                assert cells >= len(feet) * seedlings["cells_per_foot"]
            for foot in feet:
                assert foot not in occupant
                occupant[foot] = label
                for family, cleared in clearings[foot]:
                    check_rest(farm, family, cleared, crop["family"], day)
        elif job == "pick":
            assert all(occupant[foot] == label for foot in feet)
            assert day in sowings[label].ripe_days(window)
            portions = int(re.search(r"([\d,]+) portion", details)[1].replace(",", ""))
            assert feet == sowings[label].feet
            sowings[label].picks[day] += portions
            assert sowings[label].spare(day) >= 0
            picked[day][crop["name"]] += portions
        else:
            sown = sowings[label]
            assert day == max([*sown.picks, sown.cleared or date.min])
            sown.cleared = day
            for foot in feet:
                assert occupant.pop(foot) == label
                clearings[foot].append((crop["family"], day))

    assert not occupant and not trays
    return sowings, picked


def check_sizes(sowings):
    """No new sowing takes a foot or a tray that it could do without."""
    for sown in (sown for sown in sowings.values() if not sown.entry):
        assert min(map(sown.spare, sown.picks)) < sown.crop["harvest"]["portions_per_foot"]
        if seedlings := sown.crop.get("seedlings"):
            cells = len(sown.feet) * seedlings["cells_per_foot"]
            assert (sown.trays - 1) * seedlings["cells_per_tray"] < cells


def check_history(farm, sowings):
    """Each sowing keeps off the past crops' days and rests. Returns how many go ahead of one."""
    history, ahead = past_stays(farm), set()
    for label, sown in sowings.items():
        for family, planted, cleared in {stay for foot in sown.feet for stay in history[foot]}:
            if sown.planted < planted:
                check_rest(farm, sown.crop["family"], sown.cleared, family, planted)
                ahead.add(label)
            else:
                check_rest(farm, family, cleared, sown.crop["family"], sown.planted)
    return Counter(ahead=len(ahead))


def check_past_crops(farm, report):
    """Just the past crops that are due out in the rest of the season have a task to clear them."""
    due = [
        (iso(past["cleared"]), past["crop"], [(bed["name"], foot) for foot in feet])
        for bed in farm["beds"]
        for past in bed.get("history", [])
        for feet in [range(past.get("from_foot", 1), past.get("to_foot", bed["feet"]) + 1)]
        if f"{today_of(farm)}" <= past["cleared"] <= farm["season"]["last_box"]
    ]
    listed = [
        (day, details.partition(" from ")[0], feet_in(details))
        for day, job, details in tasks_in(report)
        if job == "clear" and "#" not in details
    ]
    assert sorted(listed) == sorted(due)


def check_beds(farm, window, sowings, report):
    """The table has every bed in order, and on each foot just what the tasks put there."""
    _, *rows = table_after("BEDS\n\n", report)
    names = [bed["name"] for bed in farm["beds"]]
    assert [name for name, _ in groupby(row[0] for row in rows)] == names
    used = {bed for sown in sowings.values() for bed, _ in sown.feet}
    unused = [[name, "(none)"] for name in names if name not in used]
    assert [row for row in rows if row[0] not in used] == unused

    listed = defaultdict(list)
    for bed, where, label, in_bed, harvest in (row for row in rows if row[0] in used):
        sown = sowings[label]
        ripe = sown.ripe_days(window)
        assert in_bed == f"{short(farm, sown.planted)} to {short(farm, sown.cleared)}"
        assert harvest == (f"{short(farm, ripe[0])} to {short(farm, ripe[-1])}" if ripe else "none")
        listed[label] += feet_in(f"{bed} {where}")
    for label, sown in sowings.items():
        assert sorted(listed[label]) == sorted(sown.feet)


def trays_by_day(farm, sowings):
    in_use = Counter()
    for sown in sowings.values():
        in_use.update({day: sown.trays for day in days(max(sown.started, today_of(farm)), sown.planted)})
    return in_use


def check_greenhouse(farm, sowings, report):
    peaks = Counter()
    for day, trays in trays_by_day(farm, sowings).items():
        monday = day - timedelta(day.weekday())
        peaks[monday] = max(peaks[monday], trays)
    rows = [[f"{week}", f"{peak} of {farm['trays']}"] for week, peak in sorted(peaks.items()) if peak]
    expected = [["Week of", "Trays in use"], *rows] if rows else [["No trays are used."]]
    assert table_after("GREENHOUSE\n\n", report) == expected


def all_box_days(farm):
    return days(iso(farm["season"]["first_box"]), iso(farm["season"]["last_box"]))[::7]


def box_days(farm):
    return [day for day in all_box_days(farm) if day >= today_of(farm)]


def counted(number, one, many):
    return f"{number:,} {one if number == 1 else many}"


def box_rows(report):
    """Each box's date, count of crops, mark and contents."""
    return re.findall(r"^(\w+ \d+(?:, \d+)?) +(\d+) crops? +(THIN)? *(.+)$", report, re.MULTILINE)


def portions_in(contents):
    items = [item.partition(" x") for item in contents.split(", ") if item != "(empty)"]
    portions = {name: int(n or 1) for name, _, n in items}
    assert len(portions) == len(items)
    return portions


def check_boxes(farm, picked, report):
    """Returns how many of the farm's boxes are thin, and how many aren't."""
    rows = box_rows(report)
    assert [row[0] for row in rows] == [short(farm, day) for day in box_days(farm)]
    assert set(picked) <= set(box_days(farm))
    packing = []
    for day, (_, count, mark, contents) in zip(box_days(farm), rows):
        items = portions_in(contents)
        assert {name: n * farm["shares"] for name, n in items.items()} == picked[day]
        assert int(count) == len(items)
        assert bool(mark) == (len(items) < farm["variety"])
        details = f"{counted(farm['shares'], 'box', 'boxes')} of {counted(len(items), 'crop', 'crops')}"
        packing.append((day, "pack", f"{details} (THIN)" if mark else details))

    assert [task for task in tasks_in(report) if task[1] == "pack"] == packing
    boxes = Counter("thin" if row[2] else "varied" for row in rows)
    variety = counted(farm["variety"], "crop", "crops")
    assert f"fewer than {variety}: {boxes['thin']} of {len(rows)}\n" in report
    return boxes


def wanted_portions(farm):
    """What each share should get, by crop in order of priority, and then by day."""
    wanted = defaultdict(Counter)
    for goal in farm["goals"]:
        first, last = iso(goal.get("from", "0001-01-01")), iso(goal.get("to", "9999-12-31"))
        covered = [day for day in all_box_days(farm) if first <= day <= last]
        for day in covered[:: goal.get("every_weeks", 1)]:
            wanted[goal["crop"]][day] = max(wanted[goal["crop"]][day], goal.get("portions", 1))
    return wanted


def feet_by_stays(farm, sowings):
    """Counts the feet that hold each series of stays, as (the sowing's crop or None, family, planted, cleared)."""
    stays = {foot: [(None, *stay) for stay in past] for foot, past in past_stays(farm).items()}
    for sown in sowings.values():
        for foot in sown.feet:
            stays[foot].append((sown.crop["name"], sown.crop["family"], sown.planted, sown.cleared))
    return Counter(map(tuple, stays.values()))


def is_free(stays, first, last, rests):
    """A foot is empty on these days, and for each family's years in `rests` around them."""
    return all(
        max(first - cleared, planted - last).days - 1 >= 365.25 * rests.get(family, 0)
        for _, family, planted, cleared in stays
    )


def free_feet(ground, first, last, rests):
    return sum(feet for stays, feet in ground.items() if is_free(stays, first, last, rests))


def resting_under(name, ground, first, last, rests):
    """The feet that only this crop's sowings hold on these days, and that a past crop's rest keeps from it."""
    return sum(
        feet
        for stays, feet in ground.items()
        if not is_free(stays, first, last, {})
        and is_free([stay for stay in stays if stay[0] != name], first, last, {})
        and not is_free([stay for stay in stays if stay[0] is None], first, last, rests)
    )


def cause_of(farm, window, ground, trays, crop, box):
    """Tries every day for a sowing that gives each share one more portion, and says why none fits."""
    seedlings = crop.get("seedlings")
    raising = timedelta(seedlings["days"] if seedlings else 0)
    earliest = max(iso(farm["season"]["start"]) + raising, field_opens(farm))
    ready = [day for day in days(earliest, box) if box in window(crop["name"], day)]
    if not ready:
        return NO_DATE

    ready = [day for day in ready if day - raising >= today_of(farm)]
    if not ready:
        return TOO_LATE

    feet = ceil(Fraction(farm["shares"], crop["harvest"]["portions_per_foot"]))
    rest = {crop["family"]: farm["rest_years"][crop["family"]]}

    # Feet that are free from one day until the box are free from any later day too.
    roomy = ready[bisect_left(ready, feet, key=lambda day: free_feet(ground, day, box, rest)) :]
    if not roomy:
        # A rest keeps feet from the box only if it does so even for the latest planting.
        unrested = free_feet(ground, ready[-1], box, {}) + resting_under(crop["name"], ground, ready[-1], box, rest)
        return RESTING if unrested >= feet else NO_BEDS

    for day in roomy:
        assert seedlings, f"{crop['name']} could be sown on {day}"
        free = farm["trays"] - max(trays[held] for held in days(day - raising, day))
        assert free * seedlings["cells_per_tray"] < feet * seedlings["cells_per_foot"]
    return NO_TRAYS


def could_stay(farm, sowings, sown, day):
    """It isn't finished, and no later crop needs its feet or their rest if it stays until this day."""
    feet, history = set(sown.feet), past_stays(farm)
    others = {(family, planted) for foot in feet for family, planted, _ in history[foot]}
    others |= {(one.crop["family"], one.planted) for one in sowings.values() if not feet.isdisjoint(one.feet)}
    return sown.cleared >= today_of(farm) and all(
        (planted - day).days - 1 >= 365.25 * rest
        for family, planted in others
        if planted > sown.planted
        for rest in [farm["rest_years"][family] if family == sown.crop["family"] else 0]
    )


def check_nothing_to_pick(farm, window, sowings, name, box):
    """No sowing of the crop has a portion to spare for each share in this box."""
    for label, sown in sowings.items():
        if sown.crop["name"] == name and box in sown.ripe_days(window):
            has_more = sown.spare(box) >= farm["shares"] and could_stay(farm, sowings, sown, box)
            assert not has_more, f"{label} could be picked on {box}"


def left_unpicked(window, sowings, name, box):
    """The most whole portions that stand ripe in one recorded sowing of the crop, and that no task picks."""
    in_bed = [sown for sown in sowings.values() if sown.entry and sown.planted <= box <= sown.cleared]
    ripe = [sown for sown in in_bed if sown.crop["name"] == name and box in sown.ripe_days(window)]
    return max((floor(sown.spare(box)) for sown in ripe), default=0)


def check_all_needed(farm, window, sowings):
    """No new sowing's pickings could all come from one other sowing of its crop."""
    for label, sown in sowings.items():
        others = {name: other for name, other in sowings.items() if other is not sown}
        for name, other in others.items():
            ripe = other.ripe_days(window)
            if not sown.entry and other.crop is sown.crop and all(day in ripe for day in sown.picks):
                both = replace(other, picks=other.picks + sown.picks)
                has_enough = min(map(both.spare, both.picks)) >= 0
                can_stay = could_stay(farm, others, other, max(both.picks))
                assert not (has_enough and can_stay), f"{name} could stand in for {label}"


def check_numbers(sowings):
    """Each crop's sowings are numbered by date, from 1 and with no gaps."""
    counts = Counter()
    for label in sorted(sowings, key=lambda label: (sowings[label].planted, int(label.split("#")[-1]))):
        name = sowings[label].crop["name"]
        counts[name] += 1
        assert label == f"{name} #{counts[name]}"


def check_goals(farm, window, sowings, picked, report):
    """Returns how many boxes are short of a crop for each cause."""
    crops = {crop["name"]: crop for crop in farm["crops"]}
    ground, trays = feet_by_stays(farm, sowings), trays_by_day(farm, sowings)
    wanted, rows, counts = wanted_portions(farm), [], Counter()
    assert all(sown.crop["name"] in wanted or (sown.entry and not sown.picks) for sown in sowings.values())
    for name, portions in wanted.items():
        causes = {}
        for day in box_days(farm):
            missing = portions[day] * farm["shares"] - picked[day][name]
            assert missing >= 0
            if missing:
                check_nothing_to_pick(farm, window, sowings, name, day)
                causes[day] = cause_of(farm, window, ground, trays, crops[name], day)
                counts[causes[day]] += 1
                if causes[day] == TOO_LATE and (left := left_unpicked(window, sowings, name, day)):
                    causes[day] += f"; a ripe sowing has only {counted(left, 'portion', 'portions')} left"
                    counts["left ripe"] += 1
        for cause, (first, *rest) in groupby(box_days(farm), causes.get):
            if cause:
                rows.append([name, " to ".join(short(farm, day) for day in [first, *rest[-1:]]), cause])

    assert table_after("Goals that fall short:\n", report) == rows
    assert ("Every goal is met." in report) == (not rows)
    return counts


def audit(source):
    """Returns how often the plan has each kind of box, each cause of a missed goal, and a sowing ahead."""
    farm, report = json.loads(source, parse_float=Fraction), run("plan", "-", source=source)
    window = windows_of(farm)
    sowings, picked = follow_tasks(farm, window, report)
    check_sizes(sowings)
    check_all_needed(farm, window, sowings)
    check_numbers(sowings)
    check_past_crops(farm, report)
    check_beds(farm, window, sowings, report)
    check_greenhouse(farm, sowings, report)
    seen = check_history(farm, sowings) + check_boxes(farm, picked, report)
    return seen + check_goals(farm, window, sowings, picked, report)


def audit_ranks(source):
    """Adds the farm's goals one at a time, and returns how many it could check for taking a portion."""
    farm = json.loads(source)

    # A foot of cress comes first and keeps every box from being thin, so the goals go in order.
    growth = {"base": -100, "degree_days": 1, "harvest_days": 1000}
    harvest = {"picked": "weekly", "portions_per_foot": farm["shares"]}
    farm["crops"].append({"name": "cress", "family": "cress", "growth": growth, "harvest": harvest})
    farm["rest_years"]["cress"] = 0
    farm["beds"].append({"name": "Trough", "feet": 1})
    goals, farm["goals"], farm["variety"] = farm["goals"], [{"crop": "cress"}], 1

    def boxes():
        rows = box_rows(run("boxes", "-", source=json.dumps(farm)))
        return Counter({(row[0], name): n for row in rows for name, n in portions_in(row[3]).items()})

    before = boxes()
    if len(before) < len(box_days(farm)):
        return 0  # The first box is due before anything can be planted.
    for goal in goals:
        farm["goals"].append(goal)
        after = boxes()
        assert not before - after, f"{goal} took {dict(before - after)}"
        before = after
    return len(goals)


def varied_example(example, rng):
    farm = json.loads(example)
    farm.update(shares=rng.randint(1, 25), variety=rng.randint(1, 7), trays=rng.randint(0, 9))
    year = rng.choice([2027, 2028])
    farm["season"]["start"] = f"2027-0{rng.randint(1, 5)}-15"
    farm["rest_years"] = {family: rng.randint(0, 3) for family in farm["rest_years"]}
    for both in farm["temperatures"].values():
        shift = rng.randint(-12, 12) / 2
        both.update(low=both["low"] + shift, high=both["high"] + shift)
    for bed in farm["beds"]:
        bed.update(feet=rng.randint(1, 70), history=[])
        for crop in rng.sample(farm["crops"], rng.randint(0, 4)):
            first, last = sorted(rng.randint(1, bed["feet"]) for _ in range(2))
            cleared = f"{rng.randint(2024, 2027)}-{rng.randint(3, 10):02}-{rng.randint(1, 30):02}"
            past = {"crop": crop["name"], "cleared": cleared, "from_foot": first, "to_foot": last}
            bed["history"].append(past)
    for goal in farm["goals"]:
        goal["portions"] = rng.choice([1, 1, 2, 5])
    farm["goals"].append({"crop": rng.choice(farm["crops"])["name"]})
    rng.shuffle(farm["goals"])
    return json.dumps(farm).replace("2027-", f"{year}-")


def some_of(rng, **fields):
    """Leaves out about half of these optional fields."""
    return {name: value for name, value in fields.items() if rng.random() < 0.5}


def invented_crop(name, family, rng):
    base = rng.randint(-30, 100)
    limits = some_of(
        rng,
        ceiling=(base + rng.randint(1, 200)) / 10,
        coldest=rng.randint(-80, 60) / 10,
        hottest=rng.randint(180, 380) / 10,
    )
    seedlings = {
        "days": rng.randint(1, 60),
        "cells_per_foot": rng.randint(1, 800) / 100,
        "cells_per_tray": rng.randint(1, 128),
    }
    return {
        "name": name,
        "family": family,
        "growth": {
            "base": base / 10,
            "degree_days": rng.randint(1, rng.choice([20, 300, 900])),
            "harvest_days": rng.choice([1, 6, 7, 8, rng.randint(1, 120)]),
            **limits,
        },
        "harvest": {
            "picked": rng.choice(["once", "weekly"]),
            "portions_per_foot": rng.randint(1, rng.choice([100, 500, 3000])) / 100,
        },
        **some_of(rng, seedlings=seedlings),
    }


def invented_bed(name, crops, families, start, rng):
    feet, history = rng.randint(1, 60), []
    for _ in range(rng.randint(0, 3)):
        first, last = sorted(rng.randint(1, feet) for _ in range(2))
        listed, other = {"crop": rng.choice(crops)}, {"crop": "rye", "family": rng.choice(families)}
        past = {**rng.choice([listed, other]), "cleared": start + timedelta(rng.randint(-800, 200))}
        history.append({**past, **some_of(rng, from_foot=first, to_foot=last)})
    return {"name": name, "feet": feet, "history": history}


def invented_goal(crop, boxes, rng):
    first, last = sorted(rng.choices(boxes, k=2))
    dates = {"from": first - timedelta(rng.randint(0, 8)), "to": last + timedelta(rng.randint(0, 8))}
    amounts = {"portions": rng.randint(1, 6), "every_weeks": rng.randint(1, 3)}
    return {"crop": crop, **some_of(rng, **dates, **amounts)}


def invented_farm(rng):
    """It has nothing of the example's. It's in Celsius, and its season may cross New Year or a leap day."""
    start = date(2027, 1, 1) + timedelta(rng.randint(0, 730))
    first_box = start + timedelta(rng.randint(0, 150))
    last_box = first_box + timedelta(rng.randint(0, rng.choice([150, 150, 580])))
    opens = start + timedelta(rng.randint(-20, (first_box - start).days))
    families = [f"family {n}" for n in range(rng.randint(1, 4))]
    crops = [f"crop {n}" for n in range(rng.randint(1, 7))]
    temperatures = {}
    for day in rng.sample(days(date(2000, 1, 1), date(2000, 12, 31)), rng.choice([1, 2, 5, 12, 366])):
        low = rng.randint(-60, 220)
        temperatures[f"{day:%m-%d}"] = {"low": low / 10, "high": (low + rng.randint(0, 150)) / 10}

    boxes = days(first_box, last_box)[::7]
    season = {"start": start, "first_box": first_box, "last_box": last_box}
    farm = {
        "season": {**season, **some_of(rng, field_opens=opens)},
        "shares": rng.randint(1, 15),
        "variety": rng.randint(1, 3),
        "trays": rng.randint(0, 9),
        "temperatures": temperatures,
        "rest_years": {family: rng.randint(0, 2) for family in families},
        "beds": [invented_bed(f"Bed {n}", crops, families, start, rng) for n in range(rng.randint(1, 6))],
        "crops": [invented_crop(name, rng.choice(families), rng) for name in crops],
        "goals": [invented_goal(name, boxes, rng) for name in rng.choices(crops, k=rng.randint(1, 12))],
    }
    return json.dumps(farm, default=str)


def audit_farms(kind, count, make_farm):
    seen = Counter()
    for seed in range(count):
        try:
            source = make_farm(random.Random(seed))
            seen += audit(source)
            seen["ranked"] += audit_ranks(source)
        except Exception:
            print(f"the {kind} farm from seed {seed} failed")
            raise

    # Empty plans would keep every rule, and roomy ones would test few of them.
    assert seen["varied"] > 500 and seen["thin"] > 500 and seen["ranked"] > 500, seen
    assert all(seen[cause] > 100 for cause in (NO_DATE, NO_TRAYS, RESTING, NO_BEDS)), seen
    print(kind, dict(seen))
    return seen


def main():
    example = run("example")
    audit(example)
    audit_farms("varied", 100, lambda rng: varied_example(example, rng))
    audit_farms("invented", 200, invented_farm)


if __name__ == "__main__":
    main()
