#!/usr/bin/env python3
"""Plans the example and many random farms, and follows each printed task list foot by foot.

It shares no code with the program, and works from the farm file and the printed reports alone.
"""

import json
import os
import random
import re
import subprocess
from collections import Counter, defaultdict
from dataclasses import dataclass
from datetime import date, timedelta
from fractions import Fraction
from functools import cache
from itertools import groupby

iso = date.fromisoformat


@dataclass
class Sowing:
    """What the task list says to do with one sowing."""

    crop: dict
    started: date
    trays: int
    planted: date
    feet: list
    cleared: date = None


def run(*args, source=""):
    command = [os.environ["PROGRAM"], *args]
    done = subprocess.run(command, input=source, capture_output=True, text=True, timeout=60)
    assert (done.returncode, done.stderr) == (0, ""), done.stderr
    return done.stdout


def days(first, last):
    return [first + timedelta(n) for n in range((last - first).days + 1)]


def short(day):
    return f"{day:%b} {day.day}"


def weather_of(farm):
    listed = sorted(
        (iso(f"2000-{day}").toordinal() + shift, both["low"], both["high"])
        for day, both in farm["temperatures"].items()
        for shift in (-366, 0, 366)
    )

    @cache
    def weather(day):
        at = day.replace(year=2000).toordinal()
        before, after = next((a, b) for a, b in zip(listed, listed[1:]) if a[0] <= at < b[0])
        part = Fraction(at - before[0], after[0] - before[0])
        return [Fraction((a + (b - a) * part) * 10 // 1, 10) for a, b in zip(before[1:], after[1:])]

    return weather


def windows_of(farm):
    weather, last_box = weather_of(farm), iso(farm["season"]["last_box"])
    growths = {crop["name"]: crop["growth"] for crop in farm["crops"]}

    @cache
    def window(name, planted):
        """The days on which the crop can be picked."""
        growth, warmth, ripe = growths[name], 0, []
        for day in days(planted, last_box):
            low, high = weather(day)
            if low < growth.get("coldest", low) or high > growth.get("hottest", high):
                break
            if warmth < growth["degree_days"]:
                ceiling = growth.get("ceiling", high)
                warmth += max(Fraction(min(low, ceiling) + min(high, ceiling), 2) - growth["base"], 0)
            elif len(ripe) < growth["harvest_days"]:
                ripe.append(day)
            else:
                break
        return ripe

    return window


def table_after(heading, report):
    """The cells in each row of the table that follows a heading."""
    table = report.partition(heading)[2].partition("\n\n")[0]
    return [re.split("  +", line) for line in table.splitlines()]


def tasks_in(report):
    for line in report[report.index("TASKS\n") : report.index("BEDS\n")].splitlines():
        if line.startswith("Week of "):
            monday = iso(line[-10:])
        elif found := re.fullmatch(r"  (\w+ \w+ \d+) +(\w+) +(.*)", line):
            week = days(monday, monday + timedelta(6))
            [day] = [day for day in week if f"{day:%a %b} {day.day}" == found[1]]
            yield day, found[2], found[3]


def feet_in(details):
    place = re.split(" in | to | from ", details)[-1]
    strips = [re.fullmatch(r"(.+) f..t (\d+)-?(\d*)", part).groups() for part in place.split(" and ")]
    return [(bed, foot) for bed, a, b in strips for foot in range(int(a), int(b or a) + 1)]


def past_clearings(farm, crops):
    """For every foot of the farm, each family that it has held and the day that was cleared."""
    clearings = {}
    for bed in farm["beds"]:
        for foot in range(1, bed["feet"] + 1):
            clearings[bed["name"], foot] = [
                (past.get("family") or crops[past["crop"]]["family"], iso(past["cleared"]))
                for past in bed.get("history", [])
                if past.get("from_foot", 1) <= foot <= past.get("to_foot", foot)
            ]
    return clearings


def follow_tasks(farm, window, report):
    """Returns the sowings by label, and the portions that are picked by day and crop."""
    crops = {crop["name"]: crop for crop in farm["crops"]}
    clearings = past_clearings(farm, crops)
    occupant, trays, started, sowings, taken = {}, {}, {}, {}, Counter()
    picked = defaultdict(Counter)
    for day, job, details in tasks_in(report):
        assert day >= iso(farm["season"]["start"])
        found = re.match(r"(.+) #\d+", details)
        if not found:
            assert job in ("pack", "clear")
            continue

        label, crop = found[0], crops[found[1]]
        if job == "start":
            trays[label], started[label] = int(re.search(r"(\d+) tray", details)[1]), day
            assert sum(trays.values()) <= farm["trays"]
            continue

        feet = feet_in(details)
        if job in ("sow", "transplant"):
            assert day >= iso(farm["season"]["field_opens"])
            sowings[label] = Sowing(crop, started.get(label, day), trays.get(label, 0), day, feet)
            if seedlings := crop.get("seedlings"):
                assert (day - started[label]).days == seedlings["days"]
                cells = trays.pop(label) * seedlings["cells_per_tray"]
                assert cells >= len(feet) * seedlings["cells_per_foot"]
            for foot in feet:
                assert foot not in occupant
                occupant[foot] = label
                for family, cleared in clearings[foot]:
                    rest = farm["rest_years"][family] if family == crop["family"] else 0
                    assert day.timetuple()[:3] > (cleared.year + rest, cleared.month, cleared.day)
        elif job == "pick":
            assert all(occupant[foot] == label for foot in feet)
            assert day in window(crop["name"], sowings[label].planted)
            portions = int(re.search(r"([\d,]+) portion", details)[1].replace(",", ""))
            harvest = label if crop["harvest"]["picked"] == "once" else (label, day)
            taken[harvest] += portions
            assert taken[harvest] <= len(feet) * crop["harvest"]["portions_per_foot"]
            picked[day][crop["name"]] += portions
        else:
            sowings[label].cleared = day
            for foot in feet:
                assert occupant.pop(foot) == label
                clearings[foot].append((crop["family"], day))

    assert not occupant and not trays
    return sowings, picked


def check_beds(farm, window, sowings, report):
    """The table has every bed in order, and on each foot just what the tasks put there."""
    _, *rows = table_after("BEDS\n\n", report)
    names = [bed["name"] for bed in farm["beds"]]
    assert [name for name, _ in groupby(row[0] for row in rows)] == names
    used = {bed for sown in sowings.values() for bed, _ in sown.feet}
    unused = [[name, "(none)"] for name in names if name not in used]
    assert [row for row in rows if row[0] not in used] == unused

    listed = defaultdict(list)
    for bed, where, label, in_bed, harvest in (row for row in rows if row[0] in used):
        sown = sowings[label]
        ripe = window(sown.crop["name"], sown.planted)
        assert in_bed == f"{short(sown.planted)} to {short(sown.cleared)}"
        assert harvest == f"{short(ripe[0])} to {short(ripe[-1])}"
        listed[label] += feet_in(f"{bed} {where}")
    for label, sown in sowings.items():
        assert sorted(listed[label]) == sorted(sown.feet)


def trays_by_day(sowings):
    in_use = Counter()
    for sown in sowings.values():
        in_use.update({day: sown.trays for day in days(sown.started, sown.planted)})
    return in_use


def check_greenhouse(farm, sowings, report):
    peaks = Counter()
    for day, trays in trays_by_day(sowings).items():
        monday = day - timedelta(day.weekday())
        peaks[monday] = max(peaks[monday], trays)
    rows = [[f"{week}", f"{peak} of {farm['trays']}"] for week, peak in sorted(peaks.items()) if peak]
    expected = [["Week of", "Trays in use"], *rows] if rows else [["No trays are used."]]
    assert table_after("GREENHOUSE\n\n", report) == expected


def audit(source):
    """Returns how many of the farm's boxes are thin, and how many aren't."""
    farm, report = json.loads(source, parse_float=Fraction), run("plan", "-", source=source)
    window = windows_of(farm)
    sowings, picked = follow_tasks(farm, window, report)
    check_beds(farm, window, sowings, report)
    check_greenhouse(farm, sowings, report)
    box_days = days(iso(farm["season"]["first_box"]), iso(farm["season"]["last_box"]))[::7]
    rows = re.findall(r"^(\w+ \d+) +(\d+) crops? +(THIN)? *(.+)$", report, re.MULTILINE)
    assert [row[0] for row in rows] == [short(day) for day in box_days]
    for day, (_, count, mark, contents) in zip(box_days, rows):
        items = [item.partition(" x") for item in contents.split(", ") if item != "(empty)"]
        assert {name: int(n or 1) * farm["shares"] for name, _, n in items} == picked.pop(day, {})
        assert int(count) == len(items) and bool(mark) == (len(items) < farm["variety"])

    assert not picked
    return Counter("thin" if row[2] else "varied" for row in rows)


def random_farm(example, rng):
    farm = json.loads(example)
    farm.update(shares=rng.randint(1, 25), variety=rng.randint(1, 7), trays=rng.randint(0, 9))
    year = rng.choice([2027, 2028])
    farm["season"]["start"] = f"2027-0{rng.randint(1, 5)}-15"
    farm["rest_years"] = {family: rng.randint(0, 3) for family in farm["rest_years"]}
    for both in farm["temperatures"].values():
        shift = rng.randint(-12, 12) / 2
        both.update(low=both["low"] + shift, high=both["high"] + shift)
    for bed in farm["beds"]:
        bed.update(feet=rng.randint(1, 70), history=[])
        for crop in rng.sample(farm["crops"], rng.randint(0, 4)):
            first, last = sorted(rng.randint(1, bed["feet"]) for _ in range(2))
            cleared = f"{rng.randint(2024, 2027)}-{rng.randint(3, 10):02}-{rng.randint(1, 30):02}"
            past = {"crop": crop["name"], "cleared": cleared, "from_foot": first, "to_foot": last}
            bed["history"].append(past)
    for goal in farm["goals"]:
        goal["portions"] = rng.choice([1, 1, 2, 5])
    farm["goals"].append({"crop": rng.choice(farm["crops"])["name"]})
    rng.shuffle(farm["goals"])
    return json.dumps(farm).replace("2027-", f"{year}-")


def main():
    example = run("example")
    boxes = audit(example)
    for seed in range(100):
        try:
            boxes += audit(random_farm(example, random.Random(seed)))
        except Exception:
            print(f"the farm from seed {seed} failed")
            raise

    # Empty plans would keep every rule, and roomy ones would test few of them.
    assert boxes["varied"] > 500 and boxes["thin"] > 500, boxes
    print(dict(boxes))


main()
