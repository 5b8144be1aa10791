#!/usr/bin/env python3
"""Plans a year-round farm that has a goal for each crop and box, listed in several orders.

Each plan is timed against the same farm with one goal for each crop. It's also compared with a digest
of its report, since a shortcut that's taken for speed can easily change which sowings are made.

If a digest differs after a change that should leave plans alone, the change has a bug. If you changed
the plans or their wording on purpose, see that the audits pass, copy in the digests that this script
prints, and say why in the commit.
"""

import hashlib
import json
import random
import resource
from datetime import date, timedelta
from operator import itemgetter

from auditing.program import example, run

LATEST_FIRST = [f"{date(2027, 12, 30) - timedelta(7 * week)}" for week in range(52)]


def year_round_farm(copies, beds):
    """It has so many copies of the example's 14 crops, and one goal for each."""
    farm = json.loads(example())
    farm.update(shares=100, variety=10, trays=60)
    farm["season"] = {"start": "2026-10-01", "first_box": "2027-01-07", "last_box": "2027-12-30"}
    farm["temperatures"] = {"01-15": {"low": 42, "high": 60}, "07-15": {"low": 56, "high": 76}}
    farm["beds"] = [{"name": f"Bed {n}", "feet": 100} for n in range(beds)]
    farm["crops"] = [{**crop, "name": f"{crop['name']} {n}"} for n in range(copies) for crop in farm["crops"]]
    farm["goals"] = [{"crop": crop["name"]} for crop in farm["crops"]]
    return farm


def box_by_box(farm):
    return [{**goal, "from": day, "to": day} for goal in farm["goals"] for day in LATEST_FIRST]


def timed_plan(farm):
    """The plan, and its seconds on the processor, which other scripts don't add to."""
    before = resource.getrusage(resource.RUSAGE_CHILDREN).ru_utime
    report = run("plan", "-", source=json.dumps(farm), timeout=None)
    return report, resource.getrusage(resource.RUSAGE_CHILDREN).ru_utime - before


def check(name, farm, goals, digest, limit=50):
    """Returns what's wrong, so that one run can print every digest that has changed."""
    usual = sum(timed_plan(farm)[1] for _ in range(5)) / 5
    report, seconds = timed_plan({**farm, "goals": goals})
    case = f"{len(goals)} goals, {name}"
    print(f"{case}: {seconds:.1f} s, or {seconds / usual:.0f} times the usual", flush=True)

    problems, found = [], hashlib.sha256(report.encode()).hexdigest()[:16]
    if found != digest:
        problems.append(f"{case}: the plan has changed, and its digest is now {found}")
    if seconds >= limit * usual:
        problems.append(f"{case}: it's too slow")
    return problems


farm, larger = year_round_farm(2, 100), year_round_farm(3, 200)
goals = box_by_box(farm)
problems = [
    *check("latest first", farm, goals, "61ee6d5022829eb2"),
    *check("backward", farm, goals[::-1], "dbce2fcf507e6486"),
    *check("by date", farm, sorted(goals, key=itemgetter("from")), "5be445d5bf8f3f8c"),
    *check("by date, latest first", farm, sorted(goals, key=itemgetter("from"), reverse=True), "a591eee173ef8a6b"),
    *check("shuffled", farm, random.Random(0).sample(goals, len(goals)), "1a8e53a6f89a2348"),
    *check("with variety first", {**farm, "variety": 28}, goals, "47ab240e301c54f7"),
    *check("latest first", larger, box_by_box(larger), "ed5374d2163b0ae5", limit=150),
]
assert not problems, "\n".join(problems)
