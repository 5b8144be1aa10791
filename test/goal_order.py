#!/usr/bin/env python3
"""Plans a year-round farm that has a goal for each crop and box, listed in several orders."""

import hashlib
import json
import os
import random
import resource
import subprocess
from datetime import date, timedelta

PROGRAM = os.environ["PROGRAM"]
LATEST_FIRST = [f"{date(2027, 12, 30) - timedelta(7 * week)}" for week in range(52)]


def year_round_farm(copies, beds):
    """It has so many copies of the example's 14 crops, and one goal for each."""
    farm = json.loads(subprocess.check_output([PROGRAM, "example"]))
    farm.update(shares=100, variety=10, trays=60)
    farm["season"] = {"start": "2026-10-01", "first_box": "2027-01-07", "last_box": "2027-12-30"}
    farm["temperatures"] = {"01-15": {"low": 42, "high": 60}, "07-15": {"low": 56, "high": 76}}
    farm["beds"] = [{"name": f"Bed {n}", "feet": 100} for n in range(beds)]
    farm["crops"] = [{**crop, "name": f"{crop['name']} {n}"} for n in range(copies) for crop in farm["crops"]]
    farm["goals"] = [{"crop": crop["name"]} for crop in farm["crops"]]
    return farm


def box_by_box(farm):
    return [{**goal, "from": day, "to": day} for goal in farm["goals"] for day in LATEST_FIRST]


def timed_plan(farm):
    """The plan, and its seconds on the processor, which other scripts don't add to."""
    before = resource.getrusage(resource.RUSAGE_CHILDREN).ru_utime
    report = subprocess.check_output([PROGRAM, "plan", "-"], input=json.dumps(farm), text=True)
    return report, resource.getrusage(resource.RUSAGE_CHILDREN).ru_utime - before


def check(name, farm, goals, digest, limit=50):
    """The plan is the one that commit 5818a72 made, and it's timed against one goal for each crop."""
    usual = sum(timed_plan(farm)[1] for _ in range(5)) / 5
    report, seconds = timed_plan({**farm, "goals": goals})
    print(f"{len(goals)} goals, {name}: {seconds:.1f} s, or {seconds / usual:.0f} times the usual", flush=True)
    assert hashlib.sha256(report.encode()).hexdigest().startswith(digest), "the plan has changed"
    assert seconds < limit * usual, "it's too slow"


farm = year_round_farm(2, 100)
goals = box_by_box(farm)
check("latest first", farm, goals, "61ee6d5022829eb2")
check("backward", farm, goals[::-1], "dbce2fcf507e6486")
check("by date", farm, sorted(goals, key=lambda goal: goal["from"]), "5be445d5bf8f3f8c")
check("by date, latest first", farm, sorted(goals, key=lambda goal: goal["from"], reverse=True), "a591eee173ef8a6b")
check("shuffled", farm, random.Random(0).sample(goals, len(goals)), "1a8e53a6f89a2348")
check("with variety first", {**farm, "variety": 28}, goals, "47ab240e301c54f7")

# At that commit it took 1,500 times the usual, and the smaller farm 500.
farm = year_round_farm(3, 200)
check("latest first", farm, box_by_box(farm), "ed5374d2163b0ae5", limit=150)
