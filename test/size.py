#!/usr/bin/env python3
"""Times very large farms, and tries those at the file's limits. Each case makes a farm of its own."""

import json
import time
from contextlib import contextmanager

from auditing import program


def run(*args, source):
    return program.run(*args, source=source, timeout=None)


@contextmanager
def timed(name):
    start = time.monotonic()
    yield
    print(f"{name} took {time.monotonic() - start:.1f} s")


def large_farm(shares, variety, trays):
    """It has 140 crops with a goal for each, and 600 beds with four years of history."""
    farm = json.loads(program.example())
    crops = [{**crop, "name": f"{crop['name']} {n}"} for crop in farm["crops"] for n in range(10)]
    beds = [
        {
            "name": f"Bed {n}",
            "feet": 300,
            "history": [
                {"crop": crops[n * year % 140]["name"], "cleared": f"{year}-09-01"} for year in range(2023, 2027)
            ],
        }
        for n in range(600)
    ]
    farm.update(shares=shares, variety=variety, trays=trays, crops=crops, beds=beds)
    farm["goals"] = [{"crop": crop["name"]} for crop in crops]
    return farm


def farm_with_extras(shares, variety):
    """The large farm, with a second goal for each crop at the end of the list."""
    farm = large_farm(shares, variety, trays=5000)
    farm["goals"] += [{**goal, "portions": 2} for goal in farm["goals"]]
    return farm


def farm_of_longest_beds(count):
    """It has one share and one goal, and each bed is as long and as fruitful as it can be."""
    farm = large_farm(shares=1, variety=1, trays=5000)
    farm["crops"][0]["harvest"]["portions_per_foot"] = 10_000
    farm["goals"] = [{"crop": farm["crops"][0]["name"], "to": "2027-06-03"}]
    farm["beds"] = [{"name": f"{n}", "feet": 1_000_000} for n in range(count)]
    return farm


def replan_in_july(farm):
    """The file that's recorded at the height of the season, and the plan from there."""
    recorded = run("record", "-", "2027-07-20", source=json.dumps(farm))
    return json.loads(recorded), run("plan", "-", source=recorded)


def time_plan(shares, variety, thin_weeks):
    farm = large_farm(shares, variety, trays=1500)
    with timed(f"{shares} shares"):
        report = run("plan", "-", source=json.dumps(farm))
    assert f"crops: {thin_weeks} of 22\n" in report


def time_second_goals():
    """Each goal takes its own turn."""
    farm = farm_with_extras(shares=400, variety=100)
    with timed(f"{len(farm['goals'])} goals"):
        report = run("plan", "-", source=json.dumps(farm))
    assert " x2" in report and "too little bed space" in report


def time_replanning():
    farm = farm_with_extras(shares=100, variety=8)
    with timed("recording and replanning"):
        recorded, report = replan_in_july(farm)
    assert len(recorded["sown"]) > 500 and "crops: 0 of 15\n" in report


def time_replanning_around_garlic():
    """Half of each bed is saved for garlic, from a day between July and October."""
    farm = farm_with_extras(shares=100, variety=8)
    for n, bed in enumerate(farm["beds"]):
        dates = {"planted": f"2027-{7 + n % 4:02}-15", "cleared": "2028-07-15"}
        bed["history"].append({"crop": "garlic", "family": "allium", **dates, "to_foot": 150})
    with timed(f"recording and replanning around {len(farm['beds'])} dated past crops"):
        _, report = replan_in_july(farm)
    assert "crops: 0 of 15\n" in report and "garlic" not in report


def check_most_beds():
    assert run("boxes", "-", source=json.dumps(farm_of_longest_beds(1_000_000))).endswith("Every goal is met.\n")


def check_one_bed_too_many():
    done = program.attempt("boxes", "-", source=json.dumps(farm_of_longest_beds(1_000_001)), timeout=None)
    assert (done.returncode, done.stdout, done.stderr) == (1, "", "sowing: beds: there can be at most 1000000\n")


def check_huge_recorded_sowing():
    """One on a thousand of the longest beds has far more portions than any other number allows."""
    farm = farm_of_longest_beds(1_000_000)
    where = [{"bed": f"{n}"} for n in range(999_000, 1_000_000)]
    entry = {"crop": farm["crops"][0]["name"], "planted": "2027-04-19", "cleared": "2027-06-03", "where": where}
    farm.update(today="2027-06-03", sown=[entry])
    recorded = run("record", "-", "2027-06-04", source=json.dumps(farm))
    assert json.loads(recorded)["sown"][0]["portions"] == 1000 * 1_000_000 * 10_000 - 1
    assert "0 crops" in run("boxes", "-", source=recorded)


time_plan(shares=100, variety=8, thin_weeks=0)
time_plan(shares=2000, variety=140, thin_weeks=22)
time_second_goals()
time_replanning()
time_replanning_around_garlic()
check_most_beds()
check_one_bed_too_many()
check_huge_recorded_sowing()
