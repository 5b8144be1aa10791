#!/usr/bin/env python3
"""Times a very large farm, of 140 crops and 600 beds, with room to spare and then without."""

import json
import os
import subprocess
import time

program = os.environ["PROGRAM"]
farm = json.loads(subprocess.check_output([program, "example"]))
farm["crops"] = [{**crop, "name": f"{crop['name']} {n}"} for crop in farm["crops"] for n in range(10)]
farm["goals"] = [{"crop": crop["name"]} for crop in farm["crops"]]
farm["beds"] = [
    {
        "name": f"Bed {n}",
        "feet": 300,
        "history": [
            {"crop": farm["crops"][n * year % 140]["name"], "cleared": f"{year}-09-01"}
            for year in range(2023, 2027)
        ],
    }
    for n in range(600)
]

for shares, variety, thin_weeks in [(100, 8, 0), (2000, 140, 22)]:
    farm.update(shares=shares, variety=variety, trays=1500)
    start = time.monotonic()
    report = subprocess.check_output([program, "plan", "-"], input=json.dumps(farm), text=True)
    assert f"crops: {thin_weeks} of 22\n" in report
    print(f"{shares} shares took {time.monotonic() - start:.1f} s")

# Each crop has a second goal at the end of the list, and each goal takes its own turn.
extras = [{**goal, "portions": 2} for goal in farm["goals"]]
farm.update(shares=400, variety=100, trays=5000, goals=farm["goals"] + extras)
start = time.monotonic()
report = subprocess.check_output([program, "plan", "-"], input=json.dumps(farm), text=True)
assert " x2" in report and "too little bed space" in report
print(f"{len(farm['goals'])} goals took {time.monotonic() - start:.1f} s")

# With room to spare again, it's recorded at the height of its season, and planned from there.
farm.update(shares=100, variety=8)
start = time.monotonic()
recorded = subprocess.check_output([program, "record", "-", "2027-07-20"], input=json.dumps(farm), text=True)
report = subprocess.check_output([program, "plan", "-"], input=recorded, text=True)
sown = json.loads(recorded)["sown"]
assert len(sown) > 500 and "crops: 0 of 15\n" in report
print(f"recording {len(sown)} sowings and replanning took {time.monotonic() - start:.1f} s")

# Half of each bed is saved for garlic, from a day between July and October.
for n, bed in enumerate(farm["beds"]):
    dates = {"planted": f"2027-{7 + n % 4:02}-15", "cleared": "2028-07-15"}
    bed["history"].append({"crop": "garlic", "family": "allium", **dates, "to_foot": 150})
start = time.monotonic()
recorded = subprocess.check_output([program, "record", "-", "2027-07-20"], input=json.dumps(farm), text=True)
report = subprocess.check_output([program, "plan", "-"], input=recorded, text=True)
assert "crops: 0 of 15\n" in report and "garlic" not in report
print(f"the same around {len(farm['beds'])} dated past crops took {time.monotonic() - start:.1f} s")

# The most beds that a file may have, each as long and as fruitful as it can be, and then one more.
farm["crops"][0]["harvest"]["portions_per_foot"] = 10_000
farm.update(shares=1, variety=1, goals=[{"crop": farm["crops"][0]["name"], "to": "2027-06-03"}])
for beds, code, error in [(1_000_000, 0, ""), (1_000_001, 1, "sowing: beds: there can be at most 1000000\n")]:
    farm["beds"] = [{"name": f"{n}", "feet": 1_000_000} for n in range(beds)]
    done = subprocess.run([program, "boxes", "-"], input=json.dumps(farm), capture_output=True, text=True)
    assert (done.returncode, done.stderr) == (code, error)
    assert done.stdout.endswith("Every goal is met.\n") == (code == 0)

# A recorded sowing on a thousand of those beds has far more portions than any other number allows.
farm["beds"].pop()
where = [{"bed": f"{n}"} for n in range(999_000, 1_000_000)]
entry = {"crop": farm["crops"][0]["name"], "planted": "2027-04-19", "cleared": "2027-06-03", "where": where}
farm.update(today="2027-06-03", sown=[entry])
recorded = subprocess.check_output([program, "record", "-", "2027-06-04"], input=json.dumps(farm), text=True)
assert json.loads(recorded)["sown"][0]["portions"] == 1000 * 1_000_000 * 10_000 - 1
assert "0 crops" in subprocess.check_output([program, "boxes", "-"], input=recorded, text=True)
