#!/usr/bin/env python3
"""Times a very large farm, of 140 crops and 600 beds, with room to spare and then without."""

import json
import os
import subprocess
import time

program = os.environ["PROGRAM"]
farm = json.loads(subprocess.check_output([program, "example"]))
farm["crops"] = [{**crop, "name": f"{crop['name']} {n}"} for crop in farm["crops"] for n in range(10)]
farm["goals"] = [{"crop": crop["name"]} for crop in farm["crops"]]
farm["beds"] = [
    {
        "name": f"Bed {n}",
        "feet": 300,
        "history": [
            {"crop": farm["crops"][n * year % 140]["name"], "cleared": f"{year}-09-01"}
            for year in range(2023, 2027)
        ],
    }
    for n in range(600)
]

for shares, variety, thin_weeks in [(100, 8, 0), (2000, 140, 22)]:
    farm.update(shares=shares, variety=variety, trays=1500)
    start = time.monotonic()
    report = subprocess.check_output([program, "plan", "-"], input=json.dumps(farm), text=True)
    assert f"crops: {thin_weeks} of 22\n" in report
    print(f"{shares} shares took {time.monotonic() - start:.1f} s")
