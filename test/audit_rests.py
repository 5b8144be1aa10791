#!/usr/bin/env python3
"""Audits and replans crowded farms on which a past crop's rest ends, or has to begin, among the boxes."""

import json
from datetime import timedelta

from auditing.checks import audit
from auditing.farms import invented_farm, some_of, upset
from auditing.model import NO_BEDS, RESTING, all_box_days
from auditing.replans import record
from auditing.seeds import check_seeds


def resting_farm(rng):
    """An invented farm, with a few goals and short beds, and past crops of those goals' families."""
    farm = json.loads(invented_farm(rng))
    families = {crop["name"]: crop["family"] for crop in farm["crops"]}
    farm.update(goals=farm["goals"][:3], beds=farm["beds"][:2], trays=100)
    farm["rest_years"] = dict.fromkeys(farm["rest_years"], 1)
    for crop in farm["crops"]:
        crop["growth"].update(degree_days=rng.randint(20, 300), harvest_days=rng.randint(10, 60))
        crop["harvest"]["portions_per_foot"] = rng.choice([1, 2])
    for bed in farm["beds"]:
        bed.update(feet=rng.randint(1, 2 * farm["shares"]), history=[])
        for _ in range(rng.randint(1, 2)):
            day = rng.choice(all_box_days(farm)) + timedelta(rng.choice([-380, 366]) + rng.randint(-7, 7))
            first, last = sorted(rng.randint(1, bed["feet"]) for _ in range(2))
            past = {"crop": "cover", "family": families[rng.choice(farm["goals"])["crop"]]}
            feet = some_of(rng, from_foot=first, to_foot=last)
            bed["history"].append({**past, "planted": day, "cleared": day, **feet})
    return json.dumps(farm, default=str)


def audit_and_replan(source, rng):
    return audit(source) + audit(upset(record(source, rng), rng))


seen = check_seeds("resting", 200, resting_farm, audit_and_replan)
assert all(seen[case] > 100 for case in ("varied", RESTING, NO_BEDS)), seen
