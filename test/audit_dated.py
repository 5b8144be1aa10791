#!/usr/bin/env python3
"""Audits and replans random farms whose past crops have planting dates, as the other audits do."""

import json
from datetime import timedelta

from auditing.farms import invented_farm, some_of, varied_example
from auditing.model import all_box_days, iso
from auditing.seeds import audit_farms, audit_replans


def with_dates(source, rng):
    """Dates some of the farm's past crops, and adds others that go in near a box, or a rest after one."""
    farm = json.loads(source)
    for bed in farm["beds"]:
        for past in bed["history"]:
            if rng.random() < 0.5:
                past["planted"] = iso(past["cleared"]) - timedelta(rng.choice([0, 30, 270]))
        for _ in range(rng.randint(0, 2)):
            family = rng.choice(list(farm["rest_years"]))
            rest = rng.choice([0, 0, 0, farm["rest_years"][family]])
            shift = int(365.25 * rest) + rng.randint(-1, 2)
            planted = rng.choice(all_box_days(farm)) + timedelta(shift)
            dates = {"planted": planted, "cleared": planted + timedelta(rng.choice([0, 14, 60, 270]))}
            first, last = sorted(rng.randint(1, bed["feet"]) for _ in range(2))
            feet = some_of(rng, from_foot=first, to_foot=last)
            bed["history"].append({"crop": "cover", "family": family, **dates, **feet})
    return json.dumps(farm, default=str)


def dated_farm(rng):
    source = varied_example(rng) if rng.random() < 0.4 else invented_farm(rng)
    return with_dates(source, rng)


seen = audit_farms("dated", 120, dated_farm)
assert seen["ahead"] > 500, seen
audit_replans("dated", 80, dated_farm)
