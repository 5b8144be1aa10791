"""Makes random farm files, and upsets them as a real season would."""

import json
from datetime import date, timedelta
from fractions import Fraction

from . import model
from .model import days, iso, today_of
from .program import example


def varied_example(rng):
    farm = json.loads(example())
    farm.update(shares=rng.randint(1, 25), variety=rng.randint(1, 7), trays=rng.randint(0, 9))
    year = rng.choice([2027, 2028])
    farm["season"]["start"] = f"2027-0{rng.randint(1, 5)}-15"
    farm["rest_years"] = {family: rng.randint(0, 3) for family in farm["rest_years"]}
    for both in farm["temperatures"].values():
        shift = rng.randint(-12, 12) / 2
        both.update(low=both["low"] + shift, high=both["high"] + shift)
    for bed in farm["beds"]:
        bed.update(feet=rng.randint(1, 70), history=[])
        for crop in rng.sample(farm["crops"], rng.randint(0, 4)):
            first, last = sorted(rng.randint(1, bed["feet"]) for _ in range(2))
            cleared = f"{rng.randint(2024, 2027)}-{rng.randint(3, 10):02}-{rng.randint(1, 30):02}"
            past = {"crop": crop["name"], "cleared": cleared, "from_foot": first, "to_foot": last}
            bed["history"].append(past)
    for goal in farm["goals"]:
        goal["portions"] = rng.choice([1, 1, 2, 5])
    farm["goals"].append({"crop": rng.choice(farm["crops"])["name"]})
    rng.shuffle(farm["goals"])
    return json.dumps(farm).replace("2027-", f"{year}-")


def some_of(rng, **fields):
    """Leaves out about half of these optional fields."""
    return {name: value for name, value in fields.items() if rng.random() < 0.5}


def invented_crop(name, family, rng):
    base = rng.randint(-30, 100)
    limits = some_of(
        rng,
        ceiling=(base + rng.randint(1, 200)) / 10,
        coldest=rng.randint(-80, 60) / 10,
        hottest=rng.randint(180, 380) / 10,
    )
    seedlings = {
        "days": rng.randint(1, 60),
        "cells_per_foot": rng.randint(1, 800) / 100,
        "cells_per_tray": rng.randint(1, 128),
    }
    return {
        "name": name,
        "family": family,
        "growth": {
            "base": base / 10,
            "degree_days": rng.randint(1, rng.choice([20, 300, 900])),
            "harvest_days": rng.choice([1, 6, 7, 8, rng.randint(1, 120)]),
            **limits,
        },
        "harvest": {
            "picked": rng.choice(["once", "weekly"]),
            "portions_per_foot": rng.randint(1, rng.choice([100, 500, 3000])) / 100,
        },
        **some_of(rng, seedlings=seedlings),
    }


def invented_bed(name, crops, families, start, rng):
    feet, history = rng.randint(1, 60), []
    for _ in range(rng.randint(0, 3)):
        first, last = sorted(rng.randint(1, feet) for _ in range(2))
        listed, other = {"crop": rng.choice(crops)}, {"crop": "rye", "family": rng.choice(families)}
        past = {**rng.choice([listed, other]), "cleared": start + timedelta(rng.randint(-800, 200))}
        history.append({**past, **some_of(rng, from_foot=first, to_foot=last)})
    return {"name": name, "feet": feet, "history": history}


def invented_goal(crop, boxes, rng):
    first, last = sorted(rng.choices(boxes, k=2))
    dates = {"from": first - timedelta(rng.randint(0, 8)), "to": last + timedelta(rng.randint(0, 8))}
    amounts = {"portions": rng.randint(1, 6), "every_weeks": rng.randint(1, 3)}
    return {"crop": crop, **some_of(rng, **dates, **amounts)}


def invented_farm(rng):
    """It has nothing of the example's. It's in Celsius, and its season may cross New Year or a leap day."""
    start = date(2027, 1, 1) + timedelta(rng.randint(0, 730))
    first_box = start + timedelta(rng.randint(0, 150))
    last_box = first_box + timedelta(rng.randint(0, rng.choice([150, 150, 580])))
    opens = start + timedelta(rng.randint(-20, (first_box - start).days))
    families = [f"family {n}" for n in range(rng.randint(1, 4))]
    crops = [f"crop {n}" for n in range(rng.randint(1, 7))]
    temperatures = {}
    for day in rng.sample(days(date(2000, 1, 1), date(2000, 12, 31)), rng.choice([1, 2, 5, 12, 366])):
        low = rng.randint(-60, 220)
        temperatures[f"{day:%m-%d}"] = {"low": low / 10, "high": (low + rng.randint(0, 150)) / 10}

    boxes = days(first_box, last_box)[::7]
    season = {"start": start, "first_box": first_box, "last_box": last_box}
    farm = {
        "season": {**season, **some_of(rng, field_opens=opens)},
        "shares": rng.randint(1, 15),
        "variety": rng.randint(1, 3),
        "trays": rng.randint(0, 9),
        "temperatures": temperatures,
        "rest_years": {family: rng.randint(0, 2) for family in families},
        "beds": [invented_bed(f"Bed {n}", crops, families, start, rng) for n in range(rng.randint(1, 6))],
        "crops": [invented_crop(name, rng.choice(families), rng) for name in crops],
        "goals": [invented_goal(name, boxes, rng) for name in rng.choices(crops, k=rng.randint(1, 12))],
    }
    return json.dumps(farm, default=str)


def upset(source, rng):
    """Some sowings fail, suffer or were never made, and the shares and goals change."""
    farm = json.loads(source)
    for sowing in model.recorded_sowings(json.loads(source, parse_float=Fraction)).values():
        entry = farm["sown"][farm["sown"].index(sowing.entry)]
        place = entry["where"][0]
        if sowing.planted < today_of(farm) and place["from_foot"] < place["to_foot"] and rng.random() < 0.5:
            # It's listed as two, so that its boxes have a choice.
            middle = (place["from_foot"] + place["to_foot"]) // 2
            entry.pop("portions", None)
            farm["sown"].append({**entry, "where": [{**place, "from_foot": middle + 1}]})
            place["to_foot"] = middle
        elif rng.random() < 0.3:
            entry["portions"] = rng.randint(0, model.portions_left(sowing))
        if rng.random() < 0.3:
            entry["cleared"] = f"{rng.choice(days(sowing.planted, sowing.cleared))}"

    def some(items):
        return rng.sample(items, len(items) - rng.randint(0, len(items) // 3))

    shares = rng.choice([farm["shares"], farm["shares"] + 1, rng.randint(1, farm["shares"])])
    farm.update(shares=shares, sown=some(farm["sown"]), goals=some(farm["goals"]))
    return json.dumps(farm)


def with_harsh_day(source, rng):
    """No crop can stand the typical weather of one day, near today or a sowing's planting or clearing."""
    farm = json.loads(source)
    entry, weather = rng.choice(farm["sown"]), model.weather_of(json.loads(source, parse_float=Fraction))
    harsh = iso(rng.choice([entry["planted"], entry["cleared"], farm["today"]])) - timedelta(rng.randint(-1, 2))
    for day in days(harsh - timedelta(1), harsh + timedelta(1)):
        farm["temperatures"][f"{day:%m-%d}"] = dict(zip(("low", "high"), map(float, weather(day))))
    farm["temperatures"][f"{harsh:%m-%d}"].update(rng.choice([{"low": -51}, {"high": 141}]))
    for crop in farm["crops"]:
        crop["growth"] = {"coldest": -50, "hottest": 140, **crop["growth"]}
    return json.dumps(farm)
