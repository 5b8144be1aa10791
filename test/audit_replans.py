#!/usr/bin/env python3
"""Records random farms part way through the season, upsets them as a real one would, and audits them.

It checks what `record` prints against the plan's tasks, the order in which recorded sowings are drawn
on, and that just the entries that break a rule are refused. The rest is audit.py's.
"""

import json
import os
import random
import subprocess
from collections import Counter
from datetime import timedelta
from fractions import Fraction
from itertools import combinations
from math import floor

import audit
from audit import box_days, days, iso, run, today_of


def planned(source):
    """The farm, its harvest windows, and its plan's sowings by label."""
    farm = json.loads(source, parse_float=Fraction)
    window = audit.windows_of(farm)
    return farm, window, audit.follow_tasks(farm, window, run("plan", "-", source=source))[0]


def portions_left(sown):
    whole = floor(len(sown.feet) * sown.crop["harvest"]["portions_per_foot"])
    return (sown.entry or {}).get("portions", whole)


def record(source, rng):
    """Records the farm on some day that's left, and checks the file that's printed."""
    farm, _, sowings = planned(source)
    first_box = box_days(farm)[0]
    today = rng.choice(days(today_of(farm), rng.choice([first_box, box_days(farm)[-1]])))
    printed = run("record", "-", f"{today}", source=source)
    after = json.loads(printed, parse_float=Fraction)
    assert after == {**farm, "today": f"{today}", "sown": after["sown"]}
    lines = [line.strip(" ,") for line in printed.splitlines() if '"where"' in line]
    assert list(map(json.loads, lines)) == after["sown"]

    recorded = audit.recorded_sowings(after)
    assert set(recorded) == {label for label, sown in sowings.items() if sown.started < today}
    for label, kept in recorded.items():
        sown = sowings[label]
        assert (kept.planted, kept.cleared, kept.feet) == (sown.planted, sown.cleared, sown.feet)
        picked = sum(portions for day, portions in sown.picks.items() if day < today)
        is_once = sown.crop["harvest"]["picked"] == "once"
        assert portions_left(kept) == portions_left(sown) - (picked if is_once else 0)
    run("boxes", "-", source=printed)
    return printed


def upset(source, rng):
    """Some sowings fail, suffer or were never made, and the shares and goals change."""
    farm = json.loads(source)
    for sown in audit.recorded_sowings(json.loads(source, parse_float=Fraction)).values():
        entry = farm["sown"][farm["sown"].index(sown.entry)]
        place = entry["where"][0]
        if sown.planted < today_of(farm) and place["from_foot"] < place["to_foot"] and rng.random() < 0.5:
            # It's listed as two, so that its boxes have a choice.
            middle = (place["from_foot"] + place["to_foot"]) // 2
            entry.pop("portions", None)
            farm["sown"].append({**entry, "where": [{**place, "from_foot": middle + 1}]})
            place["to_foot"] = middle
        elif rng.random() < 0.3:
            entry["portions"] = rng.randint(0, portions_left(sown))
        if rng.random() < 0.3:
            entry["cleared"] = f"{rng.choice(days(sown.planted, sown.cleared))}"

    def some(items):
        return rng.sample(items, len(items) - rng.randint(0, len(items) // 3))

    shares = rng.choice([farm["shares"], farm["shares"] + 1, rng.randint(1, farm["shares"])])
    farm.update(shares=shares, sown=some(farm["sown"]), goals=some(farm["goals"]))
    return json.dumps(farm)


def with_harsh_day(source, rng):
    """No crop can stand the typical weather of one day, near today or a sowing's planting or clearing."""
    farm = json.loads(source)
    entry, weather = rng.choice(farm["sown"]), audit.weather_of(json.loads(source, parse_float=Fraction))
    harsh = iso(rng.choice([entry["planted"], entry["cleared"], farm["today"]])) - timedelta(rng.randint(-1, 2))
    for day in days(harsh - timedelta(1), harsh + timedelta(1)):
        farm["temperatures"][f"{day:%m-%d}"] = dict(zip(("low", "high"), map(float, weather(day))))
    farm["temperatures"][f"{harsh:%m-%d}"].update(rng.choice([{"low": -51}, {"high": 141}]))
    for crop in farm["crops"]:
        crop["growth"] = {"coldest": -50, "hottest": 140, **crop["growth"]}
    return json.dumps(farm)


def check_drawing_order(source):
    """Nothing is picked ahead of a recorded sowing that's due in the bed and has a portion to spare.

    A sowing that stays longer is due until its new day, so each is given the benefit of either date.
    """
    farm, window, sowings = planned(source)
    listed, seen = list(sowings.values()), Counter()
    for at, sown in enumerate(listed):
        if not sown.entry:
            continue
        seen["stayed"] += sown.cleared > iso(sown.entry["cleared"])
        seen["drawn"] += bool(sown.picks)
        seen["outlived"] += any(day not in window(sown.crop["name"], sown.planted) for day in sown.picks)
        for day in sown.ripe_days(window):
            if day > iso(sown.entry["cleared"]) or sown.spare(day) < farm["shares"]:
                continue
            for other_at, other in enumerate(listed):
                if other is sown or other.crop is not sown.crop or day not in other.picks:
                    continue
                assert other.entry, f"a new sowing is picked on {day}"
                due = iso(other.entry["cleared"])
                assert not due < day == other.cleared, f"a sowing stays for {day}"
                assert (due, other_at) < (sown.cleared, at), f"a later sowing is picked on {day}"
                seen["passed over"] += 1
    return seen


def is_sound(farm):
    """The recorded sowings keep every rule that the farm file has for them."""
    history = audit.past_stays(farm)
    sowings = audit.recorded_sowings(farm)

    def is_apart(sown, family, planted, cleared):
        rest = farm["rest_years"][family] if family == sown.crop["family"] else 0
        return max(sown.planted - cleared, planted - sown.cleared).days - 1 >= 365.25 * rest

    return (
        all(
            iso(farm["season"]["start"]) <= sown.started < today_of(farm)
            and audit.field_opens(farm) <= sown.planted <= sown.cleared <= iso(farm["season"]["last_box"])
            and all(place["from_foot"] <= place["to_foot"] for place in sown.entry["where"])
            and len(set(sown.feet)) == len(sown.feet)
            and all(foot in history for foot in sown.feet)
            and all(is_apart(sown, *past) for foot in sown.feet for past in history[foot])
            and portions_left(sown) <= len(sown.feet) * sown.crop["harvest"]["portions_per_foot"]
            for sown in sowings.values()
        )
        and all(
            set(a.feet).isdisjoint(b.feet) or is_apart(a, b.crop["family"], b.planted, b.cleared)
            for a, b in combinations(sowings.values(), 2)
        )
        and all(trays <= farm["trays"] for trays in audit.trays_by_day(farm, sowings).values())
    )


def mistype(source, rng):
    """Alters one entry, and returns whether the program rightly accepts the file or refuses it."""
    farm = json.loads(source)
    entry, shift = rng.choice(farm["sown"]), rng.choice([-1, 1]) * rng.choice([1, 1, 7, 40])
    name = rng.choice(["planted", "cleared", "from_foot", "to_foot", "bed", "crop", "portions"])
    if name in ("planted", "cleared"):
        entry[name] = f"{iso(entry[name]) + timedelta(shift)}"
    elif name in ("from_foot", "to_foot"):
        rng.choice(entry["where"])[name] += shift
    elif name == "bed":
        rng.choice(entry["where"])[name] = rng.choice(farm["beds"])["name"]
    elif name == "crop":
        entry[name] = rng.choice(farm["crops"])["name"]
    else:
        entry[name] = entry.get(name, 0) + abs(shift)

    source = json.dumps(farm)
    done = subprocess.run([os.environ["PROGRAM"], "boxes", "-"], input=source, capture_output=True, text=True)
    if is_sound(json.loads(source, parse_float=Fraction)):
        assert done.returncode == 0, done.stderr
        return "accepted"

    assert (done.returncode, done.stdout) == (1, "")
    assert "trays" in done.stderr or (entry["crop"] in done.stderr and entry["planted"] in done.stderr)
    return "refused"


def audit_replans(kind, count, make_farm):
    seen = Counter()
    for seed in range(count):
        try:
            rng = random.Random(seed)
            source = make_farm(rng)
            for _ in range(2):
                source = upset(record(source, rng), rng)
                seen += audit.audit(source) + check_drawing_order(source)
                if json.loads(source)["sown"]:
                    harsh = with_harsh_day(source, rng)
                    seen += audit.audit(harsh) + check_drawing_order(harsh)
                    seen.update(mistype(source, rng) for _ in range(3))
            seen["ranked"] += audit.audit_ranks(source)
        except Exception:
            print(f"the {kind} farm from seed {seed} failed")
            raise

    print(kind, dict(seen))
    cases = ("drawn", "stayed", "outlived", "passed over", "left ripe", "accepted", "refused", "ranked")
    assert all(seen[case] > 10 for case in (*cases, audit.TOO_LATE)), seen


if __name__ == "__main__":
    example = run("example")
    audit_replans("varied", 30, lambda rng: audit.varied_example(example, rng))
    audit_replans("invented", 70, audit.invented_farm)
