"""Checks what `record` prints, the order in which recorded sowings are drawn on, and which are refused."""

import json
from collections import Counter
from datetime import timedelta
from fractions import Fraction

from . import model
from .checks import follow_tasks
from .model import box_days, days, iso, today_of
from .program import attempt, run


def planned(source):
    """The farm, its harvest windows, and its plan's sowings by label."""
    farm = json.loads(source, parse_float=Fraction)
    window = model.windows_of(farm)
    return farm, window, follow_tasks(farm, window, run("plan", "-", source=source))[0]


def record(source, rng):
    """Records the farm on some day that's left, and checks the file that's printed."""
    farm, _, sowings = planned(source)
    first_box = box_days(farm)[0]
    today = rng.choice(days(today_of(farm), rng.choice([first_box, box_days(farm)[-1]])))
    printed = run("record", "-", f"{today}", source=source)
    after = json.loads(printed, parse_float=Fraction)
    assert after == {**farm, "today": f"{today}", "sown": after["sown"]}
    lines = [line.strip(" ,") for line in printed.splitlines() if '"where"' in line]
    assert list(map(json.loads, lines)) == after["sown"]

    recorded = model.recorded_sowings(after)
    assert set(recorded) == {label for label, sowing in sowings.items() if sowing.started < today}
    for label, kept in recorded.items():
        sowing = sowings[label]
        assert (kept.planted, kept.cleared, kept.feet) == (sowing.planted, sowing.cleared, sowing.feet)
        picked = sum(portions for day, portions in sowing.picks.items() if day < today)
        is_once = sowing.crop["harvest"]["picked"] == "once"
        assert model.portions_left(kept) == model.portions_left(sowing) - (picked if is_once else 0)
    run("boxes", "-", source=printed)
    return printed


def check_drawing_order(source):
    """Nothing is picked ahead of a recorded sowing that's due in the bed and has a portion to spare.

    A sowing that stays longer is due until its new day, so each is given the benefit of either date.
    """
    farm, window, sowings = planned(source)
    listed, seen = list(sowings.values()), Counter()
    for at, sowing in enumerate(listed):
        if not sowing.entry:
            continue
        seen["stayed"] += sowing.cleared > iso(sowing.entry["cleared"])
        seen["drawn"] += bool(sowing.picks)
        seen["outlived"] += any(day not in window(sowing.crop["name"], sowing.planted) for day in sowing.picks)
        for day in sowing.ripe_days(window):
            if day > iso(sowing.entry["cleared"]) or sowing.spare(day) < farm["shares"]:
                continue
            for other_at, other in enumerate(listed):
                if other is sowing or other.crop is not sowing.crop or day not in other.picks:
                    continue
                assert other.entry, f"a new sowing is picked on {day}"
                due = iso(other.entry["cleared"])
                assert not due < day == other.cleared, f"a sowing stays for {day}"
                assert (due, other_at) < (sowing.cleared, at), f"a later sowing is picked on {day}"
                seen["passed over"] += 1
    return seen


def mistype(source, rng):
    """Alters one entry, and returns whether the program rightly accepts the file or refuses it."""
    farm = json.loads(source)
    entry, shift = rng.choice(farm["sown"]), rng.choice([-1, 1]) * rng.choice([1, 1, 7, 40])
    name = rng.choice(["planted", "cleared", "from_foot", "to_foot", "bed", "crop", "portions"])
    if name in ("planted", "cleared"):
        entry[name] = f"{iso(entry[name]) + timedelta(shift)}"
    elif name in ("from_foot", "to_foot"):
        rng.choice(entry["where"])[name] += shift
    elif name == "bed":
        rng.choice(entry["where"])[name] = rng.choice(farm["beds"])["name"]
    elif name == "crop":
        entry[name] = rng.choice(farm["crops"])["name"]
    else:
        entry[name] = entry.get(name, 0) + abs(shift)

    source = json.dumps(farm)
    done = attempt("boxes", "-", source=source)
    if model.is_sound(json.loads(source, parse_float=Fraction)):
        assert done.returncode == 0, done.stderr
        return "accepted"

    assert (done.returncode, done.stdout) == (1, "")
    assert "trays" in done.stderr or (entry["crop"] in done.stderr and entry["planted"] in done.stderr)
    return "refused"
