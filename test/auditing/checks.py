"""Follows a plan's printed tasks foot by foot, and checks the other reports against what it found."""

import json
import re
from collections import Counter, defaultdict
from dataclasses import replace
from datetime import date, timedelta
from fractions import Fraction
from itertools import groupby

from . import model
from .model import box_days, iso, today_of
from .program import run
from .reports import box_rows, feet_in, portions_in, table_after, tasks_in


def short(farm, day):
    length = (iso(farm["season"]["last_box"]) - iso(farm["season"]["start"])).days + 1
    return f"{day:%b} {day.day}" + (f", {day.year}" if length > 365 else "")


def counted(number, one, many):
    return f"{number:,} {one if number == 1 else many}"


def check_rest(farm, earlier, later):
    """One stay follows another on a foot, and if they're of one family, after its rest's anniversary."""
    rest = farm["rest_years"][earlier.family] if earlier.family == later.family else 0
    cleared = earlier.cleared
    assert later.planted.timetuple()[:3] > (cleared.year + rest, cleared.month, cleared.day)


def follow_tasks(farm, window, report):
    """Returns the sowings by label, and the portions that are picked by day and crop."""
    crops = {crop["name"]: crop for crop in farm["crops"]}
    ended_stays = {foot: [] for foot in model.past_stays(farm)}
    occupant, trays, started, sowings = {}, {}, {}, model.recorded_sowings(farm)
    picked = defaultdict(Counter)
    today = today_of(farm)
    for label, sowing in sowings.items():
        if sowing.planted >= today:
            trays[label], started[label] = sowing.trays, sowing.started
        elif sowing.cleared >= today:
            occupant.update(dict.fromkeys(sowing.feet, label))
        else:
            for foot in sowing.feet:
                ended_stays[foot].append(sowing.stay())

    for day, job, details in tasks_in(report):
        assert day >= today
        today = day
        found = re.match(r"(.+) #\d+", details)
        if not found:
            assert job in ("pack", "clear")
            continue

        label, crop = found[0], crops[found[1]]
        if job == "start":
            assert label not in sowings
            trays[label], started[label] = int(re.search(r"(\d+) tray", details)[1]), day
            assert sum(trays.values()) <= farm["trays"]
            out = short(farm, day + timedelta(crop["seedlings"]["days"]))
            assert details.endswith(f" of {crop['seedlings']['cells_per_tray']}, to go out on {out}")
            continue

        feet = feet_in(details)
        if job in ("sow", "transplant"):
            assert day >= model.field_opens(farm)
            sowings.setdefault(label, model.Sowing(crop, started.get(label, day), trays.get(label, 0), day, feet))
            assert (sowings[label].planted, sowings[label].feet) == (day, feet)
            if seedlings := crop.get("seedlings"):
                assert (day - started[label]).days == seedlings["days"]
                cells = trays.pop(label) * seedlings["cells_per_tray"]
                assert cells >= len(feet) * seedlings["cells_per_foot"]
            for foot in feet:
                assert foot not in occupant
                occupant[foot] = label
                for earlier in ended_stays[foot]:
                    check_rest(farm, earlier, sowings[label].stay())
        elif job == "pick":
            assert all(occupant[foot] == label for foot in feet)
            assert day in sowings[label].ripe_days(window)
            portions = int(re.search(r"([\d,]+) portion", details)[1].replace(",", ""))
            assert feet == sowings[label].feet
            sowings[label].picks[day] += portions
            assert sowings[label].spare(day) >= 0
            picked[day][crop["name"]] += portions
        else:
            sowing = sowings[label]
            assert day == max([*sowing.picks, sowing.cleared or date.min])
            sowing.cleared = day
            for foot in feet:
                assert occupant.pop(foot) == label
                ended_stays[foot].append(sowing.stay())

    assert not occupant and not trays
    return sowings, picked


def check_sizes(sowings):
    """No new sowing takes a foot or a tray that it could do without."""
    for sowing in (sowing for sowing in sowings.values() if not sowing.entry):
        assert min(map(sowing.spare, sowing.picks)) < sowing.crop["harvest"]["portions_per_foot"]
        if seedlings := sowing.crop.get("seedlings"):
            cells = len(sowing.feet) * seedlings["cells_per_foot"]
            assert (sowing.trays - 1) * seedlings["cells_per_tray"] < cells


def check_history(farm, sowings):
    """Each sowing keeps off the past crops' days and rests. Returns how many go ahead of one."""
    history, ahead = model.past_stays(farm), set()
    for label, sowing in sowings.items():
        for past in {stay for foot in sowing.feet for stay in history[foot]}:
            if sowing.planted < past.planted:
                check_rest(farm, sowing.stay(), past)
                ahead.add(label)
            else:
                check_rest(farm, past, sowing.stay())
    return Counter(ahead=len(ahead))


def check_past_crops(farm, report):
    """Just the past crops that are due out in the rest of the season have a task to clear them."""
    due = [
        (iso(past["cleared"]), past["crop"], [(bed["name"], foot) for foot in feet])
        for bed in farm["beds"]
        for past in bed.get("history", [])
        for feet in [range(past.get("from_foot", 1), past.get("to_foot", bed["feet"]) + 1)]
        if f"{today_of(farm)}" <= past["cleared"] <= farm["season"]["last_box"]
    ]
    listed = [
        (day, details.partition(" from ")[0], feet_in(details))
        for day, job, details in tasks_in(report)
        if job == "clear" and "#" not in details
    ]
    assert sorted(listed) == sorted(due)


def check_beds(farm, window, sowings, report):
    """The table has every bed in order, and on each foot just what the tasks put there."""
    _, *rows = table_after("BEDS\n\n", report)
    names = [bed["name"] for bed in farm["beds"]]
    assert [name for name, _ in groupby(row[0] for row in rows)] == names
    used = {bed for sowing in sowings.values() for bed, _ in sowing.feet}
    unused = [[name, "(none)"] for name in names if name not in used]
    assert [row for row in rows if row[0] not in used] == unused

    listed = defaultdict(list)
    for bed, where, label, in_bed, harvest in (row for row in rows if row[0] in used):
        sowing = sowings[label]
        ripe = sowing.ripe_days(window)
        assert in_bed == f"{short(farm, sowing.planted)} to {short(farm, sowing.cleared)}"
        assert harvest == (f"{short(farm, ripe[0])} to {short(farm, ripe[-1])}" if ripe else "none")
        listed[label] += feet_in(f"{bed} {where}")
    for label, sowing in sowings.items():
        assert sorted(listed[label]) == sorted(sowing.feet)


def check_greenhouse(farm, sowings, report):
    peaks = Counter()
    for day, trays in model.trays_by_day(farm, sowings).items():
        monday = day - timedelta(day.weekday())
        peaks[monday] = max(peaks[monday], trays)
    rows = [[f"{week}", f"{peak} of {farm['trays']}"] for week, peak in sorted(peaks.items()) if peak]
    expected = [["Week of", "Trays in use"], *rows] if rows else [["No trays are used."]]
    assert table_after("GREENHOUSE\n\n", report) == expected


def check_boxes(farm, picked, report):
    """Returns how many of the farm's boxes are thin, and how many aren't."""
    rows = box_rows(report)
    assert [row[0] for row in rows] == [short(farm, day) for day in box_days(farm)]
    assert set(picked) <= set(box_days(farm))
    packing = []
    for day, (_, count, mark, contents) in zip(box_days(farm), rows):
        items = portions_in(contents)
        assert {name: n * farm["shares"] for name, n in items.items()} == picked[day]
        assert int(count) == len(items)
        assert bool(mark) == (len(items) < farm["variety"])
        details = f"{counted(farm['shares'], 'box', 'boxes')} of {counted(len(items), 'crop', 'crops')}"
        packing.append((day, "pack", f"{details} (THIN)" if mark else details))

    assert [task for task in tasks_in(report) if task[1] == "pack"] == packing
    boxes = Counter("thin" if row[2] else "varied" for row in rows)
    variety = counted(farm["variety"], "crop", "crops")
    assert f"fewer than {variety}: {boxes['thin']} of {len(rows)}\n" in report
    return boxes


def check_nothing_to_pick(farm, window, sowings, name, box):
    """No sowing of the crop has a portion to spare for each share in this box."""
    for label, sowing in sowings.items():
        if sowing.crop["name"] == name and box in sowing.ripe_days(window):
            has_more = sowing.spare(box) >= farm["shares"] and model.could_stay(farm, sowings, sowing, box)
            assert not has_more, f"{label} could be picked on {box}"


def check_all_needed(farm, window, sowings):
    """No new sowing's pickings could all come from one other sowing of its crop."""
    for label, sowing in sowings.items():
        others = {name: other for name, other in sowings.items() if other is not sowing}
        for name, other in others.items():
            ripe = other.ripe_days(window)
            if not sowing.entry and other.crop is sowing.crop and all(day in ripe for day in sowing.picks):
                both = replace(other, picks=other.picks + sowing.picks)
                has_enough = min(map(both.spare, both.picks)) >= 0
                can_stay = model.could_stay(farm, others, other, max(both.picks))
                assert not (has_enough and can_stay), f"{name} could stand in for {label}"


def check_numbers(sowings):
    """Each crop's sowings are numbered by date, from 1 and with no gaps."""
    counts = Counter()
    for label in sorted(sowings, key=lambda label: (sowings[label].planted, int(label.split("#")[-1]))):
        name = sowings[label].crop["name"]
        counts[name] += 1
        assert label == f"{name} #{counts[name]}"


def check_goals(farm, window, sowings, picked, report):
    """Returns how many boxes are short of a crop for each cause."""
    crops = {crop["name"]: crop for crop in farm["crops"]}
    ground, trays = model.feet_by_stays(farm, sowings), model.trays_by_day(farm, sowings)
    wanted, rows, counts = model.wanted_portions(farm), [], Counter()
    assert all(sowing.crop["name"] in wanted or (sowing.entry and not sowing.picks) for sowing in sowings.values())
    for name, portions in wanted.items():
        causes = {}
        for day in box_days(farm):
            missing = portions[day] * farm["shares"] - picked[day][name]
            assert missing >= 0
            if missing:
                check_nothing_to_pick(farm, window, sowings, name, day)
                causes[day] = model.cause_of(farm, window, ground, trays, crops[name], day)
                counts[causes[day]] += 1
                if causes[day] == model.TOO_LATE and (left := model.left_unpicked(window, sowings, name, day)):
                    causes[day] += f"; a ripe sowing has only {counted(left, 'portion', 'portions')} left"
                    counts["left ripe"] += 1
        for cause, (first, *rest) in groupby(box_days(farm), causes.get):
            if cause:
                rows.append([name, " to ".join(short(farm, day) for day in [first, *rest[-1:]]), cause])

    assert table_after("Goals that fall short:\n", report) == rows
    assert ("Every goal is met." in report) == (not rows)
    return counts


def audit(source):
    """Returns how often the plan has each kind of box, each cause of a missed goal, and a sowing ahead."""
    farm, report = json.loads(source, parse_float=Fraction), run("plan", "-", source=source)
    window = model.windows_of(farm)
    sowings, picked = follow_tasks(farm, window, report)
    check_sizes(sowings)
    check_all_needed(farm, window, sowings)
    check_numbers(sowings)
    check_past_crops(farm, report)
    check_beds(farm, window, sowings, report)
    check_greenhouse(farm, sowings, report)
    seen = check_history(farm, sowings) + check_boxes(farm, picked, report)
    return seen + check_goals(farm, window, sowings, picked, report)


def audit_ranks(source):
    """Adds the farm's goals one at a time, and counts those that it could check for taking a portion."""
    farm = json.loads(source)

    # A foot of cress comes first and keeps every box from being thin, so the goals go in order.
    growth = {"base": -100, "degree_days": 1, "harvest_days": 1000}
    harvest = {"picked": "weekly", "portions_per_foot": farm["shares"]}
    farm["crops"].append({"name": "cress", "family": "cress", "growth": growth, "harvest": harvest})
    farm["rest_years"]["cress"] = 0
    farm["beds"].append({"name": "Trough", "feet": 1})
    goals, farm["goals"], farm["variety"] = farm["goals"], [{"crop": "cress"}], 1

    def boxes():
        rows = box_rows(run("boxes", "-", source=json.dumps(farm)))
        return Counter({(row[0], name): n for row in rows for name, n in portions_in(row[3]).items()})

    before = boxes()
    if len(before) < len(box_days(farm)):
        return Counter()  # The first box is due before anything can be planted.
    for goal in goals:
        farm["goals"].append(goal)
        after = boxes()
        assert not before - after, f"{goal} took {dict(before - after)}"
        before = after
    return Counter(ranked=len(goals))
