"""A slow, plain model of a farm: its days, its weather, what holds each foot, and what it has room for."""

from bisect import bisect_left
from collections import Counter, defaultdict
from dataclasses import dataclass, field
from datetime import date, timedelta
from fractions import Fraction
from functools import cache
from itertools import combinations
from math import ceil, floor
from typing import NamedTuple

iso = date.fromisoformat

NO_DATE = "no sowing date has it ready then"
TOO_LATE = "too late to sow it"
NO_TRAYS = "too few greenhouse trays"
RESTING = "the free bed space is resting from its family"
NO_BEDS = "too little bed space"


class Stay(NamedTuple):
    """The days on which a sowing or a past crop holds a foot, with both ends included."""

    crop: str
    family: str
    planted: date  # it's date.min for a past crop that has no planting date
    cleared: date
    is_past_crop: bool


@dataclass
class Sowing:
    """What the task list says to do with one sowing."""

    crop: dict
    started: date
    trays: int
    planted: date
    feet: list
    cleared: date = None
    picks: Counter = field(default_factory=Counter)
    entry: dict = None  # its entry in the farm file, if it's recorded
    lived_to: date = date.min  # the last day that it's known to have lived through

    def stay(self):
        return Stay(self.crop["name"], self.crop["family"], self.planted, self.cleared, is_past_crop=False)

    def ripe_days(self, window):
        return window(self.crop["name"], self.planted, self.lived_to)

    def spare(self, day):
        """What its feet could give on this day, beyond what the tasks pick."""
        harvest = self.crop["harvest"]
        taken = sum(self.picks.values()) if harvest["picked"] == "once" else self.picks[day]
        return (self.entry or {}).get("portions", len(self.feet) * harvest["portions_per_foot"]) - taken


def portions_left(sowing):
    whole = floor(len(sowing.feet) * sowing.crop["harvest"]["portions_per_foot"])
    return (sowing.entry or {}).get("portions", whole)


def days(first, last):
    return [first + timedelta(n) for n in range((last - first).days + 1)]


def field_opens(farm):
    return iso(farm["season"].get("field_opens", farm["season"]["start"]))


def today_of(farm):
    return iso(farm.get("today", farm["season"]["start"]))


def all_box_days(farm):
    return days(iso(farm["season"]["first_box"]), iso(farm["season"]["last_box"]))[::7]


def box_days(farm):
    return [day for day in all_box_days(farm) if day >= today_of(farm)]


def wanted_portions(farm):
    """What each share should get, by crop in order of priority, and then by day."""
    wanted = defaultdict(Counter)
    for goal in farm["goals"]:
        first, last = iso(goal.get("from", "0001-01-01")), iso(goal.get("to", "9999-12-31"))
        covered = [day for day in all_box_days(farm) if first <= day <= last]
        for day in covered[:: goal.get("every_weeks", 1)]:
            wanted[goal["crop"]][day] = max(wanted[goal["crop"]][day], goal.get("portions", 1))
    return wanted


def weather_of(farm):
    listed = sorted(
        (iso(f"2000-{day}").toordinal() + shift, both["low"], both["high"])
        for day, both in farm["temperatures"].items()
        for shift in (-366, 0, 366)
    )

    @cache
    def weather(day):
        at = day.replace(year=2000).toordinal()
        before, after = next((a, b) for a, b in zip(listed, listed[1:]) if a[0] <= at < b[0])
        part = Fraction(at - before[0], after[0] - before[0])
        return [Fraction((a + (b - a) * part) * 10 // 1, 10) for a, b in zip(before[1:], after[1:])]

    return weather


def is_harsh(growth, low, high):
    return low < growth.get("coldest", low) or high > growth.get("hottest", high)


def warmth_of(growth, low, high):
    """A day's warmth in hundredths of a degree day."""
    ceiling = growth.get("ceiling", high)
    return int(100 * max(Fraction(min(low, ceiling) + min(high, ceiling), 2) - growth["base"], 0))


def windows_of(farm):
    weather = weather_of(farm)
    growths = {crop["name"]: crop["growth"] for crop in farm["crops"]}
    season = days(iso(farm["season"]["start"]), iso(farm["season"]["last_box"]))

    @cache
    def daily_warmth(name):
        growth = growths[name]
        return [(day, warmth_of(growth, *weather(day)), is_harsh(growth, *weather(day))) for day in season]

    @cache
    def window(name, planted, lived_to=date.min):
        """The days on which the crop can be picked."""
        needed, ripe = growths[name]["degree_days"] * 100, []
        for day, warmth, harsh in daily_warmth(name)[season.index(planted) :]:
            if (harsh and day > lived_to) or len(ripe) == growths[name]["harvest_days"]:
                break
            if needed <= 0:
                ripe.append(day)
            needed -= warmth
        return ripe

    return window


def past_stays(farm):
    """For every foot of the farm, its past crops' stays."""
    families, stays = {crop["name"]: crop["family"] for crop in farm["crops"]}, {}
    for bed in farm["beds"]:
        stays.update({(bed["name"], foot): [] for foot in range(1, bed["feet"] + 1)})
        for past in bed.get("history", []):
            family = past.get("family") or families[past["crop"]]
            planted = iso(past["planted"]) if "planted" in past else date.min
            stay = Stay(past["crop"], family, planted, iso(past["cleared"]), is_past_crop=True)
            for foot in range(past.get("from_foot", 1), past.get("to_foot", bed["feet"]) + 1):
                stays[bed["name"], foot].append(stay)
    return stays


def recorded_sowings(farm):
    """The file's recorded sowings by label, in the order of its list."""
    crops = {crop["name"]: crop for crop in farm["crops"]}
    lengths = {bed["name"]: bed["feet"] for bed in farm["beds"]}
    entries, sowings = farm.get("sown", []), {}
    for at, entry in enumerate(entries):
        crop, planted = crops[entry["crop"]], iso(entry["planted"])
        feet = [
            (place["bed"], foot)
            for place in entry["where"]
            for foot in range(place.get("from_foot", 1), place.get("to_foot", lengths[place["bed"]]) + 1)
        ]
        started, trays = planted, 0
        if seedlings := crop.get("seedlings"):
            started -= timedelta(seedlings["days"])
            trays = ceil(Fraction(len(feet) * seedlings["cells_per_foot"], seedlings["cells_per_tray"]))
        number = sum(
            other["crop"] == entry["crop"] and (other["planted"], n) <= (entry["planted"], at)
            for n, other in enumerate(entries)
        )
        sowing = Sowing(crop, started, trays, planted, feet, iso(entry["cleared"]), entry=entry)
        sowing.lived_to = min(sowing.cleared, today_of(farm) - timedelta(1))
        sowings[f"{crop['name']} #{number}"] = sowing
    return sowings


def trays_by_day(farm, sowings):
    in_use = Counter()
    for sowing in sowings.values():
        in_use.update({day: sowing.trays for day in days(max(sowing.started, today_of(farm)), sowing.planted)})
    return in_use


def is_sound(farm):
    """The recorded sowings keep every rule that the farm file has for them."""
    history = past_stays(farm)
    sowings = recorded_sowings(farm)

    def is_apart(sowing, stay):
        rest = farm["rest_years"][stay.family] if stay.family == sowing.crop["family"] else 0
        return max(sowing.planted - stay.cleared, stay.planted - sowing.cleared).days - 1 >= 365.25 * rest

    return (
        all(
            iso(farm["season"]["start"]) <= sowing.started < today_of(farm)
            and field_opens(farm) <= sowing.planted <= sowing.cleared <= iso(farm["season"]["last_box"])
            and all(place["from_foot"] <= place["to_foot"] for place in sowing.entry["where"])
            and len(set(sowing.feet)) == len(sowing.feet)
            and all(foot in history for foot in sowing.feet)
            and all(is_apart(sowing, past) for foot in sowing.feet for past in history[foot])
            and portions_left(sowing) <= len(sowing.feet) * sowing.crop["harvest"]["portions_per_foot"]
            for sowing in sowings.values()
        )
        and all(
            set(a.feet).isdisjoint(b.feet) or is_apart(a, b.stay()) for a, b in combinations(sowings.values(), 2)
        )
        and all(trays <= farm["trays"] for trays in trays_by_day(farm, sowings).values())
    )


def feet_by_stays(farm, sowings):
    """Counts the feet that hold each series of stays."""
    stays = past_stays(farm)
    for sowing in sowings.values():
        for foot in sowing.feet:
            stays[foot].append(sowing.stay())
    return Counter(map(tuple, stays.values()))


def is_free(stays, first, last, rests):
    """A foot is empty on these days, and for each family's years in `rests` around them."""
    return all(
        max(first - stay.cleared, stay.planted - last).days - 1 >= 365.25 * rests.get(stay.family, 0)
        for stay in stays
    )


def free_feet(ground, first, last, rests):
    return sum(feet for stays, feet in ground.items() if is_free(stays, first, last, rests))


def resting_under(name, ground, first, last, rests):
    """The feet that only this crop's sowings hold on these days, and that a past crop's rest keeps from it."""
    return sum(
        feet
        for stays, feet in ground.items()
        if not is_free(stays, first, last, {})
        and is_free([stay for stay in stays if stay.is_past_crop or stay.crop != name], first, last, {})
        and not is_free([stay for stay in stays if stay.is_past_crop], first, last, rests)
    )


def cause_of(farm, window, ground, trays, crop, box):
    """Tries every day for a sowing that gives each share one more portion, and says why none fits."""
    seedlings = crop.get("seedlings")
    raising = timedelta(seedlings["days"] if seedlings else 0)
    earliest = max(iso(farm["season"]["start"]) + raising, field_opens(farm))
    ready = [day for day in days(earliest, box) if box in window(crop["name"], day)]
    if not ready:
        return NO_DATE

    ready = [day for day in ready if day - raising >= today_of(farm)]
    if not ready:
        return TOO_LATE

    feet = ceil(Fraction(farm["shares"], crop["harvest"]["portions_per_foot"]))
    rest = {crop["family"]: farm["rest_years"][crop["family"]]}

    # Feet that are free from one day until the box are free from any later day too.
    roomy = ready[bisect_left(ready, feet, key=lambda day: free_feet(ground, day, box, rest)) :]
    if not roomy:
        # A rest keeps feet from the box only if it does so even for the latest planting.
        unrested = free_feet(ground, ready[-1], box, {}) + resting_under(crop["name"], ground, ready[-1], box, rest)
        return RESTING if unrested >= feet else NO_BEDS

    for day in roomy:
        assert seedlings, f"{crop['name']} could be sown on {day}"
        free = farm["trays"] - max(trays[held] for held in days(day - raising, day))
        assert free * seedlings["cells_per_tray"] < feet * seedlings["cells_per_foot"]
    return NO_TRAYS


def could_stay(farm, sowings, sowing, day):
    """It isn't finished, and no later crop needs its feet or their rest if it stays until this day."""
    feet, history = set(sowing.feet), past_stays(farm)
    others = {past for foot in feet for past in history[foot]}
    others |= {one.stay() for one in sowings.values() if not feet.isdisjoint(one.feet)}
    return sowing.cleared >= today_of(farm) and all(
        (other.planted - day).days - 1 >= 365.25 * rest
        for other in others
        if other.planted > sowing.planted
        for rest in [farm["rest_years"][other.family] if other.family == sowing.crop["family"] else 0]
    )


def left_unpicked(window, sowings, name, box):
    """The most whole portions that stand ripe in one recorded sowing of the crop, and that no task picks."""
    in_bed = [sowing for sowing in sowings.values() if sowing.entry and sowing.planted <= box <= sowing.cleared]
    ripe = [sowing for sowing in in_bed if sowing.crop["name"] == name and box in sowing.ripe_days(window)]
    return max((floor(sowing.spare(box)) for sowing in ripe), default=0)
