"""Reads the printed reports."""

import re
from datetime import date, timedelta


def table_after(heading, report):
    """The cells in each row of the table that follows a heading."""
    table = report.partition(heading)[2].partition("\n\n")[0]
    return [re.split("  +", line) for line in table.splitlines()]


def tasks_in(report):
    for line in report[report.index("TASKS\n") : report.index("BEDS\n")].splitlines():
        if line.startswith("Week of "):
            monday = date.fromisoformat(line[-10:])
        elif found := re.fullmatch(r"  (\w+ \w+ \d+) +(\w+) +(.*)", line):
            week = [monday + timedelta(n) for n in range(7)]
            [day] = [day for day in week if f"{day:%a %b} {day.day}" == found[1]]
            yield day, found[2], found[3]


def feet_in(details):
    place = re.split(" in | to | from ", details)[-1]
    strips = [re.fullmatch(r"(.+) f..t (\d+)-?(\d*)", part).groups() for part in place.split(" and ")]
    return [(bed, foot) for bed, a, b in strips for foot in range(int(a), int(b or a) + 1)]


def box_rows(report):
    """Each box's date, count of crops, mark and contents."""
    return re.findall(r"^(\w+ \d+(?:, \d+)?) +(\d+) crops? +(THIN)? *(.+)$", report, re.MULTILINE)


def portions_in(contents):
    items = [item.partition(" x") for item in contents.split(", ") if item != "(empty)"]
    portions = {name: int(n or 1) for name, _, n in items}
    assert len(portions) == len(items)
    return portions
