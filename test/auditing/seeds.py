"""Runs the checks on many random farms, and sees that those farms reached the cases that matter."""

import json
import random
from collections import Counter

from .checks import audit, audit_ranks
from .farms import upset, with_harsh_day
from .model import NO_BEDS, NO_DATE, NO_TRAYS, RESTING, TOO_LATE
from .replans import check_drawing_order, mistype, record


def check_seeds(kind, count, make_farm, check):
    """Calls `check(source, rng)` on the farm from each seed, and adds up the cases that it counts."""
    seen = Counter()
    for seed in range(count):
        try:
            rng = random.Random(seed)
            seen += check(make_farm(rng), rng)
        except Exception:
            print(f"the {kind} farm from seed {seed} failed")
            raise

    print(kind, dict(seen))
    return seen


def audit_farms(kind, count, make_farm):
    """Audits each farm's plan, and then its goals one at a time."""
    seen = check_seeds(kind, count, make_farm, lambda source, _: audit(source) + audit_ranks(source))

    # Empty plans would keep every rule, and roomy ones would test few of them.
    assert seen["varied"] > 500 and seen["thin"] > 500 and seen["ranked"] > 500, seen
    assert all(seen[cause] > 100 for cause in (NO_DATE, NO_TRAYS, RESTING, NO_BEDS)), seen
    return seen


def replan_twice(source, rng):
    seen = Counter()
    for _ in range(2):
        source = upset(record(source, rng), rng)
        seen += audit(source) + check_drawing_order(source)
        if json.loads(source)["sown"]:
            harsh = with_harsh_day(source, rng)
            seen += audit(harsh) + check_drawing_order(harsh)
            seen.update(mistype(source, rng) for _ in range(3))
    return seen + audit_ranks(source)


def audit_replans(kind, count, make_farm):
    """Records and upsets each farm twice, and audits its new plans."""
    seen = check_seeds(kind, count, make_farm, replan_twice)
    cases = ("drawn", "stayed", "outlived", "passed over", "left ripe", "accepted", "refused", "ranked")
    assert all(seen[case] > 10 for case in (*cases, TOO_LATE)), seen
