"""Runs the checks on many random farms, and sees that those farms reached the cases that matter."""

import json
import random
from collections import Counter

from .checks import audit, audit_ranks
from .farms import upset, with_harsh_day
from .model import NO_BEDS, NO_DATE, NO_TRAYS, RESTING, TOO_LATE
from .replans import check_drawing_order, mistype, record


def audit_farms(kind, count, make_farm):
    seen = Counter()
    for seed in range(count):
        try:
            source = make_farm(random.Random(seed))
            seen += audit(source)
            seen["ranked"] += audit_ranks(source)
        except Exception:
            print(f"the {kind} farm from seed {seed} failed")
            raise

    # Empty plans would keep every rule, and roomy ones would test few of them.
    assert seen["varied"] > 500 and seen["thin"] > 500 and seen["ranked"] > 500, seen
    assert all(seen[cause] > 100 for cause in (NO_DATE, NO_TRAYS, RESTING, NO_BEDS)), seen
    print(kind, dict(seen))
    return seen


def audit_replans(kind, count, make_farm):
    seen = Counter()
    for seed in range(count):
        try:
            rng = random.Random(seed)
            source = make_farm(rng)
            for _ in range(2):
                source = upset(record(source, rng), rng)
                seen += audit(source) + check_drawing_order(source)
                if json.loads(source)["sown"]:
                    harsh = with_harsh_day(source, rng)
                    seen += audit(harsh) + check_drawing_order(harsh)
                    seen.update(mistype(source, rng) for _ in range(3))
            seen["ranked"] += audit_ranks(source)
        except Exception:
            print(f"the {kind} farm from seed {seed} failed")
            raise

    print(kind, dict(seen))
    cases = ("drawn", "stayed", "outlived", "passed over", "left ripe", "accepted", "refused", "ranked")
    assert all(seen[case] > 10 for case in (*cases, TOO_LATE)), seen
