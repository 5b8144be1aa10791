#!/usr/bin/env python3
"""Audits the plans of the example, of variations on it, and of farms with invented crops and climates."""

from auditing.checks import audit
from auditing.farms import invented_farm, varied_example
from auditing.program import example
from auditing.seeds import audit_farms

audit(example())
audit_farms("varied", 100, varied_example)
audit_farms("invented", 200, invented_farm)
