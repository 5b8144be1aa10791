#!/usr/bin/env python3
"""Records random farms part way through the season, upsets them as a real one would, and audits them."""

from auditing.farms import invented_farm, varied_example
from auditing.seeds import audit_replans

audit_replans("varied", 30, varied_example)
audit_replans("invented", 70, invented_farm)
