# Sowing for Weekly Shares

Works backward from a farm's weekly vegetable boxes to sowing dates and bed space. SPEC.md has the
brief, and NOTES.md the rules.
