{
  "season": {"start": "2027-03-01", "first_box": "2027-06-03", "last_box": "2027-06-24"},
  "shares": 10,
  "variety": 2,
  "trays": 4,
  "temperatures": {"06-01": {"low": 50, "high": 70}},
  "rest_years": {"brassica": 2, "allium": 3},
  "beds": [{"name": "North", "feet": 40, "history": []}],
  "crops": [
    {
      "name": "kale", "family": "brassica",
      "growth": {"base": 40, "degree_days": 600, "harvest_days": 60},
      "harvest": {"picked": "weekly", "portions_per_foot": 0.6},
      "seedlings": {"days": 28, "cells_per_foot": 2, "cells_per_tray": 32}
    },
    {
      "name": "radish", "family": "brassica",
      "growth": {"base": 40, "degree_days": 500, "harvest_days": 10},
      "harvest": {"picked": "once", "portions_per_foot": 3}
    }
  ],
  "goals": [{"crop": "kale"}, {"crop": "radish"}]
}
