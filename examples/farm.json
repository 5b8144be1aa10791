{
  "season": {
    "start": "2027-02-15", "field_opens": "2027-04-05",
    "first_box": "2027-06-03", "last_box": "2027-10-28"
  },
  "shares": 40,
  "variety": 6,
  "trays": 18,
  "temperatures": {
    "01-15": {"low": 16, "high": 32},
    "02-15": {"low": 18, "high": 36},
    "03-15": {"low": 26, "high": 45},
    "04-15": {"low": 37, "high": 59},
    "05-15": {"low": 47, "high": 70},
    "06-15": {"low": 57, "high": 78},
    "07-15": {"low": 62, "high": 83},
    "08-15": {"low": 60, "high": 81},
    "09-15": {"low": 52, "high": 74},
    "10-15": {"low": 41, "high": 61},
    "11-15": {"low": 32, "high": 49},
    "12-15": {"low": 22, "high": 38}
  },
  "rest_years": {
    "allium": 3, "amaranth": 2, "aster": 1, "brassica": 3,
    "cucurbit": 2, "legume": 2, "nightshade": 3, "umbel": 2
  },
  "beds": [
    {"name": "North 1", "feet": 150, "history": [{"crop": "tomato", "cleared": "2026-09-30"}]},
    {"name": "North 2", "feet": 150, "history": [
      {"crop": "kale", "cleared": "2026-10-29", "to_foot": 75},
      {"crop": "bean", "cleared": "2026-08-20", "from_foot": 76}
    ]},
    {"name": "North 3", "feet": 150, "history": [
      {"crop": "pepper", "cleared": "2025-09-25"},
      {"crop": "carrot", "cleared": "2026-10-15"}
    ]},
    {"name": "North 4", "feet": 150, "history": [{"crop": "zucchini", "cleared": "2026-09-10"}]},
    {"name": "South 1", "feet": 100, "history": [
      {"crop": "garlic", "family": "allium", "cleared": "2027-07-15"}
    ]},
    {"name": "South 2", "feet": 100, "history": [
      {"crop": "cabbage", "cleared": "2025-10-23"},
      {"crop": "lettuce", "cleared": "2026-07-02"}
    ]},
    {"name": "South 3", "feet": 100, "history": [{"crop": "beet", "cleared": "2026-09-17"}]},
    {"name": "South 4", "feet": 100, "history": [{"crop": "pea", "cleared": "2026-07-02"}]},
    {"name": "Orchard", "feet": 120},
    {"name": "Creek", "feet": 150}
  ],
  "crops": [
    {
      "name": "lettuce", "family": "aster",
      "growth": {"base": 40, "degree_days": 750, "harvest_days": 14, "coldest": 30},
      "harvest": {"picked": "once", "portions_per_foot": 2.5},
      "seedlings": {"days": 28, "cells_per_foot": 3.3, "cells_per_tray": 128}
    },
    {
      "name": "tomato", "family": "nightshade",
      "growth": {"base": 50, "ceiling": 86, "degree_days": 1150, "harvest_days": 63, "coldest": 46},
      "harvest": {"picked": "weekly", "portions_per_foot": 0.75},
      "seedlings": {"days": 42, "cells_per_foot": 0.6, "cells_per_tray": 32}
    },
    {
      "name": "carrot", "family": "umbel",
      "growth": {"base": 40, "degree_days": 1500, "harvest_days": 28, "coldest": 30},
      "harvest": {"picked": "once", "portions_per_foot": 2}
    },
    {
      "name": "kale", "family": "brassica",
      "growth": {"base": 40, "degree_days": 700, "harvest_days": 84, "coldest": 25},
      "harvest": {"picked": "weekly", "portions_per_foot": 0.8},
      "seedlings": {"days": 28, "cells_per_foot": 1.5, "cells_per_tray": 72}
    },
    {
      "name": "zucchini", "family": "cucurbit",
      "growth": {"base": 50, "degree_days": 650, "harvest_days": 42, "coldest": 48},
      "harvest": {"picked": "weekly", "portions_per_foot": 0.9},
      "seedlings": {"days": 21, "cells_per_foot": 0.6, "cells_per_tray": 32}
    },
    {
      "name": "bean", "family": "legume",
      "growth": {"base": 50, "degree_days": 950, "harvest_days": 21, "coldest": 48},
      "harvest": {"picked": "weekly", "portions_per_foot": 0.5}
    },
    {
      "name": "pea", "family": "legume",
      "growth": {"base": 40, "degree_days": 1050, "harvest_days": 21, "coldest": 30, "hottest": 82},
      "harvest": {"picked": "weekly", "portions_per_foot": 0.4}
    },
    {
      "name": "radish", "family": "brassica",
      "growth": {"base": 40, "degree_days": 550, "harvest_days": 10, "coldest": 30, "hottest": 80},
      "harvest": {"picked": "once", "portions_per_foot": 3}
    },
    {
      "name": "spinach", "family": "amaranth",
      "growth": {"base": 36, "degree_days": 850, "harvest_days": 14, "coldest": 22, "hottest": 79},
      "harvest": {"picked": "once", "portions_per_foot": 1.2}
    },
    {
      "name": "beet", "family": "amaranth",
      "growth": {"base": 40, "degree_days": 1200, "harvest_days": 28, "coldest": 32},
      "harvest": {"picked": "once", "portions_per_foot": 1.8}
    },
    {
      "name": "scallion", "family": "allium",
      "growth": {"base": 40, "degree_days": 800, "harvest_days": 28, "coldest": 28},
      "harvest": {"picked": "once", "portions_per_foot": 4},
      "seedlings": {"days": 35, "cells_per_foot": 4.5, "cells_per_tray": 128}
    },
    {
      "name": "pepper", "family": "nightshade",
      "growth": {"base": 50, "ceiling": 86, "degree_days": 1300, "harvest_days": 63, "coldest": 48},
      "harvest": {"picked": "weekly", "portions_per_foot": 0.7},
      "seedlings": {"days": 56, "cells_per_foot": 1.5, "cells_per_tray": 50}
    },
    {
      "name": "cabbage", "family": "brassica",
      "growth": {"base": 40, "degree_days": 1700, "harvest_days": 28, "coldest": 28},
      "harvest": {"picked": "once", "portions_per_foot": 1.2},
      "seedlings": {"days": 28, "cells_per_foot": 1.5, "cells_per_tray": 72}
    },
    {
      "name": "leek", "family": "allium",
      "growth": {"base": 40, "degree_days": 2500, "harvest_days": 42, "coldest": 25},
      "harvest": {"picked": "once", "portions_per_foot": 1.5},
      "seedlings": {"days": 56, "cells_per_foot": 5, "cells_per_tray": 128}
    }
  ],
  "goals": [
    {"crop": "lettuce"},
    {"crop": "tomato", "from": "2027-07-20", "to": "2027-09-18", "portions": 2},
    {"crop": "carrot", "from": "2027-06-15"},
    {"crop": "kale"},
    {"crop": "zucchini", "from": "2027-07-01", "to": "2027-09-20"},
    {"crop": "bean", "from": "2027-07-15", "to": "2027-09-10"},
    {"crop": "pea", "from": "2027-06-15", "to": "2027-07-05"},
    {"crop": "radish", "to": "2027-06-25"},
    {"crop": "radish", "from": "2027-09-25"},
    {"crop": "spinach", "to": "2027-06-12"},
    {"crop": "spinach", "from": "2027-10-05"},
    {"crop": "beet", "from": "2027-06-20", "every_weeks": 2},
    {"crop": "scallion", "to": "2027-07-20"},
    {"crop": "pepper", "from": "2027-08-10", "to": "2027-09-25"},
    {"crop": "cabbage", "from": "2027-10-01", "every_weeks": 2},
    {"crop": "leek", "from": "2027-09-28", "every_weeks": 2}
  ]
}
