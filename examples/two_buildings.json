{
  "time_zone": "UTC",
  "school_terms": [],
  "crowd_limits": [100],
  "overtime": {
    "extension_rate": 60.00,
    "max_extension_minutes": 120,
    "call_in_rate": 120.00,
    "min_call_in_minutes": 65
  },
  "buildings": {
    "Lincoln": {
      "opening_minutes": 0,
      "rooms": {"Gym": {"cleaning_minutes": 0}},
      "term_shifts": [],
      "vacation_shifts": []
    },
    "Adams": {
      "opening_minutes": 0,
      "rooms": {"Gym": {"cleaning_minutes": 0}},
      "term_shifts": [],
      "vacation_shifts": [{"custodian": "Ana", "days": ["sat"], "from": "09:00", "to": "17:00"}]
    }
  },
  "bookings": [
    {"group": "Scouts", "building": "Adams", "room": "Gym",
     "dates": ["2027-01-16"], "from": "08:30", "to": "10:00", "crowd": 10},
    {"group": "Scouts", "building": "Lincoln", "room": "Gym",
     "dates": ["2027-01-16"], "from": "08:00", "to": "20:00", "crowd": 10},
    {"group": "League", "building": "Lincoln", "room": "Gym",
     "dates": ["2027-01-16"], "from": "12:00", "to": "13:00", "crowd": 200}
  ]
}
