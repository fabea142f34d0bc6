{
  "time_zone": "America/Chicago",
  "school_terms": [{"from": "2027-01-04", "to": "2027-03-19"}],
  "holidays": ["2027-01-18"],
  "crowd_limits": [100, 300],
  "overtime": {
    "extension_rate": 36.00,
    "max_extension_minutes": 120,
    "call_in_rate": 45.00,
    "min_call_in_minutes": 180
  },
  "buildings": {
    "Lincoln": {
      "opening_minutes": 15,
      "rooms": {"Gym": {"cleaning_minutes": 45}, "Library": {"cleaning_minutes": 15}},
      "term_shifts": [
        {"custodian": "Ana", "days": ["mon", "tue", "wed", "thu", "fri"], "from": "06:00", "to": "14:00"},
        {"custodian": "Ben", "days": ["mon", "tue", "wed", "thu", "fri"], "from": "13:00", "to": "21:00"}
      ],
      "vacation_shifts": [
        {"custodian": "Ana", "days": ["mon", "tue", "wed", "thu", "fri"], "from": "08:00", "to": "16:00"}
      ]
    }
  },
  "bookings": [
    {"group": "Chess Club", "building": "Lincoln", "room": "Library",
     "dates": ["2027-01-12"], "from": "18:00", "to": "20:00", "crowd": 12},
    {"group": "Basketball League", "building": "Lincoln", "room": "Gym",
     "dates": ["2027-01-12"], "from": "19:00", "to": "21:00", "crowd": 60},
    {"group": "Basketball League", "building": "Lincoln", "room": "Gym",
     "dates": ["2027-01-16"], "from": "09:00", "to": "13:00", "crowd": 180},
    {"group": "Troop 12", "building": "Lincoln", "room": "Library",
     "dates": ["2027-01-16", "2027-01-18"], "from": "10:00", "to": "11:30", "crowd": 20}
  ]
}
