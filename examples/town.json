{
  "min_on_minutes": 240,
  "feeders": [
    {"name": "Intake"},
    {"name": "North", "fed_from": "Intake"},
    {"name": "North 1", "fed_from": "North"},
    {"name": "North 2", "fed_from": "North"},
    {"name": "South", "fed_from": "Intake"},
    {"name": "South 1", "fed_from": "South"},
    {"name": "South 2", "fed_from": "South"}
  ],
  "areas": [
    {"name": "Market", "feeder": "North", "load_kw": 300},
    {"name": "Bergsig", "feeder": "North 1", "load_kw": 900},
    {"name": "Thembalethu", "feeder": "North 2", "load_kw": 1200,
     "meters": {"households": 500, "usual_watts": 1500, "limit_watts": 700}},
    {"name": "Old Town", "feeder": "South", "load_kw": 600,
     "meters": {"households": 100, "usual_watts": 2000, "limit_watts": 1000}},
    {"name": "Riverside", "feeder": "South 1", "load_kw": 800},
    {"name": "Sawmills", "feeder": "South 2", "load_kw": 1000, "min_on_minutes": 480}
  ],
  "protected_sites": [{"name": "District Hospital", "feeder": "South"}],
  "history": [
    {"area": "Bergsig", "start": "2027-01-06 18:00", "end": "2027-01-06 20:00"},
    {"area": "Riverside", "start": "2027-01-06 10:00", "end": "2027-01-06 12:00"},
    {"area": "Old Town", "start": "2027-01-06 18:00", "end": "2027-01-06 20:00", "supply": "limited"}
  ],
  "periods": [
    {"start": "2027-01-07 08:00", "end": "2027-01-07 10:00", "reduction_kw": 400},
    {"start": "2027-01-07 10:00", "end": "2027-01-07 12:00", "reduction_kw": 1400},
    {"start": "2027-01-07 16:00", "end": "2027-01-07 18:00", "reduction_kw": 2400},
    {"start": "2027-01-07 18:00", "end": "2027-01-07 20:00", "reduction_kw": 1500}
  ]
}
