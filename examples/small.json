{
  "min_on_minutes": 240,
  "feeders": [{"name": "North"}, {"name": "East"}, {"name": "South"}],
  "areas": [
    {"name": "Ash", "feeder": "North", "load_kw": 1000},
    {"name": "Birch", "feeder": "East", "load_kw": 1000},
    {"name": "Cedar", "feeder": "South", "load_kw": 1000,
     "meters": {"households": 250, "usual_watts": 2000, "limit_watts": 1000}}
  ],
  "protected_sites": [{"name": "Hospital", "feeder": "South"}],
  "history": [{"area": "Ash", "start": "2027-01-06 10:00", "end": "2027-01-06 11:00"}],
  "periods": [
    {"start": "2027-01-08 08:00", "end": "2027-01-08 10:00", "reduction_kw": 200},
    {"start": "2027-01-08 10:00", "end": "2027-01-08 12:00", "reduction_kw": 1200},
    {"start": "2027-01-08 18:00", "end": "2027-01-08 20:00", "reduction_kw": 1200}
  ]
}
