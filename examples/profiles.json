{
  "min_on_minutes": 240,
  "profiles": [
    {"name": "Homes",
     "weekday": [40, 40, 40, 40, 40, 40, 60, 60, 60, 60, 60, 60,
                 60, 60, 60, 60, 60, 100, 100, 100, 100, 60, 60, 60]},
    {"name": "Works",
     "weekday": [20, 20, 20, 20, 20, 20, 20, 100, 100, 100, 100, 100,
                 100, 100, 100, 100, 100, 20, 20, 20, 20, 20, 20, 20],
     "weekend": [0, 0, 0, 0, 0, 0, 0, 0, 0, 0, 0, 0,
                 0, 0, 0, 0, 0, 0, 0, 0, 0, 0, 0, 0]}
  ],
  "feeders": [{"name": "Ash"}, {"name": "Birch"}, {"name": "Cedar"}, {"name": "Mill"}],
  "areas": [
    {"name": "Ash", "feeder": "Ash", "load_kw": 1000, "profile": "Homes",
     "meters": {"households": 250, "usual_watts": 2000, "limit_watts": 1000}},
    {"name": "Birch", "feeder": "Birch", "load_kw": 1000, "profile": "Homes"},
    {"name": "Cedar", "feeder": "Cedar", "load_kw": 300},
    {"name": "Mill", "feeder": "Mill", "load_kw": 1000, "profile": "Works"}
  ],
  "protected_sites": [],
  "history": [
    {"area": "Ash", "start": "2027-01-07 04:00", "end": "2027-01-07 19:00", "supply": "limited"}
  ],
  "periods": [
    {"start": "2027-01-08 02:00", "end": "2027-01-08 04:00", "reduction_kw": 700},
    {"start": "2027-01-08 10:00", "end": "2027-01-08 12:00", "reduction_kw": 700},
    {"start": "2027-01-08 18:00", "end": "2027-01-08 20:00", "reduction_kw": 250},
    {"start": "2027-01-09 10:00", "end": "2027-01-09 12:00", "reduction_kw": 700}
  ]
}
