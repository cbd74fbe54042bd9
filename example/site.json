{
  "name": "Harbour House",
  "sender": "leaks@example.com",
  "time_zone": "Europe/London",
  "cutoff": { "day": "monday", "time": "06:00" },
  "gap_minutes": 15,
  "zones": [
    { "name": "1-lobby", "floor": "1", "adjacent": ["1-office"] },
    { "name": "1-office", "floor": "1" },
    { "name": "2-kitchen", "floor": "2", "adjacent": ["2-hall", "1-office"] },
    { "name": "2-hall", "floor": "2" },
    { "name": "3-plant", "floor": "3", "adjacent": ["2-hall"] }
  ],
  "wardens": [
    { "name": "Ann", "email": "ann@example.com", "floors": ["1"] },
    { "name": "Bo", "email": "bo@example.com", "floors": ["2"] },
    { "name": "Cy", "email": "cy@example.com", "floors": ["3"] }
  ]
}
