{
  "name": "Corner shop", "start": "2027-03-01", "poles": 45, "bays_per_day": 4,
  "front": [".C.",
            "^^^",
            "W#W",
            "SSD"],
  "jobs": [
    { "name": "Chimney", "days": 2, "only": ["chimney"] },
    { "name": "Paint", "days": 3, "floors": [1, 2], "after": ["Chimney"], "paint": "wheat" }
  ]
}
