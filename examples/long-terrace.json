{
  "name": "Long terrace",
  "start": "2027-03-01",
  "poles": 190,
  "bays_per_day": 6,
  "front": [
    "^^^^^^^^^^^^^^^^^^^^^^^^",
    "W#WW#WW#WW#WW#WW#WW#WW#W",
    "W#WW#WW#WW#WW#WW#WW#WW#W",
    "W#WW#WW#WW#WW#WW#WW#WW#W"
  ],
  "jobs": [
    { "name": "Roof", "days": 12, "floors": [4, 4], "paint": "#4f6580" },
    { "name": "Render", "days": 15, "floors": [1, 3], "after": ["Roof"], "paint": "#d9d4c7" },
    { "name": "Paint", "days": 9, "floors": [1, 3], "after": ["Render"], "paint": "#f2dfb4", "trim": "white" }
  ],
  "sweeps": [{ "jobs": ["Roof", "Render", "Paint"] }]
}
