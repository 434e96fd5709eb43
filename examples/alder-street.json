{
  "name": "14 Alder Street",
  "start": "2027-03-01",
  "days_off": ["2027-03-26", "2027-03-29"],
  "poles": 190,
  "bays_per_day": 6,
  "front": [
    ".C..........",
    "^^^^^^......",
    "WW#WWW....C.",
    "WW#WWW^^^^^^",
    "WW#WWWW#WW#W",
    "SSDSSSW#DW#W"
  ],
  "jobs": [
    { "name": "Rebuild tall chimney", "days": 3, "columns": [2, 2], "only": ["chimney"], "paint": "#c2573a" },
    { "name": "Slate high roof", "days": 4, "columns": [1, 6], "only": ["roof"], "after": ["Rebuild tall chimney"], "paint": "#4f6580" },
    { "name": "Render the flats", "days": 6, "columns": [1, 6], "floors": [1, 4], "after": ["Slate high roof"], "paint": "#f2dfb4", "trim": "white" },
    { "name": "Repoint low chimney", "days": 2, "columns": [11, 11], "only": ["chimney"], "not_before": "2027-03-22" },
    { "name": "Tile low roof", "days": 3, "columns": [7, 12], "only": ["roof"], "after": ["Repoint low chimney"], "paint": "#c8623c" },
    { "name": "Limewash the cottage", "days": 4, "columns": [7, 12], "floors": [1, 2], "reach": 1, "after": ["Tile low roof"], "paint": "#bcd9d3", "trim": "white" },
    { "name": "Paint shopfronts", "days": 2, "columns": [1, 6], "floors": [1, 1], "after": ["Render the flats"], "not_before": "2027-04-12", "trim": "#1f6b52" }
  ]
}
