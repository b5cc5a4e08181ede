{
  "grid": [64, 32, 24],
  "precision": "f32",
  "fields": [
    {"name": "u", "limit": 100},
    {"name": "pressure"},
    {"name": "k", "nonnegative": true}
  ],
  "boundaries": [
    {"name": "supply vent", "x": 0, "y": [12, 20], "z": [18, 22]},
    {"name": "extract", "x": 64, "y": [12, 20], "z": [1, 5]}
  ],
  "seams": [{"name": "block 1/2", "x": 32}],
  "solids": [{"name": "desk", "x": [24, 40], "y": [8, 16], "z": [0, 6]}]
}
