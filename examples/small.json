{
  "checks": [
    {"name": "silent", "difficulty": 1, "question": "Is it completely silent?"},
    {"name": "wax", "difficulty": 5, "question": "Open the filter cover. Is there wax inside?"}
  ],
  "models": [
    {"name": "Pebble", "checks": ["silent", "wax"]},
    {"name": "Halo", "checks": ["silent"]}
  ],
  "faults": [
    {"name": "Blocked filter", "signs": ["silent", "wax"], "remedy": "Fit a new filter."},
    {"name": "Muted", "signs": ["silent"], "remedy": "Hold the top button."},
    {"name": "Weak battery", "signs": [], "remedy": "Fit a new battery.", "models": ["Pebble"]}
  ]
}
