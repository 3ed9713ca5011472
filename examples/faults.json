{
  "checks": [
    {"name": "filter", "difficulty": 5, "question": "Open the tiny filter cover. Is there wax on the filter?"},
    {"name": "sticker", "difficulty": 4, "question": "Open the battery door. Is there a sticker on the battery?"},
    {"name": "drops", "difficulty": 3, "question": "Hold the tube up to the light. Are there drops of water in it?"},
    {"name": "dark", "difficulty": 2, "question": "Put it in its charger. Does the light stay off?"},
    {"name": "no tune", "difficulty": 2, "question": "Switch it off and on. Is the start-up tune missing?"},
    {"name": "press", "difficulty": 2, "question": "Press it gently into your ear. Does that stop a whistle?"},
    {"name": "silent", "difficulty": 1, "question": "Is the hearing aid completely silent?"},
    {"name": "whistles", "difficulty": 1, "question": "Does it whistle while you wear it?"},
    {"name": "cuts out", "difficulty": 1, "question": "Does the sound come and go?"}
  ],
  "models": [
    {"name": "Breeze", "checks": ["silent", "whistles", "cuts out", "no tune", "press", "drops", "sticker"]},
    {"name": "Pebble", "checks": ["silent", "whistles", "cuts out", "no tune", "press", "sticker", "filter"]},
    {"name": "Halo", "checks": ["silent", "whistles", "cuts out", "no tune", "press", "dark"]}
  ],
  "faults": [
    {"name": "Blocked filter", "signs": ["silent", "filter"], "models": ["Pebble", "Halo"],
     "remedy": "Fit a new wax filter."},
    {"name": "Sticker left on", "signs": ["silent", "no tune", "sticker"], "models": ["Breeze", "Pebble"],
     "remedy": "Peel off the sticker, wait a minute and put the battery back."},
    {"name": "Flat battery", "signs": ["silent", "no tune"], "models": ["Breeze", "Pebble"],
     "remedy": "Fit a new battery."},
    {"name": "Charger unplugged", "signs": ["silent", "no tune", "dark"], "models": ["Halo"],
     "remedy": "Plug the charger in and charge for three hours."},
    {"name": "Not charged", "signs": ["silent", "no tune"], "models": ["Halo"],
     "remedy": "Leave it in the charger for three hours."},
    {"name": "Muted", "signs": ["silent"],
     "remedy": "Hold the top button for three seconds to turn the sound on."},
    {"name": "Damp tube", "signs": ["cuts out", "drops"], "models": ["Breeze"],
     "remedy": "Shake the water out of the tube and let it dry overnight."},
    {"name": "Weak battery", "signs": ["cuts out"], "models": ["Breeze", "Pebble"],
     "remedy": "Fit a new battery."},
    {"name": "Loose fit", "signs": ["whistles", "press"],
     "remedy": "Take it out and put it back in until it sits snugly."},
    {"name": "Split tube", "signs": ["whistles"], "models": ["Breeze"],
     "remedy": "Order a new tube."},
    {"name": "Wax in the ear", "signs": ["whistles"],
     "remedy": "Ask a nurse to check the ear for wax."},
    {"name": "Volume turned down", "signs": [],
     "remedy": "Press the top button twice to turn the volume up."}
  ]
}
