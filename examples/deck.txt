HEARING AID HELP CARDS

Start at 1 for Breeze
Start at 7 for Pebble
Start at 13 for Halo

Card 1: Is the hearing aid completely silent?
  Yes: go to 2
  No: go to 3

Card 2: Switch it off and on. Is the start-up tune missing?
  Yes: go to 9
  No: go to 18

Card 3: Does it whistle while you wear it?
  Yes: go to 4
  No: go to 5

Card 4: Press it gently into your ear. Does that stop a whistle?
  Yes: go to 19
  No: go to 20

Card 5: Does the sound come and go?
  Yes: go to 6
  No: go to 21

Card 6: Hold the tube up to the light. Are there drops of water in it?
  Yes: go to 22
  No: go to 23

Card 7: Is the hearing aid completely silent?
  Yes: go to 8
  No: go to 11

Card 8: Switch it off and on. Is the start-up tune missing?
  Yes: go to 9
  No: go to 10

Card 9: Open the battery door. Is there a sticker on the battery?
  Yes: go to 24
  No: go to 23

Card 10: Open the tiny filter cover. Is there wax on the filter?
  Yes: go to 25
  No: go to 18

Card 11: Does it whistle while you wear it?
  Yes: go to 17
  No: go to 12

Card 12: Does the sound come and go?
  Yes: go to 23
  No: go to 21

Card 13: Is the hearing aid completely silent?
  Yes: go to 14
  No: go to 16

Card 14: Switch it off and on. Is the start-up tune missing?
  Yes: go to 15
  No: go to 20

Card 15: Put it in its charger. Does the light stay off?
  Yes: go to 26
  No: go to 27

Card 16: Does it whistle while you wear it?
  Yes: go to 17
  No: go to 21

Card 17: Press it gently into your ear. Does that stop a whistle?
  Yes: go to 19
  No: go to 28

Remedy 18: Hold the top button for three seconds to turn the sound on.

Remedy 19: Take it out and put it back in until it sits snugly.

Specialist 20: Refer the caller to a specialist.

Remedy 21: Press the top button twice to turn the volume up.

Remedy 22: Shake the water out of the tube and let it dry overnight.

Remedy 23: Fit a new battery.

Remedy 24: Peel off the sticker, wait a minute and put the battery back.

Remedy 25: Fit a new wax filter.

Remedy 26: Plug the charger in and charge for three hours.

Remedy 27: Leave it in the charger for three hours.

Remedy 28: Ask a nurse to check the ear for wax.
