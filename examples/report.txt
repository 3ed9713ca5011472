Breeze: 9 faults, 2 to a specialist
Fault               Path                Hardest  Ending
Sticker left on     1 > 2 > 9 > 24            4  Peel off the sticker, wait a minute and put the battery back.
Flat battery        1 > 2 > 9 > 23            4  Fit a new battery.
Muted               1 > 2 > 18                2  Hold the top button for three seconds to turn the sound on.
Damp tube           1 > 3 > 5 > 6 > 22        3  Shake the water out of the tube and let it dry overnight.
Weak battery        1 > 3 > 5 > 6 > 23        3  Fit a new battery.
Loose fit           1 > 3 > 4 > 19            2  Take it out and put it back in until it sits snugly.
Split tube          1 > 3 > 4 > 20            2  Specialist: can't be told from "Wax in the ear"
Wax in the ear      1 > 3 > 4 > 20            2  Specialist: can't be told from "Split tube"
Volume turned down  1 > 3 > 5 > 21            1  Press the top button twice to turn the volume up.

Pebble: 8 faults, 0 to a specialist
Fault               Path              Hardest  Ending
Blocked filter      7 > 8 > 10 > 25         5  Fit a new wax filter.
Sticker left on     7 > 8 > 9 > 24          4  Peel off the sticker, wait a minute and put the battery back.
Flat battery        7 > 8 > 9 > 23          4  Fit a new battery.
Muted               7 > 8 > 10 > 18         5  Hold the top button for three seconds to turn the sound on.
Weak battery        7 > 11 > 12 > 23        1  Fit a new battery.
Loose fit           7 > 11 > 17 > 19        2  Take it out and put it back in until it sits snugly.
Wax in the ear      7 > 11 > 17 > 28        2  Ask a nurse to check the ear for wax.
Volume turned down  7 > 11 > 12 > 21        1  Press the top button twice to turn the volume up.

Halo: 7 faults, 2 to a specialist
Fault               Path               Hardest  Ending
Blocked filter      13 > 14 > 20             2  Specialist: can't be told from "Muted"
Charger unplugged   13 > 14 > 15 > 26        2  Plug the charger in and charge for three hours.
Not charged         13 > 14 > 15 > 27        2  Leave it in the charger for three hours.
Muted               13 > 14 > 20             2  Specialist: can't be told from "Blocked filter"
Loose fit           13 > 16 > 17 > 19        2  Take it out and put it back in until it sits snugly.
Wax in the ear      13 > 16 > 17 > 28        2  Ask a nurse to check the ear for wax.
Volume turned down  13 > 16 > 21             1  Press the top button twice to turn the volume up.
