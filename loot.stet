// Rolls nested loot tables. The library keeps no state about players: each call is given all that
// it needs.

import ./tables
