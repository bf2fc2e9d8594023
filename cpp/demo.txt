Odds for a new hero of level 12
  gold            21/40  52.50%
  potion           7/40  17.50%
  ruby             3/35   8.57%
  Ember Crown     1/105   0.95%
  Sunblade        1/210   0.48%
  nothing           1/5  20.00%
Kills
   1  dragon > common > gold
   2  dragon > nothing
   3  dragon > common > potion
   4  dragon > rare > ruby  (guaranteed)
   5  dragon > common > potion
   6  dragon > common > potion
   7  dragon > rare > legendary > Ember Crown
   8  dragon > common > gold
   9  dragon > common > gold
  10  dragon > rare > legendary > Sunblade  (guaranteed)
  11  dragon > common > gold
  12  dragon > rare > ruby
Counters to save
  dragon.rare         0
  sunblade            0
Odds now, at level 15
  gold            21/40  52.50%
  potion           7/40  17.50%
  ruby             1/15   6.67%
  dragon scale     1/30   3.33%
  nothing           1/5  20.00%
The hoard's draw 1, from pool 0. Its odds
  gold              3/4  75.00%
  potion            1/4  25.00%
  It gives common > gold
The hoard's draw 2, from pool 1. Its odds
  gold            21/40  52.50%
  potion           7/40  17.50%
  ruby             1/15   6.67%
  dragon scale     1/30   3.33%
  nothing           1/5  20.00%
  It gives dragon > common > gold
The hoard's draw 3, from pool 1. Its odds
  gold            21/40  52.50%
  potion           7/40  17.50%
  ruby             1/15   6.67%
  dragon scale     1/30   3.33%
  nothing           1/5  20.00%
  It gives dragon > common > gold
The hoard's draw 4, from pool 2. Its odds
  ruby              2/3  66.67%
  dragon scale      1/3  33.33%
  It gives rare > ruby
Counters to save
  dragon.rare         0
  sunblade            0
