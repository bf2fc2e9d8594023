# Loot with bad luck protection
A library that rolls nested loot tables for a game in C++, with unique items and guaranteed drops, and works out the exact odds of a player's next draw.
