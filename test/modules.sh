#!/bin/sh
# Builds a game and a plugin that each link their own copy of the library, and passes tables between
# them. It runs in the package's folder.
set -eu

out=dist/modules
stet build --lib c loot.stet -o $out
cc -O2 -fPIC -c $out/loot_rt.c -o $out/loot_rt.o
cc -O2 -fPIC -c $out/loot_try.c -o $out/loot_try.o
runtime="$out/loot_rt.o $out/loot_try.o $out/libloot.a"

# Without -fno-gnu-unique, a plugin stays in memory when it's closed.
cxx="c++ -std=c++17 -O2 -Wall -Wextra -Werror -pthread -fPIC -fno-gnu-unique -Icpp -isystem $out"
$cxx -c cpp/loot.cpp -o $out/loot.o
$cxx -O1 -c cpp/tests/modules.cpp -o $out/modules.o

$cxx -shared cpp/tests/plugin.cpp $out/loot.o $runtime -o $out/plain.so
$cxx -shared -fvisibility=hidden cpp/tests/plugin.cpp cpp/loot.cpp $runtime -o $out/hidden.so

# A game that exports its symbols replaces those of a plugin that doesn't hide its own.
$cxx $out/modules.o $out/loot.o $runtime -ldl -o $out/game
$cxx -rdynamic $out/modules.o $out/loot.o $runtime -ldl -o $out/exporting_game

for game in game exporting_game; do
  for plugin in plain hidden; do
    echo "$game, with the $plugin plugin"
    $out/$game $out/$plugin.so
  done
done
