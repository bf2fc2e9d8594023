#!/bin/sh
# Builds the library and its C++ callers, and runs them. It runs in the package's folder.
set -eu

out=dist/test
stet build --lib c loot.stet -o $out
cc -O2 -c $out/loot_rt.c -o $out/loot_rt.o
cc -O2 -c $out/loot_try.c -o $out/loot_try.o
cxx="c++ -std=c++17 -O1 -Wall -Wextra -Werror -pthread"

# The layer between C++ and the library mustn't narrow a number without saying so.
$cxx -Wconversion -Wsign-conversion -isystem $out -c cpp/loot.cpp -o $out/loot.o

run() {
  program=$out/$(basename "$1" .cpp)
  $cxx -Icpp "$1" $out/loot.o $out/loot_rt.o $out/loot_try.o $out/libloot.a -o "$program"
  "$program"
}

# These take longer to build than to run, so they go side by side.
started=
for subject in rolls guarantees hoards substitutes types crossing names; do
  run cpp/tests/$subject.cpp &
  started="$started $!"
done

status=0
for job in $started; do wait "$job" || status=1; done
[ $status = 0 ]

run cpp/demo.cpp > $out/demo.txt
diff cpp/demo.txt $out/demo.txt

# README.md's example prints just what it says.
block() { sed -n "/^\`\`\`$1\$/,/^\`\`\`\$/p" README.md | sed '1d;$d'; }
block cpp > $out/game.cpp
run $out/game.cpp > $out/game.txt
block text | diff - $out/game.txt

run cpp/tests/large.cpp
