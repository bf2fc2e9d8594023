#!/bin/sh
# Builds the library and its C++ callers, and runs them. It runs in the package's folder.
set -eu

out=dist/test
stet build --lib c loot.stet -o $out
cc -O2 -c $out/loot_rt.c -o $out/loot_rt.o
cc -O2 -c $out/loot_try.c -o $out/loot_try.o
cxx="c++ -std=c++17 -O1 -Wall -Wextra -Werror -pthread"

# The layer between C++ and the library mustn't narrow a number without saying so.
$cxx -Wconversion -Wsign-conversion -isystem $out -c cpp/loot.cpp -o $out/loot.o

build() { $cxx "cpp/$1.cpp" $out/loot.o $out/loot_rt.o $out/loot_try.o $out/libloot.a -o "$out/$1"; }

build tests
$out/tests

build crossing
$out/crossing

build names
$out/names

build demo
$out/demo | diff cpp/demo.txt -

build large
$out/large
