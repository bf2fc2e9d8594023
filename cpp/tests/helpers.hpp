// What the C++ tests share.
#pragma once

#include <cstdio>
#include <cstdlib>

#include "loot.hpp"

// Ends a test program at the first condition that's false, whatever NDEBUG says.
#define CHECK(...) check((__VA_ARGS__), #__VA_ARGS__, __FILE__, __LINE__)

inline void check(bool is_true, const char *condition, const char *file, int line) {
  if (is_true) return;
  std::fprintf(stderr, "%s:%d: failed: %s\n", file, line, condition);
  std::exit(1);
}

// Writes a haul like "0:boss1 rare0 ruby!rare,; rare=0". A draw has its pool, its path, its item and
// any guarantee that forced it. Each roll ends in a semicolon, and the counters come last.
inline std::string text(const loot::Haul &haul) {
  std::string text;
  for (const auto &draws : haul.rolls) {
    for (const loot::Draw &draw : draws) {
      if (draw.pool) text += std::to_string(*draw.pool) + ":";
      for (const loot::Step &step : draw.path) text += step.table + std::to_string(step.entry) + " ";
      text += draw.item.value_or("-") + (draw.guarantee ? "!" + *draw.guarantee : "") + ",";
    }
    text += ";";
  }
  for (const auto &[name, misses] : haul.counters) text += " " + name + "=" + std::to_string(misses);
  return text;
}

// Writes odds as `shown` does in helpers.tests, like "1: ruby 1/2, gem 1/2!rare; due rare".
inline std::string text(const loot::Odds &odds) {
  std::string text = odds.pool ? std::to_string(*odds.pool) + ": " : "";
  for (size_t i = 0; i < odds.outcomes.size(); i++) {
    const auto &[item, chance] = odds.outcomes[i];
    text += (i == 0 ? "" : ", ") + item.value_or("-") + " " + chance.numerator + "/" + chance.denominator;
  }
  if (odds.guarantee) text += "!" + *odds.guarantee;
  if (!odds.due.empty()) text += "; due";
  for (const std::string &counter : odds.due) text += " " + counter;
  return text;
}

// Returns the message that a call throws, after "refused: " for a std::invalid_argument or "stopped: "
// for a std::runtime_error. It's empty if the call returns.
template <class Call>
std::string error_of(Call call) {
  try {
    (void)call();
  } catch (const std::invalid_argument &error) {
    return std::string("refused: ") + error.what();
  } catch (const std::runtime_error &error) {
    return std::string("stopped: ") + error.what();
  }
  return "";
}

inline bool is_refusal(const std::string &error) { return error.rfind("refused: ", 0) == 0; }

// A small game. Its definitions are gone when this returns, so the library has to have kept its
// own copy.
inline loot::Loot dungeon() {
  using namespace loot;
  return Loot({{"coin"}, {"gem"}, {"épée", true}},
              {
                  {"rare", {item("gem", 2), item("épée", 1).guaranteed("sword", 20)}},
                  {"boss", {item("coin", 6).up_to_level(30), table("rare", 1).from_level(10), nothing(3)}},
                  {"rat", {nothing(1), item("coin", 0).guaranteed("a", 2), item("gem", 0).guaranteed("b", 2)}},
              },
              {{"dragon", {pool("rat", 1).up_to_level(5), pool("boss", 2).from_level(3), pool("rare", 1).from_level(3)}}});
}
