// Builds entries and pools. The library only sees an entry's last guarantee, so it's here that a
// second counter is refused.
#pragma once

#include "names.hpp"

namespace loot {
namespace {

// An entry has no position until it's in a table, so this names it by what it gives.
std::string describe(const Entry &entry) {
  if (entry.kind == Entry::Kind::nothing) return "the entry for nothing";
  return (entry.kind == Entry::Kind::item ? "the entry for item " : "the entry for table ") + quote(entry.name);
}

[[noreturn]] void refuse_second_counter(const Entry &entry, const std::string &counter) {
  std::string place = describe(entry);
  check_entry_names(entry, place);
  check_name(counter, place + ": its counter");
  throw std::invalid_argument(place + ": it's guaranteed under " + quote(entry.guarantee->counter) +
                              ", and can't also be under " + quote(counter) +
                              ". For both, use a second entry of weight 0");
}

}  // namespace

Entry Entry::from_level(Whole<int64_t> level) const {
  Entry changed = *this;
  changed.min_level = level;
  return changed;
}

Entry Entry::up_to_level(Whole<int64_t> level) const {
  Entry changed = *this;
  changed.max_level = level;
  return changed;
}

Entry Entry::guaranteed(std::string counter, Whole<uint32_t> within) const {
  if (guarantee && guarantee->counter != counter) refuse_second_counter(*this, counter);
  Entry changed = *this;
  changed.guarantee = Guarantee{std::move(counter), within};
  return changed;
}

Entry Entry::with_substitute(std::string other) const {
  Entry changed = *this;
  changed.substitute = std::move(other);
  return changed;
}

Pool Pool::from_level(Whole<int64_t> level) const {
  Pool changed = *this;
  changed.min_level = level;
  return changed;
}

Pool Pool::up_to_level(Whole<int64_t> level) const {
  Pool changed = *this;
  changed.max_level = level;
  return changed;
}

}  // namespace loot
