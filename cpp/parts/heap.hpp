// Makes a call to the library's generated C interface.
#pragma once

#include <new>
#include <stdexcept>

#include "loot.h"

namespace loot {
namespace {

// Owns all that the library allocates in the calls that are made with it. A call that stops loses
// its whole heap, so each roll has its own, apart from the one that holds the tables.
class Heap {
 public:
  Heap() = default;
  Heap(const Heap &) = delete;
  Heap &operator=(const Heap &) = delete;
  ~Heap() { loot_free_heap(&heap_); }

  // Calls one of the loot_try_ functions, and throws if the call stops.
  template <class Result, class Function, class... Arguments>
  Result call(Function function, Arguments... arguments) {
    Result result;
    loot_TryStatus status = function(&heap_, arguments..., &result);
    if (status == loot_OUT_OF_MEMORY) throw std::bad_alloc();
    if (status != loot_RETURNED) throw std::runtime_error(loot_stopped());
    return result;
  }

 private:
  loot_Heap heap_{};
};

}  // namespace
}  // namespace loot
