// The plugin that modules.cpp loads. It links its own copy of the library.
#include "module.hpp"

extern "C" __attribute__((visibility("default"))) const Module *const plugin_module = &this_module;
