// Works out which tables a draw can lead to at one level, and a way to each.

import ./tables { Entry, Loot, Step, Target }

// An entry, by its table's position in `Loot.tables` and its own position in that table.
pub data Place { table: Size, entry: Size }

// An entry is in use if it has a weight or a guarantee, and its range of levels includes both ends.
pub spec fn is_for_level(entry: Entry, level: Int) -> Bool {
  is_in_use = entry.weight != 0 or entry.guarantee is not none
  is_in_use and (entry.min_level else level) <= level <= (entry.max_level else level)
}

// Whether some chain of entries for this level leads from the table `root` to the table `at`.
pub spec fn can_reach(loot: Loot, root: Int, level: Int, at: Int) -> Bool {
  decreases at

  if not 0 <= at < loot.tables.size { return false }
  at == root or any outer in 0..at {
    can_reach(loot, root, level, outer) and has_link(loot, level, outer, at)
  }
}

// Whether the entry is for this level, and leads to the table `inner`.
spec fn is_link(loot: Loot, level: Int, entry: Entry, inner: Int) -> Bool {
  is_for_level(entry, level)
    and entry.target is :table(name)
    and loot.tables.get(inner)?.name == name
}

spec fn has_link(loot: Loot, level: Int, outer: Int, inner: Int) -> Bool {
  loot.tables.get(outer) is some(table)
    and any entry in table.entries { is_link(loot, level, entry, inner) }
}

pub spec fn entry_of(loot: Loot, step: Step) -> Entry? {
  loot.tables[try loot.table_positions.get(step.table)].entries.get(step.entry)
}

// Where a path that ends at `end` has come to after some of its steps.
spec fn stop_after(path: [Step], steps: Int, end: Target) -> Target {
  if path.get(steps) is some(step) { :table(step.table) } else { end }
}

// Whether each step is an entry for this level, and together they lead from `start` to `end`.
pub spec fn is_path(loot: Loot, level: Int, start: Target, path: [Step], end: Target) -> Bool {
  stop_after(path, 0, end) == start and every at, step in path {
    entry_of(loot, step) is some(entry)
      and is_for_level(entry, level)
      and entry.target == stop_after(path, at + 1, end)
  }
}

// The first entry, in the tables' order, that can be reached and leads to the table `inner`.
spec fn way_in(loot: Loot, root: Int, level: Int, inner: Int) -> Place? {
  claim if result is some(place) { place.table < inner }

  if not 0 <= inner < loot.tables.size { return none }
  table = try range_list(0, inner).find_where(
    outer => can_reach(loot, root, level, outer) and has_link(loot, level, outer, inner)
  )
  entry = try loot.tables[table].entries.find_where(each => is_link(loot, level, each, inner))
  Place { table, entry }
}

// The one path that a guaranteed draw takes from the table `root`, as far as the entry at `place`.
pub spec fn way_through(loot: Loot, root: Int, level: Int, place: Place) -> [Step] {
  decreases place.table

  table = loot.tables.get(place.table) else return []
  step = Step { table: table.name, entry: place.entry }
  outer = way_in(loot, root, level, place.table) else return [step]
  way_through(loot, root, level, outer) + [step]
}

pub type Routes {
  // The table in which draws begin.
  pub readonly root: Size,
  pub readonly level: Int,
  // The tables that it can lead to, outermost first, and so beginning with itself.
  pub readonly reached: List<Size>,
  // For each of those but the root, the first entry that leads to it.
  ways_in: List<Place?>,
}

pub spec fn is_rising(tables: [Size]) -> Bool {
  every later, at in tables {
    every earlier in 0..later { tables[earlier] < at }
  }
}

// Whether these are just the tables that can be reached, in order.
pub spec fn Routes.are_right(self, loot: Loot) -> Bool {
  are_complete = every at in 0..loot.tables.size {
    if can_reach(loot, @root, @level, at) { @reached.has(at) }
  }

  are_sound = every at in @reached { at < loot.tables.size and can_reach(loot, @root, @level, at) }
  have_ways_in = are_ways_in(loot, @root, @level, @ways_in)
    and every at in @reached { at == @root or @ways_in.get(at) is some(some(_)) }
  @root < loot.tables.size and are_complete and are_sound and is_rising(@reached) and have_ways_in
}

// Whether each of these is an entry for this level, which can be reached and leads to its table.
spec fn are_ways_in(loot: Loot, root: Int, level: Int, ways_in: [Place?]) -> Bool {
  ways_in.size == loot.tables.size and every inner, way in ways_in {
    if way is some(place) {
      root <= place.table < inner
        and can_reach(loot, root, level, place.table)
        and loot.tables[place.table].entries.get(place.entry) is some(entry)
        and is_link(loot, level, entry, inner)
        and way_in(loot, root, level, inner) == place
    }
  }
}

proof fn is_first_way_in(loot: Loot, root: Int, level: Int, place: Place, inner: Int) {
  require place.table < inner < loot.tables.size, can_reach(loot, root, level, place.table)
  require loot.tables[place.table].entries.get(place.entry) is some(entry)
    and is_link(loot, level, entry, inner)
  require every outer in 0..place.table {
    not (can_reach(loot, root, level, outer) and has_link(loot, level, outer, inner))
  }

  require every entry in loot.tables[place.table].entries[..place.entry] {
    not is_link(loot, level, entry, inner)
  }

  claim way_in(loot, root, level, inner) == place
}

proof fn root_has_no_way_in(loot: Loot, root: Int, level: Int) {
  claim way_in(loot, root, level, root) is none

  prove every at in 0..root { not can_reach(loot, root, level, at) }
}

// What can be reached leads only to what can be reached.
pub proof fn reaches_on(loot: Loot, root: Int, level: Int, at: Int) {
  claim if can_reach(loot, root, level, at) {
    every entry in loot.tables[at].entries {
      if is_for_level(entry, level) and entry.target is :table(name) {
        loot.table_positions.get(name) is some(inner)
          and inner > at
          and can_reach(loot, root, level, inner)
      }
    }
  }
}

pub fn Routes.new(loot: Loot, root: Size, level: Int) -> Routes {
  require root < loot.tables.size
  claim result.root == root and result.level == level
  claim result.are_right(loot)

  var reached = List<Size>(), ways_in = List<Place?>.filled(loot.tables.size, none)
  for at in root..loot.tables.size {
    // Nothing is listed that can't be reached. The other two say that nothing is overlooked.
    invariant every outer in reached { outer < at and can_reach(loot, root, level, outer) }
    invariant every outer in 0..at {
      if can_reach(loot, root, level, outer) { reached.has(outer) }
    }

    invariant every outer in 0..at {
      every inner in 0..loot.tables.size {
        if can_reach(loot, root, level, outer) and has_link(loot, level, outer, inner) {
          ways_in[inner] is not none
        }
      }
    }

    if at != root and ways_in[at] is none { continue }
    reached.push(at)
    spec before = ways_in
    for position, entry in loot.tables[at].entries {
      invariant are_ways_in(loot, root, level, ways_in)
      invariant every known in 0..ways_in.size {
        if before[known] is not none { ways_in[known] is not none }
      }

      invariant every earlier in loot.tables[at].entries[..position] {
        if earlier.target is :table(name) and is_for_level(earlier, level) {
          loot.table_positions.get(name) is some(inner) and ways_in[inner] is not none
        }
      }

      if entry.target is :table(name) and entry.is_open(level) {
        inner = loot.table_positions[name]
        if ways_in[inner] is none {
          place = Place { table: at, entry: position }
          proof is_first_way_in(loot, root, level, place, inner)
          ways_in[inner] = place
        }
      }
    }
  }

  Routes { root, level, reached, ways_in }
}

// Returns a path from the root whose last step is `goal`.
pub fn Routes.path_to(self, loot: Loot, goal: Place) -> List<Step> {
  proved require @are_right(loot) and can_reach(loot, @root, @level, goal.table)
  proved require loot.tables[goal.table].entries.get(goal.entry) is some(entry)
    and is_for_level(entry, @level)
  spec start = Target.table(loot.tables[@root].name)
  spec end = loot.tables[goal.table].entries[goal.entry].target
  claim is_path(loot, @level, start, result, end)
  claim result.last() == Step { table: loot.tables[goal.table].name, entry: goal.entry }
  claim result == way_through(loot, @root, @level, goal)

  proof root_has_no_way_in(loot, @root, @level)
  var path = List<Step>(), next: Place? = goal
  spec var top = end
  while next is some(place) {
    invariant is_path(loot, @level, top, path.reversed(), end)
    invariant if path.is_empty() {
      next == goal
    } else {
      path[0] == Step { table: loot.tables[goal.table].name, entry: goal.entry }
    }

    invariant way_through(loot, @root, @level, goal)
      == if next is some(way) {
        way_through(loot, @root, @level, way) + path.reversed()
      } else {
        path.reversed()
      }

    invariant if next is some(way) {
      can_reach(loot, @root, @level, way.table)
        and loot.tables[way.table].entries.get(way.entry) is some(entry)
        and is_for_level(entry, @level)
        and entry.target == top
    } else {
      top == start
    }

    step = Step { table: loot.tables[place.table].name, entry: place.entry }
    next = @ways_in[place.table]

    // The path goes back by the entry that `way_through` does. These keep the proof quick.
    prove next == way_in(loot, @root, @level, place.table)
    prove way_through(loot, @root, @level, place)
      == if next is some(way) { way_through(loot, @root, @level, way) + [step] } else { [step] }
    prove (path + [step]).reversed() == [step] + path.reversed()
    path.push(step)
    spec top = Target.table(loot.tables[place.table].name)
  }

  path.reverse()
  path
}
