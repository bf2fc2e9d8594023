// Works out which tables a roll can lead to at one level, and a way to each.

import ./tables { Loot, Step }

// An entry, by its table's position in `Loot.tables` and its own position in that table.
pub data Place { table: Size, entry: Size }

pub type Routes {
  // The table that's rolled.
  pub readonly root: Size,
  pub readonly level: Int,
  // The tables that it can lead to, outermost first, and so beginning with itself.
  pub readonly reached: List<Size>,
  // For each of those but the root, the first entry that leads to it.
  ways_in: List<Place?>,
}

pub fn Routes.new(loot: Loot, root: Size, level: Int) -> Routes {
  require root < loot.tables.size

  var reached = List<Size>(), ways_in = List<Place?>.filled(loot.tables.size, none)
  for at in root..loot.tables.size {
    if at != root and ways_in[at] is none { continue }
    reached.push(at)
    for position, entry in loot.tables[at].entries {
      if entry.target is :table(name) and entry.is_open(level) {
        inner = loot.table_positions[name]
        if ways_in[inner] is none { ways_in[inner] = Place { table: at, entry: position } }
      }
    }
  }

  Routes { root, level, reached, ways_in }
}

// Returns a path from the root whose last step is `goal`, which has to be in a table that's
// reached.
pub fn Routes.path_to(self, loot: Loot, goal: Place) -> List<Step> {
  var path = List<Step>(), next: Place? = goal
  while next is some(place) {
    path.push(Step { table: loot.tables[place.table].name, entry: place.entry })
    next = @ways_in[place.table]
  }

  path.reverse()
  path
}
