// What a roll is made of.

import ./tables { Step }

// One trip down through the tables.
pub data Draw {
  // None if the player got nothing.
  item: Text?,
  // The entries that were taken, beginning in the table that was rolled, or in the pool's table.
  // It's empty if that table had nothing left for the player, or if no pool was open.
  path: List<Step>,
  // The counter of the guarantee that forced this draw, if one did.
  guarantee: Text? = none,
  // The position of the hoard's pool that made this draw, counting from 0. A table has no pools.
  pool: Size? = none,
}

// A guaranteed draw has to end in an item, so it leaves out each entry that has none to give.
pub type DrawKind = ordinary | guaranteed
