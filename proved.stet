// A law about a whole game, which no one call can state. This file is only here for its proof.

import ./guarantees { Counters, misses }
import ./loot { Player, UnknownTable, roll }
import ./rules { is_eligible }
import ./tables { Entry, Loot }

// One roll in a game. Anything may happen to the player's level and inventory between two of them.
pub data Kill { table: Text, level: Int, owned: Set<Text>, seed: u64 }

// Plays a game that saves its counters after each kill, and returns whether `item` ever drops.
pub fn ever_drops(loot: Loot, kills: [Kill], saved: Counters, item: Str) -> Bool
    fails UnknownTable {
  // It does if the player is eligible on as many kills as any entry promises, whatever else they
  // kill in between. (Loading refuses a promise of 0 rolls, which `max` stands in for.)
  claim if succeeds {
    every at, each in loot.tables {
      every entry in each.entries {
        if entry.target is :item(name) and name == item and entry.guarantee is some(guarantee) {
          if eligible_kills(loot, kills, at, entry) >= max(guarantee.within, 1) { result }
        }
      }
    }
  }

  var counters = copy saved
  for done, kill in kills {
    invariant every at, each in loot.tables {
      every entry in each.entries {
        if entry.target is :item(name) and name == item and entry.guarantee is some(guarantee) {
          missed = eligible_kills(loot, kills[..done], at, entry)
          missed <= misses(counters, guarantee.counter) and missed < max(guarantee.within, 1)
        }
      }
    }

    haul =
      roll(loot, kill.table, Player { level: kill.level, owned: kill.owned, counters }, kill.seed)
    if haul.rolls[0].any(draw => draw.item == item) { return true }
    counters = haul.counters
  }

  false
}

spec fn eligible_kills(loot: Loot, kills: [Kill], at: Int, entry: Entry) -> Int {
  kills.count(kill => is_eligible(loot, kill.table, kill.level, kill.owned, at, entry))
}
