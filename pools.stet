// Works out which of a roll's pools are open at one level, and which tables they lead to.

import ./draws { Draw }
import ./routes { Routes, can_reach, is_for_level, is_rising, reaches_on }
import ./tables { Loot, Pool, Target }
import ./spec/situations { position_of }

// What's rolled. A table is rolled as one pool of one draw.
pub data Source { pools: List<Pool>, is_hoard: Bool }
  where every pool in pools { pool.draws >= 1 },
    is_hoard or (pools.size == 1 and pools[0].min_level is none and pools[0].max_level is none)

pub spec fn source_called(loot: Loot, name: Text) -> Source {
  if loot.hoards.get(name) is some(pools) { return Source { pools, is_hoard: true } }
  Source { pools: [Pool { table: name, draws: 1 }], is_hoard: false }
}

// Returns what a draw from this pool gives as its pool. A table's draws have none.
pub fn Source.label(self, pool: Size) -> Size? {
  if @is_hoard { pool } else { none }
}

// The pool that a draw with this label comes from, or -1 if that's no pool.
pub spec fn Source.pool_of(self, label: Size?) -> Int {
  if @is_hoard { return label else -1 }
  if label is none { 0 } else { -1 }
}

// Where the path of a draw with this label begins.
pub spec fn Source.start(self, label: Size?) -> Target { @table_of(@pool_of(label)) }

// Whether there's a pool at this position, whose range of levels includes the player's.
pub spec fn Source.is_open(self, level: Int, pool: Int) -> Bool {
  @pools.get(pool) is some(each)
    and (each.min_level else level) <= level <= (each.max_level else level)
}

// The number of draws that a pool has for a player of this level.
pub spec fn Source.draws_of(self, level: Int, pool: Int) -> Int {
  if @is_open(level, pool) { @pools[pool].draws } else { 0 }
}

// How many of these draws come from the pool.
pub spec fn Source.made_by(self, pool: Int, draws: [Draw]) -> Int {
  draws.count(draw => @pool_of(draw.pool) == pool)
}

pub spec fn Source.forced_in(self, pool: Int, draws: [Draw]) -> Int {
  draws.count(draw => @pool_of(draw.pool) == pool and draw.guarantee is not none)
}

// The table in which a pool's draws begin.
pub spec fn Source.table_of(self, pool: Int) -> Target {
  if @pools.get(pool) is some(each) { :table(each.table) } else { :nothing }
}

// Whether the pool is open, and entries for this level lead from its table to the table `at`.
pub spec fn Source.leads_to(self, loot: Loot, level: Int, pool: Int, at: Int) -> Bool {
  @is_open(level, pool) and can_reach(loot, position_of(loot, @table_of(pool)), level, at)
}

pub spec fn Source.reaches(self, loot: Loot, level: Int, at: Int) -> Bool {
  any pool in 0..@pools.size { @leads_to(loot, level, pool, at) }
}

// What any pool can reach leads only to what some pool can reach.
pub proof fn draws_on(loot: Loot, source: Source, level: Int, at: Int) {
  require source.reaches(loot, level, at)
  claim 0 <= at < loot.tables.size and every entry in loot.tables[at].entries {
    if is_for_level(entry, level) and entry.target is :table(name) {
      loot.table_positions.get(name) is some(inner)
        and inner > at
        and source.reaches(loot, level, inner)
    }
  }

  if range_list(0, source.pools.size).first_where(pool => source.leads_to(loot, level, pool, at))
      is some(pool) {
    reaches_on(loot, position_of(loot, source.table_of(pool)), level, at)
  }
}

pub type Plan {
  pub readonly source: Source,
  pub readonly level: Int,
  // The routes from each pool's table, or none if the pool is closed.
  pub readonly routes: List<Routes?>,
  // The tables that any open pool can lead to, outermost first.
  pub readonly reached: List<Size>,
}

// Whether these are the routes of the first few pools.
spec fn are_routes_of(loot: Loot, source: Source, level: Int, routes: [Routes?]) -> Bool {
  every pool, found in routes {
    if found is some(each) {
      source.is_open(level, pool)
        and each.are_right(loot)
        and each.level == level
        and source.table_of(pool) == :table(loot.tables[each.root].name)
    } else {
      not source.is_open(level, pool)
    }
  }
}

pub spec fn Plan.is_right(self, loot: Loot) -> Bool {
  @routes.size == @source.pools.size
    and are_routes_of(loot, @source, @level, @routes)
    and is_rising(@reached)
    and every at: Size { @reached.has(at) == @source.reaches(loot, @level, at) }
}

pub fn Plan.new(loot: Loot, take source: Source, level: Int) -> Plan {
  claim result.source == old source and result.level == level
  claim result.is_right(loot)

  var routes = List<Routes?>(), reached = List<Size>()
  routes.reserve(source.pools.size)
  for done, pool in source.pools {
    invariant routes.size == done and are_routes_of(loot, source, level, routes)
    invariant every at: Size {
      reached.has(at) == any earlier in 0..done { source.leads_to(loot, level, earlier, at) }
    }

    if pool.is_open(level) {
      found = Routes.new(loot, loot.table_positions[pool.table], level)
      reached.extend(found.reached)
      routes.push(found)
    } else {
      routes.push(none)
    }
  }

  reached.sort()
  reached.dedup()
  Plan { source, level, routes, reached }
}
