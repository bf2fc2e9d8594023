// Compares the library with a slow, plain model on random games. The model follows every path
// through the tables as the designer wrote them, and calls none of the library's code.

import random

import ./draws { Draw }
import ./helpers { catalog }
import ./loot { Odds, Player, approximate, next_odds, roll }
import ./odds { Outcome }
import ./replays { BadDraws }
import ./tables { Entry, Guarantee, Hoard, Loot, Pool, Step, Table, Target }

type Model { tables: List<Table>, hoards: List<Hoard>, player: Player }

fn Model.entries(self, table: Str) -> List<Entry> {
  @tables.filter(each => each.name == table)[0].entries
}

fn is_unique(item: Str) -> Bool { item is "sword" | "crown" }

fn Model.has_left(self, target: Target) -> Bool {
  match target {
    :nothing => true
    :item(name) => not is_unique(name) or not @player.owned.has(name)
    :table(name) => not @choices(name).is_empty()
  }
}

// What a draw comes to by this entry.
fn Model.past(self, entry: Entry) -> Target {
  if entry.target is :item(own) and @player.owned.has(own) and entry.substitute is some(name) {
    return if @has_left(:item(name)) { :item(name) } else { :nothing }
  }

  entry.target
}

fn Model.is_for_player(self, entry: Entry) -> Bool {
  level = @player.level
  is_in_use = entry.weight != 0 or entry.guarantee is not none
  is_in_use and (entry.min_level else level) <= level <= (entry.max_level else level)
}

// A guaranteed draw leaves out blanks, and the tables that have no item for the player.
fn Model.choices(self, table: Str, is_guaranteed: Bool = false) -> List<Entry> {
  @entries(table)
    .filter(entry => entry.weight != 0 and @is_for_player(entry) and @has_left(@past(entry)))
    .filter(entry => not is_guaranteed or @may_give_item(@past(entry)))
}

fn Model.height(self, target: Target) -> Int {
  :table(name) = target else return 0
  (@entries(name).map(entry => @height(entry.target)).max() else 0) + 1
}

// Returns the tables that a roll of this one can come to, in the order that NOTES.md gives.
fn Model.reached(self, table: Str) -> List<Text> {
  var found = Set<Text>()
  found.add(table)
  for entry in @entries(table) {
    if entry.target is :table(inner) and @is_for_player(entry) { found.extend(@reached(inner)) }
  }

  found.keys().sorted().sorted_by(name => -@height(:table(name)))
}

// Returns the entry by which a guaranteed draw from `table` comes to `inner`.
fn Model.way_in(self, table: Str, inner: Target) -> Step? {
  for outer in @reached(table) {
    entry =
      @entries(outer).find_where(way => way.target == inner and @is_for_player(way)) else continue
    return Step { table: outer, entry }
  }

  none
}

// Returns each guarantee that a roll of this table counts for, in the order in which they're kept.
fn Model.guarantees(self, table: Str) -> List<(Guarantee, Target)> {
  var found = List<(Guarantee, Target)>()
  for entry in @reached(table).reversed().flat_map(name => @entries(name)) {
    if entry.guarantee is some(guarantee)
        and @is_for_player(entry)
        and @may_give_item(entry.target) {
      found.push((guarantee, entry.target))
    }
  }

  found
}

fn Model.due(self, table: Str) -> List<(Guarantee, Target)> {
  @guarantees(table).filter(((guarantee, _)) => {
    (@player.counters.get(guarantee.counter) else 0) >= guarantee.within - 1
  })
}

// A table's weights add up to 12 at most, and there are four tables, so this many tickets can be
// shared out exactly. 27,720 is the least common multiple of 1 to 12.
const all_tickets = 27_720 * 27_720 * 27_720 * 27_720

fn Model.deal(self, tickets: Int, target: Target, is_guaranteed: Bool, edit held: Map<Text, Int>) {
  match target {
    :item(name) => held.get_or_insert(name, 0) += tickets
    :table(name) if @has_left(target) => {
      choices = @choices(name, is_guaranteed)
      total = choices.sum(entry => Int(entry.weight))
      for entry in choices {
        @deal(tickets / total * entry.weight, @past(entry), is_guaranteed, edit held)
      }
    }
    else => held.get_or_insert("-", 0) += tickets
  }
}

fn Model.check_outcomes(self, odds: Odds, start: Target) {
  var held = Map<Text, Int>()
  @deal(all_tickets, start, odds.guarantee is not none, edit held)
  expect odds.outcomes.size == held.size and held.values().sum() == all_tickets
  in_order = catalog().map(item => item.name) + ["-"]
  shown: List<Text> = odds.outcomes.map(outcome => outcome.item else "-")
  expect shown == in_order.filter(name => held.has(name))
  for outcome in odds.outcomes {
    tickets = held[outcome.item else "-"]
    common = tickets.gcd(all_tickets)
    expect "{outcome.chance}" == "{tickets / common}/{all_tickets / common}"
  }
}

fn Model.may_give_item(self, target: Target) -> Bool {
  var held = Map<Text, Int>()
  @deal(all_tickets, target, false, edit held)
  @has_left(target) and held.keys() != ["-"]
}

// Puts all of a table's tickets in a hat, and returns the position of the entry whose is picked.
fn Model.pick(self, table: Str, is_guaranteed: Bool, edit rng: random.Rng) -> Int {
  choices = @choices(table, is_guaranteed)
  var hat = List<Int>()
  for at, entry in @entries(table) {
    if choices.has(entry) { hat.grow_by(entry.weight, at) }
  }

  hat[rng.below(hat.size)]
}

// Checks that the player had to come down this path, and returns the targets whose guarantees that
// keeps. Those are all that they came to, from the first table on, if they got an item.
fn Model.check_draw(edit self, table: Str, draw: Draw, edit rng: random.Rng) -> List<Target> {
  is_guaranteed = draw.guarantee is not none
  var at: Target = :table(table), arrivals: List<Target> = [at], is_forced = is_guaranteed
  for step in draw.path {
    expect at == :table(step.table)
    entry = @entries(step.table)[step.entry]
    expect if is_forced { @is_for_player(entry) } else { @choices(step.table).has(entry) }
    if not is_forced {
      expect step.entry == @pick(step.table, is_guaranteed, edit rng)
    }

    if entry.guarantee?.counter == draw.guarantee { is_forced = false }
    if is_forced { expect @way_in(table, entry.target) == step }
    at = @past(entry)
    arrivals.push(at)
  }

  expect not is_forced
  if draw.item is some(name) {
    expect at == :item(name) and @has_left(at)
    @player.owned.add(name)
  } else {
    expect not is_guaranteed
    expect at == :nothing or (draw.path.is_empty() and not @has_left(at))
    arrivals.clear()
  }

  arrivals
}

// Returns each open pool with its position. A table is one pool of one draw, with no position.
fn Model.open_pools(self, name: Str) -> List<(Size?, Pool)> {
  hoard = @hoards.first_where(each => each.name == name)
    else return [(none, Pool { table: name, draws: 1 })]
  level = @player.level
  var open = List<(Size?, Pool)>()
  for at, pool in hoard.pools {
    if (pool.min_level else level) <= level <= (pool.max_level else level) { open.push((at, pool)) }
  }

  open
}

// A roll that's being checked, of which `made` draws have been.
type Kill {
  name: Text,
  // The player, and what was due in any pool, when it began.
  player: Player,
  due: List<(Guarantee, Target)>,
  draws: List<Draw>,
  made: Int = 0,
  arrivals: List<Target> = [],
}

fn Model.still_owes(self, kill: Kill, target: Target) -> Bool {
  not kill.arrivals.has(target) and @may_give_item(target)
}

// Checks the kill's next draw, and the odds that were shown for it. Chance takes over at `start`.
fn Model.check_next(
  edit self,
  loot: Loot,
  edit kill: Kill,
  pool: Size?,
  table: Str,
  guarantee: Text?,
  start: Target,
  edit rng: random.Rng,
) {
  odds = next_odds(loot, kill.name, kill.player, kill.draws[..kill.made])
  owed = kill.due.filter(((_, target)) => @still_owes(kill, target))
  expect odds.due == Set.of(owed.map(((each, _)) => each.counter)).keys()
  expect odds.pool == pool and odds.guarantee == guarantee
  @check_outcomes(odds, start)

  draw = kill.draws[kill.made]
  expect draw.pool == pool and draw.guarantee == guarantee
  kill.arrivals.append(@check_draw(table, draw, edit rng))
  kill.made += 1
}

fn Model.check_roll(edit self, loot: Loot, rolled: Str, draws: [Draw], edit rng: random.Rng) {
  (began, pools) = (copy self, @open_pools(rolled))
  counting = pools.flat_map(((_, pool)) => began.guarantees(pool.table))
  due = pools.flat_map(((_, pool)) => began.due(pool.table))
  var kill = Kill { name: rolled, player: began.player, due, draws }
  for (position, pool) in pools {
    // Each promise that was due gets a draw, in order, unless it's been kept or has no item left.
    first = kill.made
    for (guarantee, target) in began.due(pool.table) {
      if not @still_owes(kill, target) { continue }
      @check_next(loot, edit kill, position, pool.table, guarantee.counter, target, edit rng)
      expect kill.arrivals.has(target)
    }

    while kill.made - first < pool.draws {
      @check_next(loot, edit kill, position, pool.table, none, :table(pool.table), edit rng)
    }
  }

  if pools.is_empty() {
    odds = next_odds(loot, rolled, began.player)
    expect odds.due.is_empty() and odds.pool is none and odds.guarantee is none
    @check_outcomes(odds, :nothing)
    expect draws == [Draw { item: none, path: [] }]
  } else {
    expect draws.size == kill.made
  }

  expect next_odds(loot, rolled, began.player, draws) fails :roll_is_over
  for name, target in Map.of(counting, ((guarantee, target)) => (guarantee.counter, target)) {
    edit misses = @player.counters.get_or_insert(name, 0)
    misses = if kill.arrivals.has(target) { 0 } else { misses + 1 }
  }
}

// Returns four tables in any order, each of which may lead to those with higher numbers.
fn random_tables(edit rng: random.Rng) -> List<Table> {
  var tables = List<Table>()
  for number in 0..4 {
    var entries = List<Entry>()
    for _ in 0..rng.between(if number == 0 { 2 } else { 0 }, 4) {
      entries.push(random_entry(number, edit rng))
    }

    tables.push(Table { name: "{number}", entries })
  }

  rng.shuffle(edit tables)
  tables
}

fn random_entry(table: Int, edit rng: random.Rng) -> Entry {
  var entry = Entry { target: :nothing, weight: u32(rng.below(4)) }
  if rng.below(4) == 0 { entry.min_level = rng.between(1, 2) }
  if rng.below(4) == 0 { entry.max_level = rng.between(2, 3) }
  if rng.below(6) == 0 { return entry }

  is_link = table < 3 and rng.below(2) == 0
  name = if is_link { "{rng.between(table + 1, 3)}" } else { catalog()[rng.below(4)].name }
  entry.target = if is_link { :table(name) } else { :item(name) }
  if rng.below(3) == 0 {
    entry.guarantee = Guarantee { counter: "{name}.{rng.below(2)}", within: u32(rng.between(1, 6)) }
  }

  if is_unique(name) and rng.below(2) == 0 { entry.substitute = any_item_but(name, edit rng) }
  entry
}

fn any_item_but(own: Str, edit rng: random.Rng) -> Text {
  catalog().filter(item => item.name != own)[rng.below(3)].name
}

fn random_hoard(edit rng: random.Rng) -> Hoard {
  var pools = List<Pool>()
  for _ in 0..rng.between(0, 4) {
    var pool = Pool { table: "{rng.below(4)}", draws: rng.between(1, 3) }
    if rng.below(4) == 0 { pool.min_level = rng.between(1, 2) }
    if rng.below(4) == 0 { pool.max_level = rng.between(2, 3) }
    pools.push(pool)
  }

  Hoard { name: "hoard", pools }
}

test "rolls and odds agree with the model, as a player levels, gains and loses items" (seed: u64) {
  var rng = random.new(seed)
  for _ in 0..5 {
    tables = random_tables(edit rng)
    var model = Model { tables, hoards: [random_hoard(edit rng)], player: Player { level: 0 } }
    loot = Loot.new(catalog(), model.tables, model.hoards)
    for _ in 0..12 {
      model.player.level = rng.below(5)
      if rng.below(4) == 0 { model.player.owned = Set() }
      name = if rng.below(3) == 0 { "hoard" } else if rng.below(4) == 0 { "1" } else { "0" }
      count = rng.below(5)
      next_seed = rng.next()
      haul = roll(loot, name, model.player, next_seed, count)
      var tickets = random.new(next_seed)
      for draws in haul.rolls { model.check_roll(loot, name, draws, edit tickets) }
      expect haul.rolls.size == count and haul.counters == model.player.counters
    }
  }
}

test "rolls and odds depend only on the tables below the rolled one, in any order" (seed: u64) {
  var rng = random.new(seed)
  for _ in 0..20 {
    var tables = random_tables(edit rng), player = Player { level: 2 }
    loot = Loot.new(catalog(), tables)

    // Nothing leads to these, whose names sort before and after the others.
    for name in ["!", "rat"] {
      tables.push(Table { name, entries: List.filled_by(3, _ => random_entry(0, edit rng)) })
    }

    rng.shuffle(edit tables)
    other = Loot.new(catalog(), tables)
    for _ in 0..6 {
      expect next_odds(other, "0", player) == next_odds(loot, "0", player)
      next_seed = rng.next()
      haul = roll(loot, "0", player, next_seed)
      expect roll(other, "0", player, next_seed) == haul
      player.counters = haul.counters
    }
  }
}

test "owning an item whose entries all have substitutes changes no other item's chance" (
  seed: u64,
) {
  var rng = random.new(seed)
  for _ in 0..20 {
    var tables = random_tables(edit rng), affected: List<Text> = ["crown"]
    for edit table in tables {
      for edit entry in table.entries {
        if entry.target != :item("crown") { continue }
        substitute = any_item_but("crown", edit rng)
        entry.substitute = substitute
        affected.push(substitute)
      }
    }

    // The player has no counters, so only a guarantee within 1 roll can force a draw.
    var player = Player { level: rng.below(5) }
    if rng.below(2) == 0 { player.owned.add("sword") }
    loot = Loot.new(catalog(), tables)
    before = next_odds(loot, "0", player)
    player.owned.add("crown")
    after = next_odds(loot, "0", player)
    if before.guarantee is none and after.guarantee is none {
      expect items_but(affected, after) == items_but(affected, before)
    }
  }
}

fn items_but(left_out: [Text], odds: Odds) -> List<Outcome> {
  odds.outcomes.filter(outcome => outcome.item is some(name) and not left_out.has(name))
}

// Expects the first draws of 2,000 consecutive seeds to be within four standard deviations of the
// odds.
fn check_draws_against_odds(loot: Loot, player: Player) {
  trials = 2000
  var seen = Map<Text, Int>()
  for seed in 0..trials {
    seen.increment(roll(loot, "0", player, u64(seed)).rolls[0][0].item else "-")
  }

  for outcome in next_odds(loot, "0", player).outcomes {
    chance = approximate(outcome.chance)
    deviation = (F64(trials) * chance * (1.0 - chance)).sqrt()
    count = seen.swap_remove(outcome.item else "-") else 0
    expect (F64(count) - F64(trials) * chance).abs() <= 4.0 * deviation
  }

  expect seen.is_empty()
}

test "first draws come as often as the odds say, even with consecutive seeds" {
  for game in 0..40 {
    var rng = random.new(game), player = Player { level: 2 }
    loot = Loot.new(catalog(), random_tables(edit rng))
    player.counters = roll(loot, "0", player, rng.next(), game % 4).counters
    check_draws_against_odds(loot, player)
  }
}

test "they also do when a table's weights add up to more than 32 bits" {
  for game in 0..15 {
    var rng = random.new(game), tables = random_tables(edit rng)
    for edit table in tables {
      for edit entry in table.entries {
        if entry.weight > 0 { entry.weight = u32(rng.between(1 << 30, u32.max_value())) }
      }
    }

    check_draws_against_odds(Loot.new(catalog(), tables), Player { level: 2 })
  }
}

// Returns a draw that goes down by any entries from any table, whether or not the player could.
fn Model.wander(self, edit rng: random.Rng) -> Draw {
  var draw = Draw { item: none, path: [] }, at = Target.table("{rng.below(4)}")
  while at is :table(table) and not @entries(table).is_empty() and rng.below(10) > 0 {
    entry = rng.below(@entries(table).size)
    draw.path.push(Step { table, entry })
    taken = @entries(table)[entry]
    at = taken.target
    if taken.substitute is some(name) and rng.below(3) > 0 {
      at = if rng.below(2) == 0 { :item(name) } else { :nothing }
    }
  }

  if at is :item(name) { draw.item = name }
  draw
}

// Returns every path that chance could take from the target, with what it gives.
fn Model.ends(self, target: Target, is_guaranteed: Bool) -> List<Draw> {
  if target is :item(name) { return [Draw { item: name, path: [] }] }
  :table(table) = target else return [Draw { item: none, path: [] }]
  var found = List<Draw>()
  for entry, each in @entries(table) {
    if not @choices(table, is_guaranteed).has(each) { continue }
    for below in @ends(@past(each), is_guaranteed) {
      found.push(Draw { ..below, path: [Step { table, entry }] + below.path })
    }
  }

  if found.is_empty() { [Draw { item: none, path: [] }] } else { found }
}

// Returns each draw that could have come in place of this one, which a roll really made.
fn Model.rivals(self, draw: Draw) -> List<Draw> {
  if draw.path.is_empty() { return [draw] }
  var start = Target.table(draw.path[0].table), way = List<Step>()
  if draw.guarantee is not none {
    // The way is fixed as far as the first entry with this counter.
    entries = draw.path.map(step => @entries(step.table)[step.entry])
    last = entries.find_where(entry => entry.guarantee?.counter == draw.guarantee)
      else panic("it's on the path")
    start = entries[last].target
    way.extend(draw.path[..last + 1])
  }

  @ends(start, draw.guarantee is not none)
    .map(end => Draw { ..draw, item: end.item, path: way + end.path })
}

fn is_impossible(loot: Loot, player: Player, draws: [Draw]) -> Bool {
  _ = next_odds(loot, "hoard", player, draws) catch BadDraws(problem) {
    return problem is :impossible(_)
  }

  false
}

test "the odds take any draw that a kill could have made, and no other" (seed: u64) {
  var rng = random.new(seed)
  for _ in 0..5 {
    var player = Player { level: rng.below(5) }
    (tables, hoards) = (random_tables(edit rng), [random_hoard(edit rng)])
    loot = Loot.new(catalog(), tables, hoards)
    player.counters = roll(loot, "hoard", player, rng.next(), rng.below(6)).counters
    var model = Model { tables, hoards, player }
    draws = roll(loot, "hoard", player, rng.next()).rolls[0]
    for at, draw in draws {
      possible = model.rivals(draw)
      var tried = possible + draws
      for _ in 0..10 {
        tried.push(Draw { ..model.wander(edit rng), pool: draw.pool, guarantee: draw.guarantee })
      }

      for other in tried {
        expect is_impossible(loot, player, draws[..at] + [other]) == not possible.has(other)
      }

      if draw.item is some(name) { model.player.owned.add(name) }
    }
  }
}
