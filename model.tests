// Compares the library with a slow, plain model on random games. The model follows every path
// through the tables as the designer wrote them, and calls none of the library's code.

import random

import ./helpers { catalog }
import ./loot { Player, approximate, next_odds, roll }
import ./tables { Entry, Guarantee, Loot, Step, Table, Target }
import ./visits { Draw }

type Model { tables: List<Table>, player: Player }

fn Model.entries(self, table: Str) -> List<Entry> {
  @tables.filter(each => each.name == table)[0].entries
}

fn is_unique(item: Str) -> Bool { item is "sword" | "crown" }

fn Model.has_left(self, target: Target) -> Bool {
  match target {
    :nothing => true
    :item(name) => not is_unique(name) or not @player.owned.has(name)
    :table(name) => not @choices(name).is_empty()
  }
}

fn Model.is_for_player(self, entry: Entry) -> Bool {
  level = @player.level
  is_in_use = entry.weight != 0 or entry.guarantee is not none
  is_in_use and (entry.min_level else level) <= level <= (entry.max_level else level)
}

// A guaranteed draw leaves out blanks, and the tables that have no item for the player.
fn Model.choices(self, table: Str, is_guaranteed: Bool = false) -> List<Entry> {
  @entries(table)
    .filter(entry => entry.weight != 0 and @is_for_player(entry) and @has_left(entry.target))
    .filter(entry => not is_guaranteed or @may_give_item(entry.target))
}

fn Model.height(self, target: Target) -> Int {
  :table(name) = target else return 0
  (@entries(name).map(entry => @height(entry.target)).max() else 0) + 1
}

// Returns the tables that a roll of this one can come to, in the order that NOTES.md gives.
fn Model.reached(self, table: Str) -> List<Text> {
  var found = Set<Text>()
  found.add(table)
  for entry in @entries(table) {
    if entry.target is :table(inner) and @is_for_player(entry) { found.extend(@reached(inner)) }
  }

  found.keys().sorted().sorted_by(name => -@height(:table(name)))
}

// Returns the entry by which a guaranteed draw from `table` comes to `inner`.
fn Model.way_in(self, table: Str, inner: Target) -> Step? {
  for outer in @reached(table) {
    entry =
      @entries(outer).find_where(way => way.target == inner and @is_for_player(way)) else continue
    return Step { table: outer, entry }
  }

  none
}

// Returns each guarantee that a roll of this table counts for, in the order in which they're kept.
fn Model.guarantees(self, table: Str) -> List<(Guarantee, Target)> {
  var found = List<(Guarantee, Target)>()
  for entry in @reached(table).reversed().flat_map(name => @entries(name)) {
    if entry.guarantee is some(guarantee)
        and @is_for_player(entry)
        and @may_give_item(entry.target) {
      found.push((guarantee, entry.target))
    }
  }

  found
}

fn Model.due(self, table: Str) -> List<(Guarantee, Target)> {
  @guarantees(table).filter(((guarantee, _)) => {
    (@player.counters.get(guarantee.counter) else 0) >= guarantee.within - 1
  })
}

// A table's weights add up to 12 at most, and there are four tables, so this many tickets can be
// shared out exactly. 27,720 is the least common multiple of 1 to 12.
const all_tickets = 27_720 * 27_720 * 27_720 * 27_720

fn Model.deal(self, tickets: Int, target: Target, is_guaranteed: Bool, edit held: Map<Text, Int>) {
  match target {
    :item(name) => held.get_or_insert(name, 0) += tickets
    :table(name) if @has_left(target) => {
      choices = @choices(name, is_guaranteed)
      total = choices.sum(entry => Int(entry.weight))
      for entry in choices {
        @deal(tickets / total * entry.weight, entry.target, is_guaranteed, edit held)
      }
    }
    else => held.get_or_insert("-", 0) += tickets
  }
}

fn Model.check_odds(self, loot: Loot, table: Str) {
  odds = next_odds(loot, table, @player)
  due = Map.of(@due(table), ((guarantee, target)) => (guarantee.counter, target))
  expect odds.due == due.keys()

  var held = Map<Text, Int>()
  start: Target = if odds.due.first() is some(first) { due[first] } else { :table(table) }
  @deal(all_tickets, start, not due.is_empty(), edit held)
  expect odds.outcomes.size == held.size and held.values().sum() == all_tickets
  in_order = catalog().map(item => item.name) + ["-"]
  shown: List<Text> = odds.outcomes.map(outcome => outcome.item else "-")
  expect shown == in_order.filter(name => held.has(name))
  for outcome in odds.outcomes {
    tickets = held[outcome.item else "-"]
    common = tickets.gcd(all_tickets)
    expect "{outcome.chance}" == "{tickets / common}/{all_tickets / common}"
  }
}

fn Model.may_give_item(self, target: Target) -> Bool {
  var held = Map<Text, Int>()
  @deal(all_tickets, target, false, edit held)
  @has_left(target) and held.keys() != ["-"]
}

// Puts all of a table's tickets in a hat, and returns the position of the entry whose is picked.
fn Model.pick(self, table: Str, is_guaranteed: Bool, edit rng: random.Rng) -> Int {
  choices = @choices(table, is_guaranteed)
  var hat = List<Int>()
  for at, entry in @entries(table) {
    if choices.has(entry) { hat.grow_by(entry.weight, at) }
  }

  hat[rng.below(hat.size)]
}

// Checks that the player had to come down this path, and returns the targets whose guarantees that
// keeps. Those are all that they came to, if they got an item.
fn Model.check_draw(edit self, table: Str, draw: Draw, edit rng: random.Rng) -> List<Target> {
  is_guaranteed = draw.guarantee is not none
  var at: Target = :table(table), arrivals = List<Target>(), is_forced = is_guaranteed
  for step in draw.path {
    expect at == :table(step.table)
    entry = @entries(step.table)[step.entry]
    expect if is_forced { @is_for_player(entry) } else { @choices(step.table).has(entry) }
    if not is_forced {
      expect step.entry == @pick(step.table, is_guaranteed, edit rng)
    }

    if entry.guarantee?.counter == draw.guarantee { is_forced = false }
    if is_forced { expect @way_in(table, entry.target) == step }
    at = entry.target
    arrivals.push(at)
  }

  expect not is_forced
  if draw.item is some(name) {
    expect at == :item(name) and @has_left(at)
    @player.owned.add(name)
  } else {
    expect not is_guaranteed
    expect at == :nothing or (draw.path.is_empty() and not @has_left(at))
    arrivals.clear()
  }

  arrivals
}

fn Model.check_roll(edit self, table: Str, draws: [Draw], edit rng: random.Rng) {
  (counting, due) = (@guarantees(table), @due(table))

  // Each promise that's due gets a draw, in order, unless it's been kept or has no item left.
  var arrivals = List<Target>(), made = 0
  for (guarantee, target) in due {
    if arrivals.has(target) or not @may_give_item(target) { continue }
    expect draws.get(made)?.guarantee == guarantee.counter
    arrivals.append(@check_draw(table, draws[made], edit rng))
    expect arrivals.has(target)
    made += 1
  }

  expect draws.size == max(made, 1)
  if due.is_empty() {
    expect draws[0].guarantee is none
    arrivals = @check_draw(table, draws[0], edit rng)
  }

  for name, target in Map.of(counting, ((guarantee, target)) => (guarantee.counter, target)) {
    edit misses = @player.counters.get_or_insert(name, 0)
    misses = if arrivals.has(target) { 0 } else { misses + 1 }
  }
}

// Returns four tables in any order, each of which may lead to those with higher numbers.
fn random_tables(edit rng: random.Rng) -> List<Table> {
  var tables = List<Table>()
  for number in 0..4 {
    var entries = List<Entry>()
    for _ in 0..rng.between(if number == 0 { 2 } else { 0 }, 4) {
      entries.push(random_entry(number, edit rng))
    }

    tables.push(Table { name: "{number}", entries })
  }

  rng.shuffle(edit tables)
  tables
}

fn random_entry(table: Int, edit rng: random.Rng) -> Entry {
  var entry = Entry { target: :nothing, weight: u32(rng.below(4)) }
  if rng.below(4) == 0 { entry.min_level = rng.between(1, 2) }
  if rng.below(4) == 0 { entry.max_level = rng.between(2, 3) }
  if rng.below(6) == 0 { return entry }

  is_link = table < 3 and rng.below(2) == 0
  name = if is_link { "{rng.between(table + 1, 3)}" } else { catalog()[rng.below(4)].name }
  entry.target = if is_link { :table(name) } else { :item(name) }
  if rng.below(3) == 0 {
    entry.guarantee = Guarantee { counter: "{name}.{rng.below(2)}", within: u32(rng.between(1, 6)) }
  }

  entry
}

test "rolls and odds agree with the model, as a player levels, gains and loses items" (seed: u64) {
  var rng = random.new(seed)
  for _ in 0..5 {
    var model = Model { tables: random_tables(edit rng), player: Player { level: 0 } }
    loot = Loot.new(catalog(), model.tables)
    for _ in 0..12 {
      model.player.level = rng.below(5)
      if rng.below(4) == 0 { model.player.owned = Set() }
      table = if rng.below(4) == 0 { "1" } else { "0" }
      model.check_odds(loot, table)

      count = rng.below(5)
      next_seed = rng.next()
      haul = roll(loot, table, model.player, next_seed, count)
      var tickets = random.new(next_seed)
      for draws in haul.rolls { model.check_roll(table, draws, edit tickets) }
      expect haul.rolls.size == count and haul.counters == model.player.counters
    }
  }
}

test "rolls and odds depend only on the tables below the rolled one, in any order" (seed: u64) {
  var rng = random.new(seed)
  for _ in 0..20 {
    var tables = random_tables(edit rng), player = Player { level: 2 }
    loot = Loot.new(catalog(), tables)

    // Nothing leads to these, whose names sort before and after the others.
    for name in ["!", "rat"] {
      tables.push(Table { name, entries: List.filled_by(3, _ => random_entry(0, edit rng)) })
    }

    rng.shuffle(edit tables)
    other = Loot.new(catalog(), tables)
    for _ in 0..6 {
      expect next_odds(other, "0", player) == next_odds(loot, "0", player)
      next_seed = rng.next()
      haul = roll(loot, "0", player, next_seed)
      expect roll(other, "0", player, next_seed) == haul
      player.counters = haul.counters
    }
  }
}

// Expects the first draws of 2,000 consecutive seeds to be within four standard deviations of the
// odds.
fn check_draws_against_odds(loot: Loot, player: Player) {
  trials = 2000
  var seen = Map<Text, Int>()
  for seed in 0..trials {
    seen.increment(roll(loot, "0", player, u64(seed)).rolls[0][0].item else "-")
  }

  for outcome in next_odds(loot, "0", player).outcomes {
    chance = approximate(outcome.chance)
    deviation = (F64(trials) * chance * (1.0 - chance)).sqrt()
    count = seen.swap_remove(outcome.item else "-") else 0
    expect (F64(count) - F64(trials) * chance).abs() <= 4.0 * deviation
  }

  expect seen.is_empty()
}

test "first draws come as often as the odds say, even with consecutive seeds" {
  for game in 0..40 {
    var rng = random.new(game), player = Player { level: 2 }
    loot = Loot.new(catalog(), random_tables(edit rng))
    player.counters = roll(loot, "0", player, rng.next(), game % 4).counters
    check_draws_against_odds(loot, player)
  }
}

test "they also do when a table's weights add up to more than 32 bits" {
  for game in 0..15 {
    var rng = random.new(game), tables = random_tables(edit rng)
    for edit table in tables {
      for edit entry in table.entries {
        if entry.weight > 0 { entry.weight = u32(rng.between(1 << 30, u32.max_value())) }
      }
    }

    check_draws_against_odds(Loot.new(catalog(), tables), Player { level: 2 })
  }
}
