// Checks the draws that a game says a roll has made so far, so that the odds can go on from there.

import ./draws { Draw, DrawKind }
import ./guarantees { Counters, eligible }
import ./offers { Offer }
import ./pools { draws_on }
import ./rolls { Roll }
import ./routes { entry_of, is_for_level }
import ./tables { Step }
import ./turns { Turn }
import ./visits { Visit }
import ./spec/paths { is_left_to_chance, is_path_for, is_possible }
import ./spec/standings { allows, is_only_turn, standing_of }

// Why the draws that a game says it has seen have no next one.
pub type BadDraws =
  // The roll couldn't have made the draw at this position, after those before it.
  | impossible(Size)
  | roll_is_over

BadDraws is Shown {
  fn text(self) -> Text {
    match self {
      :impossible(at) => "draw {at} isn't one that this player's roll could have made"
      :roll_is_over => "the roll makes no draw after these"
    }
  }
}

// Takes a roll through the draws that it has made so far, and gives the player their unique items.
pub fn replay(edit visit: Visit, counters: Counters, draws: [Draw]) -> Roll fails BadDraws {
  spec before = standing_of(old visit, counters)
  claim fails == not before.could_begin(draws)
  claim if succeeds {
    identical(result.before, before) and result.draws == draws and result.is_on(visit)
  }

  var roll = Roll.new(visit, counters, eligible(visit))
  for at, draw in draws {
    invariant identical(roll.before, before) and roll.draws == draws[..at] and roll.is_on(visit)
    invariant before.could_begin(draws[..at])

    turn = roll.next_turn(visit) else fail :impossible(at)
    proof is_only_turn(before, draws[..at], turn, draw)
    if not could_make(visit, turn, draw) { fail :impossible(at) }
    if draw.item is some(name) { visit.collect(name) }
    roll.record(visit.loot, draw)
  }

  roll
}

// Returns whether the turn could have made this draw.
fn could_make(visit: Visit, turn: Turn, draw: Draw) -> Bool {
  proved require turn.suits(visit)
  claim result == allows(visit.plan.source, visit.situation(), turn, draw)

  source = visit.plan.source
  match turn {
    :ordinary(pool) => draw.pool == source.label(pool)
      and draw.guarantee is none
      and could_give(visit, pool, [], :ordinary, draw)
    :guaranteed(promise) => {
      way = visit.routes_of(promise.pool).path_to(visit.loot, promise.place)
      draw.pool == source.label(promise.pool)
        and draw.guarantee == promise.guarantee.counter
        and could_give(visit, promise.pool, way, :guaranteed, draw)
    }
    :no_pool => draw == Draw { item: none, path: [] }
  }
}

// Returns whether a draw from this pool could give the item by this path, if it had to begin with
// the steps of `way`.
fn could_give(visit: Visit, pool: Size, way: [Step], kind: DrawKind, draw: Draw) -> Bool {
  proved require visit.is_open(pool)
  spec situation = visit.situation().for_draw(kind)
  proved require every step in way {
    entry_of(visit.loot, step) is some(entry) and is_for_level(entry, visit.plan.level)
  }

  claim result == is_possible(draw, situation, visit.root(pool), way)

  if draw.path.size < way.size { return false }
  var offer = Offer.table(visit.plan.source.pools[pool].table)
  for at, step in draw.path {
    invariant visit.reaches(offer.target())
      and is_path_for(situation, visit.root(pool), draw.path[..at], offer.target())
    invariant every done in 0..min(at, way.size) { draw.path[done] == way[done] }
    invariant is_left_to_chance(situation, draw.path[..at], way.size)

    if offer != :table(step.table) { return false }
    table = visit.loot.table_positions[step.table]
    entry = visit.loot.tables[table].entries.get(step.entry) else return false
    proof draws_on(visit.loot, visit.plan.source, visit.plan.level, table)
    if at < way.size {
      if step != way[at] { return false }
      offer = visit.offer_of_entry(entry)
    } else {
      offer = visit.choice(entry, kind) else return false
    }
  }

  // A draw only ends at a table if it began there, and found no entry to take.
  if offer is :table(name) and (not draw.path.is_empty() or visit.may_choose(:table(name), kind)) {
    return false
  }

  draw.item == offer.item_name()
}
