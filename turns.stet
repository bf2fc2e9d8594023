// A roll is a series of turns, each of which makes one draw.

import random

import ./drawing { draw_by_chance, draw_through }
import ./draws { Draw }
import ./guarantees { Promise }
import ./visits { Visit }
import ./spec/drops { brings }
import ./spec/fairness { is_sound }
import ./spec/lottery { drawn, left_after }
import ./spec/standings { allows, standing_of }

// What a roll does next.
pub type Turn =
  // A draw by chance, in the pool at this position.
  | ordinary(Size)
  | guaranteed(Promise)
  // No pool is open, so the roll is one draw of nothing.
  | no_pool

pub fn Turn.draw(self, edit visit: Visit, edit rng: random.Rng) -> Draw {
  proved require @suits(visit)
  spec now = standing_of(old visit, Map())
  claim visit.is_after(old visit, [result]) and is_sound(result, now)
  claim if result.item is some(name) { (old visit).situation().can_have(name) }
  claim allows(now.source, now.situation, self, result)
  claim if self is :guaranteed(promise) { brings(result, promise.target) }
  spec situation = now.situation_for([], result.guarantee)
  spec start = now.start(result.pool, result.guarantee)
  claim result.item == drawn(situation, start, old rng)
  claim identical(rng, left_after(situation, start, old rng))

  match self {
    :ordinary(pool) => draw_by_chance(edit visit, pool, edit rng)
    :guaranteed(promise) => draw_through(edit visit, promise.pool, promise.place, edit rng)
    :no_pool => Draw { item: none, path: [] }
  }
}

// The rest is for claims.

// Whether the visit can make the turn's draw.
pub spec fn Turn.suits(self, visit: Visit) -> Bool {
  match self {
    :ordinary(pool) => visit.is_open(pool)
    :guaranteed(promise) =>
      standing_of(visit, Map()).is_eligible(promise) and visit.reaches(promise.target)
    :no_pool => visit.plan.source.start(none) is :nothing
  }
}
