// Helpers for tests that cook a pan, and look at what's on its leaves.
import shading { Vec2, vec2 }
import ./grains { Batch, Grain }
import ./hearth { Hearth }
import ./meal { Meal }
import ./portions

// The page never takes a longer step than this. A much longer one leaves thin patches in the rice.
pub fn cook_until(edit hearth: Hearth, time: F32) {
  while hearth.time < time { _ = hearth.step(0.05) }
}

pub fn in_pan(batch: Batch) -> List<Grain> { batch.grains.items()[..batch.count] }

pub fn grains_of(meal: Meal) -> List<Grain> { meal.morsels.items().map(morsel => morsel.grain) }

// A pan has 36,000 grains of rice.
pub fn expect_fair_shares(meal: Meal) {
  var rice = List.filled(meal.diners.size, 0)
  for morsel in meal.morsels.items() {
    if morsel.grain.kind == :rice { rice[morsel.portion] += 1 }
  }

  expect rice.sum() == 36_000
  for share in rice { expect 0 <= share - 36_000 / meal.diners.size <= 1 }
}

// Each grain is drawn by its diner. It's just where it lay in the pan as seen from its portion's
// first grain, but 1.9 times as far, so the same holds between any two grains of a portion.
pub fn expect_swirls_delivered(meal: Meal, cooked: [Grain]) {
  expect grains_of(meal) == cooked
  var firsts = Map<u16, (Vec2, Vec2)>()
  for id, morsel in meal.morsels.items() {
    (lay, drawn) = (cooked[id].at, meal.leaves[morsel.portion].place_of(morsel.grain))
    (first_lay, first_drawn) = firsts.get_or_insert(morsel.portion, (lay, drawn))
    expect (drawn - first_drawn - (lay - first_lay) * 1.9).length() < 0.0001
    expect (drawn - meal.diners[morsel.portion].at).length() < 0.25
  }
}

// A portion has all that lay between its least and greatest radius and angle, so nobody else's
// grains were picked out of its swirl.
pub fn expect_clean_cuts(meal: Meal) {
  morsels = meal.morsels.items()
  polar = grains_of(meal).map(grain => vec2(grain.at.length(), grain.at.y.atan2(grain.at.x)))
  var edges = List.filled(meal.leaves.size, (vec2(9, 9), vec2(-9, -9)))
  for id, at in polar {
    (low, high) = edges[morsels[id].portion]
    edges[morsels[id].portion] = (low.min(at + 0.00002), high.max(at - 0.00002))
  }

  for portion, (low, high) in edges {
    for id, at in polar {
      if low.x < at.x < high.x and low.y < at.y < high.y { expect morsels[id].portion == portion }
    }
  }
}

// Whichever guest is the visitor, the middle of their piece is this near the middle of their ring.
pub fn expect_cut_near_rings(meal: Meal, meters: F32) {
  for portion in 6..meal.leaves.size {
    ring = portions.likely_middle(portion, meal.leaves.size) * 1.3
    expect (meal.leaves[portion].origin - ring).length() < meters
  }
}
