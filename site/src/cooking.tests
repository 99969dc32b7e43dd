// Helpers for tests that cook a pan, and look at what's on its leaves.
import ./hearth { Hearth }
import ./meal { Meal }

pub fn cook_until(edit hearth: Hearth, time: F32) {
  while hearth.time < time { _ = hearth.step(0.25) }
}

// A pan has 36,000 grains of rice.
pub fn expect_fair_shares(meal: Meal) {
  var rice = List.filled(meal.diners.size, 0)
  for morsel in meal.morsels.items() {
    if morsel.grain.kind == :rice { rice[morsel.portion] += 1 }
  }

  expect rice.sum() == 36_000
  for share in rice { expect 0 <= share - 36_000 / meal.diners.size <= 1 }
}
