import random
import ./cooking { expect_fair_shares }
import ./crowd { Crowd }
import ./recipe
import ./yard

fn cooked_grains() -> List<Grain> {
  batch = recipe.fresh_batch(1)
  batch.grains.items()[..batch.count]
}

fn meal_for(team: Size) -> Meal {
  var rng = random.new(1)
  Meal(yard.hearths[team], cooked_grains(), diners.fed_by(team, Crowd(edit rng)))
}

fn drawn_places(meal: Meal) -> List<Vec2> {
  meal.morsels.items().map(morsel => meal.leaves[morsel.portion].place_of(morsel.grain))
}

test "cutting keeps every grain, and neither moves nor buries any" {
  meal = meal_for(0)
  cut = meal.morsels.items().map(morsel => morsel.grain)
  expect cut == cooked_grains()
  for k, place in drawn_places(meal) {
    expect (place - yard.hearths[0] - cut[k].at).length() < 0.0001
  }
}

test "every leaf has a fair share of the rice" { expect_fair_shares(meal_for(4)) }

test "nothing else leaves the pan until the offering is on its altar" {
  var meal = meal_for(4)
  while (meal.leaves[offering].at - yard.altar(yard.hearths[4])).length() > 0.001 {
    expect meal.leaves.count(leaf => leaf.lifted > 0) <= 1 and meal.time < 15
    meal.step(0.05)
  }
}

test "each portion reaches its diner with its swirl intact, at any frame rate" {
  var meal = meal_for(each(0, 4))
  seconds: F32 = each(0.007, 0.25)
  before = drawn_places(meal)
  while meal.time < 50 { meal.step(seconds) }
  expect meal.serving.is_done()

  (after, morsels) = (drawn_places(meal), meal.morsels.items())
  for k in 1..morsels.size {
    expect (after[k] - meal.diners[morsels[k].portion].at).length() < 0.25
    if morsels[k].portion != morsels[k - 1].portion { continue }
    expect (after[k] - after[k - 1] - (before[k] - before[k - 1]) * 1.9).length() < 0.0001
  }
}

test "the offering isn't eaten" {
  var meal = meal_for(0)
  meal.eat(1)
  expect meal.leaves[0].eaten == 0 and meal.leaves[1..].all(leaf => leaf.eaten == 1)
}
