import random
import shading { vec2 }
import ./cooking { expect_clean_cuts, expect_fair_shares, expect_swirls_delivered, grains_of }
import ./crowd { crowd_of }
import ./grains { Batch, Trail }
import ./hearth { Hearth }
import ./recipe
import ./yard

fn fresh_grains() -> List<Grain> { cooking.in_pan(recipe.fresh_batch(1)) }

// A pan that's been cooked to the end, with a line of black sesame folded into it.
fn marbled_grains() -> List<Grain> {
  var rng = random.new(1)
  var hearth = Hearth(0, edit rng)
  cooking.cook_until(edit hearth, 80)
  hearth.scatter_sesame(vec2(-1, -0.2), vec2(1, 0.3))
  cooking.cook_until(edit hearth, 100)
  cooking.in_pan(hearth.batch)
}

fn meal_for(team: Size, cooked: [Grain]) -> Meal {
  Meal(yard.pans[team], cooked, diners.fed_by(team, crowd_of(1)))
}

test "a pan is cut into fair, whole pieces, and no grain is lost, moved or buried" {
  set_time_limit(15m)
  for cooked in [fresh_grains(), marbled_grains()] {
    for team in [0, 4] {
      meal = meal_for(team, cooked)
      expect grains_of(meal) == cooked
      for morsel in meal.morsels.items() {
        drawn = meal.leaves[morsel.portion].place_of(morsel.grain)
        expect (drawn - yard.pans[team] - morsel.grain.at).length() < 0.0001
      }

      expect_fair_shares(meal)
      expect_clean_cuts(meal)
      cooking.expect_cut_near_rings(meal, 0.12)
    }
  }
}

test "nothing else leaves the pan until the offering is on its altar" {
  var meal = meal_for(4, fresh_grains())
  while (meal.leaves[offering].at - yard.altar(yard.pans[4])).length() > 0.001 {
    expect meal.leaves.count(leaf => leaf.lifted > 0) <= 1 and meal.time < 15
    meal.step(0.05)
  }
}

test "each portion reaches its diner with its swirl intact, at any frame rate" {
  set_time_limit(15m)
  for cooked in [fresh_grains(), marbled_grains()] {
    for team in [0, 4] {
      for seconds in [F32(0.007), 0.25] {
        var meal = meal_for(team, cooked)
        while meal.time < 50 { meal.step(seconds) }
        expect meal.serving.is_done()
        expect_swirls_delivered(meal, cooked)
      }
    }
  }
}

test "the offering isn't eaten, and stays on its altar when the rest is cleared away" {
  var meal = meal_for(0, fresh_grains())
  while meal.time < 50 { meal.step(0.25) }
  meal.eat(1)
  expect meal.leaves[0].eaten == 0 and meal.leaves[1..].all(leaf => leaf.eaten == 1)

  left = meal.leave_offering()
  heart = meal.morsels.items().filter(morsel => morsel.portion == 0)
  expect left.leaf == meal.leaves[0] and left.morsels.size == heart.size
  expect heart.all(morsel => left.morsels.items().has(morsel) and morsel.grain.at.length() < 0.08)
}

// Grains are drawn in order, so one that moves up the list is buried under those that it passes.
test "the offering's sesame is still on top of its rice when the rest is cleared away" {
  var batch = Batch()
  batch.scatter(:black_sesame, 500, Trail { from: vec2(-0.2, 0), to: vec2(0.2, 0), radius: 0.02 })
  var meal = meal_for(0, batch.grains.items()[..batch.count])
  while meal.time < 50 { meal.step(0.25) }
  kinds = meal.leave_offering().morsels.items().map(morsel => morsel.grain.kind)
  expect kinds.has(:rice) and kinds.has(:black_sesame)
  expect not kinds[kinds.count(kind => kind == :rice)..].has(:rice)
}
