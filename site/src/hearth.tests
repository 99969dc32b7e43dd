import shading { direction, vec2 }
import ./cooking { cook_until, in_pan }
import ./festival { Festival }
import ./grains { Ingredient }

fn expect_shared_out(take hearth: Hearth, take diners: List<Diner>) {
  cooked = in_pan(hearth.batch)
  hearth.cut(diners)
  for _ in 0..1000 { _ = hearth.step(0.05) }
  expect hearth.has_fed_everyone()
  meal = hearth.meal else panic("the pan wasn't cut")
  cooking.expect_fair_shares(meal)
  cooking.expect_clean_cuts(meal)
  cooking.expect_cut_near_rings(meal, 0.2)
  cooking.expect_swirls_delivered(meal, cooked)
}

// When the cut counted sesame too, the line left a leaf with two grains of rice, and the heap left
// many with none.
test "a visitor's sesame takes nobody's share of the rice, whether it's in a line or a heap" {
  set_time_limit(15m)
  festival = Festival(7)
  var stirred = copy festival.hearths[0]
  cook_until(edit stirred, 95)
  for end in [vec2(1, 0.3), vec2(-0.95, 0.3)] {
    var hearth = copy stirred
    while hearth.sesame_left > 0 { hearth.scatter_sesame(vec2(-1, 0.3), end) }
    cook_until(edit hearth, 100)
    expect_shared_out(hearth, diners.fed_by(0, festival.crowd))
  }
}

// A style of 3 has eight petals. The visitor goes first, so it's the last ladle that fills the pan.
test "the fullest pan is cooked and shared out, with every grain of each kind" {
  set_time_limit(15m)
  festival = Festival(1)
  var hearth = Hearth { ..festival.hearths[0], style: 3, batch: recipe.fresh_batch(3) }
  while hearth.sesame_left > 0 { hearth.scatter_sesame(vec2(-2, 0.3), vec2(1.2, -0.2)) }
  cook_until(edit hearth, 100)

  cooked = in_pan(hearth.batch)
  expect cooked.size == 82_326
  expect Ingredient.all.map(kind => cooked.count(grain => grain.kind == kind))
    == [36_000, 8 * 36 + 3 * 130, 8 * 36 + 3 * 160, 8 * 260 + 4 * 3200, 30_000]
  expect cooked.all(grain => grain.at.length() <= 1.3001)
  expect_shared_out(hearth, diners.fed_by(0, festival.crowd))
}

// The pointer goes around twice a second, at twenty frames a second.
test "whisking a pan leaves no hole in its rice, and each portion still fits on its leaf" {
  set_time_limit(15m)
  festival = Festival(1)
  var hearth = Hearth { ..festival.hearths[0], time: 60 }
  while hearth.time < 100 {
    hearth.lend_a_hand(direction(hearth.time * 12) * 0.6)
    _ = hearth.step(0.05)
  }

  // This circle is a hundredth of the pan.
  expect 270
    < in_pan(hearth.batch).count(grain => grain.is_rice() and grain.at.length() < 0.13)
    < 450
  expect_shared_out(hearth, diners.fed_by(0, festival.crowd))
}

// The stroke's ends are anywhere within about two and a half meters of the pan's middle.
test "sesame falls all along the part of a stroke that's over the pan, and nowhere else" (
  start: (i8, i8),
  end: (i8, i8),
) {
  set_time_limit(5m)
  (from, to) = (vec2(F32(start.0), F32(start.1)) / 50, vec2(F32(end.0), F32(end.1)) / 50)
  var rng = random.new(1)
  var hearth = Hearth(0, edit rng)
  dressed = hearth.batch.count
  hearth.scatter_sesame(from, to)
  seeds = hearth.batch.grains.items()[dressed..hearth.batch.count].map(seed => seed.at)
  expect seeds.size == 30_000 - hearth.sesame_left
  expect seeds.all(at => shapes.from_line(at, from, to).length() < 0.04)

  // A meter takes 1,600 seeds, and a pinch falls even if the hand is still.
  places = List.filled_by(400, k => from.mix(to, (F32(k) + 0.5) / 400))
  over_pan = places.filter(at => at.length() < 1.3)
  meters = (to - from).length() * F32(over_pan.size) / 400
  expect (F32(seeds.size) - meters * 1600).abs() < 40
  expect over_pan.all(place => seeds.any(at => (at - place).length() < 0.04))
}
