import shading { vec2 }
import ./cooking { cook_until, in_pan }
import ./festival { Festival }

fn expect_shared_out(take hearth: Hearth, take diners: List<Diner>) {
  cooked = in_pan(hearth)
  hearth.cut(diners)
  for _ in 0..1000 { _ = hearth.step(0.05) }
  expect hearth.has_fed_everyone()
  meal = hearth.meal else panic("the pan wasn't cut")
  cooking.expect_fair_shares(meal)
  cooking.expect_clean_cuts(meal)
  cooking.expect_swirls_delivered(meal, cooked)
}

// When the cut counted sesame too, the line left a leaf with two grains of rice, and the heap left
// many with none.
test "a visitor's sesame takes nobody's share of the rice, whether it's in a line or a heap" {
  set_time_limit(15m)
  festival = Festival(7)
  var stirred = copy festival.hearths[0]
  cook_until(edit stirred, 95)
  for end in [vec2(1, 0.3), vec2(-0.95, 0.3)] {
    var hearth = copy stirred
    while hearth.sesame_left > 0 { hearth.scatter_sesame(vec2(-1, 0.3), end) }
    cook_until(edit hearth, 100)
    expect_shared_out(hearth, diners.fed_by(0, festival.crowd))
  }
}
