import shading { vec2 }
import ./cooking { cook_until, expect_fair_shares }
import ./festival { Festival }

// When the cut counted sesame too, the line left a leaf with two grains of rice, and the heap left
// many with none.
test "a visitor's sesame takes nobody's share of the rice, whether it's in a line or a heap" {
  set_time_limit(5m)
  festival = Festival(7)
  var stirred = copy festival.hearths[0]
  cook_until(edit stirred, 95)
  for end in [vec2(1, 0.3), vec2(-0.95, 0.3)] {
    var hearth = copy stirred
    while hearth.sesame_left > 0 { hearth.scatter_sesame(vec2(-1, 0.3), end) }
    cook_until(edit hearth, 100)
    hearth.cut(diners.fed_by(0, festival.crowd))
    expect_fair_shares(hearth.meal else panic("the pan wasn't cut"))
  }
}
