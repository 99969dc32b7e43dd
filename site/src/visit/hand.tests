import shading { direction, vec2 }
import ../cooking

// What a hand does in a cooking pan.

test "a drag that starts in a pan stirs it, and leaves the view alone" {
  var visit = visit_first_pan()
  visit.handle(:press(vec2(0.55, 0.5), :paddle))
  visit.handle(:point(vec2(0.5, 0.99)))
  visit.handle(:drag_view(vec2(0.55, 0.5), vec2(0.5, 0.99), 1))
  for _ in 0..10 { visit.step(0.1) }
  paddles = visit.festival.hearths[0].paddles
  expect paddles.hand is some(hand)
    and (paddles.blades[hand.paddle_id].at - vec2(0, 1.14)).length() < 0.02
  expect visit.flight.camera.center == yard.pans[0]

  visit.handle(:release)
  expect visit.festival.hearths[0].paddles.hand is none
}

test "the keys take a paddle as far as the rim and straight back, and put it down again" {
  var visit = visit_first_pan()
  visit.handle(:toggle_touch(:paddle))
  for _ in 0..50 { visit.handle(:nudge_touch(vec2(0, 1))) }
  for _ in 0..4 { visit.handle(:nudge_touch(vec2(0, -1))) }
  expect visit.festival.hearths[0].paddles.hand is some(hand)
    and (hand.goal - vec2(0, 0.8)).length() < 0.001

  visit.handle(:toggle_touch(:paddle))
  visit.handle(:nudge_touch(vec2(0, 1)))
  expect visit.festival.hearths[0].paddles.hand is none
}

test "a drag that starts in the crowd moves the view, and scatters nothing" {
  var visit = visit_first_pan()
  visit.handle(:press(vec2(0.9, 0.5), :sesame))
  visit.handle(:point(vec2(0.5, 0.5)))
  visit.handle(:drag_view(vec2(0.9, 0.5), vec2(0.5, 0.5), 1))
  expect (visit.flight.camera.center - vec2(-3.5, 10.5)).length() < 0.001
  expect visit.festival.hearths[0].sesame_left == 30_000
}

test "a drag takes a paddle from within two meters of a pan's middle, and otherwise moves the view" {
  (meters_east, takes_paddle) = each((F32(1.95), true), (F32(2.05), false))
  var visit = Visit(Festival(7), small_window)
  look_at(edit visit, yard.pans[0], span: 10)
  from = in_window(visit, yard.pans[0] + vec2(meters_east, 0))
  visit.handle(:press(from, :paddle))
  visit.handle(:point(vec2(0.5, 0.5)))
  visit.handle(:drag_view(from, vec2(0.5, 0.5), 1))
  expect (visit.festival.hearths[0].paddles.hand is not none) == takes_paddle
  expect is_over(visit, yard.pans[0] + vec2(if takes_paddle { 0 } else { meters_east }, 0))
}

test "a press works in a pan if the picture is under 16 meters high, and otherwise flies to it" {
  (span, seeds, span_after) = each((F32(15.9), 8, F32(15.9)), (F32(16.1), 0, F32(5.4)))
  var visit = Visit(Festival(7), small_window)
  look_at(edit visit, yard.pans[0], span: span)
  visit.handle(:press(vec2(0.5, 0.5), :sesame))
  visit.handle(:release)
  settle_camera(edit visit)
  expect black_seeds_in(visit, 0) == seeds
  expect is_over(visit, yard.pans[0]) and (visit.view().size.y - span_after).abs() < 0.01
}

test "a visitor's sesame runs out, and every seed of it is in the pan" {
  var visit = visit_first_pan()
  visit.handle(:press(vec2(0.5, 0.5), :sesame))
  for k in 0..30 {
    visit.handle(:point(vec2(if k % 2 == 0 { 0.1 } else { 0.6 }, 0.5)))
  }

  hearth = visit.festival.hearths[0]
  seeds = cooking.in_pan(hearth.batch).filter(grain => grain.kind == :black_sesame)
  expect hearth.sesame_left == 0 and seeds.size == 30_000
  expect seeds.all(seed => seed.at.length() < yard.pan_radius)
}

// The line runs half a meter south of the pan's middle, where the pan is 2.4 meters wide.
test "a quick stroke of sesame, from beyond one rim to beyond the other, leaves its line" {
  var visit = visit_first_pan()
  visit.handle(:press(vec2(0.35, 0.55), :sesame))
  visit.handle(:point(vec2(0.65, 0.55)))
  seeds =
    cooking.in_pan(visit.festival.hearths[0].batch).filter(grain => grain.kind == :black_sesame)
  expect 3840 <= seeds.size <= 3850
  expect seeds.all(seed => (seed.at.y - 0.5).abs() < 0.04)
  expect seeds.any(seed => seed.at.x < -1.15) and seeds.any(seed => seed.at.x > 1.15)
}

// What the cut does to a hand, and when a hand holds the view still.

// The pointer goes around and around the first pan.
fn stir_until(edit visit: Visit, is_time: fn(Festival) -> Bool) {
  while not is_time(visit.festival) {
    expect visit.festival.time < 200.0
    visit.handle(:point(direction(F32(visit.festival.time)) * 0.07 + 0.5))
    play_frame(edit visit, long_frame)
  }
}

// How many of the first pan's cooks work their own paddles in the next moment.
fn cooks_stirring(edit visit: Visit) -> Int {
  before = visit.festival.hearths[0].paddles.team.paddles
  visit.step(0.05)
  after = visit.festival.hearths[0].paddles.team.paddles
  [0, 1, 2, 3].count(
    paddle_id => after[paddle_id].phase != before[paddle_id].phase and after[paddle_id].hand is none
  )
}

test "a held paddle is put down when the pan is cut, and taken up again once it's refilled" {
  set_time_limit(15m)
  var visit = visit_first_pan()
  visit.handle(:press(vec2(0.55, 0.5), :paddle))
  stir_until(edit visit, now => now.time >= 99.0)
  expect visit.festival.hearths[0].paddles.hand is not none

  stir_until(edit visit, now => now.hearths[0].meal is not none)
  (team, cooked) =
    (visit.festival.hearths[0].paddles.team, cooking.in_pan(visit.festival.hearths[0].batch))
  stir_until(edit visit, now => now.feasting > 0)
  served = visit.festival.hearths[0]
  meal = served.meal else panic("the pan wasn't cut")
  expect served.paddles.hand is none and served.paddles.team == team
  expect cooking.grains_of(meal) == cooked
  cooking.expect_fair_shares(meal)

  // Until the pointer moves again, all four cooks have their paddles.
  stir_until(edit visit, now => now.batches_eaten == 1)
  expect cooks_stirring(edit visit) == 4
  visit.handle(:point(vec2(0.55, 0.5)))
  expect cooks_stirring(edit visit) == 3
  visit.handle(:release)
  expect cooks_stirring(edit visit) == 4
}

test "a hand that Space put in a pan is lifted at the cut, and the tour goes on to the offering" {
  set_time_limit(15m)
  var visit = left_alone_until(95.0)
  visit.handle(:toggle_touch(:paddle))
  play_until(edit visit, 99.75)
  expect visit.festival.hearths[0].paddles.hand is not none

  play_until(edit visit, 108.0)
  expect visit.is_touring() and shows_first_offering(visit)

  play_until(edit visit, 170.0)
  expect visit.festival.batches_eaten == 1 and cooks_stirring(edit visit) == 4
  expect moves_view(edit visit, press_arrow) and cooks_stirring(edit visit) == 4
}

test "over a cut pan, an arrow moves the view after Space, and so does a drag with either tool" {
  set_time_limit(15m)
  var visit = left_alone_until(120.0)
  visit.handle(:toggle_tour)
  for tool in Tool.all {
    visit.flight.camera = Camera { center: yard.pans[0], span: 5.4 }
    visit.handle(:toggle_touch(tool))
    expect moves_view(edit visit, press_arrow)

    visit.flight.camera = Camera { center: yard.pans[0], span: 5.4 }
    visit.handle(:press(vec2(0.5, 0.5), tool))
    visit.handle(:point(vec2(0.5, 0.6)))
    visit.handle(:drag_view(vec2(0.5, 0.5), vec2(0.5, 0.6), 1))
    visit.handle(:release)
    expect is_over(visit, yard.pans[0] - vec2(0, 0.54))
  }
}

// The last pan is cut some frames after the first.
test "a hand that the keys put in the last pan stays until that pan is cut" {
  set_time_limit(15m)
  var visit = left_alone_until(99.5)
  visit.flight.camera = Camera { center: yard.pans[6], span: 5.4 }
  visit.handle(:toggle_touch(:sesame))
  play_until(edit visit, 100.5)
  expect not visit.festival.is_cooking(0) and not moves_view(edit visit, press_arrow)
  play_until(edit visit, 102.0)
  expect moves_view(edit visit, press_arrow)
}

type Act = space(Tool) | press(Tool) | lift

type Acts = List<Act> where it.size <= 4

// `hand` is the device that ought to have a hand in the first pan.
fn act_and_check(edit visit: Visit, edit hand: Device?, acts: [Act], is_cut: Bool) {
  for done in 0..=acts.size {
    expect moves_view(edit visit, press_arrow) == (hand is none)
    visit.flight.camera = Camera { center: yard.pans[0], span: 5.4 }
    match acts.get(done) else return {
      :space(tool) => {
        visit.handle(:toggle_touch(tool))
        hand = if is_cut or hand is not none { none } else { Device.keys }
      }
      :press(tool) => {
        visit.handle(:press(vec2(0.5, 0.5), tool))
        hand = if is_cut { none } else { Device.pointer }
      }
      :lift => {
        visit.handle(:release)
        hand = none
      }
    }
  }
}

test "only a hand in a cooking pan, or a pointer held through the cut, holds the view still" (
  before: Acts,
  after: Acts,
) {
  set_time_limit(15m)
  var visit = visit_first_pan(), hand: Device? = none
  visit.festival.step(100)
  act_and_check(edit visit, edit hand, before, false)
  visit.cut_a_pan()
  if hand == Device.keys { hand = none }
  act_and_check(edit visit, edit hand, after, true)
}
