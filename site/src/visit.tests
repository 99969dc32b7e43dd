import shading { vec2 }

// A square window whose middle is the first pan's, and which is 10 meters across.
fn visit_first_pan() -> Visit {
  Visit { ..Visit(1, 1), camera: Camera { center: yard.hearths[0], span: 10 } }
}

test "a drag that starts in a pan stirs it, and leaves the view alone" {
  var visit = visit_first_pan()
  visit.handle(:press(vec2(0.55, 0.5), :paddle))
  visit.handle(:point(vec2(0.5, 0.99)))
  visit.handle(:drag_view(vec2(0.55, 0.5), vec2(0.5, 0.99), 1))
  for _ in 0..10 { visit.step(0.1) }
  paddles = visit.festival.hearths[0].paddles
  expect paddles.hand is some(hand)
    and (paddles.blades[hand.seat].at - vec2(0, 1.14)).length() < 0.02
  expect visit.camera.center == yard.hearths[0]

  visit.handle(:release)
  expect visit.festival.hearths[0].paddles.hand is none
}

test "a drag that starts in the crowd moves the view, and scatters nothing" {
  var visit = visit_first_pan()
  visit.handle(:press(vec2(0.9, 0.5), :sesame))
  visit.handle(:point(vec2(0.5, 0.5)))
  visit.handle(:drag_view(vec2(0.9, 0.5), vec2(0.5, 0.5), 1))
  expect (visit.camera.center - vec2(-3.5, 10.5)).length() < 0.001
  expect visit.festival.hearths[0].sesame_left == 14_000
}

test "a visitor's sesame runs out, and every seed of it is in the pan" {
  var visit = visit_first_pan()
  visit.handle(:press(vec2(0.5, 0.5), :sesame))
  for k in 0..30 {
    visit.handle(:point(vec2(if k % 2 == 0 { 0.1 } else { 0.6 }, 0.5)))
  }

  hearth = visit.festival.hearths[0]
  seeds =
    hearth.batch.grains.items()[..hearth.batch.count].filter(grain => grain.kind == :black_sesame)
  expect hearth.sesame_left == 0 and seeds.size == 14_000
  expect seeds.all(seed => seed.at.length() < yard.pan_radius)
}
