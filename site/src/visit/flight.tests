import shading { vec2 }
import ../framing

test "a press on a distant pan flies to it, and the buttons fly on from there" {
  var visit = Visit(Festival(1), square)
  visit.handle(:press(vec2(0.5, 0.5) + vec2(20, -7) / 60, :sesame))
  settle_camera(edit visit)
  expect is_over(visit, vec2(20, -7)) and visit.flight.camera.span < 6
  expect visit.festival.hearths[4].sesame_left == 30_000

  visit.handle(:show_next_pan)
  settle_camera(edit visit)
  expect is_over(visit, vec2(20, 7))

  visit.handle(:show_yard)
  settle_camera(edit visit)
  expect is_over(visit, vec2(0, 0)) and visit.flight.camera.span > 59
}

test "a press on a distant pan flies to it even when it's been cut" {
  set_time_limit(15m)
  var visit = left_alone_until(102.0)
  visit.flight.camera = Camera { center: vec2(0, 0), span: 40 }
  visit.handle(:press(vec2(0.5, 0.5) + vec2(20, -7) / vec2(64, 40), :paddle))
  visit.handle(:release)
  settle_camera(edit visit)
  expect is_over(visit, vec2(20, -7)) and visit.flight.camera.span < 6
}

test "on an upright phone, a press on a pan by the west wall flies to it from the whole yard" {
  var visit = Visit(Festival(7), Viewport { size: vec2(390, 800), top: 126, bottom: 49 })
  visit.handle(:show_yard)
  settle_camera(edit visit)
  visit.handle(:press(vec2(65, 445) / vec2(390, 800), :paddle))
  settle_camera(edit visit)
  expect is_over(visit, vec2(-20, 7)) and visit.flight.camera.span < 6
}

test "Next pan goes around all seven, and the visitor can zoom in until 0.7 meters fill the picture" {
  var visit = Visit(Festival(7), small_window)
  skip_cooking_to(edit visit, 12)
  for pan in [
    vec2(-20, 7), vec2(-20, -7), vec2(-7.5, -10.5), vec2(20, -7), vec2(20, 7), vec2(7.5, 10.5),
    vec2(-7.5, 10.5),
  ] {
    visit.handle(:show_next_pan)
    settle_camera(edit visit)
    expect is_over(visit, pan)
  }

  for _ in 0..20 { visit.handle(:drag_view(vec2(0.5, 0.5), vec2(0.5, 0.5), 2)) }
  expect visit.view().size.y == 0.7
}

type WideView = opening | button | tour | zoomed_out

test "the opening, the button, the tour and zooming right out all show the whole yard" {
  set_time_limit(5m)
  (width, height, top) = each((390, 800, 160), (800, 390, 106), (360, 360, 160))
  viewport = Viewport { size: vec2(F32(width), F32(height)), top: F32(top), bottom: 50 }
  var visit = Visit(Festival(7), viewport)
  for way in WideView.all {
    if way != :opening {
      visit.head_for(:pan(1))
      settle_camera(edit visit)
    }

    match way {
      :opening => {}
      :button => visit.handle(:show_yard)
      :tour => visit.handle(:toggle_tour)
      :zoomed_out => for _ in 0..30 {
        visit.handle(:drag_view(vec2(0.3, 0.4), vec2(0.3, 0.4), 0.9))
      }
    }

    if way != :opening { settle_camera(edit visit) }
    framing.expect_whole_yard(visit.view(), viewport.size, framing.bars(viewport))
  }
}
