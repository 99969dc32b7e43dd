import ./framing

test "what's dragged or pinched stays under the finger" {
  aspect: F32 = each(0.5, 1.6)
  var camera = Camera { center: vec2(3, 4), span: 10 }
  held = camera.place_under(vec2(0.2, 0.7), aspect)
  camera.drag(vec2(0.2, 0.7), vec2(0.6, 0.5), 2, Viewport { size: vec2(aspect, 1) * 800 })
  expect camera.span == 5
  expect (camera.place_under(vec2(0.6, 0.5), aspect) - held).length() < 0.001
}

test "the yard can't be dragged or zoomed out of sight" {
  laptop = Viewport { size: vec2(1280, 800), top: 106, bottom: 52 }
  var camera = whole_yard(laptop)
  camera.drag(vec2(0, 0), vec2(9, -9), 1, laptop)
  expect camera == Camera { center: vec2(-28, 17.5), span: 39 }
  camera.drag(vec2(0, 0), vec2(9, -9), 0, laptop)
  expect camera == Camera { center: vec2(0, 0), span: 39 }
}

test "the whole yard reaches from wall to wall on an upright phone or tablet" {
  (width, height) = each((390, 800), (360, 640), (768, 1024))
  viewport = Viewport { size: vec2(F32(width), F32(height)), top: 126, bottom: 49 }
  view = whole_yard(viewport).view(viewport.aspect())
  expect view.top_left.x < -28.6 and view.top_left.x + view.size.x > 28.6
  expect view.size.x < 61
}

// These are in pixels. A phone's are tried by themselves, since the controls crowd it the most.
type PhoneSide = Int where 360 <= it <= 900
type Side = Int where 360 <= it <= 8000
type CaptionDepth = Int where 0 <= it <= 190
type ButtonsDepth = Int where 0 <= it <= 95

test "in any window, the whole yard has four walls, and no pan under the caption or the buttons" (
  phone: (PhoneSide, PhoneSide),
  screen: (Side, Side),
  top: CaptionDepth,
  bottom: ButtonsDepth,
) {
  for width in [Int(phone.0), screen.0] {
    for height in [Int(phone.1), screen.1] {
      viewport = Viewport {
        size: vec2(F32(width), F32(height)),
        top: F32(top),
        bottom: F32(bottom),
      }

      view = whole_yard(viewport).view(viewport.aspect())
      framing.expect_whole_yard(view, viewport.size, framing.bars(viewport))
    }
  }
}

test "a window that the controls fill still has the yard in it" {
  viewport = Viewport { size: vec2(300, 150), top: 160, bottom: 90 }
  view = whole_yard(viewport).view(2)
  expect yard.pans.all(pan => framing.shows(view, pan)) and view.size.y < 200
}

test "a shot slides and widens only as far as it takes to clear the controls" {
  viewport = Viewport { size: vec2(800, 400), top: 150, bottom: 50 }
  shot = Camera { center: vec2(0, 0), span: 4 }
  for (places, wanted) in [
    ([vec2(0, 0), vec2(3, 1)], shot),
    ([vec2(0, -1), vec2(4, -1)], Camera { center: vec2(0.5, -1), span: 4 }),
    ([vec2(0, -1.5), vec2(0, 1.5)], Camera { center: vec2(0, -1), span: 8 }),
  ] {
    got = shot.showing(places, 0.5, viewport)
    expect (got.center - wanted.center).length() < 0.001 and (got.span - wanted.span).abs() < 0.001
  }
}
