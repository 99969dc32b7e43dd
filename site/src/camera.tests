import ./framing

test "what's dragged or pinched stays under the finger" {
  aspect: F32 = each(0.5, 1.6)
  var camera = Camera { center: vec2(3, 4), span: 10 }
  held = camera.place_under(vec2(0.2, 0.7), aspect)
  camera.drag(vec2(0.2, 0.7), vec2(0.6, 0.5), 2, aspect)
  expect camera.span == 5
  expect (camera.place_under(vec2(0.6, 0.5), aspect) - held).length() < 0.001
}

test "the yard can't be dragged or zoomed out of sight" {
  var camera = whole_yard(1.6)
  camera.drag(vec2(0, 0), vec2(9, -9), 0, 1.6)
  expect camera == Camera { center: vec2(-28, 17.5), span: 39 }
}

test "the whole yard reaches from wall to wall on an upright phone or tablet" {
  (width, height) = each((390, 800), (360, 640), (768, 1024))
  aspect = F32(width) / F32(height)
  view = whole_yard(aspect).view(aspect)
  expect view.top_left.x < -28.6 and view.top_left.x + view.size.x > 28.6
}

// These are in pixels. A phone's are tried by themselves, since the controls crowd it the most.
type PhoneSide = Int where 360 <= it <= 900
type Side = Int where 360 <= it <= 8000
type CaptionDepth = Int where 0 <= it <= 190
type ButtonsDepth = Int where 0 <= it <= 95

test "in any window, the whole yard has four walls, and no pan under the caption or the buttons" (
  phone: (PhoneSide, PhoneSide),
  screen: (Side, Side),
  top: CaptionDepth,
  bottom: ButtonsDepth,
) {
  for width in [Int(phone.0), screen.0] {
    for height in [Int(phone.1), screen.1] {
      window = vec2(F32(width), F32(height))
      view = whole_yard(window.x / window.y).view(window.x / window.y)
      framing.expect_whole_yard(view, window, framing.bars(window, F32(top), F32(bottom)))
    }
  }
}
