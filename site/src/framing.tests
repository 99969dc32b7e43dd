// Helpers for tests of what a window shows.
import shading { Camera2d, Vec2, vec2 }
import test_tabs { BoundingBox }
import ./camera { Viewport }
import ./yard

// From the spire to the outer faces of the walls, and from a pan's middle to the outside of its
// rim.
const walls = vec2(28.6, 18.1)
const rim: F32 = 1.45

pub fn shows(view: Camera2d, at: Vec2, radius: F32 = 0) -> Bool {
  (low, high) = (view.top_left + radius, view.top_left + view.size - radius)
  low.x <= at.x <= high.x and low.y <= at.y <= high.y
}

// `window` is in pixels, and so are the `controls`, which are the caption and the buttons.
pub fn is_covered(
  view: Camera2d,
  at: Vec2,
  radius: F32,
  window: Vec2,
  controls: [BoundingBox],
) -> Bool {
  scale = window.x / view.size.x
  (corner, width) = ((at - radius - view.top_left) * scale, F64(radius * 2 * scale))
  box = BoundingBox { x: F64(corner.x), y: F64(corner.y), width, height: width }
  controls.any(control => control.overlaps(box))
}

pub fn expect_whole_yard(view: Camera2d, window: Vec2, controls: [BoundingBox]) {
  expect shows(view, walls) and shows(view, walls * -1)
  for pan in yard.pans { expect not is_covered(view, pan, rim, window, controls) }
}

// A caption and buttons that run right across the window.
pub fn bars(viewport: Viewport) -> List<BoundingBox> {
  (window, top, bottom) = (viewport.size, viewport.top, viewport.bottom)
  [
    BoundingBox { x: 0.0, y: 0.0, width: F64(window.x), height: F64(top) },
    BoundingBox { x: 0.0, y: F64(window.y - bottom), width: F64(window.x), height: F64(bottom) },
  ]
}

// All of a circle is in the window, and none of it is behind the caption or the buttons.
pub fn is_seen(
  view: Camera2d,
  at: Vec2,
  radius: F32,
  window: Vec2,
  controls: [BoundingBox],
) -> Bool {
  shows(view, at, radius) and not is_covered(view, at, radius, window, controls)
}
