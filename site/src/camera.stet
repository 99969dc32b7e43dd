// The part of the yard that the window shows.
import shading { Camera2d, Vec2, clamp, exp, ln, mix, vec2 }
import ./shapes
import ./yard

const least_span: F32 = 0.7

// In a window that's smaller than this either way, the controls are long enough to hide a wall.
const roomy_window = vec2(760, 480)

// `span` is how many meters fit across the window's shorter side.
pub data Camera { center: Vec2, span: F32 }

// The window, in pixels. The caption reaches `top` down into it, and the buttons `bottom` up.
pub data Viewport { size: Vec2, top: F32 = 0, bottom: F32 = 0 }

pub fn Viewport.aspect(self) -> F32 { @size.x / @size.y }

// In a tiny window that the controls all but fill, the yard can only go behind them.
fn Viewport.to_keep_clear(self) -> (F32, F32) {
  if @top + @bottom > @size.y * 0.8 { (0, 0) } else { (@top, @bottom) }
}

// The closest view that has all four walls in it, and no pan under the caption or the buttons. The
// spire is as near the middle as that allows.
pub fn whole_yard(viewport: Viewport) -> Camera {
  (size, reach) = (viewport.size, yard.reach + 2)
  (top, bottom) = viewport.to_keep_clear()

  // This far north and south of the spire is kept clear.
  is_roomy = size.x >= roomy_window.x and size.y >= roomy_window.y
  clear = if is_roomy { yard.pans_reach + 0.5 } else { yard.reach.y + 1 }
  meters_per_pixel = max(
    max(reach.x * 2 / size.x, reach.y * 2 / size.y),
    max(clear * 2 / (size.y - top - bottom), (clear + reach.y) / (size.y - max(top, bottom))),
  )

  hidden_by_caption = max(clear - (size.y / 2 - top) * meters_per_pixel, 0)
  hidden_by_buttons = max(clear - (size.y / 2 - bottom) * meters_per_pixel, 0)
  Camera {
    center: vec2(0, hidden_by_buttons - hidden_by_caption),
    span: min(size.x, size.y) * meters_per_pixel,
  }
}

// This view, slid and widened no more than it takes to show the places, with `margin` meters around
// each, between the caption and the buttons.
pub fn Camera.showing(self, places: [Vec2], margin: F32, viewport: Viewport) -> Camera {
  var low = places[0] - margin, high = places[0] + margin
  for place in places {
    (low, high) = (low.min(place - margin), high.max(place + margin))
  }

  size = viewport.size
  (top, bottom) = viewport.to_keep_clear()
  needed = (high - low) / (size - vec2(0, top + bottom))
  meters_per_pixel = max(@span / min(size.x, size.y), max(needed.x, needed.y))
  least = high - (size / 2 - vec2(0, bottom)) * meters_per_pixel
  most = low + (size / 2 - vec2(0, top)) * meters_per_pixel
  Camera { center: @center.max(least).min(most), span: min(size.x, size.y) * meters_per_pixel }
}

pub fn Camera.view(self, aspect: F32) -> Camera2d {
  size = vec2(aspect, 1) * (@span / min(aspect, 1))
  Camera2d { top_left: @center - size / 2, size }
}

// `uv` runs from (0, 0) to (1, 1) across the window.
pub fn Camera.place_under(self, uv: Vec2, aspect: F32) -> Vec2 {
  @center + (uv - 0.5) * @view(aspect).size
}

// Enlarges the picture by `scale`, and moves what was under `from` to be under `to`.
pub fn Camera.drag(edit self, from: Vec2, to: Vec2, scale: F32, viewport: Viewport) {
  (aspect, widest) = (viewport.aspect(), whole_yard(viewport))
  held = @place_under(from, aspect)
  wanted = min(@span, widest.span) / max(scale, 0.001)
  @span = clamp(wanted, least_span, max(widest.span, least_span))
  @center = (@center + held - @place_under(to, aspect)).min(yard.reach).max(yard.reach * -1)

  // Once the picture is as wide as it gets, zooming out brings the rest of the yard into it.
  if wanted > @span {
    @center += shapes.no_longer_than(widest.center - @center, (wanted - @span) * 2)
  }
}

// Goes part of the way to `goal`. It rises while it has far to go, so the ground never races by.
pub fn Camera.approach(edit self, goal: Camera, share: F32) {
  span = max(goal.span, (goal.center - @center).length() * 1.5)
  @follow(Camera { center: goal.center, span }, share)
}

// The center is quicker while the camera is high, where it has to be to keep the goal in view.
pub fn Camera.follow(edit self, goal: Camera, share: F32) {
  @center = @center.mix(goal.center, min(share * clamp(@span / goal.span, 0.3, 1.8), 1))
  @span = exp(mix(ln(@span), ln(goal.span), share))
}
