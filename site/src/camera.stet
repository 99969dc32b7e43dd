// The part of the yard that the window shows.
import shading { Camera2d, Vec2, clamp, exp, ln, mix, vec2 }
import ./yard

const least_span: F32 = 0.7

// `span` is how many meters fit across the window's shorter side.
pub data Camera { center: Vec2, span: F32 }

// `aspect` is the window's width over its height. A tall window leaves out the ends of the yard,
// since the people would be too small to see.
pub fn whole_yard(aspect: F32) -> Camera {
  fitting = max(yard.reach.y * 2 + 4, (yard.reach.x * 2 + 4) / aspect)
  Camera {
    center: Vec2.zero(),
    span: if aspect >= 1 { fitting } else { fitting * aspect * aspect },
  }
}

pub fn Camera.view(self, aspect: F32) -> Camera2d {
  size = vec2(aspect, 1) * (@span / min(aspect, 1))
  Camera2d { top_left: @center - size / 2, size }
}

// `uv` runs from (0, 0) to (1, 1) across the window.
pub fn Camera.place_under(self, uv: Vec2, aspect: F32) -> Vec2 {
  @center + (uv - 0.5) * @view(aspect).size
}

// Enlarges the picture by `scale`, and moves what was under `from` to be under `to`.
pub fn Camera.drag(edit self, from: Vec2, to: Vec2, scale: F32, aspect: F32) {
  held = @place_under(from, aspect)
  @span = clamp(@span / max(scale, 0.001), least_span, max(whole_yard(aspect).span, least_span))
  @center = (@center + held - @place_under(to, aspect)).min(yard.reach).max(yard.reach * -1)
}

// Goes part of the way to `goal`. It rises while it has far to go, so the ground never races by.
pub fn Camera.approach(edit self, goal: Camera, share: F32) {
  span = max(goal.span, (goal.center - @center).length() * 1.5)
  @follow(Camera { center: goal.center, span }, share)
}

// The center is quicker while the camera is high, where it has to be to keep the goal in view.
pub fn Camera.follow(edit self, goal: Camera, share: F32) {
  @center = @center.mix(goal.center, min(share * clamp(@span / goal.span, 0.3, 1.8), 1))
  @span = exp(mix(ln(@span), ln(goal.span), share))
}
