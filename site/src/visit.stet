// A visitor at the festival: where they're looking, and what they're doing.
import shading { Camera2d, Vec2 }
import ./camera { Camera, whole_yard }
import ./festival { Festival }

// What the page passes on. Its places run from (0, 0) to (1, 1) across the window.
pub type Request = drag_view(from: Vec2, to: Vec2, scale: F32) | show_yard

// `aspect` is the window's width over its height.
pub type Visit { pub readonly festival: Festival, pub aspect: F32, camera: Camera }

pub fn Visit.new(seed: Int, aspect: F32) -> Visit {
  Visit { festival: Festival(seed), aspect, camera: whole_yard(aspect) }
}

pub fn Visit.view(self) -> Camera2d { @camera.view(@aspect) }

pub fn Visit.handle(edit self, request: Request) {
  match request {
    :drag_view(from, to, scale) => @camera.drag(from, to, scale, @aspect)
    :show_yard => @camera = whole_yard(@aspect)
  }
}

pub fn Visit.step(edit self, seconds: F32) { @festival.step(seconds) }
