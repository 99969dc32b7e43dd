// A visitor at the festival: where they're looking, and what they're doing.
import shading { Camera2d, Vec2 }
import ./camera { Camera, whole_yard }
import ./crowd
import ./festival { Festival }
import ./yard

pub type Tool = paddle | sesame

// What the page passes on. Its places run from (0, 0) to (1, 1) across the window.
pub type Request =
  | press(at: Vec2, tool: Tool)
  | point(at: Vec2)
  | release
  | drag_view(from: Vec2, to: Vec2, scale: F32)

// A press that began on this team's pan. `at` is where it is now, from the pan's middle.
data Touch { team: Size, tool: Tool, at: Vec2 }

// `aspect` is the window's width over its height.
pub type Visit { pub festival: Festival, pub aspect: F32, camera: Camera, touch: Touch? = none }

pub fn Visit.new(seed: Int, aspect: F32) -> Visit {
  Visit { festival: Festival(seed), aspect, camera: whole_yard(aspect) }
}

pub fn Visit.view(self) -> Camera2d { @camera.view(@aspect) }

pub fn Visit.handle(edit self, request: Request) {
  match request {
    :press(at, tool) => @press(@camera.place_under(at, @aspect), tool)
    :point(at) => @move_touch(@camera.place_under(at, @aspect))
    :release => @release()
    :drag_view(from, to, scale) => if @touch is none { @camera.drag(from, to, scale, @aspect) }
  }
}

// A press on a paddle's handle, just outside the rim, counts as one on the pan.
fn Visit.press(edit self, place: Vec2, tool: Tool) {
  @release()
  team = crowd.nearest_team(place)
  at = place - yard.hearths[team]
  if at.length() > yard.pan_radius + 0.7 { return }
  @touch = Touch { team, tool, at }
  @move_touch(place)
}

fn Visit.move_touch(edit self, place: Vec2) {
  touch = @touch else return
  at = place - yard.hearths[touch.team]
  match touch.tool {
    :paddle => @festival.hearths[touch.team].lend_a_hand(at)
    :sesame => @festival.hearths[touch.team].scatter_sesame(touch.at, at)
  }

  @touch = Touch { ..touch, at }
}

fn Visit.release(edit self) {
  if @touch.take() is some(touch) { @festival.hearths[touch.team].let_go() }
}

pub fn Visit.step(edit self, seconds: F32) { @festival.step(seconds) }
