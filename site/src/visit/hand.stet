// The visitor's hand in a pan, by the pointer or by the keys.
part of visit

// From farther away than this, a pan is too small to work in, so a press goes closer to it.
const working_span: F32 = 16

// How far an arrow key moves a hand that's in a pan.
const nudge_meters: F32 = 0.125

type Device = pointer | keys

// A press that began on this team's pan. `at` is where it is now, from the pan's middle.
data Touch { team: Size, tool: Tool, device: Device, at: Vec2 }

// The pan that a hand is in or was last in, and the view at the time.
data Workplace { team: Size, camera: Camera }

// A press on a paddle's handle, just outside the rim, counts as one on the pan.
fn pan_under(place: Vec2) -> Size? {
  team = crowd.nearest_team(place)
  if (place - yard.hearths[team]).length() > yard.pan_radius + 0.7 { none } else { team }
}

fn Visit.press(edit self, place: Vec2, tool: Tool, device: Device) {
  @release()
  team = pan_under(place) else return
  if @camera.span > working_span {
    @head_for(:pan(team))
    return
  }

  if not @festival.is_cooking(team) { return }
  @workplace = Workplace { team, camera: @camera }
  @touch = Touch { team, tool, device, at: place - yard.hearths[team] }
  @move_touch(place)
}

fn Visit.move_touch(edit self, place: Vec2) {
  touch = @touch else return
  at = place - yard.hearths[touch.team]
  match touch.tool {
    :paddle => @festival.lend_a_hand(touch.team, at)
    :sesame => @festival.scatter_sesame(touch.team, touch.at, at)
  }

  @touch = Touch { ..touch, at }
}

// A key presses the middle of the picture. If there's no pan there, it flies to one.
fn Visit.toggle_touch(edit self, tool: Tool) {
  if @touch is not none {
    @release()
  } else if pan_under(@camera.center) is none {
    @head_for(:pan(@team_at_middle()))
  } else {
    @press(@camera.center, tool, :keys)
  }
}

// Keys have no pointer to show where a hand is, so they don't take it past the rim.
fn Visit.nudge_touch(edit self, direction: Vec2) {
  touch = @touch else return
  at = shapes.no_longer_than(touch.at + direction * nudge_meters, yard.pan_radius)
  @move_touch(yard.hearths[touch.team] + at)
}

fn Visit.release(edit self) {
  if @touch.take() is some(touch) { @festival.let_go(touch.team) }
}

// A pointer that's down keeps its touch through a cut, since letting go will end it. The offering
// sets out at once, so the tour doesn't linger for a hand that has gone.
pub fn Visit.cut_a_pan(edit self) {
  before = @touch.take()
  if await @festival.cut_a_pan() { @lingering = 0 }
  touch = before else return
  if touch.device == :pointer or @festival.is_cooking(touch.team) { @touch = touch }
}
