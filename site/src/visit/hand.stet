// The visitor's hand in a pan, by the pointer or by the keys.
part of visit

// From farther away than this, a pan is too small to work in, so a press goes closer to it.
const working_span: F32 = 16

// How far an arrow key moves a hand that's in a pan.
const nudge_meters: F32 = 0.125

type Device = pointer | keys

// A press that began on this team's pan. `at` is where it is now, from the pan's middle.
data Touch { team: Size, tool: Tool, device: Device, at: Vec2 }

// A hand is `lifted` from when it leaves a team's pan until the view moves on from `camera`. For
// that long, the caption goes on telling of that pan.
type HandState = away | in_pan(Touch) | lifted(team: Size, camera: Camera)

fn Visit.has_hand_in_pan(self) -> Bool { @hand is :in_pan(_) }

// A press on a paddle's handle, just outside the rim, counts as one on the pan.
fn pan_under(place: Vec2) -> Size? {
  team = crowd.nearest_team(place)
  if (place - yard.pans[team]).length() > yard.pan_radius + 0.7 { none } else { team }
}

fn Visit.press(edit self, place: Vec2, tool: Tool, device: Device) {
  @release()
  team = pan_under(place) else return
  if @flight.camera.span > working_span {
    @head_for(:pan(team))
    return
  }

  if not @festival.is_cooking(team) { return }
  @hand = :in_pan(Touch { team, tool, device, at: place - yard.pans[team] })
  @move_touch(place)
}

fn Visit.move_touch(edit self, place: Vec2) {
  :in_pan(touch) = @hand else return
  at = place - yard.pans[touch.team]
  match touch.tool {
    :paddle => @festival.lend_a_hand(touch.team, at)
    :sesame => @festival.scatter_sesame(touch.team, touch.at, at)
  }

  @hand = :in_pan(Touch { ..touch, at })
}

// A key presses the middle of the picture. If there's no pan there, it flies to one.
fn Visit.toggle_touch(edit self, tool: Tool) {
  if @has_hand_in_pan() {
    @release()
  } else if pan_under(@flight.camera.center) is none {
    @head_for(:pan(@flight.team_at_middle()))
  } else {
    @press(@flight.camera.center, tool, :keys)
  }
}

// Keys have no pointer to show where a hand is, so they don't take it past the rim.
fn Visit.nudge_touch(edit self, direction: Vec2) {
  :in_pan(touch) = @hand else return
  at = shapes.no_longer_than(touch.at + direction * nudge_meters, yard.pan_radius)
  @move_touch(yard.pans[touch.team] + at)
}

fn Visit.release(edit self) {
  :in_pan(touch) = @hand else return
  @hand = :lifted(touch.team, @flight.camera)
  @festival.let_go(touch.team)
}

// A cut lifts a hand that the keys put in that pan. A pointer that's down keeps its touch, since
// letting go will end it.
pub fn Visit.cut_a_pan(edit self) {
  // The cut waits for the GPU, and a new night can stop it there. The claim that the keys' hand is
  // only in a cooking pan has to hold even then, and no claim of Festival's covers a call that's
  // stopped. So the hand is lifted for the wait, and put back if it may stay.
  before = @hand
  if before is :in_pan(touch) { @hand = :lifted(touch.team, @flight.camera) }

  // The offering sets out at once, so the tour doesn't linger for a hand that has gone.
  if await @festival.cut_a_pan() { @waits.lingering = 0 }

  :in_pan(touch) = before else return
  if touch.device == :pointer or @festival.is_cooking(touch.team) { @hand = :in_pan(touch) }
}
