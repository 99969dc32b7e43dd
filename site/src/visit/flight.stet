// How the camera gets about: dragged by the visitor, or flying to where it's been sent.
part of visit

// How many meters to show of a pan that the visitor has flown to.
const pan_span: F32 = 5.4

// What the camera is heading for.
type Aim = tour | yard | pan(team: Size) | nothing

// The `camera` is what the window shows. It follows an unseen `leader`, which follows the goal, so
// that it starts as gently as it stops.
type Flight { camera: Camera, leader: Camera, aim: Aim }

fn Flight.from(camera: Camera) -> Flight { Flight { camera, leader: camera, aim: :tour } }

fn Flight.fly_toward(edit self, goal: Camera, seconds: F32) {
  @leader.approach(goal, shapes.easing(1.5, seconds))
  @camera.follow(@leader, shapes.easing(2, seconds))
}

// A drag ends the flight, wherever it has got to.
fn Flight.drag(edit self, from: Vec2, to: Vec2, scale: F32, viewport: Viewport) {
  @camera.drag(from, to, scale, viewport)
  (@leader, @aim) = (@camera, :nothing)
}

// A pan that the camera is flying to counts as being there already.
fn Flight.team_at_middle(self) -> Size {
  if @aim is :pan(team) { team } else { crowd.nearest_team(@camera.center) }
}

pub fn Visit.view(self) -> Camera2d { @flight.camera.view(@viewport.aspect()) }

fn Visit.place_under(self, at: Vec2) -> Vec2 { @flight.camera.place_under(at, @viewport.aspect()) }

// A visitor who sends the camera somewhere isn't kept waiting.
fn Visit.head_for(edit self, aim: Aim) { (@flight.aim, @waits.lingering) = (aim, 0) }

fn Visit.drag_view(edit self, from: Vec2, to: Vec2, scale: F32) {
  if @has_hand_in_pan() { return }
  @flight.drag(from, to, scale, @viewport)
  @forget_last_pan_if_moved()
}

// The ground never moves under a hand that's at work.
fn Visit.move_camera(edit self, seconds: F32) {
  @waits.count_down(seconds, @has_hand_in_pan())
  if @waits.lingering > 0 { return }
  goal = match @flight.aim {
    :tour => @tour_shot() else return
    :yard => whole_yard(@viewport)
    :pan(team) => Camera { center: yard.pans[team], span: pan_span }
    :nothing => return
  }

  @flight.fly_toward(goal, seconds)
  @forget_last_pan_if_moved()
}
