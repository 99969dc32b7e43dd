// How the camera gets about: dragged by the visitor, or flying to where it's been sent.
part of visit

// What the camera is heading for.
type Aim = tour | yard | pan(team: Size) | nothing

pub fn Visit.view(self) -> Camera2d { @camera.view(@viewport.aspect()) }

// A pan that the camera is flying to counts as being there already.
fn Visit.team_at_middle(self) -> Size {
  if @aim is :pan(team) { team } else { crowd.nearest_team(@camera.center) }
}

fn Visit.head_for(edit self, aim: Aim) { (@aim, @lingering) = (aim, 0) }

fn Visit.drag_view(edit self, from: Vec2, to: Vec2, scale: F32) {
  if @has_hand_in_pan() { return }
  @aim = :nothing
  @camera.drag(from, to, scale, @viewport)
  @leader = @camera
  @forget_last_pan_if_moved()
}

// The ground never moves under a hand that's at work.
fn Visit.move_camera(edit self, seconds: F32) {
  @lingering = if @has_hand_in_pan() { lingering_seconds } else { max(@lingering - seconds, 0) }
  @greeting = max(@greeting - seconds, 0)
  if @lingering > 0 { return }
  goal = match @aim {
    :tour if @close_up is not none => return
    :tour => tour.shot(@festival, @viewport, @greeting > 0)
    :yard => whole_yard(@viewport)
    :pan(team) => Camera { center: yard.hearths[team], span: 5.4 }
    :nothing => return
  }

  // The camera follows a leader that follows the goal, so it starts as gently as it stops.
  @leader.approach(goal, shapes.easing(1.5, seconds))
  @camera.follow(@leader, shapes.easing(2, seconds))
  @forget_last_pan_if_moved()
}
