// Which pan the caption, the dial and the sound tell of.
part of visit

pub fn Visit.watched_team(self) -> Size {
  // It's never another pan than the one that the visitor's hand is in.
  claim if @hand is :in_pan(touch) { result == touch.team }

  match @hand {
    :in_pan(touch) => touch.team
    :lifted(team, _) => team
    :away => if @is_touring() { tour.followed_team(@festival) } else { @flight.team_at_middle() }
  }
}

// A camera that's heading somewhere never quite stops, so less than a pixel doesn't count.
fn Visit.forget_last_pan_if_moved(edit self) {
  // The view never moves while a hand is in a pan.
  proved require @hand is not :in_pan(_)

  :lifted(_, then) = @hand else return
  meters = (@flight.camera.center - then.center).length() + (@flight.camera.span - then.span).abs()
  if meters >= then.span / min(@viewport.size.x, @viewport.size.y) { @hand = :away }
}
