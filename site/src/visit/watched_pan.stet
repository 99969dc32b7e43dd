// Which pan the caption, the dial and the sound tell of.
part of visit

pub fn Visit.watched_team(self) -> Size {
  // It's never another pan than the one that the visitor's hand is in.
  claim if @touch is some(touch) { result == touch.team }

  if @workplace is some(workplace) { return workplace.team }
  if @is_touring() { tour.followed_team(@festival) } else { @team_at_middle() }
}

// A camera that's heading somewhere never quite stops, so less than a pixel doesn't count.
fn Visit.forget_workplace_if_moved(edit self) {
  proved require @touch is none

  then = @workplace?.camera else return
  meters = (@camera.center - then.center).length() + (@camera.span - then.span).abs()
  if meters >= then.span / min(@viewport.size.x, @viewport.size.y) { @workplace = none }
}
