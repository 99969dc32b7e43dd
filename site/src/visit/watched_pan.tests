import shading { direction, vec2 }
import ../story { Story }

fn story_of(visit: Visit) -> Story { Story.of(visit.festival, visit.watched_team()) }

// The pan that a hand is in.

const east_pan = yard.pans[6]

// Both of the south pans are in the picture, and the first is nearer its middle.
fn between_two_pans() -> Visit {
  var visit = Visit(Festival(7), small_window)
  visit.step(35)
  play_until(edit visit, 50.0)
  look_at(edit visit, yard.pans[0] + vec2(6.5, 0), span: 14)
  visit
}

test "the caption counts down the seeds of the pan that they're scattered in" {
  set_time_limit(15m)
  var visit = between_two_pans()
  for lines in 1..=13 {
    visit.handle(:press(in_window(visit, east_pan - vec2(1, 0)), :sesame))
    visit.handle(:point(in_window(visit, east_pan + vec2(1, 0))))
    expect (story_of(visit).sesame_left - max(30_000 - lines * 3216, 0)).abs() <= lines
    visit.handle(:release)
  }

  play_until(edit visit, 70.0)
  expect story_of(visit).sesame_left == 0
  visit.handle(:drag_view(in_window(visit, yard.pans[0]), vec2(0.5, 0.5), 1))
  expect story_of(visit).sesame_left == 30_000
}

test "the caption and the dial tell of the team that's being stirred out of rhythm" {
  set_time_limit(15m)
  var visit = between_two_pans(), seconds_out = 0.0
  visit.handle(:press(in_window(visit, east_pan + vec2(0.7, 0)), :paddle))
  way: F32 = if visit.festival.hearths[6].paddles.current().spin > 0 { -1 } else { 1 }
  for frame in 0..300 {
    visit.handle(:point(in_window(visit, east_pan + direction(way * F32(frame) * 0.15) * 0.7)))
    visit.step(0.05)
    (first, east) = (visit.festival.hearths[0], visit.festival.hearths[6])
    expect story_of(visit).strokes
      == [0, 1, 2, 3].map(paddle_id => east.paddles.stroke_angle(paddle_id))
    expect (story_of(visit).stage == :heaving) == east.is_in_rhythm() and first.is_in_rhythm()
    if not east.is_in_rhythm() { seconds_out += 0.05 }
  }

  expect seconds_out > 5.0
}

// The pan that the tour follows.

// The pans are cut a frame apart, as on the page.
fn expect_caption_to_wait_for_offering(edit visit: Visit, team: Size) {
  skip_cooking_to(edit visit, 100)
  while visit.festival.is_cooking(team) { play_frame(edit visit, short_frame) }
  while meal_at(visit, team).time < 14 {
    is_laid = meal_at(visit, team).has_arrived(0)
    expect story_of(visit).stage == (if is_laid { :sharing } else { :offering })
    play_frame(edit visit, short_frame)
  }
}

test "by the second pan, the caption tells of the offering until it's laid" {
  set_time_limit(15m)
  var visit =
    seated_at(10, vec2(-20, 11.5), Viewport { size: vec2(960, 600), top: 123, bottom: 49 })
  expect_caption_to_wait_for_offering(edit visit, 1)
}

test "in each of seven batches, the caption tells of the tour's offering until it's laid" {
  set_time_limit(15m)
  var visit = Visit(Festival(7), laptop)
  for team in [0, 3, 6, 2, 5, 1, 4] {
    expect_caption_to_wait_for_offering(edit visit, team)
    press_fresh_pans(edit visit)
    _ = play_to_refill(edit visit, 10.0)
  }
}

test "the caption says that the rice is loose from the very frame of the refill" {
  set_time_limit(15m)
  var visit = Visit(Festival(7), laptop)
  visit.step(25)
  press_fresh_pans(edit visit)
  _ = play_to_refill(edit visit, 10.0)
  expect story_of(visit).stage == :loose
}

// Whichever comes first, after any steps.

type Step =
  | press_pan(is_east: Bool)
  | space
  | lift
  | arrow
  | zoom_in
  | look_between
  | next_pan
  | tour
  | whole_yard
  | sit
  | wait(is_long: Bool)

fn take_step(edit visit: Visit, step: Step) {
  match step {
    :press_pan(is_east) => {
      pan = if is_east { east_pan } else { yard.pans[0] }
      visit.handle(:press(in_window(visit, pan), :sesame))
    }
    :space => visit.handle(:toggle_touch(:sesame))
    :lift => visit.handle(:release)
    :arrow => press_arrow(edit visit)
    :zoom_in => visit.handle(:drag_view(vec2(0.5, 0.5), vec2(0.5, 0.5), 1.2))
    :look_between => {
      visit.handle(:release)
      visit.handle(:drag_view(vec2(0.5, 0.5), vec2(0.5, 0.5), visit.flight.camera.span / 14))
      visit.handle(:drag_view(in_window(visit, vec2(-1, 10.5)), vec2(0.5, 0.5), 1))
    }
    :next_pan => visit.handle(:show_next_pan)
    :tour => visit.handle(:toggle_tour)
    :whole_yard => visit.handle(:show_yard)
    :sit => visit.handle(:sit)
    :wait(is_long) => for _ in 0..(if is_long { 200 } else { 5 }) { visit.move_camera(0.1) }
  }
}

// Where the camera would end up if the visitor did nothing more. The tour is over its pan by then.
fn pan_being_shown(visit: Visit) -> Size {
  if visit.flight.aim is :yard | :nothing { return crowd.nearest_team(visit.flight.camera.center) }
  var later = Visit { ..visit, hand: :away }
  for _ in 0..3 { settle_camera(edit later) }
  crowd.nearest_team(later.flight.camera.center)
}

test "whatever a visitor does, the caption tells of the pan that they work in or are shown" (
  steps: List<Step>,
) {
  set_time_limit(15m)
  var visit = Visit(Festival(7), laptop), worked_in: (Size, Camera)? = none
  visit.festival.step(10)
  look_at(edit visit, vec2(-1, 10.5), span: 14)
  for step in steps {
    take_step(edit visit, step)
    if visit.hand is :in_pan(touch) { worked_in = (touch.team, visit.flight.camera) }

    // A view that has moved by less than a pixel hasn't moved.
    if worked_in is some((_, then)) {
      moved = (visit.flight.camera.center - then.center).length()
        + (visit.flight.camera.span - then.span).abs()
      if moved * 800 / then.span >= 1 { worked_in = none }
    }

    expect visit.watched_team() == (worked_in?.0 else pan_being_shown(visit))
  }
}
