// Helpers for the tests in visit/, which has a file for each thing that a visitor can do.
import shading { vec2 }
import ./cooking
import ./crowd { Guest }
import ./framing
import ./meal { Meal }
import ./story { Story }

const square = Viewport { size: vec2(800, 800) }
const laptop = Viewport { size: vec2(1280, 800), top: 106, bottom: 52 }
const small_window = Viewport { size: vec2(800, 500), top: 106, bottom: 49 }

// Passing time. Stirring the grains is slow, so choose the cheapest that will do:
// - `settle_camera` moves the camera, and nothing else.
// - `skip_cooking_to` jumps ahead in the cooking, for a test that doesn't care where grains lie.
// - Those named `play_` run everything a frame at a time, as the page does. Only they cut pans, so
//   a test that needs no cut can call `step` by itself.

fn settle_camera(edit visit: Visit) {
  for _ in 0..100 { visit.move_camera(0.1) }
}

// `time` is counted from when this batch's rice went in. The cooking goes by in one step, and the
// camera then has as long to get to its shot.
fn skip_cooking_to(edit visit: Visit, time: F32) {
  seconds = time - visit.festival.hearths[0].time
  if seconds > 0 { visit.festival.step(seconds) }
  for _ in 0..(seconds * 20).to_int_clamped(0, 2000) { visit.move_camera(0.05) }
}

// A leaf changes hands at most once a frame, so a hurried meal needs the short ones.
const long_frame: F32 = 0.25
const short_frame: F32 = 1.0 / 32.0

fn play_frame(edit visit: Visit, seconds: F32) {
  visit.step(seconds)
  visit.cut_a_pan()
}

// `time` is counted from the start of the night.
fn play_until(edit visit: Visit, time: F64) {
  while visit.festival.time < time { play_frame(edit visit, long_frame) }
}

// Returns the time of the refill, which has to come `within` so many seconds.
fn play_to_refill(edit visit: Visit, within: F64) -> F64 {
  (deadline, batch) = (visit.festival.time + within, visit.festival.batches_eaten)
  while visit.festival.batches_eaten == batch {
    expect visit.festival.time < deadline
    play_frame(edit visit, short_frame)
  }

  visit.festival.time
}

// Visits to start from.

// A square window whose middle is the first pan's, and which is 10 meters across.
fn visit_first_pan() -> Visit {
  var visit = Visit(Festival(1), square)
  visit.flight.camera = Camera { center: yard.pans[0], span: 10 }
  visit
}

// It's been left alone until `time`, which is 90 seconds or more. Those go by in one step.
fn left_alone_until(time: F64) -> Visit {
  var visit = Visit(Festival(7), laptop)
  visit.step(90)
  play_until(edit visit, time)
  visit
}

fn seated_at(time: F32, middle: Vec2, viewport: Viewport) -> Visit {
  var visit = Visit(Festival(7), viewport)
  skip_cooking_to(edit visit, time)
  _ = sit_at(edit visit, middle)
  visit
}

// What a visitor does.

fn in_window(visit: Visit, place: Vec2) -> Vec2 {
  (place - visit.view().top_left) / visit.view().size
}

fn look_at(edit visit: Visit, center: Vec2, span: F32 = 10) {
  visit.handle(:drag_view(vec2(0.5, 0.5), vec2(0.5, 0.5), 1))
  (visit.flight.camera, visit.flight.leader) = (Camera { center, span }, Camera { center, span })
}

// The page sends both of these for the right arrow.
fn press_arrow(edit visit: Visit) {
  visit.handle(:nudge_touch(vec2(1, 0)))
  visit.handle(:drag_view(vec2(0.6, 0.5), vec2(0.5, 0.5), 1))
}

fn sit_at(edit visit: Visit, middle: Vec2) -> Guest {
  look_at(edit visit, middle)
  visit.handle(:sit)
  visit.festival.crowd.visitor() else panic("nobody sat down")
}

fn press_fresh_pans(edit visit: Visit) { visit.handle(:fresh_pans(visit.festival.time * 1000.0)) }

// What has come of it.

fn is_over(visit: Visit, at: Vec2) -> Bool { (visit.flight.camera.center - at).length() < 0.05 }

fn moves_view(edit visit: Visit, act: fn(edit Visit)) -> Bool {
  before = visit.flight.camera.center
  act(edit visit)
  visit.flight.camera.center != before
}

fn meal_at(visit: Visit, team: Size) -> read Meal {
  visit.festival.hearths[team].meal else panic("the pan wasn't cut")
}

fn own_leaf(visit: Visit) -> LeafId {
  diners.visitors_leaf(visit.festival.crowd) else panic("the visitor isn't seated")
}

fn seen(visit: Visit) -> read CloseUp { visit.close_up else panic("no close-up is open") }

fn black_seeds_in(visit: Visit, team: Size) -> Int {
  cooking.in_pan(visit.festival.hearths[team].batch).count(grain => grain.kind == :black_sesame)
}

fn expect_served(visit: Visit, people: Int, leaves: List<Int>) {
  story = Story.of(visit.festival, 0)
  expect story.people == people and story.people_served == people
  expect List.filled_by(7, team => Int(meal_at(visit, team).leaves.size)) == leaves
}

fn shows_first_offering(visit: Visit) -> Bool {
  meal = visit.festival.hearths[0].meal else return false
  offered = meal.leaves[0].at
  (offered - yard.altar(yard.pans[0])).length() < 0.001
    and framing.shows(visit.view(), offered, 0.3)
}

test "a slow frame stirs the rice just as five quick ones do, and an empty one does nothing" {
  var slow = visit_first_pan(), quick = visit_first_pan()
  slow.pass_time(0.25)
  slow.pass_time(0.0)
  for _ in 0..5 { quick.step(0.05) }
  expect cooking.in_pan(slow.festival.hearths[0].batch)
    == cooking.in_pan(quick.festival.hearths[0].batch)
}
