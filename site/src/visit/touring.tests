import random
import shading { vec2 }
import ../framing
import ../procession

// Where the tour goes, and when.

// Each row is a second of the cooking, and how many meters the picture has around the first pan.
const cooking_shots: [(Int, F32?); _] = [
  (3, none), (16, 6.6), (28, 3.3), (47, 6.6), (57, 14), (74, none), (86, 6.6), (98, 3.3),
]

test "left alone, the tour shows the first pan from near and far, and twice the whole yard" {
  set_time_limit(15m)
  var visit = Visit(Festival(7), small_window)
  for (second, height) in cooking_shots {
    play_until(edit visit, F64(second))
    if height is some(meters) {
      expect is_over(visit, vec2(-7.5, 10.5)) and (visit.view().size.y - meters).abs() < 0.1
    } else {
      framing.expect_whole_yard(visit.view(), small_window.size, framing.bars(small_window))
    }
  }
}

// How many guests are in the picture with their own leaf in their hands, and food still on it.
fn guests_seen_with_leaves(visit: Visit) -> Int {
  meal = visit.festival.hearths[0].meal else return 0
  visit.festival.crowd.guests.count(
    guest => framing.shows(visit.view(), guest.at)
      and meal.leaves.any(leaf => leaf.at == guest.hands() and leaf.eaten < 0.5)
  )
}

test "left alone, the tour shows the offering and then the leaves up close, and goes to another pan" {
  set_time_limit(15m)
  var visit = left_alone_until(107.0)
  expect visit.view().size.y < 6 and shows_first_offering(visit)

  // In between it shows the leaves setting out, and then their spread across the yard.
  play_until(edit visit, 116.0)
  expect 6 < visit.view().size.y < 12 and (visit.flight.camera.center - yard.pans[0]).length() < 1
  play_until(edit visit, 130.0)
  framing.expect_whole_yard(visit.view(), visit.viewport.size, framing.bars(visit.viewport))

  play_until(edit visit, 150.0)
  expect visit.view().size.y < 4 and guests_seen_with_leaves(visit) >= 5

  play_until(edit visit, 175.0)
  expect visit.view().size.y < 8 and (visit.flight.camera.center - vec2(-7.5, -10.5)).length() < 1
}

test "sitting turns the tour on, which shows the visitor and then keeps to their pan" {
  set_time_limit(15m)
  var visit = Visit(Festival(7), laptop)
  visit.step(40)
  visitor = sit_at(edit visit, vec2(-20, 12))
  expect visit.is_touring()
  play_until(edit visit, 45.0)
  expect (visit.flight.camera.center - visitor.at).length() < 0.2 and visit.view().size.y < 4

  play_until(edit visit, 57.0)
  expect is_over(visit, vec2(-20, 7)) and 13 < visit.view().size.y < 15
  play_until(edit visit, 70.0)
  framing.expect_whole_yard(visit.view(), laptop.size, framing.bars(laptop))

  // Once they stand, it goes back to the pan whose turn it is.
  visit.handle(:stand)
  play_until(edit visit, 87.0)
  expect is_over(visit, yard.pans[0])
  _ = sit_at(edit visit, vec2(-20, 12))
  press_arrow(edit visit)
  expect not visit.is_touring()
}

// How it waits for a hand.

test "the tour swoops to a pan, waits for a visitor's hand, and stops if they move the view" {
  var visit = Visit(Festival(1), square)
  for _ in 0..18 { visit.step(0.25) }
  settle_camera(edit visit)
  expect is_over(visit, yard.pans[0])

  visit.flight.camera.span = 10
  visit.handle(:press(vec2(0.5, 0.5), :paddle))
  settle_camera(edit visit)
  visit.handle(:release)
  settle_camera(edit visit)
  expect visit.flight.camera.span == 10
  settle_camera(edit visit)
  expect visit.flight.camera.span < 7 and visit.is_touring()

  visit.handle(:drag_view(vec2(0.5, 0.5), vec2(0.5, 0.5), 2))
  expect not visit.is_touring()
}

type NearMiss = lifted_before | space_after | tap_after

test "a hand that just misses the cut doesn't keep the tour from the offering" {
  set_time_limit(15m)
  near_miss = each(NearMiss.all)
  var visit = left_alone_until(99.0)
  if near_miss != :lifted_before { play_until(edit visit, 100.0) }
  visit.handle(
    if near_miss == :space_after { :toggle_touch(:paddle) } else { :press(vec2(0.5, 0.5), :paddle) }
  )

  play_frame(edit visit, long_frame)
  visit.handle(:release)
  play_until(edit visit, 108.0)
  expect visit.is_touring() and shows_first_offering(visit)
}

test "the tour waits for a pointer that's held through the cut, and lingers once it's let go" {
  set_time_limit(15m)
  var visit = left_alone_until(99.0)
  visit.handle(:press(vec2(0.5, 0.5), :paddle))
  held = visit.flight.camera
  play_until(edit visit, 105.0)
  visit.handle(:release)
  play_until(edit visit, 118.0)
  expect visit.flight.camera == held
  play_until(edit visit, 121.0)
  expect visit.flight.camera != held and visit.is_touring()
}

// Windows and seats to watch it from.

// Each has the deepest caption that the page gives it.
const measured_windows = [
  Viewport { size: vec2(640, 360), top: 123, bottom: 49 },
  Viewport { size: vec2(360, 360), top: 176, bottom: 92 },
  Viewport { size: vec2(800, 390), top: 123, bottom: 49 },
  Viewport { size: vec2(360, 640), top: 176, bottom: 92 },
  Viewport { size: vec2(1280, 800), top: 123, bottom: 52 },
]

const back_rows = [vec2(-1, 17), vec2(-24, -15)]

// Most are as small as can be in some way, since the controls crowd those the most.
fn any_window(edit rng: random.Rng) -> Viewport {
  sides = List.filled_by(2, _ => F32(360 + rng.below([1, 140, 1700][rng.below(3)])))
  Viewport {
    size: vec2(sides[0], sides[1]),
    top: F32(190 - rng.below(130)),
    bottom: F32(95 - rng.below(50)),
  }
}

// A visitor in any crowd and any window, who has just sat down anywhere in it, from any height.
fn any_seat(time: Int, edit rng: random.Rng) -> Visit {
  var visit = Visit(Festival(rng.below(1000)), any_window(edit rng))
  skip_cooking_to(edit visit, F32(time))
  (x, y) = rng.float32_pair()
  look_at(edit visit, vec2(x * 2 - 1, y * 2 - 1) * yard.reach, span: F32(3 + rng.below(37)))
  visit.handle(:sit)
  visit
}

fn is_seen(visit: Visit, at: Vec2, radius: F32) -> Bool {
  framing.is_seen(visit.view(), at, radius, visit.viewport.size, framing.bars(visit.viewport))
}

// It shows a seated visitor's ring in time to season it.

// This watches until the cut is due, and presses the ring. Its line is 17 centimeters out.
fn expect_to_see_ring(edit visit: Visit, from: F32) {
  ring = visit.festival.visitors_ring() else panic("there's no ring")
  now = visit.festival.hearths[0].time
  for second in now.to_int_clamped(0, 100)..100 {
    for frame in 0..20 {
      visit.move_camera(0.05)
      if F32(second) + F32(frame + 1) / 20 < from { continue }
      expect is_seen(visit, ring, 0.17)
      expect visit.flight.camera.span <= working_span
    }

    visit.festival.step(1)
  }

  visit.handle(:press(in_window(visit, ring), :sesame))
  expect black_seeds_in(visit, own_leaf(visit).team) > 0
}

test "from the back rows, the ring is clear of the caption and the buttons before the cut" {
  set_time_limit(15m)
  var visit = seated_at(10, each(back_rows), each(measured_windows))
  skip_cooking_to(edit visit, 85)
  expect_to_see_ring(edit visit, 92)
}

// Half of them sit so late that they're still being greeted when the ring is due. The camera takes
// four seconds to get there, so one who sits after 88 seconds sees it after 92.
test "in any window and from any seat, the tour shows the ring from 92 seconds until the cut" {
  set_time_limit(30m)
  var rng = random.new(each(0..60))
  sat = if rng.below(2) == 0 { 10 } else { 80 + rng.below(16) }
  var visit = any_seat(sat, edit rng)
  if sat < 85 { skip_cooking_to(edit visit, 85) }
  expect_to_see_ring(edit visit, F32(max(sat + 4, 92)))
}

// It shows the offering, and follows a seated visitor's leaf.

// It's at least a meter inside the window's edges, though the caption or a button may hide it.
fn is_in_picture(visit: Visit, at: Vec2) -> Bool { framing.shows(visit.view(), at, 1) }

// This cuts the pans, and watches until the offering has been seen and the visitor has any leaf.
// The caption can gain a line just as the offering is laid, so until then it's `growth` pixels
// short.
fn expect_to_see_meal(edit visit: Visit, team: Size, growth: F32 = 19) {
  deepest = visit.viewport.top
  visit.viewport.top = deepest - growth
  skip_cooking_to(edit visit, 100)
  for _ in yard.pans { visit.cut_a_pan() }
  own = diners.visitors_leaf(visit.festival.crowd)
  var offering_seen = 0.0, offering_in_picture = 0.0, on_its_way = 0.0, hidden = 0.0
  while offering_seen < 2.1 or (own is not none and visit.festival.leaf_in_hand() is none) {
    visit.step(0.05)
    is_laid = meal_at(visit, team).has_arrived(0)
    if is_laid { visit.viewport.top = deepest }
    meal = meal_at(visit, team)
    expect meal.time < 60
    if is_laid and is_in_picture(visit, meal.leaves[0].at) { offering_in_picture += 0.05 }
    if offering_seen < 2.1 {
      expect meal.time < procession.arrival(yard.pans[team]) + 4
      offering_seen = if is_laid and is_seen(visit, meal.leaves[0].at, 0.3) {
        offering_seen + 0.05
      } else {
        0.0
      }
    }

    portion = own?.portion else continue
    if meal.leaves[portion].lifted > 0 { expect is_in_picture(visit, meal.leaves[portion].at) }
    if meal.serving.places[portion] == :on_its_way {
      on_its_way += 0.05
      if not is_seen(visit, meal.leaves[portion].at, 0.3) { hidden += 0.05 }
    }
  }

  expect offering_in_picture >= 1.0 and hidden <= on_its_way / 10.0 and visit.is_touring()
}

// The tour has to end up near the visitor too, in the first batch.
fn expect_to_see_meal_closely(edit visit: Visit) {
  expect_to_see_meal(edit visit, own_leaf(visit).team, growth: 0)
  expect visit.view().size.y < 17 and visit.festival.time < 160.0
}

test "from south of the first pan, the tour shows the offering and follows the visitor's leaf" {
  set_time_limit(15m)
  var visit = seated_at(20, vec2(-7.5, 15), laptop)
  expect_to_see_meal_closely(edit visit)
}

// The seats run from the front row to the very last, by pans near the pagoda and far from it.
test "wherever a visitor sits, however late, the tour shows the offering and follows their leaf" {
  set_time_limit(30m)
  (middle, is_late) = each(
    (vec2(-7.5, 10.5), false),
    (vec2(-1, 17), false),
    (vec2(-1, 17), true),
    (vec2(-28, -17.5), false),
    (vec2(-26, 9), false),
    (vec2(-26.5, 9), true),
    (vec2(-20, 13.3), false),
    (vec2(8, -4), false),
    (vec2(8, -4), true),
    (vec2(11, -16), true),
  )

  var seated = Visit(Festival(7), laptop)
  seated.step(if is_late { 99.5 } else { 90 })
  _ = sit_at(edit seated, middle)
  play_until(edit seated, 102.0)
  for size in [vec2(1280, 800), vec2(360, 640), vec2(360, 360)] {
    var visit = copy seated
    visit.viewport.size = size
    expect_to_see_meal_closely(edit visit)
  }
}

test "from the back rows, the offering and the visitor's leaf are clear of the caption" {
  set_time_limit(15m)
  var visit = seated_at(10, each(back_rows), each(measured_windows))
  expect_to_see_meal(edit visit, own_leaf(visit).team)
}

// Their leaves set out the wrong way, to get around a pan's cooks or the pond.
test "the tour keeps up with a leaf that zigzags" {
  set_time_limit(15m)
  middle = each(vec2(26.72, 9.81), vec2(5.87, -9.1), vec2(16.38, 17.47))
  var visit = seated_at(10, middle, each(measured_windows[..2]))
  expect_to_see_meal(edit visit, own_leaf(visit).team)
}

// A meal is too slow for the 200 runs that parameters would get.
test "in any window and from any seat, the tour shows the offering and the visitor's leaf" {
  set_time_limit(30m)
  var rng = random.new(each(0..60))
  var visit = any_seat([10, 97, 99][rng.below(3)], edit rng)
  expect_to_see_meal(edit visit, own_leaf(visit).team)
}

// The tour goes three pans on with each batch.
test "in any window, someone who stands sees the offering of each of seven batches" {
  set_time_limit(30m)
  var visit = Visit(Festival(7), laptop), rng = random.new(1)
  for team in [0, 3, 6, 2, 5, 1, 4] {
    skip_cooking_to(edit visit, 90)
    for viewport in [measured_windows[1], any_window(edit rng)] {
      var resized = Visit { ..visit, viewport }
      expect_to_see_meal(edit resized, team)
    }

    press_fresh_pans(edit visit)
    _ = play_to_refill(edit visit, 10.0)
  }
}
