import shading { vec2 }
import ../cooking
import ../story { Story }

test "fresh pans at 152 seconds have loose rice and all the sesame, and the tour goes on to them" {
  set_time_limit(15m)
  var visit = left_alone_until(90.0)
  visit.festival.scatter_sesame(0, vec2(-0.5, 0), vec2(0.5, 0))
  play_until(edit visit, 152.0)
  expect black_seeds_in(visit, 0) == 1608
  var left_alone = copy visit

  press_fresh_pans(edit visit)
  refilled = play_to_refill(edit visit, 2.5)
  play_until(edit visit, refilled + 0.5)
  expect black_seeds_in(visit, 0) == 0
  for team, hearth in visit.festival.hearths {
    story = Story.of(visit.festival, team)
    expect story.stage == :loose and story.is_seating_open and story.sesame_left == 30_000
    expect hearth.time == 0.5
  }

  play_until(edit visit, refilled + 14.0)
  by_itself = play_to_refill(edit left_alone, 12.0)
  expect by_itself > 158.0
  play_until(edit left_alone, by_itself + 14.0)
  expect is_over(left_alone, yard.pans[3]) and is_over(visit, yard.pans[3])
  expect visit.is_touring() and visit.view().size.y < 8
}

test "fresh pans close a seated visitor's close-up, and feed them in the same seat" {
  set_time_limit(15m)
  var visit = Visit(Festival(7), laptop)
  visit.step(20)
  visitor = sit_at(edit visit, vec2(-7.5, 15))
  ring = visit.festival.visitors_ring() else panic("there's no ring")
  visit.step(70)
  play_until(edit visit, 152.0)
  expect seen(visit).label.owner == :visitor

  press_fresh_pans(edit visit)
  refilled = play_to_refill(edit visit, 3.0)
  expect visit.close_up is none and visit.festival.crowd.visitor() == visitor
  expect visit.festival.visitors_ring() == ring and (ring - yard.pans[0]).length() < 1.3
  play_until(edit visit, refilled + 14.0)
  expect visit.is_touring() and is_over(visit, yard.pans[0])

  visit.step(85)
  play_until(edit visit, refilled + 99.75)
  expect visit.festival.is_seating_open()
  play_until(edit visit, refilled + 100.0)
  expect meal_at(visit, 0).leaves.size == 329
  while visit.festival.feasting == 0 { play_frame(edit visit, long_frame) }
  expect meal_at(visit, 0).leaves.count(leaf => leaf.at == visitor.hands()) == 1
  expect seen(visit).label.owner == :visitor
}

test "with the tour off, fresh pans move neither the view nor a guest" {
  set_time_limit(15m)
  var visit = left_alone_until(140.0)
  look_at(edit visit, yard.pond_center)
  (camera, crowd) = (visit.flight.camera, copy visit.festival.crowd)
  play_until(edit visit, 152.0)
  press_fresh_pans(edit visit)
  play_until(edit visit, 160.0)
  expect visit.festival.batches_eaten == 1 and visit.festival.hearths[0].time > 5
  expect visit.flight.camera == camera and not visit.is_touring() and visit.festival.crowd == crowd
}

fn expect_same_night(one: Visit, other: Visit) {
  expect one.flight.camera == other.flight.camera
    and one.festival.batches_eaten == other.festival.batches_eaten
  for team, hearth in one.festival.hearths {
    twin = other.festival.hearths[team]
    expect hearth.meal is none and twin.meal is none and hearth.time == twin.time
    expect hearth.paddles == twin.paddles
      and cooking.in_pan(hearth.batch) == cooking.in_pan(twin.batch)
  }
}

// The run of presses goes on past the refill, which comes about a second after the first.
test "presses of Fresh pans that are less than a second apart count as one" {
  set_time_limit(15m)
  var once = left_alone_until(152.0)
  press_fresh_pans(edit once)
  var twice = copy once, often = copy once
  play_until(edit once, 157.0)

  play_until(edit twice, 152.5)
  press_fresh_pans(edit twice)
  play_until(edit twice, 157.0)
  expect_same_night(once, twice)

  for k in 1..=4 {
    play_until(edit often, 152.0 + F64(k))
    often.handle(:fresh_pans(152_000.0 + F64(k) * 999.0))
  }

  play_until(edit often, 157.0)
  expect_same_night(once, often)

  // A whole second after the last, a press is a new one.
  often.handle(:fresh_pans(152_000.0 + 4.0 * 999.0 + 1000.0))
  _ = play_to_refill(edit often, 10.0)
  expect often.festival.batches_eaten == 2
}

test "an impatient press asks for the same fresh pans, and the tour waits over the whole yard" {
  set_time_limit(15m)
  var visit = left_alone_until(92.0)
  _ = sit_at(edit visit, vec2(-7.5, 15))
  visit.handle(:press(vec2(0.5, 0.05), :sesame))
  play_until(edit visit, 93.0)
  visit.handle(:release)
  expect black_seeds_in(visit, 0) > 0
  press_fresh_pans(edit visit)
  play_until(edit visit, 96.0)
  expect visit.flight.camera.span > 20 and not visit.festival.is_seating_open()
  press_fresh_pans(edit visit)

  // The visitor is served like anyone else.
  while visit.close_up is none and visit.festival.time < 103.0 {
    play_frame(edit visit, short_frame)
  }

  expect seen(visit).label.owner == :visitor and visit.festival.batches_eaten == 0
  refilled = play_to_refill(edit visit, 6.0)
  play_until(edit visit, refilled + 12.0)
  expect visit.festival.batches_eaten == 1 and visit.festival.is_seating_open()
  expect visit.close_up is none and is_over(visit, yard.pans[0])
}
