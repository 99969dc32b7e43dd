import shading { direction, vec2 }
import ../crowd { Guest }
import ../framing

// Whoever is farther from the pan has their leaf sent out first, and the cooks come last.
fn expect_in_turn(visit: Visit, visitor: Guest, own: LeafId) {
  meal = meal_at(visit, own.team)
  has_left = meal.leaves[own.portion].lifted > 0
  for rank, id in visit.festival.crowd.circles[own.team] {
    beyond =
      visit.festival.crowd.guests[id].distance_from(own.team) - visitor.distance_from(own.team)
    if beyond > 0 and has_left { expect meal.leaves[6 + rank].lifted > 0 }
    if beyond < 0 and not has_left { expect meal.leaves[6 + rank].lifted == 0 }
  }

  expect has_left or meal.leaves[1..6].all(leaf => leaf.lifted == 0)
}

test "a visitor who sits south of the first pan is served in their turn, and sees their leaf" {
  set_time_limit(30m)
  var visit = Visit(Festival(7), laptop)
  play_until(edit visit, 20.0)
  visitor = sit_at(edit visit, vec2(-7.5, 15))
  expect (visitor.at - vec2(-7.5, 15)).length() < 2 and visit.is_touring()
  (own, ring) = (own_leaf(visit), visit.festival.visitors_ring() else panic("there's no ring"))
  play_until(edit visit, 102.0)
  while meal_at(visit, 0).leaves[own.portion].at != visitor.hands() {
    expect visit.close_up is none and visit.festival.time < 150.0
    expect_in_turn(visit, visitor, own)
    visit.pass_time(0.05)
    if not meal_at(visit, 0).has_arrived(own.portion) { expect visit.festival.feasting == 0 }
  }

  label = seen(visit).label
  expect label.owner == :visitor and label.rice is 109 | 110
  expect label.black_sesame == 0 and label.seasoned == 0 and label.leaves == 329
  middle = (seen(visit).piece.low + seen(visit).piece.high) / 2
  expect (yard.pans[0] + direction(middle.y) * middle.x - ring).length() < 0.15

  // The tour waits for the close-up, which doesn't come back once it's been closed.
  held = visit.flight.camera
  play_until(edit visit, 148.0)
  expect visit.flight.camera == held and visit.is_touring()
  expect_served(visit, 2752, [329, 380, 382, 427, 543, 355, 343])
  visit.handle(:close)
  play_until(edit visit, 152.0)
  expect visit.close_up is none and visit.flight.camera.span < 4
  expect framing.shows(visit.view(), visitor.hands(), 1)
}

test "a visitor who moves to the second pan is fed by it in each batch, with or without the tour" {
  set_time_limit(30m)
  var visit = Visit(Festival(7), laptop)
  visit.step(20)
  _ = sit_at(edit visit, vec2(-7.5, 15))
  visit.step(30)
  visit.handle(:stand)
  visit.step(40)
  visitor = sit_at(edit visit, vec2(-20, 12))
  for batch in 0..2 {
    start = visit.festival.time - F64(visit.festival.hearths[1].time)
    play_until(edit visit, start + 99.0)
    expect (visit.flight.camera.center - vec2(-20, 7)).length() < 0.5
    expect visit.festival.visitors_ring() is some(ring) and (ring - vec2(-20, 7)).length() < 1.3

    play_until(edit visit, start + 110.0)
    visit.handle(:stand)
    if batch == 1 { visit.handle(:toggle_tour) }
    while visit.festival.feasting == 0 { visit.step(0.25) }
    expect_served(visit, 2752, [328, 381, 382, 427, 543, 355, 343])
    expect meal_at(visit, 1).leaves.count(leaf => leaf.at == visitor.hands()) == 1
    expect seen(visit).label.owner == :visitor and seen(visit).label.rice is 94 | 95

    while visit.festival.feasting > 0 { visit.step(0.25) }
    expect visit.close_up is none and visit.festival.crowd.visitor() == visitor
    visit.step(90)
  }
}
