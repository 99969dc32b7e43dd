import shading { vec2 }
import ../cooks
import ../procession

// The page sends these three for a tap.
fn tap(edit visit: Visit, place: Vec2) {
  at = in_window(visit, place)
  for request in [Request.press(at, :paddle), :tap(at), :release] { visit.handle(request) }
}

fn leaf_tapped(edit visit: Visit, place: Vec2) -> LeafId? {
  visit.handle(:close)
  look_at(edit visit, place + vec2(1, 2))
  tap(edit visit, place)
  visit.close_up?.leaf
}

test "someone who stands can look closely at the offering, and at a leaf that's being eaten" {
  set_time_limit(30m)
  var visit = left_alone_until(110.0)
  visit.handle(:sit)
  expect visit.festival.crowd.visitor() is none

  tap(edit visit, yard.altar(yard.pans[0]))
  expect seen(visit).label.owner == :pagoda and seen(visit).label.rice == 110
  expect seen(visit).leaf.team == 0 and seen(visit).piece.distance_to(vec2(0, 0)) < 0
  expect moves_view(edit visit, press_arrow) and visit.close_up is not none
  visit.handle(:show_next_pan)
  expect visit.close_up is not none
  visit.handle(:show_yard)
  expect visit.close_up is none

  while meal_at(visit, 0).leaves[1].eaten < 0.5 { visit.step(0.25) }
  expect_served(visit, 2751, [328, 380, 382, 427, 543, 355, 343])
  guest = visit.festival.crowd.guests[visit.festival.crowd.circles[0][50]]
  portion = meal_at(visit, 0).morsels.items().filter(morsel => morsel.portion == 56)
  expect leaf_tapped(edit visit, guest.at) == LeafId { team: 0, portion: 56 }
  expect seen(visit).morsels.items() == portion and seen(visit).label.owner == :neighbor

  // A tap on nobody leaves it open, and a new one takes its place.
  tap(edit visit, yard.pond_center)
  expect seen(visit).leaf.portion == 56
  tap(edit visit, yard.altar(yard.pans[4]))
  expect seen(visit).leaf == LeafId { team: 4, portion: 0 }
  look_at(edit visit, guest.hands())
  visit.handle(:open_nearest)
  expect seen(visit).morsels.items() == portion

  // The offering stays on its altar, but its pan has gone.
  while visit.festival.feasting > 0 { visit.step(0.25) }
  expect visit.close_up is none
  visit.handle(:open_nearest)
  expect visit.close_up is none and leaf_tapped(edit visit, yard.altar(yard.pans[0])) is none
  visit.handle(:sit)
  expect visit.festival.crowd.visitor() is not none
}

test "a tap finds a leaf or whoever has it, but only once it has left its pan" {
  set_time_limit(30m)
  (pan, offering) = (yard.pans[0], LeafId { team: 0, portion: 0 })
  var visit = left_alone_until(99.0)
  visit.handle(:open_nearest)
  expect visit.close_up is none

  // The head cook is halfway up the aisle, and nobody else has a leaf.
  play_until(edit visit, 104.5)
  expect leaf_tapped(edit visit, procession.bearer(pan, meal_at(visit, 0).time).at) == offering
  guests = visit.festival.crowd.circles[0].map(id => visit.festival.crowd.guests[id])
  expect leaf_tapped(edit visit, pan + vec2(0.5, 0.5)) is none
  expect leaf_tapped(edit visit, guests[0].at) is none
  look_at(edit visit, pan)
  visit.handle(:open_nearest)
  expect seen(visit).leaf == offering

  // The first leaf is on its way to a stirrer, who is reaching for it.
  while meal_at(visit, 0).leaves[327].lifted == 0 { visit.step(0.05) }
  stirrer = diners.route(meal_at(visit, 0).diners, 327).last() else panic("there's no route")
  for place in [pan + yard.stance(pan, stirrer - 1) * 2.45, meal_at(visit, 0).leaves[327].at] {
    expect leaf_tapped(edit visit, place) == LeafId { team: 0, portion: 327 }
  }

  while visit.festival.feasting == 0 { visit.step(0.25) }
  for rank, guest in guests {
    for place in [guest.at, guest.hands()] {
      expect picking.under(visit.festival, place) == LeafId { team: 0, portion: 6 + rank }
    }
  }

  for portion, cook in cooks.figures(visit.festival.hearths[0], 0) {
    expect leaf_tapped(edit visit, cook.at) == LeafId { team: 0, portion: 1 + portion }
    expect seen(visit).label.owner == :cook
  }
}

test "a pointer that's held still through the cut opens nothing when it's let go" {
  set_time_limit(15m)
  var visit = left_alone_until(99.5)
  look_at(edit visit, yard.pans[0])
  visit.handle(:press(vec2(0.5, 0.5), :sesame))
  play_until(edit visit, 100.25)
  for request in [Request.tap(vec2(0.5, 0.5)), :release] { visit.handle(request) }
  expect visit.close_up is none
  tap(edit visit, yard.pans[0])
  expect seen(visit).label.owner == :pagoda
}
