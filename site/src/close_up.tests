import ./cooking
import ./festival { Festival }
import ./grains { Grain }

// The first pan of the seventh night, with the visitor 4.5 meters south of it.
fn seated_festival() -> Festival {
  var festival = Festival(7)
  festival.sit(vec2(-7.5, 15))
  festival
}

fn cut(cooked: [Grain], festival: Festival) -> Meal {
  Meal(festival.hearths[0].at, cooked, diners.fed_by(0, festival.crowd))
}

test "sesame that's scribbled in the ring is on the visitor's leaf, and the close-ups add up" {
  set_time_limit(30m)
  festival = seated_festival()
  ring = (festival.visitors_ring() else panic("there's no ring")) - festival.hearths[0].at
  var hearth = copy festival.hearths[0]
  cooking.cook_until(edit hearth, 98)
  var hand = ring
  while hearth.time < 100 {
    next = ring + direction(hearth.time * 48) * 0.13
    hearth.scatter_sesame(hand, next)
    hand = next
    _ = hearth.step(0.05)
  }

  cooked = cooking.in_pan(hearth.batch)
  meal = cut(cooked, festival)
  var on_leaves = List.filled(329, List<Morsel>())
  for morsel in meal.morsels.items() { on_leaves[morsel.portion].push(morsel) }
  labels = List.filled_by(329, portion => {
    seen = CloseUp.of(LeafId { team: 0, portion }, meal, festival.crowd)
    expect seen.morsels.items() == on_leaves[portion]
    seen.label
  })

  expect labels.count(label => label.rice == 110) == 139
  expect labels.count(label => label.rice == 109) == 190
  expect labels.sum(label => label.peanuts) == cooked.count(grain => grain.kind == :peanut)
  expect labels.sum(label => label.coconut) == cooked.count(grain => grain.kind == :coconut)
  expect labels.sum(label => label.toasted_sesame)
    == cooked.count(grain => grain.kind == :toasted_sesame)
  expect labels.sum(label => label.black_sesame) == 30_000 - hearth.sesame_left

  expect labels[..7].map(label => label.owner)
    == [:pagoda, :cook, :cook, :cook, :cook, :cook, :neighbor]
  [own] = labels.filter(label => label.owner == :visitor) else panic("the visitor hasn't one leaf")
  expect own.black_sesame > 0 and own.leaves == 329
  expect own.seasoned == labels.count(label => label.black_sesame > 0) and 1 < own.seasoned < 100
}

// Portions 1 and 2 are on either side of a cut, and the last ends where the angles start again.
test "the outline has a leaf's grains inside it, and all the others outside" {
  set_time_limit(5m)
  festival = seated_festival()
  meal = cut(cooking.in_pan(festival.hearths[0].batch), festival)
  for portion in [0, 1, 2, 100, 200, 328] {
    seen = CloseUp.of(LeafId { team: 0, portion }, meal, festival.crowd)
    expect seen.label.seasoned == 0 and seen.reach < 0.13
    for morsel in meal.morsels.items() {
      distance = seen.piece.distance_to(morsel.grain.at)
      expect if morsel.portion == portion { distance < 0.0001 } else { distance > -0.0001 }
    }

    // No line runs through the heart.
    if portion == 0 { expect seen.piece.distance_to(vec2(-0.01, 0)) < -0.05 }
  }
}

test "only the visitor's pan has a leaf of theirs" {
  festival = seated_festival()
  own = diners.visitors_leaf(festival.crowd) else panic("nobody sat down")
  expect owner_of(own, festival.crowd) == :visitor
  expect owner_of(LeafId { ..own, team: 1 }, festival.crowd) == :neighbor
  expect owner_of(own, Festival(7).crowd) == :neighbor
}

test "the words give each count" {
  label = Label {
    owner: :visitor,
    rice: 109,
    peanuts: 1,
    coconut: 2,
    toasted_sesame: 47,
    black_sesame: 1234,
    leaves: 329,
    seasoned: 12,
  }

  expect label.contents()
    == "109 grains of rice, 1 peanut, 2 slivers of coconut, 47 toasted sesame and 1,234 black sesame."
  expect label.seasoning() == "12 of this pan's 329 leaves have your sesame."
  expect Label { ..label, seasoned: 1 }.seasoning() == "1 of this pan's 329 leaves has your sesame."
  expect Label { ..label, seasoned: 0 }.seasoning() == "No leaf from this pan has your sesame."
}
