import ./shapes

fn crowd_of(seed: Int) -> Crowd {
  var rng = random.new(seed)
  Crowd(edit rng)
}

test "the same seed gathers the same crowd, and another seed gathers another" {
  expect crowd_of(1).guests == crowd_of(1).guests
  expect crowd_of(1).guests[0].at != crowd_of(2).guests[0].at
}

test "thousands come, and nobody sits in a fire, in the pond or on a neighbor" {
  crowd = crowd_of(each(1, 2, -3))
  expect 2400 < crowd.guests.size < 3600
  for id, guest in crowd.guests {
    expect guest.distance_from(guest.team) > 3 and (guest.at - yard.pond_center).length() > 3.6
    expect crowd.neighbors[id].all(
      other => other == id or (crowd.guests[other].at - guest.at).length() > 0.33
    )
  }
}

test "a guest's neighbors are all those within earshot" {
  crowd = crowd_of(1)
  for id, guest in crowd.guests[..200] {
    expect crowd.neighbors[id].size
      == crowd.guests.count(other => (other.at - guest.at).length() < 2)
  }
}

test "the circles list each guest once, by the nearest pan" {
  crowd = crowd_of(1)
  expect crowd.circles.flat_map(circle => circle).sorted()
    == List.filled_by(crowd.guests.size, id => id)
  expect nearest_team(vec2(-26, -15)) == 2
}

// Anyone can type a seed. A smaller circle's portions would overflow their leaves.
test "any seed gathers some hundreds of guests for each pan" (seed: Int) {
  set_time_limit(5m)
  for circle in crowd_of(seed).circles { expect 270 < circle.size < 620 }
}

// Guests keep clear of the walls, the pond, the terrace, the cooks and the aisles. A seat can be
// right on the edge of one of those, so this allows a hair for rounding.
fn is_gap(at: Vec2, guests: [Guest]) -> Bool {
  shapes.distance_to_box(at, vec2(28, 17.5), 6) < -0.5
    and (at - vec2(7.5, -11)).length() > 3.8999
    and at.length() > 5.3999
    and yard.hearths.all(pan => (at - pan).length() > 3.2)
    and yard.hearths.all(pan => shapes.from_line(at, vec2(0, 0), pan).length() > 0.6099)
    and guests.all(guest => (guest.at - at).length() >= 0.4)
}

// The rule allows a meter. No gap on a square grid is even a third of that nearer than the seat.
fn expect_seated_near(middle: Vec2, before: Crowd) {
  var crowd = copy before
  crowd.seat_visitor(middle)
  visitor = crowd.visitor() else panic("nobody sat down")
  expect is_gap(visitor.at, before.guests)

  nearer = (visitor.at - middle).length() - 0.33
  steps = (nearer * 10).to_int_clamped(0, 999)
  for x in -steps..=steps {
    for y in -steps..=steps {
      offset = vec2(F32(x), F32(y)) / 10
      expect offset.length() > nearer or not is_gap(middle + offset, before.guests)
    }
  }

  expect yard.hearths.all(pan => (visitor.at - pan).length() >= visitor.distance_from(visitor.team))
  distances = crowd.circles[visitor.team].map(id => crowd.guests[id].distance_from(visitor.team))
  expect distances.is_sorted() and distances.size == before.circles[visitor.team].size + 1

  crowd.unseat_visitor()
  expect crowd == before
}

test "a visitor who asks to sit on the pond, a pan, the spire or a corner gets the nearest gap" {
  set_time_limit(5m)
  crowd = crowd_of(7)
  for middle in [vec2(7.5, -11), vec2(-7.5, 10.5), vec2(0, 0), vec2(28, 17.5), vec2(-28, -17.5)] {
    expect_seated_near(middle, crowd)
  }
}

// The middle of the picture is anywhere out to a few meters beyond the walls.
test "on any night, a visitor sits in the nearest gap, and leaves the crowd as it was" (
  seed: Int,
  middle: (i8, i8),
) {
  set_time_limit(5m)
  expect_seated_near(vec2(F32(middle.0) / 4, F32(middle.1) / 6), crowd_of(seed))
}
