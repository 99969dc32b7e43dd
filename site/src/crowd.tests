import ./shapes

pub fn crowd_of(seed: Int) -> Crowd {
  var rng = random.new(seed)
  Crowd(edit rng)
}

test "the same seed gathers the same crowd, and another seed gathers another" {
  expect crowd_of(1).guests == crowd_of(1).guests
  expect crowd_of(1).guests[0].at != crowd_of(2).guests[0].at
}

test "thousands come, and nobody sits in a fire, in the pond or on a neighbor" {
  crowd = crowd_of(each(1, 2, -3))
  expect 2400 < crowd.guests.size < 3600
  for id, guest in crowd.guests {
    expect guest.distance_from(guest.team) > 3 and (guest.at - yard.pond_center).length() > 3.6
    expect crowd.neighbors[id].all(
      other => other == id or (crowd.guests[other].at - guest.at).length() > 0.33
    )
  }
}

test "a guest's neighbors are all those within earshot" {
  crowd = crowd_of(1)
  for id, guest in crowd.guests[..200] {
    expect crowd.neighbors[id].size
      == crowd.guests.count(other => (other.at - guest.at).length() < 2)
  }
}

test "the circles list each guest once, by the nearest pan" {
  crowd = crowd_of(1)
  expect crowd.circles.flat_map(circle => circle).sorted()
    == List.filled_by(crowd.guests.size, id => id)
  expect nearest_team(vec2(-26, -15)) == 2
}

// Anyone can type a seed. A smaller circle's portions would overflow their leaves.
test "any seed gathers some hundreds of guests for each pan" (seed: Int) {
  set_time_limit(5m)
  for circle in crowd_of(seed).circles { expect 270 < circle.size < 620 }
}

// Guests keep clear of the walls, the pond, the terrace, the cooks and the aisles. A seat can be
// right on the edge of one of those, so this allows a hair for rounding.
fn is_gap(at: Vec2, guests: [Guest]) -> Bool {
  shapes.distance_to_box(at, vec2(28, 17.5), 6) < -0.5
    and (at - vec2(7.5, -11)).length() > 3.8999
    and at.length() > 5.3999
    and yard.pans.all(pan => (at - pan).length() > 3.2)
    and yard.pans.all(pan => shapes.from_line(at, vec2(0, 0), pan).length() > 0.6099)
    and guests.all(guest => (guest.at - at).length() >= 0.4)
}

fn room_of(at: Vec2, guests: [Guest]) -> F32 {
  guests.map(guest => (guest.at - at).length()).min() else panic("nobody came")
}

// The gaps on a square grid, `per_meter` to a meter, that are within `reach` of `middle`.
fn gaps_within(reach: F32, middle: Vec2, guests: [Guest], per_meter: F32 = 10) -> List<Vec2> {
  steps = (reach * per_meter).to_int_clamped(0, 999)
  var gaps = List<Vec2>()
  for x in -steps..=steps {
    for y in -steps..=steps {
      offset = vec2(F32(x), F32(y)) / per_meter
      if offset.length() <= reach and is_gap(middle + offset, guests) { gaps.push(middle + offset) }
    }
  }

  gaps
}

// Places are tried a centimeter apart, so the roomiest can be missed by about that much.
fn expect_roomiest(seat: Vec2, middle: Vec2, crowd: Crowd, per_meter: F32 = 10) {
  nearest = nearest_gap(middle, crowd.guests).at
  distance = (nearest - middle).length()
  expect is_gap(nearest, crowd.guests)
  expect gaps_within(distance - 0.33, middle, crowd.guests, per_meter: per_meter).is_empty()

  (away, room) = ((seat - middle).length(), room_of(seat, crowd.guests))
  expect away <= distance + 1
  for gap in gaps_within(distance + 0.97, middle, crowd.guests, per_meter: per_meter) {
    expect away <= (gap - middle).length() + 1 and room >= room_of(gap, crowd.guests) - 0.015
  }
}

fn expect_seated_near(middle: Vec2, before: Crowd) {
  var crowd = copy before
  crowd.seat_visitor(middle)
  visitor = crowd.visitor() else panic("nobody sat down")
  expect is_gap(visitor.at, before.guests)
  expect_roomiest(visitor.at, middle, before)

  expect yard.pans.all(pan => (visitor.at - pan).length() >= visitor.distance_from(visitor.team))
  distances = crowd.circles[visitor.team].map(id => crowd.guests[id].distance_from(visitor.team))
  expect distances.is_sorted() and distances.size == before.circles[visitor.team].size + 1

  crowd.unseat_visitor()
  expect crowd == before
}

test "a visitor who asks to sit on the pond, a pan, the spire or a corner gets a gap close by" {
  set_time_limit(5m)
  crowd = crowd_of(7)
  for middle in [vec2(7.5, -11), vec2(-7.5, 10.5), vec2(0, 0), vec2(28, 17.5), vec2(-28, -17.5)] {
    expect_seated_near(middle, crowd)
  }
}

// The middle of the picture is anywhere out to a few meters beyond the walls.
test "on any night, a visitor sits in the roomiest gap nearby, and leaves the crowd as it was" (
  seed: Int,
  middle: (i8, i8),
) {
  set_time_limit(5m)
  expect_seated_near(vec2(F32(middle.0) / 4, F32(middle.1) / 6), crowd_of(seed))
}

test "south of the first pan and of the second, the seat is close by and has about half a meter" {
  set_time_limit(5m)
  (middle, least_room) = each((vec2(-7.5, 15), F32(0.48)), (vec2(-20, 12), F32(0.5)))
  crowd = crowd_of(7)
  seat = crowd.gap_near(middle)
  expect (seat - middle).length() < 2 and room_of(seat, crowd.guests) >= least_room
  expect_roomiest(seat, middle, crowd, per_meter: 100)
}

// When the seat was simply the nearest gap, most had less than 0.47 meters.
test "none of a hundred seats across the yard is cramped" {
  set_time_limit(5m)
  crowd = crowd_of(7)
  for k in 0..100 {
    seat = crowd.gap_near(vec2(F32(k % 10) * 5.4 - 24, F32(k / 10) * 3.4 - 15))
    expect room_of(seat, crowd.guests) >= 0.47
  }
}
