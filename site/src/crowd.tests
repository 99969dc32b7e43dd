fn crowd_of(seed: Int) -> Crowd {
  var rng = random.new(seed)
  Crowd(edit rng)
}

test "the same seed gathers the same crowd, and another seed gathers another" {
  expect crowd_of(1).guests == crowd_of(1).guests
  expect crowd_of(1).guests[0].at != crowd_of(2).guests[0].at
}

test "thousands come, and nobody sits in a fire, in the pond or on a neighbor" {
  crowd = crowd_of(each(1, 2, -3))
  expect 2400 < crowd.guests.size < 3600
  for id, guest in crowd.guests {
    expect guest.distance_from(guest.team) > 3 and (guest.at - yard.pond_center).length() > 3.6
    expect crowd.neighbors[id].all(
      other => other == id or (crowd.guests[other].at - guest.at).length() > 0.33
    )
  }
}

test "a guest's neighbors are all those within earshot" {
  crowd = crowd_of(1)
  for id, guest in crowd.guests[..200] {
    expect crowd.neighbors[id].size
      == crowd.guests.count(other => (other.at - guest.at).length() < 2)
  }
}

test "the circles list each guest once, by the nearest pan" {
  crowd = crowd_of(1)
  expect crowd.circles.flat_map(circle => circle).sorted()
    == List.filled_by(crowd.guests.size, id => id)
  expect nearest_team(vec2(-26, -15)) == 2
}

// Anyone can type a seed. A smaller circle's portions would overflow their leaves.
test "any seed gathers some hundreds of guests for each pan" (seed: Int) {
  set_time_limit(5m)
  for circle in crowd_of(seed).circles { expect 270 < circle.size < 620 }
}
