import ./crowd { crowd_of }

// The teams heave every two seconds for the first half minute.
fn clapping_after(seconds: Int, crowd: Crowd, teams: [Size]) -> Clapping {
  var clapping = Clapping(crowd)
  for tenth in 0..seconds * 10 {
    time = F64(tenth) / 10.0
    if tenth % 20 == 0 and tenth < 300 {
      for team in teams { clapping.start_ring(crowd, team, time) }
    }

    clapping.step(crowd, time)
  }

  clapping
}

test "a few join in at first, and in the end nearly everyone does" {
  crowd = crowd_of(1)
  teams: List<Size> = List.filled_by(7, team => team)
  expect 20 < clapping_after(2, crowd, teams).clappers.count(guest => guest.last_clap > 0.0) < 400
  expect clapping_after(30, crowd, teams).clappers.count(guest => guest.last_clap < 27.0) < 20
}

test "the claps travel outward as rings" {
  crowd = crowd_of(1)
  clapping = clapping_after(30, crowd, [0])
  for id in crowd.circles[0] {
    lateness = F64(crowd.guests[id].distance_from(0) - 2.4) / 2.1
    expect (clapping.clappers[id].last_clap - lateness + 0.01).floor_mod(2.0) < 0.3
  }
}

test "the clapping dies away once the teams stop" {
  crowd = crowd_of(1)
  expect clapping_after(70, crowd, [0, 3, 5]).clappers.all(guest => guest.last_clap < 50.0)
}
