test "nobody claps while the rice is loose, and everyone does once it's stiff" {
  set_time_limit(5m)
  var festival = Festival(1)
  for _ in 0..60 { festival.step(0.25) }
  expect festival.hearths.all(hearth => not hearth.is_in_rhythm())
  expect festival.clapping.clappers.all(guest => guest.last_clap < 0.0)

  for _ in 0..220 { festival.step(0.25) }
  expect festival.hearths.all(hearth => hearth.is_in_rhythm())
  expect festival.clapping.clappers.count(guest => guest.last_clap < 66.0) < 20
}
