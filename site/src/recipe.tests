test "a pan has room for the whole recipe and all of a visitor's sesame, at any frame rate" {
  style: u16 = each(0, 3)
  step: F32 = each(0.017, 0.25)
  var batch = fresh_batch(style)
  dressed = batch.count
  var time: F32 = 0
  while time < cooking_seconds {
    pour_between(edit batch, time, time + step, direction(1), style)
    time += step
  }

  expect batch.count - dressed == 3 * (130 + 160) + 4 * 3200
  expect batch.count + visitor_sesame <= grains.capacity
}
