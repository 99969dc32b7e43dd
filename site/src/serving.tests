test "the offering goes first, and then everyone's portion, from the rim inward" {
  var serving = Serving(2)
  expect serving.send_next() is none

  serving.deliver(offering)
  expect serving.send_next() == 2
  expect serving.send_next() == 1
  expect serving.send_next() is none

  serving.deliver(1)
  expect not serving.is_done()
  serving.deliver(2)
  expect serving.is_done()
}
