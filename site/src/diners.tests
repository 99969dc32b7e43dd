import random

test "every leaf goes through a stirrer's hands, and then from neighbor to neighbor" {
  var rng = random.new(each(1, 2, 3))
  crowd = Crowd(edit rng)
  for team, circle in crowd.circles {
    diners = fed_by(team, crowd)
    for rank, id in circle {
      hands = route(diners, first_guest + rank)
      expect (diners[hands[0]].at - crowd.guests[id].at).length() < 0.4
      expect hands.last() is some(1..=4)
      for k in 1..hands.size - 1 {
        expect (diners[hands[k]].at - diners[hands[k - 1]].at).length() < 2.5
      }
    }
  }
}
