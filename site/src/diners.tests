import shading { vec2 }
import ./crowd { crowd_of }

test "every leaf goes through a stirrer's hands, and then from neighbor to neighbor" {
  crowd = crowd_of(each(1, 2, 3))
  for team, circle in crowd.circles {
    diners = fed_by(team, crowd)
    for rank, id in circle {
      hands = route(diners, first_guest + rank)
      expect (diners[hands[0]].at - crowd.guests[id].at).length() < 0.4
      expect hands.last() is some(1..=4)
      for k in 1..hands.size - 1 {
        expect (diners[hands[k]].at - diners[hands[k - 1]].at).length() < 2.5
      }
    }
  }
}

// The sixth pan is at (20, 7), so the pagoda lies along (-0.944, -0.330) from it.
test "the offering is for the altar, and each cook's portion is for where they stand" {
  diners = fed_by(5, crowd_of(1))
  places = [
    vec2(3.92, 1.37), vec2(19.13, 5.2), vec2(21.8, 6.13), vec2(20.87, 8.8), vec2(18.2, 7.87),
    vec2(18.11, 6.34),
  ]
  for portion, place in places {
    expect (diners[portion].at - place).length() < 0.02
    expect route(diners, portion) == [portion]
  }
}
