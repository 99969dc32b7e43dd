// Who each of a pan's portions is for, and whose hands it passes through on the way.
import shading { Vec2 }
import ./crowd { Crowd }
import ./rhythm { paddle_count }
import ./yard

// Portion 0 is the offering. The stirrers' portions come next, then the head cook's, and then one
// for each guest in the team's circle.
pub const first_stirrer = 1
pub const head_cook = first_stirrer + paddle_count
pub const first_guest = head_cook + 1

// `at` is where their leaf comes to rest. `passer` is the diner who hands it to them, and is none
// for those who take it straight from the pan.
pub data Diner { at: Vec2, passer: Size? = none }

pub fn fed_by(team: Size, crowd: Crowd) -> List<Diner> {
  claim result.size == first_guest + crowd.circles[team].size

  hearth = yard.hearths[team]
  var diners: List<Diner> = [Diner { at: yard.altar(hearth) }]
  for seat in 0..paddle_count {
    diners.push(Diner { at: hearth + yard.stance(hearth, seat) * 2 })
  }

  diners.push(Diner { at: hearth - hearth.normalize_or_zero() * 2 })
  for id in crowd.circles[team] {
    guest = crowd.guests[id]
    diners.push(Diner { at: guest.at + guest.facing() * (guest.size * 0.27) })
  }

  choose_passers(edit diners)
  diners
}

// A guest is passed their leaf by a stirrer, or by someone who sits nearer to the pan. A reach
// costs the square of its length, so a leaf goes by many short ones.
fn choose_passers(edit diners: [Diner]) {
  var costs = List.filled(diners.size, F32(0))
  for k in first_guest..diners.size {
    costs[k] = F32.infinity()
    for other in first_stirrer..k {
      cost = costs[other] + (diners[k].at - diners[other].at).length_squared()
      if other != head_cook and cost < costs[k] {
        costs[k] = cost
        diners[k].passer = other
      }
    }
  }
}

// The diners who handle a portion, starting from its owner and going back to the pan.
pub fn route(diners: [Diner], portion: Size) -> List<Size> {
  var hands: List<Size> = [portion]
  var holder = portion
  while diners[holder].passer is some(passer) {
    hands.push(passer)
    holder = passer
  }

  hands
}
