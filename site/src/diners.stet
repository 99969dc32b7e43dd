// Who each of a pan's portions is for, and whose hands it passes through on the way.
import shading { Vec2 }
import ./crowd { Crowd }
import ./rhythm { PaddleId, paddle_count }
import ./serving { offering }
import ./yard

// Portion 0 is the offering. The stirrers' portions come next, then the head cook's, and then one
// for each guest in the team's circle.
pub const first_stirrer = 1
pub const head_cook = first_stirrer + paddle_count
pub const first_guest = head_cook + 1

// `at` is where their leaf comes to rest. `passer` is the diner who hands it to them, and is none
// for those who take it straight from the pan.
pub data Diner { at: Vec2, passer: Size? = none }

// One portion of one team's pan.
pub data LeafId { team: Size, portion: Size }

// The leaf that's meant for the visitor, if they're seated.
pub fn visitors_leaf(crowd: Crowd) -> LeafId? {
  claim (result is none) == (crowd.visitor() is none)
  claim if result is some(leaf) {
    leaf.team == crowd.guests[crowd.gathered].team
      and leaf.portion >= first_guest
      and crowd.circles[leaf.team].get(leaf.portion - first_guest) == crowd.gathered
  }

  team = try crowd.visitor()?.team
  rank = crowd.circles[team].find(crowd.gathered) else panic("the visitor is in no circle")
  LeafId { team, portion: first_guest + rank }
}

// A leaf is only passed outward from the pan, so it can't go around in circles. Neither the altar
// nor the head cook, who's away at it, is asked to pass one.
pub spec fn pass_outward(diners: [Diner]) -> Bool {
  every k, diner in diners {
    if diner.passer is some(passer) { first_stirrer <= passer < k and passer != head_cook }
  }
}

// After the offering and the cooks come all the guests of this team's circle, and nobody else.
pub spec fn include_circle(diners: [Diner], team: Size, crowd: Crowd) -> Bool {
  require team < crowd.circles.size

  diners.size == first_guest + crowd.circles[team].size and every rank, id in crowd.circles[team] {
    identical(diners[first_guest + rank].at, crowd.guests[id].hands())
  }
}

pub fn fed_by(team: Size, crowd: Crowd) -> List<Diner> {
  claim include_circle(result, team, crowd)
  claim identical(result[offering].at, yard.altar(yard.pans[team]))
  claim every paddle_id in 0..paddle_count {
    identical(result[first_stirrer + paddle_id].at, stirrer_hands(yard.pans[team], paddle_id))
  }

  claim identical(result[head_cook].at, head_cook_hands(yard.pans[team]))
  claim pass_outward(result)

  // No guest of this team goes without.
  claim every guest in crowd.guests {
    guest.team != team or any diner in result[first_guest..] { identical(diner.at, guest.hands()) }
  }

  pan = yard.pans[team]
  var diners: List<Diner> = [Diner { at: yard.altar(pan) }]
  diners += List.filled_by(paddle_count, paddle_id => Diner { at: stirrer_hands(pan, paddle_id) })

  diners.push(Diner { at: head_cook_hands(pan) })
  diners += crowd.circles[team].map(id => Diner { at: crowd.guests[id].hands() })
  choose_passers(edit diners)
  diners
}

fn stirrer_hands(pan: Vec2, paddle_id: PaddleId) -> Vec2 { pan + yard.stance(pan, paddle_id) * 2 }

fn head_cook_hands(pan: Vec2) -> Vec2 { pan + yard.toward_pagoda(pan) * 2 }

// A guest is passed their leaf by a stirrer, or by someone who sits nearer to the pan. A reach
// costs the square of its length, so a leaf goes by many short ones.
fn choose_passers(edit diners: [Diner]) {
  proved require every diner in diners { diner.passer is none }

  claim pass_outward(diners)
  claim every k, diner in diners { identical(diner.at, (old diners)[k].at) }

  var costs = List.filled(diners.size, F32(0))
  for k in first_guest..diners.size {
    costs[k] = F32.infinity()
    for other in first_stirrer..k {
      cost = costs[other] + (diners[k].at - diners[other].at).length_squared()
      if other != head_cook and cost < costs[k] {
        costs[k] = cost
        diners[k].passer = other
      }
    }
  }
}

// The diners who handle a portion, starting from its owner and going back to the pan.
pub fn route(diners: [Diner], portion: Size) -> List<Size> {
  proved require pass_outward(diners)

  claim terminates
  claim result.first() == portion
  claim every k, holder in result {
    holder < diners.size and diners[holder].passer == result.get(k + 1)
  }

  var hands: List<Size> = [portion]
  var holder = portion
  while diners[holder].passer is some(passer) {
    invariant hands.last() == holder

    hands.push(passer)
    holder = passer
  }

  hands
}
