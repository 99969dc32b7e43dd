// Which leaf a visitor means, of those that have left their pans.
import shading { Vec2 }
import ./banana
import ./diners { LeafId, first_guest, first_stirrer, head_cook }
import ./festival { Festival }
import ./figure { head_radius }
import ./meal { Meal }
import ./procession
import ./yard

// How far a person reaches from their middle.
const body_radius: F32 = 0.4

pub fn nearest(festival: Festival, place: Vec2) -> LeafId? {
  best(festival, (leaf, meal) => (meal.leaves[leaf.portion].at - place).length())
}

// A leaf lies over the people around it, so it comes before their bodies, but not their heads.
pub fn under(festival: Festival, place: Vec2) -> LeafId? {
  best(festival, (leaf, meal) => {
    from_leaf = banana.way_to_edge(meal.leaves[leaf.portion], place)
    from_holder = meal.holder_of(leaf.portion).map(holder => {
      (place_of(holder, leaf.team, meal, festival) - place).length()
    }) else F32.infinity()

    if from_leaf > 1.5 and from_holder > body_radius { return none }
    min(from_leaf, min(from_holder / head_radius, 1 + from_holder))
  })
}

// The leaf that has the least `miss`, of those that have one.
fn best(festival: Festival, miss: fn(LeafId, Meal) -> F32?) -> LeafId? {
  claim if result is some(leaf) { festival.has_sent_out(leaf) }

  var found: LeafId? = none, least = F32.infinity()
  for team, hearth in festival.hearths {
    meal = hearth.meal else continue
    for portion, place in meal.serving.places {
      leaf = LeafId { team, portion }
      if place != :in_pan and miss(leaf, meal) is some(distance) and distance < least {
        (found, least) = (leaf, distance)
      }
    }
  }

  found
}

// Where the cook or the guest who's to get this portion is.
fn place_of(portion: Size, team: Size, meal: Meal, festival: Festival) -> Vec2 {
  pan = yard.pans[team]
  if portion < head_cook {
    return pan + yard.stance(pan, portion - first_stirrer) * yard.cook_distance
  }

  if portion == head_cook { return procession.bearer(pan, meal.time).at }
  festival.crowd.guests[festival.crowd.circles[team][portion - first_guest]].at
}
