// Where the camera goes when it's left to itself. It follows one team's pan from start to finish.
import shading { Vec2, vec2 }
import ./camera { Camera, Viewport, whole_yard }
import ./diners
import ./festival { Festival }
import ./hearth { Hearth }
import ./meal { Meal }
import ./serving { offering }
import ./shapes

// How many meters to show of the marbling, of a team, and of the crowd around it.
const marbling_span: F32 = 3.3
const team_span: F32 = 6.6
const circle_span: F32 = 14

// The same for a few guests, and for a leaf on its way through the crowd.
const guests_span: F32 = 2.8
const passing_span: F32 = 7

// How many meters to keep clear of the caption and the buttons, around the ring's middle and around
// anything else.
const ring_margin: F32 = 0.35
const margin: F32 = 1.2

// How far a leaf can get ahead of the camera.
const lag_meters: F32 = 2.2

// How many pixels a line of the caption takes.
const caption_line: F32 = 20

// The camera sets out for the ring at this time, to have it in view by 92 seconds.
const seasoning_time: F32 = 88

// It takes this long to see an offering on its altar, and then get back to the pan.
const returning_seconds: F32 = 7

// Each batch has another team's turn, unless the visitor is seated.
pub fn followed_team(festival: Festival) -> Size {
  festival.crowd.visitor()?.team else (festival.batches_eaten * 3 % festival.hearths.size)
}

pub fn shot(festival: Festival, viewport: Viewport, has_just_sat: Bool) -> Camera {
  // A hurried meal is too quick to follow, so the tour goes to where the next batch begins.
  if festival.is_hurried { return whole_yard(viewport) }

  hearth = festival.hearths[followed_team(festival)]

  // The offering doesn't wait for someone who sits down at the last moment.
  greeted = if has_just_sat and hearth.meal is none { festival.crowd.visitor()?.at } else { none }
  if hearth.time >= seasoning_time and festival.likely_cut() is some(ring) {
    return ring_shot(hearth, ring, greeted, viewport)
  }

  if greeted is some(seat) { return Camera { center: seat, span: guests_span } }

  meal = hearth.meal else return cooking_shot(hearth) else whole_yard(viewport)
  close = if diners.visitors_leaf(festival.crowd) is some(leaf) {
    own_leaf_shot(meal, leaf.portion, festival.feasting, viewport)
  } else {
    sharing_shot(hearth, meal, festival.feasting, viewport)
  }

  close else whole_yard(viewport)
}

// A visitor who's being greeted shares the picture, unless the ring would be too small to season.
fn ring_shot(hearth: Hearth, ring: Vec2, greeted: Vec2?, viewport: Viewport) -> Camera {
  close = Camera { center: hearth.at, span: marbling_span }.showing([ring], ring_margin, viewport)
  seat = greeted else return close
  both = close.showing([ring, seat], margin, viewport)
  if both.span <= circle_span { both } else { close }
}

// These three give none for the whole yard.
fn cooking_shot(hearth: Hearth) -> Camera? {
  span = match hearth.time.to_int_clamped(0, 999) {
    0..=3 | 58..=75 => return none
    4..=17 | 30..=48 | 76..=87 => team_span
    49..=57 => circle_span
    else => marbling_span
  }

  Camera { center: hearth.at, span }
}

fn sharing_shot(hearth: Hearth, meal: Meal, feasting: F32, viewport: Viewport) -> Camera? {
  if meal.share_left() > 0.9 { return offering_shot(meal, viewport) }
  if meal.share_left() > 0.6 { return Camera { center: hearth.at, span: 10 } }
  if meal.share_left() > 0 or feasting > 15 { return none }

  // Those who sit north of the pan have their faces the right way up.
  Camera { center: hearth.at - vec2(0, 3.5), span: guests_span }
}

fn own_leaf_shot(meal: Meal, portion: Size, feasting: F32, viewport: Viewport) -> Camera? {
  (altar, leaf, hands) =
    (meal.diners[offering].at, meal.leaves[portion].at, meal.diners[portion].at)
  if meal.share_left() > 0.9 {
    if meal.wait_for(portion) > returning_seconds { return offering_shot(meal, viewport) }

    // A leaf for the back rows sets out at once, so it shares the picture with the altar. The
    // caption can gain a line as the offering is laid, which in so wide a shot would cover it.
    between = Camera { center: altar.mix(leaf, 0.5), span: passing_span }
    top = if meal.has_arrived(offering) { viewport.top } else { viewport.top + caption_line }
    places = way_ahead(portion, meal) + [altar]
    return between.showing(places, margin, Viewport { ..viewport, top })
  }

  if feasting > 15 { return none }
  if meal.has_arrived(portion) { return Camera { center: hands, span: guests_span } }

  // The camera lags, so it aims ahead of the leaf.
  ahead = Camera { center: leaf + shapes.no_longer_than(hands - leaf, 1.5), span: passing_span }
  ahead.showing(way_ahead(portion, meal), margin, viewport)
}

fn offering_shot(meal: Meal, viewport: Viewport) -> Camera {
  close = Camera { center: meal.leaves[offering].at, span: 5 }
  close.showing(way_ahead(offering, meal), margin, viewport)
}

// Where a leaf is, and where it may get to before the camera catches up. It zigzags from hand to
// hand, so that isn't only toward its owner.
fn way_ahead(portion: Size, meal: Meal) -> List<Vec2> {
  leaf = meal.leaves[portion].at
  var places: List<Vec2> = [leaf]
  for diner in diners.route(meal.diners, portion) {
    places.push(leaf + shapes.no_longer_than(meal.diners[diner].at - leaf, lag_meters))
    if meal.holder_of(portion) == diner { break }
  }

  places
}
