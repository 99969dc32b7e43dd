// Where the camera goes when it's left to itself. It follows one team's pan from start to finish.
// Its tests watch through a visit, so they're in visit/touring.tests.
import shading { Vec2, vec2 }
import ./camera { Camera, Viewport, whole_yard }
import ./diners
import ./festival { Festival }
import ./hearth { Hearth }
import ./meal { Meal }
import ./serving { offering }
import ./shapes

// How many meters to show of the marbling, of a team, and of the crowd around it.
const marbling_span: F32 = 3.3
const team_span: F32 = 6.6
const circle_span: F32 = 14

// The same for the offering, for the leaves as they set out, for one leaf on its way through the
// crowd, and for a few guests.
const offering_span: F32 = 5
const setting_out_span: F32 = 10
const passing_span: F32 = 7
const guests_span: F32 = 2.8

// How many meters to keep clear of the caption and the buttons, around the ring's middle and around
// anything else.
const ring_margin: F32 = 0.35
const margin: F32 = 1.2

// How far a leaf can get ahead of the camera, and how far ahead of the leaf the camera aims.
const lag_meters: F32 = 2.2
const lead_meters: F32 = 1.5

// How many pixels a line of the caption takes.
const caption_line: F32 = 20

// It takes this long to see an offering on its altar, and then get back to the pan.
const returning_seconds: F32 = 7

// The camera sets out for the ring at this time, to have it in view by 92 seconds.
const seasoning_time: F32 = 88

// At `from` seconds into the cooking, the camera sets out to show `span` meters around the pan, or
// the whole yard if that's none.
data Cue { from: F32, span: F32? }

const cooking_timetable = [
  Cue { from: 0, span: none },
  Cue { from: 4, span: team_span },
  Cue { from: 18, span: marbling_span },
  Cue { from: 30, span: team_span },
  Cue { from: 49, span: circle_span },
  Cue { from: 58, span: none },
  Cue { from: 76, span: team_span },
  Cue { from: seasoning_time, span: marbling_span },
]

// The parts of a meal, in order. Pans take different times over it, so they don't go by the clock.
type Course = offering | setting_out | spreading | eating | clearing_up

// The offering is shown while more than this share of the leaves is still in the pan, and then the
// pan is shown while more than this share is.
const offering_until_share: F32 = 0.9
const setting_out_until_share: F32 = 0.6

// Once everyone has been served, they're shown eating for this long.
const eating_shot_seconds: F32 = 15

fn course_of(meal: Meal, feasting: F32) -> Course {
  if meal.share_left() > offering_until_share { return :offering }
  if meal.share_left() > setting_out_until_share { return :setting_out }
  if meal.share_left() > 0 { return :spreading }
  if feasting > eating_shot_seconds { :clearing_up } else { :eating }
}

// Each batch has another team's turn, unless the visitor is seated.
pub fn followed_team(festival: Festival) -> Size {
  festival.crowd.visitor()?.team else (festival.batches_eaten * 3 % festival.hearths.size)
}

pub fn shot(festival: Festival, viewport: Viewport, has_just_sat: Bool) -> Camera {
  // A hurried meal is too quick to follow, so the tour goes to where the next batch begins.
  if festival.is_hurried { return whole_yard(viewport) }

  hearth = festival.hearths[followed_team(festival)]

  // The offering doesn't wait for someone who sits down at the last moment.
  greeted = if has_just_sat and hearth.meal is none { festival.crowd.visitor()?.at } else { none }
  if hearth.time >= seasoning_time and festival.visitors_ring() is some(ring) {
    return ring_shot(hearth, ring, greeted, viewport)
  }

  if greeted is some(seat) { return Camera { center: seat, span: guests_span } }

  meal = hearth.meal else return cooking_shot(hearth, viewport)
  course = course_of(meal, festival.feasting)
  if diners.visitors_leaf(festival.crowd) is some(leaf) {
    own_leaf_shot(meal, leaf.portion, course, viewport)
  } else {
    sharing_shot(hearth, meal, course, viewport)
  }
}

fn cooking_shot(hearth: Hearth, viewport: Viewport) -> Camera {
  cue = cooking_timetable.last_where(cue => cue.from <= hearth.time) else panic("time is negative")
  Camera { center: hearth.at, span: cue.span else return whole_yard(viewport) }
}

// A visitor who's being greeted shares the picture, unless the ring would be too small to season.
fn ring_shot(hearth: Hearth, ring: Vec2, greeted: Vec2?, viewport: Viewport) -> Camera {
  close = Camera { center: hearth.at, span: marbling_span }.showing([ring], ring_margin, viewport)
  seat = greeted else return close
  both = close.showing([ring, seat], margin, viewport)
  if both.span <= circle_span { both } else { close }
}

// The meal, for a visitor who's standing.
fn sharing_shot(hearth: Hearth, meal: Meal, course: Course, viewport: Viewport) -> Camera {
  match course {
    :offering => offering_shot(meal, viewport)
    :setting_out => Camera { center: hearth.at, span: setting_out_span }

    // Those who sit north of the pan have their faces the right way up.
    :eating => Camera { center: hearth.at - vec2(0, 3.5), span: guests_span }
    :spreading | :clearing_up => whole_yard(viewport)
  }
}

// The meal, for a visitor who's seated and is to get this portion.
fn own_leaf_shot(meal: Meal, portion: Size, course: Course, viewport: Viewport) -> Camera {
  match course {
    :offering if meal.wait_for(portion) > returning_seconds => offering_shot(meal, viewport)
    :offering => altar_and_leaf_shot(meal, portion, viewport)
    :setting_out | :spreading | :eating => if meal.has_arrived(portion) {
      Camera { center: meal.diners[portion].at, span: guests_span }
    } else {
      passing_shot(meal, portion, viewport)
    }
    :clearing_up => whole_yard(viewport)
  }
}

fn offering_shot(meal: Meal, viewport: Viewport) -> Camera {
  close = Camera { center: meal.leaves[offering].at, span: offering_span }
  close.showing(way_ahead(offering, meal), margin, viewport)
}

// A leaf for the back rows sets out at once, so it shares the picture with the altar.
fn altar_and_leaf_shot(meal: Meal, portion: Size, viewport: Viewport) -> Camera {
  altar = meal.diners[offering].at
  between = Camera { center: altar.mix(meal.leaves[portion].at, 0.5), span: passing_span }
  between.showing(way_ahead(portion, meal) + [altar], margin, once_offering_is_laid(meal, viewport))
}

// The caption can gain a line as the offering is laid, which in a wide shot would cover it.
fn once_offering_is_laid(meal: Meal, viewport: Viewport) -> Viewport {
  if meal.has_arrived(offering) { return viewport }
  Viewport { ..viewport, top: viewport.top + caption_line }
}

// The camera lags, so it aims ahead of the leaf.
fn passing_shot(meal: Meal, portion: Size, viewport: Viewport) -> Camera {
  (leaf, hands) = (meal.leaves[portion].at, meal.diners[portion].at)
  ahead = Camera {
    center: leaf + shapes.no_longer_than(hands - leaf, lead_meters),
    span: passing_span,
  }

  ahead.showing(way_ahead(portion, meal), margin, viewport)
}

// Where a leaf is, and where it may get to before the camera catches up. It zigzags from hand to
// hand, so that isn't only toward its owner.
fn way_ahead(portion: Size, meal: Meal) -> List<Vec2> {
  leaf = meal.leaves[portion].at
  var places: List<Vec2> = [leaf]
  for diner in diners.route(meal.diners, portion) {
    places.push(leaf + shapes.no_longer_than(meal.diners[diner].at - leaf, lag_meters))
    if meal.holder_of(portion) == diner { break }
  }

  places
}
