// Where the camera goes when it's left to itself. It follows one team's pan from start to finish.
import shading { vec2 }
import ./camera { Camera, Viewport, whole_yard }
import ./festival { Festival }
import ./hearth { Hearth }
import ./meal { Meal }
import ./serving { offering }

// How many meters to show of the marbling, of a team, and of the crowd around it.
const marbling_span: F32 = 3.3
const team_span: F32 = 6.6
const circle_span: F32 = 14

// Each batch has another team's turn.
pub fn shot(festival: Festival, viewport: Viewport) -> Camera {
  hearth = festival.hearths[festival.batches_eaten * 3 % festival.hearths.size]
  close = if hearth.meal is some(meal) {
    sharing_shot(hearth, meal, festival.feasting)
  } else {
    cooking_shot(hearth)
  }

  close else whole_yard(viewport)
}

// These two give none for the whole yard.
fn cooking_shot(hearth: Hearth) -> Camera? {
  span = match hearth.time.to_int_clamped(0, 999) {
    0..=3 | 58..=75 => return none
    4..=17 | 30..=48 | 76..=87 => team_span
    49..=57 => circle_span
    else => marbling_span
  }

  Camera { center: hearth.at, span }
}

fn sharing_shot(hearth: Hearth, meal: Meal, feasting: F32) -> Camera? {
  if meal.share_left() > 0.9 { return Camera { center: meal.leaves[offering].at, span: 5 } }
  if meal.share_left() > 0.6 { return Camera { center: hearth.at, span: 10 } }
  if meal.share_left() > 0 or feasting > 15 { return none }

  // Those who sit north of the pan have their faces the right way up.
  Camera { center: hearth.at - vec2(0, 3.5), span: 2.8 }
}
