// How people hold themselves while a pan is shared out.
import shading { sin, smoothstep, vec2 }
import ./figure { Pose }
import ./meal { Meal }

pub const praying = Pose {
  chest: vec2(0.08, 0),
  left_hand: vec2(0.27, -0.025),
  right_hand: vec2(0.27, 0.025),
}

pub const reaching = Pose {
  chest: vec2(0.03, 0),
  left_hand: vec2(0.36, -0.14),
  right_hand: vec2(0.36, 0.14),
  laugh: 0.5,
}

const holding = Pose {
  chest: vec2(-0.05, 0),
  left_hand: vec2(0.24, -0.19),
  right_hand: vec2(0.24, 0.19),
  laugh: 0.8,
}

const tasting = Pose { ..holding, right_hand: vec2(0.1, 0.04), twist: -0.2, laugh: 0 }

// People put their palms together for the offering, pass leaves along, and hold and eat their own.
pub fn at_meal(otherwise: Pose, meal: Meal, portion: Size, time: F32) -> Pose {
  reverence = smoothstep(1, 3, meal.time) * smoothstep(0.96, 1, meal.share_left())
  var pose = otherwise.mix(praying, reverence)
  if meal.has_arrived(portion) {
    eaten = meal.leaves[portion].eaten
    bite = smoothstep(0, 0.05, eaten) * smoothstep(-0.3, 0.7, sin(time * 3 + F32(portion) * 2.4))
    pose = holding.mix(tasting, bite).mix(otherwise, smoothstep(0.88, 1, eaten))
  }

  pose.mix(reaching, smoothstep(0, 1, meal.reaching[portion]))
}
