// How a team's cooks stand and move. Their bodies follow their paddles, so this has no state.
import shading { Rgb, direction, rgb, sin, smoothstep, vec2 }
import ./diners
import ./figure { Figure, Pose }
import ./hearth { Hearth }
import ./manners
import ./procession
import ./recipe { Addition }
import ./rhythm { PaddleId, paddle_count }
import ./serving { offering }
import ./shapes { angle_of }
import ./utensils { Utensil }
import ./yard

const cook_size: F32 = 1.35

// The four stirrers, and then the head cook.
pub fn figures(hearth: Hearth, time: F32) -> List<Figure> {
  working = List.filled_by(paddle_count, paddle_id => stirrer(hearth, paddle_id, time))
    + [head_cook(hearth, time)]
  List.filled_by(working.size, k => at_rest(working[k], diners.first_stirrer + k, hearth, time))
}

pub fn utensils_of(hearth: Hearth) -> List<Utensil> {
  in_use = List.filled_by(paddle_count, paddle_id => paddle(hearth, paddle_id)) + [ladle(hearth)]
  in_use.map(tool => put_down(tool, hearth))
}

// Once the pan is cut, each cook joins in the meal, and the head cook sets off with the offering.
fn at_rest(cook: Figure, portion: Size, hearth: Hearth, time: F32) -> Figure {
  rest = smoothstep(0, 1, hearth.rest)
  var resting = Figure {
    ..cook,
    at: cook.at.mix(hearth.at - cook.facing * yard.cook_distance, rest),
    pose: Pose {},
  }

  if hearth.meal is some(meal) {
    resting.pose = manners.at_meal(resting.pose, meal, portion, time)
    if portion == diners.head_cook {
      bearer = procession.bearer(hearth.at, meal.time)
      (resting.at, resting.facing) = (bearer.at, bearer.facing)
      resting.pose = if meal.has_arrived(offering) {
        resting.pose.mix(manners.praying, bearer.bow)
      } else {
        manners.reaching
      }
    }
  }

  Figure { ..resting, pose: cook.pose.mix(resting.pose, rest) }
}

// A tool is laid on the ground beside its cook.
fn put_down(tool: Utensil, hearth: Hearth) -> Utensil {
  (side, rest) = ((tool.end - hearth.at).normalize_or_zero(), smoothstep(0, 1, hearth.rest))
  (tip, end) = if tool.kind == :paddle {
    (vec2(1.75, 0.5), vec2(2.95, 0.62))
  } else {
    (vec2(1.85, -0.42), vec2(2.8, -0.55))
  }

  Utensil {
    ..tool,
    tip: tool.tip.mix(hearth.at + tip.rotate(side), rest),
    end: tool.end.mix(hearth.at + end.rotate(side), rest),
  }
}

// A paddle is worked as a lever, so the end of its handle swings against its blade.
fn paddle(hearth: Hearth, paddle_id: PaddleId) -> Utensil {
  (blade, stance) = (hearth.paddles.blades[paddle_id], hearth.paddles.stance(paddle_id))
  from_stance = shapes.seen_facing(blade.at, stance)
  end = vec2(1.72 + max(from_stance.x, 0) * 0.32, from_stance.y * -0.22).rotate(stance)
  Utensil {
    kind: :paddle,
    tip: hearth.at + blade.at,
    end: hearth.at + end,
    load: rgb(0.4, 0.33, 0.22),
    fullness: min(blade.depth, 1),
    is_held: hearth.paddles.hand?.paddle_id == paddle_id,
  }
}

// The stiffer the rice, the wider a cook's stance, and the more of their weight goes into a push.
fn stirrer(hearth: Hearth, paddle_id: PaddleId, time: F32) -> Figure {
  (stance, stiffness) = (hearth.paddles.stance(paddle_id), hearth.paddles.stiffness())
  tool = paddle(hearth, paddle_id)
  push = sin(hearth.paddles.stroke_angle(paddle_id))
  distance = 2.5 + ((tool.end - hearth.at).length() - 1.9) * 0.6
  body = Figure {
    at: hearth.at + stance * distance,
    facing: stance * -1,
    size: cook_size,
    outfit: hearth.outfits[paddle_id],
  }

  right_hand = body.own(tool.end)
  left_hand = body.own(tool.end + (tool.tip - tool.end).normalize_or_zero() * 0.24)

  // Now and then they share a joke with the next cook along.
  joke = smoothstep(0.6, 0.9, sin(time * 0.55 + F32(paddle_id / 2) * 2.5 + hearth.at.x))
  neighbor: F32 = if paddle_id % 2 == 0 { -0.8 } else { 0.8 }
  pose = Pose {
    chest: right_hand * vec2(1, 0.8) - vec2(0.29 - push * stiffness * 0.06, 0),
    left_hand,
    right_hand,
    left_knee: body.own(hearth.at + stance * 2.25) + vec2(0, -0.13 - stiffness * 0.07),
    right_knee: body.own(hearth.at + stance * 2.7) + vec2(0, 0.13 + stiffness * 0.07),
    twist: 0.3 + angle_of(left_hand - right_hand) * (0.7 + stiffness),
    gaze: angle_of(body.own(tool.tip)) + joke * neighbor,
    laugh: max(joke, push * stiffness),
  }

  Figure { ..body, pose }
}

table color_of(addition: Addition) -> Rgb {
  :ginger_oil => rgb(0.4, 0.14, 0.005)
  :peanuts    => rgb(0.2, 0.04, 0.015)
  :coconut    => rgb(0.7, 0.8, 0.9)
  :sesame     => rgb(0.06, 0.02, 0.008)
}

fn ladle(hearth: Hearth) -> Utensil {
  side = hearth.toward_pagoda()
  resting = vec2(1.75, -0.62).rotate(side)
  state = hearth.ladle()
    else recipe.Ladle { addition: :ginger_oil, at: resting, reach: 0, poured: 1 }
  end = vec2(2.25, -0.3).mix(vec2(1.68 + state.at.dot(side) * 0.25, -0.1), state.reach).rotate(side)
  Utensil {
    kind: :ladle,
    tip: hearth.at + resting.mix(state.at, state.reach),
    end: hearth.at + end,
    load: color_of(state.addition),
    fullness: 1 - state.poured,
  }
}

// She pours with one hand, and the other dances.
fn head_cook(hearth: Hearth, time: F32) -> Figure {
  (side, tool) = (hearth.toward_pagoda(), ladle(hearth))
  body = Figure {
    at: hearth.at + side * yard.cook_distance,
    facing: side * -1,
    size: cook_size,
    outfit: hearth.outfits[paddle_count],
  }

  pose = Pose {
    chest: vec2(body.own(tool.end).x * 0.3, sin(time * 2.2) * 0.025),
    left_hand: vec2(0.16, -0.36) + direction(time * 2.2) * 0.07,
    right_hand: body.own(tool.end),
    left_knee: vec2(0.05, -0.08),
    right_knee: vec2(0.09, 0.08),
    twist: -0.25,
    gaze: angle_of(body.own(tool.tip)),
    laugh: smoothstep(0, 1, sin(time * 0.8)),
  }

  Figure { ..body, pose }
}
