// How the guests sit and move.
import shading { direction, sin, smoothstep, vec2 }
import ./crowd { Guest }
import ./festival { Festival }
import ./figure { Figure, Pose }
import ./night { Night }
import ./yard

pub fn figures(festival: Festival, night: Night) -> List<Figure> {
  var seen = List<Figure>()
  for guest in festival.crowd.guests {
    if not night.can_see(guest.at, 0.7) { continue }
    facing = (yard.hearths[guest.team] - guest.at).normalize_or_zero()
    seen.push(Figure {
      at: guest.at,
      facing,
      size: guest.size,
      outfit: guest.outfit,
      pose: chatting(guest, night.time),
    })
  }

  seen
}

fn chatting(guest: Guest, time: F32) -> Pose {
  mood = time * (0.3 + guest.luck * 0.3) + guest.luck * 200
  turn = sin(mood).powi(3)
  Pose {
    chest: vec2(-0.02, turn * 0.04),
    left_hand: vec2(0.17, -0.15),
    right_hand: vec2(0.18, 0.15) + direction(mood * 7) * (turn * 0.05),
    twist: turn * 0.3,
    gaze: turn * 1.2,
    laugh: smoothstep(0.7, 1, turn),
  }
}
