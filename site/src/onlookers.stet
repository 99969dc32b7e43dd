// How the guests sit and move.
import shading { direction, sin, smoothstep, vec2 }
import ./clapping { Clapper }
import ./crowd { Guest }
import ./diners
import ./festival { Festival }
import ./figure { Figure, Pose }
import ./night { Lamp, Night }
import ./manners

pub fn figures(festival: Festival, night: Night) -> List<Figure> {
  var seen = List<Figure>()
  for circle in festival.crowd.circles {
    for rank, id in circle {
      if night.can_see(festival.crowd.guests[id].at, 0.8) {
        seen.push(figure_of(festival, id, diners.first_guest + rank, night.time))
      }
    }
  }

  seen
}

fn figure_of(festival: Festival, id: Size, portion: Size, time: F32) -> Figure {
  (guest, clapper) = (festival.crowd.guests[id], festival.clapping.clappers[id])
  var pose = chatting(guest, time)
    .mix(clapping_pose(clapper, festival.time), eagerness(clapper, festival.time))
  hearth = festival.hearths[guest.team]
  if hearth.meal is some(meal) { pose = manners.at_meal(pose, meal, portion, time) }

  // People bob up as they clap.
  size = guest.size * (1 + afterglow(clapper, festival.time) * 0.14)
  Figure { at: guest.at, facing: guest.facing(), size, outfit: guest.outfit, pose }
}

// Raised hands and faces catch the firelight, which lets the rings be seen from far above.
pub fn clap_lamps(festival: Festival) -> List<Lamp> {
  var lamps = List<Lamp>()
  for id, guest in festival.crowd.guests {
    power = afterglow(festival.clapping.clappers[id], festival.time)
    if power > 0 {
      lamps.push(Lamp { at: guest.at, reach: 1.4, power: power * 1.3, haze: power * 0.8 })
    }
  }

  lamps
}

// It rises quickly to 1 at a clap, and fades back to 0.
fn afterglow(clapper: Clapper, time: F64) -> F32 {
  since = F32(time - clapper.last_clap)
  smoothstep(0, 0.08, since) * smoothstep(0.65, 0.08, since)
}

// Hands swing apart as a beat comes near, and meet on it.
fn wind_up(clapper: Clapper, time: F64) -> F32 {
  until = F32((clapper.next else return 0).time - time)
  smoothstep(0.36, 0.16, until) * smoothstep(0, 0.13, until)
}

fn eagerness(clapper: Clapper, time: F64) -> F32 {
  max(smoothstep(4, 2.8, F32(time - clapper.last_clap)), wind_up(clapper, time))
}

fn clapping_pose(clapper: Clapper, time: F64) -> Pose {
  (apart, glow) = (wind_up(clapper, time), afterglow(clapper, time))
  hand = vec2(0.23 + glow * 0.07, 0.035 + apart * 0.2)
  Pose {
    chest: vec2(glow * 0.04 - apart * 0.04, 0),
    left_hand: hand * vec2(1, -1),
    right_hand: hand,
    laugh: glow,
  }
}

fn chatting(guest: Guest, time: F32) -> Pose {
  mood = time * (0.3 + guest.luck * 0.3) + guest.luck * 200
  turn = sin(mood).powi(3)
  Pose {
    chest: vec2(-0.02, turn * 0.04),
    left_hand: vec2(0.17, -0.15),
    right_hand: vec2(0.18, 0.15) + direction(mood * 7) * (turn * 0.05),
    twist: turn * 0.3,
    gaze: turn * 1.2,
    laugh: smoothstep(0.7, 1, turn),
  }
}
