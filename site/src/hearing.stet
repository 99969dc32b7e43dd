// What someone beside a team's pan would hear.
import ./festival { Festival }
import ./rhythm { Sight }

// `claps` is their loudness, from 0 to 1.
pub data Heard { paddles: Sight, claps: F64 }

pub fn in_last(seconds: F64, festival: Festival, team: Size) -> Heard {
  var energy = 0.0
  for id in festival.crowd.circles[team] {
    if festival.clapping.clappers[id].last_clap <= festival.time - seconds { continue }

    // The front rows drown out the rest, which keeps the beat crisp.
    energy += F64(3 / festival.crowd.guests[id].distance_from(team)).powi(9)
  }

  Heard {
    paddles: festival.hearths[team].seen_in_last(F32(seconds)),
    claps: min(energy.sqrt(), 1.0),
  }
}
