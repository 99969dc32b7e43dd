// Everything that happens in the yard. Nothing here draws.
import random
import ./clapping { Clapping }
import ./crowd { Crowd }
import ./hearth { Hearth }
import ./yard

pub type Festival {
  pub readonly crowd: Crowd,
  pub readonly clapping: Clapping,
  pub hearths: List<Hearth>,
  pub readonly time: F64 = 0.0,
}

pub fn Festival.new(seed: Int) -> Festival {
  var rng = random.new(seed)
  hearths = List.filled_by(yard.hearths.size, team => Hearth(team, edit rng))
  crowd = Crowd(edit rng)
  Festival { clapping: Clapping(crowd), crowd, hearths }
}

pub fn Festival.step(edit self, seconds: F32) {
  @time += seconds
  for team, edit hearth in @hearths {
    sight = hearth.step(seconds)
    if sight == :heave and hearth.is_in_rhythm() { @clapping.start_ring(@crowd, team, @time) }
  }

  @clapping.step(@crowd, @time)
}
