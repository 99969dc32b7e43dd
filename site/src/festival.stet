// Everything that happens in the yard. Nothing here draws.
import random
import ./crowd { Crowd }
import ./hearth { Hearth }
import ./yard

pub type Festival {
  pub readonly crowd: Crowd,
  pub readonly hearths: List<Hearth>,
  pub readonly time: F64 = 0.0,
}

pub fn Festival.new(seed: Int) -> Festival {
  var rng = random.new(seed)
  hearths = List.filled_by(yard.hearths.size, team => Hearth(team, edit rng))
  Festival { crowd: Crowd(edit rng), hearths }
}

pub fn Festival.step(edit self, seconds: F32) {
  @time += seconds
  for edit hearth in @hearths { hearth.step(seconds) }
}
