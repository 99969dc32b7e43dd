// Everything that happens in the yard. Nothing here draws.
import random
import ./hearth { Hearth }
import ./yard

pub type Festival { pub readonly hearths: List<Hearth>, pub readonly time: F64 = 0.0 }

pub fn Festival.new(seed: Int) -> Festival {
  var rng = random.new(seed)
  Festival { hearths: List.filled_by(yard.hearths.size, team => Hearth(team, edit rng)) }
}

pub fn Festival.step(edit self, seconds: F32) {
  @time += seconds
  for edit hearth in @hearths { hearth.step(seconds) }
}
