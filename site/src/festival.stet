// Everything that happens in the yard. Nothing here draws.
import random
import ./clapping { Clapping }
import ./crowd { Crowd }
import ./diners
import ./hearth { Hearth }
import ./recipe
import ./yard

// Once everyone has a leaf, they admire it for a moment, and then eat together.
const admiring_seconds: F32 = 8
const eating_seconds: F32 = 12

// `feasting` is the seconds since the last person was served.
pub type Festival {
  pub readonly crowd: Crowd,
  pub readonly clapping: Clapping,
  pub hearths: List<Hearth>,
  pub readonly time: F64 = 0.0,
  pub readonly feasting: F32 = 0,
  pub readonly batches_eaten: Size = 0,
}

pub fn Festival.new(seed: Int) -> Festival {
  var rng = random.new(seed)
  hearths = List.filled_by(yard.hearths.size, team => Hearth(team, edit rng))
  crowd = Crowd(edit rng)
  Festival { clapping: Clapping(crowd), crowd, hearths }
}

pub fn Festival.step(edit self, seconds: F32) {
  // Nothing reaches a team from the clapping, from the other pans or from the refilling of its own.
  claim @hearths.size == old @hearths.size
  claim every team, hearth in old @hearths {
    @hearths[team].paddles.team == hearth.team_after(seconds)
      and identical(@hearths[team].paddles.hand, hearth.paddles.hand)
  }

  @time += seconds
  for team, edit hearth in @hearths {
    sight = hearth.step(seconds)
    if sight == :heave and hearth.is_in_rhythm() { @clapping.start_ring(@crowd, team, @time) }
  }

  @clapping.step(@crowd, @time)
  if @hearths.all(hearth => hearth.has_fed_everyone()) { @feast(seconds) }
}

fn Festival.feast(edit self, seconds: F32) {
  @feasting += seconds
  eaten = (@feasting - admiring_seconds) / eating_seconds
  for edit hearth in @hearths { hearth.eat(eaten) }
  if eaten < 1 { return }

  for edit hearth in @hearths { hearth.start_again() }
  @feasting = 0
  @batches_eaten += 1
}

// Cuts a pan that's ready, if there is one. Cutting takes a while, so only one is cut at each call.
pub fn Festival.cut_a_pan(edit self) {
  team = @hearths.find_where(
    hearth => hearth.meal is none and hearth.time >= recipe.cooking_seconds
  ) else return
  await @hearths[team].cut(diners.fed_by(team, @crowd))
}
