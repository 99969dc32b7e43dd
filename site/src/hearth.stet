// One pan, and the team that works it.
import random
import shading { Vec2 }
import ./clapping { Streak }
import ./grains { Batch }
import ./outfit { Outfit }
import ./paddles { Paddles }
import ./recipe { Ladle }
import ./rhythm { Sight, paddle_count }
import ./shapes
import ./yard

// `time` is the seconds since the rice went in. The last of the `outfits` is the head cook's.
pub type Hearth {
  pub readonly at: Vec2,
  pub readonly outfits: List<Outfit>,
  pub readonly paddles: Paddles,
  pub readonly batch: Batch,
  pub readonly time: F32 = 0,
  heaves: Streak = Streak {},
  style: u16,
}

pub fn Hearth.new(team: Size, edit rng: random.Rng) -> Hearth {
  (at, style) = (yard.hearths[team], u16.wrap(rng.next()))
  stirrers = List.filled_by(paddle_count, _ => outfit.for_cook(team, edit rng))
  Hearth {
    at,
    outfits: stirrers + [outfit.for_head_cook(team, edit rng)],
    paddles: Paddles(shapes.angle_of(at * -1), edit rng),
    batch: recipe.fresh_batch(style),
    style,
  }
}

// The head cook stands on this side of the pan.
pub fn Hearth.toward_pagoda(self) -> Vec2 { @at.normalize_or_zero() * -1 }

pub fn Hearth.ladle(self) -> Ladle? { recipe.ladle(@time, @toward_pagoda(), @style) }

// One heave or two may be luck.
pub fn Hearth.is_in_rhythm(self) -> Bool { @heaves.length_at(@time) >= 3 }

pub fn Hearth.step(edit self, seconds: F32) -> Sight {
  last_ladle = @ladle()
  @time += seconds
  if last_ladle is some(before) and @ladle() is some(after) {
    recipe.pour(edit @batch, before, after)
  }

  sight = @paddles.stir(recipe.stiffness(@time), seconds)
  @batch.stir(@paddles.current(), seconds)
  if sight == :heave { @heaves.add(@time) }
  sight
}
