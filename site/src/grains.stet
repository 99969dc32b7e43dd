// The grains in one pan. They stay on the GPU, where each is moved by itself.
import gpu
import math { tau }
import shading { Vec2, direction, exp, fract, mix, random, smoothstep, sqrt }
import ./current { Current }
import ./shapes
import ./yard { pan_radius }

pub const rice_count = 36_000
pub const capacity = 83_000

pub type GrainCount = Int where 0 <= it <= capacity

// The cooks' sesame is toasted, and the visitor's is black.
pub type Ingredient = rice | peanut | coconut | toasted_sesame | black_sesame

// `at` is measured from the pan's middle. `luck` is a random number from 0 to 1, and `oil` is how
// much ginger oil coats the grain. `age` is the seconds since it was dropped in.
pub data Grain {
  at: Vec2,
  kind: Ingredient,
  luck: F32,
  heading: F32 = 0,
  slope: Vec2 = Vec2.zero(),
  oil: F32 = 0,
  age: F32 = 0,
}

pub fn Grain.is_rice(self) -> Bool { @kind == :rice }

// A line across the pan that something is poured along.
pub data Trail { from: Vec2, to: Vec2, radius: F32 }

// Only the first `count` of the Buffer's grains are in the pan.
pub type Batch { pub readonly grains: gpu.Buffer<Grain>, pub readonly count: GrainCount }

// The rice is laid out like a sunflower's seeds, which covers the pan evenly.
pub fn Batch.new() -> Batch {
  grains = gpu.Buffer.filled_by(capacity, k => {
    share = min(F32(k) / F32(rice_count), 1)
    at = direction(fract(F32(k) * 0.381966) * tau) * (sqrt(share) * pan_radius)
    Grain { at, kind: :rice, luck: random(k) }
  })

  Batch { grains, count: rice_count }
}

// Scatters new grains along a trail. They all land inside the rim.
pub fn Batch.scatter(edit self, kind: Ingredient, amount: GrainCount, trail: Trail) {
  require @count + amount <= capacity

  (first, end) = (@count, @count + amount)
  @grains.each((k, edit grain) => {
    if not (first <= k < end) { return }
    miss = direction(random(k * 4) * tau) * (sqrt(random(k * 4 + 1)) * trail.radius)
    at = shapes.no_longer_than(
      trail.from.mix(trail.to, random(k * 4 + 2)) + miss,
      pan_radius * 0.99,
    )
    grain = Grain { at, kind, luck: random(k * 4 + 3) }
  })

  @count = end
}

pub fn Batch.drizzle_oil(edit self, trail: Trail) {
  @grains.each((_, edit grain) => {
    distance = shapes.from_line(grain.at, trail.from, trail.to).length()
    grain.oil = max(grain.oil, smoothstep(trail.radius, trail.radius * 0.6, distance))
  })
}

pub fn Batch.stir(edit self, current: Current, seconds: F32) {
  count = @count
  @grains.each((k, edit grain) => {
    if k < count { grain.drift(current, seconds) }
  })
}

fn Grain.drift(edit self, current: Current, seconds: F32) {
  // While the mixture is loose, some grains slip ahead of their neighbors and some lag behind.
  slip = 1 + (@luck - 0.5) * 0.04 * (1 - current.stiffness)
  moved = current.carry(@at, seconds * slip)

  // A grain tumbles as it goes, and tends to line up with the flow.
  step = shapes.seen_facing(moved - @at, @axis())
  @heading += step.x * step.y / (step.length() + 0.0001) * 3 + (@luck - 0.5) * step.length() * 9
  @at = moved

  // Furrows close at once in loose rice, and stand for a while in stiff.
  @slope =
    (@slope + current.plowing(@at) * seconds) * exp(-seconds * mix(1.6, 0.7, current.stiffness))
  @oil *= 1 - seconds * 0.028
  @age += seconds
}

// The direction of the grain's long side.
pub fn Grain.axis(self) -> Vec2 { direction(@heading + @luck * 300) }
