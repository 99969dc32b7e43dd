// What goes into a pan and when, and how the rice stiffens. Times are seconds since the rice went
// in.
import math { tau }
import shading { Vec2, abs, direction, random, saturate, sin, smoothstep }
import ./grains { Batch, Trail, capacity }

pub const cooking_seconds: F32 = 100

// How many seeds of black sesame a visitor has for each pan.
pub const visitor_sesame = 30_000

// The head cook adds something on each turn, and takes the middle part of the turn to pour it.
const turn_seconds: F32 = 6
const pour_start: F32 = 0.3
const pour_share: F32 = 0.4

pub table Addition | grains: Int {
  ginger_oil       | 0
  peanuts          | 130
  coconut          | 160
  sesame           | 3200
}

const additions: [Addition; _] = [
  :coconut, :peanuts, :ginger_oil, :sesame, :ginger_oil, :coconut, :ginger_oil, :sesame, :peanuts,
  :ginger_oil, :coconut, :peanuts, :ginger_oil, :sesame, :ginger_oil, :sesame,
]

// From 0 for loose rice to 1 for the stiffest.
pub fn stiffness(time: F32) -> F32 { saturate((time - 8) / 56) }

// `at` is where the ladle is, from the pan's middle. `reach` goes from 0 to 1 and back as the cook
// holds it out, and `poured` from 0 to 1 as it empties.
pub data Ladle { addition: Addition, at: Vec2, reach: F32, poured: F32 }

// The cook stands on this `side` of the pan, and weaves the ladle from the middle out to the rim.
// Each has their own `style`, which chooses the lines that they pour along.
pub fn ladle(time: F32, side: Vec2, style: u16) -> Ladle? {
  turn = (time / turn_seconds).to_int_clamped(0, 999)
  progress = time / turn_seconds - F32(turn)
  poured = saturate((progress - pour_start) / pour_share)
  luck = random(Int(style) * 1000 + turn)
  weave = sin(poured * (4 + luck * 4) + luck * 90) * 0.75
  Ladle {
    addition: try additions.get(turn),
    at: side.rotate(direction(weave)) * (0.1 + poured * (1.9 - poured * 0.8)),
    reach: smoothstep(0.42, 0.2, abs(progress - 0.5)),
    poured,
  }
}

// Adds what falls from the ladle between two times.
pub fn pour_between(edit batch: Batch, start: F32, end: F32, side: Vec2, style: u16) {
  before = ladle(start, side, style) else return
  after = ladle(end, side, style) else return
  if after.poured <= before.poured { return }
  amount = after.grains_poured() - before.grains_poured()
  (from, to) = (before.at, after.at)
  match after.addition {
    :ginger_oil => batch.drizzle_oil(Trail { from, to, radius: 0.13 })
    :peanuts => batch.scatter(:peanut, amount, Trail { from, to, radius: 0.11 })
    :coconut => batch.scatter(:coconut, amount, Trail { from, to, radius: 0.1 })
    :sesame => batch.scatter(:toasted_sesame, amount, Trail { from, to, radius: 0.035 })
  }
}

fn Ladle.grains_poured(self) -> Int {
  (@poured * F32(@addition.grains)).to_int_clamped(0, @addition.grains)
}

// A fresh pan of rice, dressed with the first of everything in the pattern of a flower.
pub fn fresh_batch(style: u16) -> Batch {
  // However many petals there are, they leave room for every ladle and all of a visitor's sesame.
  claim result.count + additions.sum(addition => addition.grains) + visitor_sesame <= capacity

  var batch = Batch()
  petals = 5 + style % 4
  for k in 0..petals {
    petal = direction(F32(k) * tau / F32(petals))
    gap = direction((F32(k) + 0.5) * tau / F32(petals))
    batch.drizzle_oil(Trail { from: petal * 0.5, to: petal * 1.2, radius: 0.19 })
    batch.scatter(:toasted_sesame, 260, Trail { from: petal * 0.25, to: petal, radius: 0.022 })
    batch.scatter(:peanut, 36, Trail { from: gap * 1.05, to: gap * 1.05, radius: 0.12 })
    batch.scatter(:coconut, 36, Trail { from: gap * 0.1, to: gap * 0.8, radius: 0.05 })
  }

  batch
}
