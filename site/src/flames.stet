// The cooking fires, their sparks, and the candles that line the wall, the aisles and the terrace.
import math { tau }
import shading {
  Quad, Rgb, Rgba, Vec2, direction, exp, fract, noise, random, rgb, saturate, smoothstep, vec2,
}
import ./night { Lamp, Night }
import ./shapes { around, mottle }
import ./yard { pan_radius }

const breeze = vec2(0.96, -0.28)

// `heat` runs from 0 for embers to 1 for a blaze.
pub data Fire { at: Vec2, heat: F32 }

pub fn Fire.lamp(self, time: F32) -> Lamp {
  flicker = 0.88 + noise(vec2(time * 6, @at.x + @at.y)) * 0.24
  Lamp { at: @at, reach: 9, power: (1.9 + @heat * 0.8) * flicker }
}

pub fn Fire.quad(self) -> Quad { Quad.square(@at, pan_radius + 0.95) }

// The pan hides most of a fire. What shows is the ends of its logs, and flames that lick outward.
pub fn Fire.color_at(self, at: Vec2, night: Night) -> Rgba {
  outward = at - @at
  beyond_rim = outward.length() - pan_radius
  var paint = night.blank(around(outward, 15))
  log_end = vec2(pan_radius + 0.25 + noise(outward.normalize_or_zero() * 3 + @at) * 0.3, 0)
  paint.limb(
    Vec2.zero(),
    log_end,
    0.075,
    rgb(0.07, 0.035, 0.02) * (0.4 + noise(paint.at * vec2(6, 70))),
  )
  coals = smoothstep(0.5, 0.8, mottle(at * 22)) * smoothstep(0.45, 0.15, beyond_rim)

  rising = beyond_rim * 2.6 - night.time * 2.2
  tongues = mottle(
    outward.normalize_or_zero() * (8 + noise(at * 4 + night.time) * 0.7)
      + vec2(rising, rising * 0.6)
      + @at
  )
  flame = saturate(tongues * (0.5 + @heat * 0.9) - beyond_rim * 2.1)
  glow = flame_color(flame) + flame_color(coals * (0.2 + tongues * 0.3))
  night.light(paint, at) + glow.with_alpha(0)
}

// A flame goes from red through orange to yellow as it gets hotter.
fn flame_color(heat: F32) -> Rgb { rgb(heat * 3, heat * heat * 1.7, heat.powi(4) * 0.6) }

pub fn Fire.steam_quad(self) -> Quad { Quad.stroke(@at, @at + breeze * 3, 1.6) }

// Steam only shows once it has risen and cooled, so it doesn't hide the marbling.
pub fn Fire.steam_at(self, at: Vec2, night: Night) -> Rgba {
  downwind = shapes.seen_facing(at - @at, breeze)
  drifting = at * 1.5 - breeze * (night.time * 0.9)
  wisps = smoothstep(
    0.45,
    0.9,
    mottle(drifting + direction(noise(at * 1.1 - night.time * 0.25) * 9) * 0.5),
  )
  plume = smoothstep(1.1, 2.3, downwind.x) * smoothstep(4.5, 1.6, downwind.x)
    * smoothstep(1.6, 0.4, downwind.y.abs())
  rgb(0.9, 0.65, 0.45)
    .mix(rgb(0.3, 0.36, 0.5), smoothstep(1, 3, downwind.x))
    .with_alpha(wisps * plume * @heat.powi(2) * 0.2)
}

// A candle's flame, or a spark.
pub data Glint { at: Vec2, radius: F32, power: F32 }

// Sparks have no state, since the time alone says where each one is.
pub fn Fire.sparks(self, time: F32) -> List<Glint> {
  List.filled_by(36, k => {
    lives = time * (0.25 + random(k) * 0.3) + random(k + 50) + @at.x
    (age, bearing) = (fract(lives), F32(k) + lives.floor() * 2.4)
    drift = direction(bearing + age * 5) * (age * 0.25) + breeze * (age * age)
    at = @at + direction(bearing) * (pan_radius + 0.2 + age * 0.8) + drift
    Glint { at, radius: 0.008, power: (1 - age) * @heat }
  })
}

pub fn candles() -> List<Glint> {
  var places =
    ring(Vec2.zero(), yard.terrace_radius, 56) + ring(yard.pond_center, yard.pond_radius + 0.14, 22)
  for bearing in ring(Vec2.zero(), 1, 150) {
    var at = bearing * yard.reach
    for _ in 0..8 { at += bearing * (0.3 - yard.distance_beyond_wall(at)) }
    places.push(at)
  }

  for pan in yard.pans {
    outward = pan.normalize_or_zero()
    for meters in 6..(pan.length() - 2.5).to_int_clamped(0, 99) {
      side = yard.aisle_half_width * (if meters % 2 == 0 { 0.9 } else { -0.9 })
      places.push(vec2(F32(meters), side).rotate(outward))
    }
  }

  places.map(at => Glint { at, radius: 0.04, power: 1 })
}

fn ring(center: Vec2, radius: F32, count: Size) -> List<Vec2> {
  List.filled_by(count, k => center + direction(F32(k) * tau / F32(count)) * radius)
}

pub fn Glint.lamp(self) -> Lamp { Lamp { at: @at, reach: 2, power: 0.6 } }

pub fn Glint.quad(self, night: Night) -> Quad { Quad.square(@at, max(@radius, night.blur) * 4) }

pub fn Glint.color_at(self, at: Vec2, night: Night) -> Rgba {
  // One that's smaller than a pixel is spread out and dimmed, so that it doesn't blink as it moves.
  radius = max(@radius, night.blur)
  distance = (at - @at).length() / radius
  flicker = 0.7 + noise(vec2(night.time * 5, @at.x * 7 + @at.y * 3)) * 0.6
  color =
    rgb(5, 2.6, 0.7) * exp(-distance * distance) + rgb(0.3, 0.1, 0.015) * smoothstep(4, 0, distance)
  (color * (@power * flicker * @radius / radius)).opaque()
}
