// Coconut palms, which stand outside the wall and sway.
import shading { Quad, Rgba, Vec2, abs, direction, fract, random, rgb, saturate, sin, sqrt, vec2 }
import ./night { Night }
import ./shapes
import ./yard

pub data Palm { at: Vec2, radius: F32, turn: F32 }

pub fn grove() -> List<Palm> {
  planted = List.filled_by(24 * 16, k => Palm {
    at: vec2(F32(k % 24) - 11.5, F32(k / 24) - 7.5) * 3.9 + direction(random(k) * 99) * 1.3,
    radius: 2.1 + random(k + 500) * 1.2,
    turn: random(k + 1000) * 9,
  })

  planted.filter(palm => yard.distance_beyond_wall(palm.at) > palm.radius * 0.35)
}

pub fn Palm.quad(self) -> Quad { Quad.square(@at, @radius) }

pub fn Palm.color_at(self, at: Vec2, night: Night) -> Rgba {
  var paint = night.blank(at)
  outward = (at - @at) / @radius
  along = outward.length()
  for tier in 0..2 {
    bend = along * (F32(tier) * 0.5 - 0.25 + sin(night.time * 0.7 + @turn + F32(tier)) * 0.04)
    on_frond = shapes.around(outward.rotate(direction(@turn + F32(tier) + bend)), 9 - F32(tier) * 2)
    progress = saturate(along * (1 + F32(tier) * 0.35))
    leaflets = abs(fract((on_frond.x - abs(on_frond.y) * 1.2) * 19) - 0.5) * 2
    half_width = sqrt(progress) * (1 - progress * progress) * (0.05 + leaflets * 0.25)
    edge = max(abs(on_frond.y) - half_width, progress - 0.98) * @radius
    green = rgb(0.08, 0.24, 0.07) * (0.35 + F32(tier) * 0.45 + progress * 0.5)
    paint.shadow(edge, 0.12)
    paint.lay(
      edge,
      green,
      outward * 0.7 + outward.normalize_or_zero().perpendicular() * on_frond.y * 4,
    )
  }

  night.light(paint, at)
}
