// The gilded pagoda in the middle of the yard, and the terrace where offerings are laid.
import shading { Quad, Rgba, Vec2, abs, fract, noise, rgb, saturate, sin, vec2 }
import ./night { Lamp, Night, toward_moon }
import ./paint { Paint }
import ./shapes { around }
import ./yard

const gold = rgb(1.05, 0.52, 0.05)
const marble = rgb(0.34, 0.36, 0.4)
const lacquer = rgb(0.42, 0.025, 0.02)

pub const floodlight = Lamp { at: Vec2.zero(), reach: 11, power: 0.8 }
pub const quad = Quad.square(Vec2.zero(), yard.terrace_radius + 0.2)

pub fn color_at(at: Vec2, night: Night) -> Rgba {
  var paint = night.blank(at)
  paint_terrace(edit paint)
  paint_steps(edit paint)
  paint_bell(edit paint)

  // The gold shines wherever it's tilted just enough to catch the moon.
  gleam = saturate(1 - (paint.slope - toward_moon * 0.6).length() * 1.3).powi(3)
  shine = (rgb(1.5, 1.25, 0.7) * gleam + paint.color * rgb(0.3, 0.2, 0.1))
    * paint.inside(at.length() - 2.9)
  night.light(paint, at) + shine.with_alpha(0)
}

fn paint_terrace(edit paint: Paint) {
  radius = paint.at.length()
  paint.lay(radius - yard.terrace_radius, marble * (0.8 + noise(paint.at * 5) * 0.3))
  paint.stain(marble * 0.4, paint.inside(abs(around(paint.at, 48).y) - 0.008))
  paint.lay(abs(radius - yard.terrace_radius) - 0.09, lacquer)

  // Each team has a lacquer tray for its offering.
  for pan in yard.pans {
    from_tray = (paint.at - yard.altar(pan)).length()
    paint.lay(from_tray - 0.4, gold)
    paint.lay(from_tray - 0.36, lacquer)
  }
}

// Four octagonal steps, with a ring of small stupas around the lowest.
fn paint_steps(edit paint: Paint) {
  (at, octagon) = (paint.at, around(paint.at, 8).x)
  for step in 0..4 {
    edge = octagon - 3.3 + F32(step) * 0.36
    paint.shadow(edge, 0.22)
    paint.lay(
      edge,
      if step == 0 { lacquer } else { gold * (0.3 + F32(step) * 0.1) },
      at * (saturate(edge * 9 + 1) * 0.25),
    )
  }

  on_stupa = around(at, 24) - vec2(3.25, 0)
  paint.shadow(on_stupa.length() - 0.24, 0.14)
  ribs = 0.85 + sin(on_stupa.length() * 70) * 0.2
  paint.lay(on_stupa.length() - 0.24, gold * ribs, on_stupa.rotate(at.normalize_or_zero()) * 4)
}

// The bell has a collar of lotus petals, and narrows by rings to a jewel at the tip.
fn paint_bell(edit paint: Paint) {
  (at, radius) = (paint.at, paint.at.length())
  paint.ball(Vec2.zero(), 1.85, gold * (0.8 + sin(radius * 60) * 0.04))
  petals = radius - 1.2 + abs(around(at, 20).y) * 1.6
  paint.lay(petals - 0.07, lacquer, at * 0.5)
  paint.lay(petals, gold, at * 0.7)
  paint.lay(
    radius - 0.85,
    gold * (1.25 - fract(radius * 7) * 0.6),
    at.normalize_or_zero() * fract(radius * 7),
  )
  paint.ball(Vec2.zero(), 0.09, rgb(7, 6, 5))
}
