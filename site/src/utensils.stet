// The long wooden paddles, and the head cook's ladle.
import shading { Quad, Rgb, Rgba, Vec2, mix, noise, rgb, smoothstep, vec2 }
import ./night { Night }
import ./paint { Paint }
import ./shapes

const teak = rgb(0.1, 0.038, 0.012)

pub type Kind = paddle | ladle

// `load` is the color of what's on a blade or in a ladle, and `fullness` runs from 0 to 1.
pub data Utensil {
  kind: Kind,
  tip: Vec2,
  end: Vec2,
  load: Rgb,
  fullness: F32,
  is_held: Bool = false,
}

pub fn Utensil.quad(self) -> Quad { Quad.stroke(@tip, @end, 0.24) }

pub fn Utensil.color_at(self, at: Vec2, night: Night) -> Rgba {
  (along, length) = ((@end - @tip).normalize_or_zero(), (@end - @tip).length())
  var paint = night.blank(shapes.seen_facing(at - @tip, along))

  // The handle rises from the tip, so its shadow falls farther and farther to one side.
  paint.coverage = 0.45 * smoothstep(
    0.08,
    0,
    shapes.from_line(paint.at, Vec2.zero(), vec2(length * 0.8, 0.15)).length(),
  )
  wood = teak * (0.7 + noise(paint.at * vec2(5, 110)) * 0.7)
  paint.limb(vec2(0.1, 0), vec2(length, 0), if @kind == :paddle { 0.03 } else { 0.018 }, wood)
  match @kind {
    :paddle => @paint_blade(edit paint, wood)
    :ladle => {
      paint.ball(Vec2.zero(), 0.115, wood * 0.5)
      paint.ball(
        Vec2.zero(),
        0.001 + @fullness.sqrt() * 0.095,
        @load * (0.6 + noise(paint.at * 90) * 0.8),
      )
    }
  }

  paint.slope = paint.slope.rotate(along)

  // A ring of moonlight marks the blade that a visitor holds.
  if @is_held {
    paint.lay((paint.at.length() - 0.2).abs() - 0.012, rgb(0.04, 0.45, 2))
  }

  night.light(paint, at)
}

// The fuller a blade is, the more of it is hidden under the rice.
fn Utensil.paint_blade(self, edit paint: Paint, wood: Rgb) {
  half_width = mix(0.1, 0.028, smoothstep(0.18, 0.46, paint.at.x))
  outline = shapes.distance_to_box(paint.at - vec2(0.17, 0), vec2(0.31, half_width), 0.028)
  buried = @fullness * 0.14 - 0.17 - paint.at.x + noise(paint.at * 40) * 0.04
  paint.lay(max(outline, buried), wood, vec2(0, paint.at.y * 5))
  paint.stain(@load, paint.inside(max(outline, -buried - 0.06 * noise(paint.at * 70))))
}
