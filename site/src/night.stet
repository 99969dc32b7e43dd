// Moonlight and firelight. Everything is lit by `Night.light`, which makes it all look like one
// place.
import gpu
import graphics { Frame, Texture }
import shading {
  Camera2d, Quad, Rgb, Rgba, Vec2, rgb, rgba, saturate, smoothstep, tanh, transparent, vec2,
}
import ./paint { Paint }
import ./shapes

pub const moonlight = rgb(0.15, 0.22, 0.46)
pub const firelight = rgb(1, 0.5, 0.17)
const gold_haze = rgb(0.26, 0.11, 0.012)
pub const toward_moon = vec2(0.6, -0.8)

// Anything that lights what's around it, out to `reach`. `haze` also gilds the air near it.
pub data Lamp { at: Vec2, reach: F32, power: F32, haze: F32 = 0 }

// What every shader needs to know about this frame. `blur` is a pixel's width in meters.
// `lamplight` covers the view. Its red is how much light falls on each place, its green and blue
// are the way that it comes from, and its alpha is the haze.
pub data Night { time: F32, view: Camera2d, blur: F32, lamplight: Texture }

pub fn Night.new(edit frame: Frame, view: Camera2d, time: F32, lamps: List<Lamp>) -> Night {
  lamplight = frame.render_to_texture(
    frame.width.ceil_div(4),
    frame.height.ceil_div(4),
    transparent,
    (edit pass) => {
      pass.camera = view
      pass.draw_quads(
        gpu.Buffer.of(lamps),
        :sum,
        lamp => Quad.square(lamp.at, lamp.reach),
        (pixel, lamp) => lamp.light_at(pixel.position_2d()),
      )
    },
  )

  Night { time, view, blur: view.size.y / F32(frame.height), lamplight }
}

fn Lamp.light_at(self, at: Vec2) -> Rgba {
  distance = (@at - at).length() / @reach
  amount = @power * smoothstep(1, 0.4, distance) / (1 + distance * distance * 22)
  toward = (@at - at).normalize_or_zero() * amount
  rgba(amount, toward.x, toward.y, @haze * smoothstep(0.7, 0, distance))
}

pub fn Night.can_see(self, at: Vec2, radius: F32) -> Bool {
  shapes.distance_to_box(at - @view.top_left - @view.size / 2, @view.size / 2, 0) < radius
}

pub fn Night.blank(self, at: Vec2) -> Paint { Paint { at, blur: @blur } }

// The paint as it looks at this place in the yard, for the blend :premultiplied.
pub fn Night.light(self, paint: Paint, at: Vec2) -> Rgba {
  lamplight = @lamplight.sample((at - @view.top_left) / @view.size)

  // The higher the viewer is, the more air there is to look through.
  haze = gold_haze * (tanh(lamplight.a * lamplight.a) * smoothstep(0, 26, @view.size.y))
  (paint.color * light_on(paint.slope, lamplight) + haze * paint.coverage).with_alpha(
    paint.coverage
  )
}

fn light_on(slope: Vec2, lamplight: Rgba) -> Rgb {
  openness = 1 - 0.3 * saturate(slope.length_squared())
  warmth = max(lamplight.r * openness + slope.dot(lamplight.gb()) * 0.6, 0)

  // An eye gets used to a bright fire, so the light is whiter where there's more of it.
  moonlight * max(openness + slope.dot(toward_moon) * 0.7, 0.15)
    + firelight.mix(rgb(1, 0.64, 0.27), saturate(warmth * 0.8)) * warmth
}
