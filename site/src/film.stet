// The last pass, which makes bright things glow and fits the light into what a screen can show.
import graphics { Frame, Texture }
import shading { Rgb, black, direction, exp, smoothstep, sqrt, transparent, vec2 }

const glow_samples = 20

// Turning by this much each time spreads samples evenly around a point.
const golden_angle: F32 = 2.4

pub fn develop(take frame: Frame, scene: Texture) {
  (width, height) = (frame.width.ceil_div(4), frame.height.ceil_div(4))
  bright = frame.render_to_texture(width, height, transparent, (edit pass) => {
    pass.fill(pixel => highlights(pixel.sample(scene, pixel.uv).rgb()))
  })

  softened = blurred(edit frame, bright, 0.008)
  glow = blurred(edit frame, softened, 0.03)
  frame.render_to_screen(black, (edit pass) => pass.fill(pixel => {
    vignette = 1.1 - (pixel.uv - 0.5).length_squared() * 0.8
    light = pixel.sample(scene, pixel.uv).rgb() + pixel.sample(glow, pixel.uv).rgb() * 0.3
    (light * vignette).map(response)
  }))
}

fn highlights(color: Rgb) -> Rgb { color * smoothstep(0.9, 2.2, color.r) }

// `radius` is a share of the picture's height.
fn blurred(edit frame: Frame, picture: Texture, radius: F32) -> Texture {
  reach = vec2(F32(picture.height) / F32(picture.width), 1) * radius
  frame.render_to_texture(
    picture.width,
    picture.height,
    transparent,
    (edit pass) => pass.fill(pixel => {
      var sum = black
      for k in 0..glow_samples {
        offset = direction(F32(k) * golden_angle) * sqrt((F32(k) + 0.5) / F32(glow_samples))
        sum += pixel.sample(picture, pixel.uv + offset * reach).rgb()
      }

      sum / F32(glow_samples)
    }),
  )
}

// Deepens the shadows a little, and lets bright colors fade gently to white.
fn response(amount: F32) -> F32 { (1 - exp(max(amount, 0.00001) * -1.6)).pow(1.15) }
