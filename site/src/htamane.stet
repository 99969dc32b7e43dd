// How the pans and their grains look.
import gpu
import graphics { RenderPass }
import shading { Quad, Rgb, Rgba, Vec2, Vec4, fract, mix, noise, rgb, saturate, smoothstep, vec2 }
import ./grains { Batch, Grain, Ingredient }
import ./meal { Leaf, Morsel }
import ./night { Night, toward_moon }
import ./yard { pan_radius }

// The food has a light of its own, so that it looks as good far out in the crowd as by the fire.
const food_light = rgb(1.05, 0.86, 0.62)
const plain_rice = rgb(0.9, 0.69, 0.45)
const golden_rice = rgb(0.98, 0.62, 0.28)
const oiled_rice = rgb(0.5, 0.15, 0.008)

// `paste` is the radius of the starch that shows between the grains.
pub data Pan { at: Vec2, paste: F32 }

pub fn Pan.quad(self) -> Quad { Quad.square(@at, pan_radius + 0.2) }

pub fn Pan.color_at(self, at: Vec2, night: Night) -> Rgba {
  var paint = night.blank(at - @at)
  radius = paint.at.length()
  iron = rgb(0.016, 0.014, 0.016) * (0.6 + noise(vec2(radius * 50, 0) + paint.at * 2) * 0.8)
  paint.lay(radius - pan_radius - 0.05, iron, paint.at * -0.6)
  paint.lay(radius - @paste, rgb(0.17, 0.095, 0.03))
  paint.ball(paint.at.normalize_or_zero() * (pan_radius + 0.07), 0.06, iron * 1.6)
  night.light(paint, at)
}

// Half of a grain's length and width, in meters. They're larger than life, so that they can be
// seen.
table half_size(kind: Ingredient) -> Vec2 {
  :rice                            => vec2(0.0165, 0.0072)
  :peanut                          => vec2(0.027, 0.017)
  :coconut                         => vec2(0.052, 0.011)
  :toasted_sesame or :black_sesame => vec2(0.009, 0.0052)
}

// What's been in the pan for a while is worked into the rice, which leaves the newest lines
// clearest.
fn worked_in(grain: Grain) -> F32 {
  if grain.kind is :rice | :black_sesame { 0 } else { smoothstep(14, 42, grain.age) }
}

fn color_of(grain: Grain) -> Rgb {
  fresh = match grain.kind {
    :rice => plain_rice
      .mix(golden_rice, saturate(grain.age / 70))
      .mix(oiled_rice, smoothstep(0.15, 0.6, grain.oil))
    :peanut => rgb(0.22, 0.035, 0.012).mix(rgb(0.45, 0.15, 0.03), fract(grain.luck * 7).powi(2))
    :coconut => rgb(1.3, 1.4, 1.6)
    :toasted_sesame => rgb(0.07, 0.016, 0.005)
    :black_sesame => rgb(0.008, 0.008, 0.014)
  }

  coating = worked_in(grain) * (if grain.kind == :peanut { 0.15 } else { 0.5 })
  fresh.mix(golden_rice * 0.85, coating) * food_light * (0.85 + fract(grain.luck * 31) * 0.3)
}

// The mass is a low dome, with the blades' furrows in it and the rim's shadow around it.
fn light_in_pan(grain: Grain) -> F32 {
  relief = (grain.slope * 1.1 + grain.at * 0.14).dot(toward_moon).clamp(-0.6, 0.6)
  (1 + relief) * (1 - smoothstep(0.75, pan_radius + 0.15, grain.at.length()) * 0.55)
}

// One corner of the quad that a grain is cut from. `spot` runs from (-1, -1) to (1, 1) across it,
// `blur` is a pixel's width on that scale, and `curl` bends it.
data Speck { spot: Vec2, color: Rgb, blur: F32, curl: F32 }

// There are so many grains that they're drawn as one list of triangles, with six corners to each.
fn corner_spot(number: u32) -> Vec2 {
  corner = number % 6
  vec2(if corner % 2 == 1 { 1 } else { -1 }, if corner == 2 or corner >= 4 { 1 } else { -1 })
}

// `at` is where the grain is in the yard. `lifted` goes from 0 to 1 as it leaves the pan.
fn corner_of(
  grain: Grain,
  spot: Vec2,
  at: Vec2,
  scale: F32,
  lifted: F32,
  night: Night,
) -> (Vec4, Speck) {
  size =
    half_size(grain.kind) * (0.85 + fract(grain.luck * 17) * 0.3 - worked_in(grain) * 0.25) * scale
  curl: F32 = if grain.kind == :coconut { 0.8 } else { 0 }
  speck = Speck {
    spot,
    color: color_of(grain) * mix(light_in_pan(grain), 1, lifted),
    blur: night.blur / size.y,
    curl,
  }

  (night.view.project(at + (spot * size).rotate(grain.axis())), speck)
}

fn Speck.shade(self) -> Rgba {
  distance = vec2(@spot.x, @spot.y * (1 + @curl) + @curl * (@spot.x * @spot.x * 2.4 - 1)).length()

  // A grain is only given a round, glossy shape once it's large enough to show one.
  detail = smoothstep(1.2, 0.25, @blur)
  gloss = smoothstep(0.45, 0.1, (@spot - vec2(0.2, -0.3)).length()) * 0.12
  color = @color * mix(1, 1.2 - distance.powi(3) * 0.55, detail) + gloss * detail
  color.with_alpha(saturate((1 - distance) / @blur + mix(0.7, 0.2, detail)))
}

// `spread` goes from 0 to 1 as fresh rice is poured in and runs out to the rim.
pub fn draw_batch(edit pass: RenderPass, batch: Batch, pan: Vec2, spread: F32, night: Night) {
  pass.draw(
    :triangles,
    batch.count * 6,
    1,
    :alpha,
    (number, _) => {
      grain = try batch.grains.items().get(u32.wrap(number) / 6)

      // A grain that's still falling is nearer to the viewer, and so looks larger.
      nearness = 1 + smoothstep(0.3, 0, grain.age)
      corner_of(grain, corner_spot(u32.wrap(number)), pan + grain.at * spread, nearness, 0, night)
    },
    (_, speck, _) => speck.shade(),
  )
}

// The portions that have been lifted pass over people's heads, so they're drawn apart from those
// that are still in the pan.
pub fn draw_portions(
  edit pass: RenderPass,
  morsels: gpu.Buffer<Morsel>,
  leaves: gpu.Buffer<Leaf>,
  are_lifted: Bool,
  night: Night,
) {
  pass.draw(
    :triangles,
    morsels.size * 6,
    1,
    :alpha,
    (number, _) => {
      morsel = try morsels.items().get(u32.wrap(number) / 6)
      leaf = try leaves.items().get(morsel.portion)
      if (leaf.lifted > 0) != are_lifted or is_eaten(morsel.grain, leaf) { return none }
      at = leaf.place_of(morsel.grain)
      corner_of(morsel.grain, corner_spot(u32.wrap(number)), at, leaf.scale(), leaf.lifted, night)
    },
    (_, speck, _) => speck.shade(),
  )
}

// Each grain is where it lay in a pan at the origin. `lifted` only chooses how it's lit.
pub fn draw_as_cut(edit pass: RenderPass, morsels: gpu.Buffer<Morsel>, lifted: F32, night: Night) {
  pass.draw(
    :triangles,
    morsels.size * 6,
    1,
    :alpha,
    (number, _) => {
      morsel = try morsels.items().get(u32.wrap(number) / 6)
      corner_of(morsel.grain, corner_spot(u32.wrap(number)), morsel.grain.at, 1, lifted, night)
    },
    (_, speck, _) => speck.shade(),
  )
}

// People nibble from the edge inward.
fn is_eaten(grain: Grain, leaf: Leaf) -> Bool {
  leaf.eaten > max(0.85 - (grain.at - leaf.origin).length() * 10, 0.05)
}
