// The brick paving, the wall around it, and the lotus pond that shows the moon.
import shading { Rgb, Vec2, abs, direction, exp, floor, fract, noise, rgb, sin, smoothstep, vec2 }
import ./night { Night, moonlight, toward_moon }
import ./paint { Paint }
import ./shapes { mottle, random_in_cell }
import ./yard

const plaster = rgb(0.7, 0.67, 0.62)
const lily_spacing: F32 = 0.72

pub fn color_at(at: Vec2, night: Night) -> Rgb {
  var paint = night.blank(at)
  beyond_wall = yard.distance_beyond_wall(at)
  if beyond_wall > 0.3 {
    paint.lay(-1, rgb(0.03, 0.06, 0.04) * (0.4 + mottle(at * 0.8)))
  } else {
    pave(edit paint)
  }

  paint.shadow(abs(beyond_wall - 0.3) - 0.3, 0.6)
  paint.lay(abs(beyond_wall - 0.3) - 0.3, plaster * 0.45)

  in_pond = at - yard.pond_center
  if in_pond.length() > yard.pond_radius + 0.8 { return night.light(paint, at).rgb() }
  paint.ball(yard.pond_center, yard.pond_radius + 0.28, plaster)
  night.light(paint, at)
    .rgb()
    .mix(pond_at(in_pond, night), paint.inside(in_pond.length() - yard.pond_radius))
}

fn pave(edit paint: Paint) {
  at = paint.at
  row = at.y / 0.17
  brick = vec2(at.x / 0.34 + floor(row) * 0.5, row)
  to_joint = min((0.5 - abs(fract(brick.x) - 0.5)) * 0.34, (0.5 - abs(fract(row) - 0.5)) * 0.17)
  wear = 0.6 + mottle(at * 1.1) * 0.55 + noise(at * 37) * 0.2
  paint.lay(
    -1,
    rgb(0.045, 0.025, 0.024).mix(rgb(0.062, 0.045, 0.042), random_in_cell(brick)) * wear,
  )
  paint.stain(rgb(0.02, 0.015, 0.02), paint.inside(to_joint - 0.006) * 0.7)
  paint.stain(rgb(0.2, 0.17, 0.15) * wear, paint.inside(yard.distance_to_aisle(at)) * 0.7)

  // Each fire has a bed of sand and ash.
  var to_pan: F32 = 100
  for pan in yard.pans { to_pan = min(to_pan, (at - pan).length()) }
  paint.stain(rgb(0.05, 0.026, 0.016) * wear, smoothstep(3.2, 2.8, to_pan + wear * 0.5))

  // The moon throws the pagoda's shadow across the yard.
  paint.shadow(shapes.from_line(at, Vec2.zero(), toward_moon * -5).length() - 2, 1)
}

// `at` is measured from the middle of the pond.
fn pond_at(at: Vec2, night: Night) -> Rgb {
  ripple = vec2(sin(at.y * 9 + night.time * 1.3 + noise(at * 2) * 5), sin(at.x * 6 - night.time))
  on_moon = (at - toward_moon * 0.35 + ripple * 0.014) / 1.2
  seas = 1 - 0.62 * smoothstep(0.42, 0.68, mottle(on_moon * 1.7 + 7))
  moon = rgb(1.5, 1.5, 1.4) * seas * smoothstep(1.02, 0.98, on_moon.length())
  water = moonlight * (0.06 + exp(-on_moon.length() * 1.5) * (2.2 + ripple.x * 0.4)) + moon

  lily = night.light(lily_at(at, night.blur), at + yard.pond_center)
  water * (1 - lily.a) + lily.rgb()
}

// Lilies grow around the edge of the pond, and some are in flower.
fn lily_at(at: Vec2, blur: F32) -> Paint {
  luck = random_in_cell(at / lily_spacing)
  center = ((at / lily_spacing).map(floor) + 0.5) * lily_spacing + direction(luck * 90) * 0.07
  var paint = Paint { at: (at - center).rotate(direction(luck * 50)), blur }
  if not (1.7 + luck < center.length() < yard.pond_radius - 0.2) { return paint }

  notch = paint.at.x * 0.2 - abs(paint.at.y)
  paint.lay(max(paint.at.length() - 0.29 + luck * 0.1, notch), rgb(0.25, 0.6, 0.18), paint.at * -2)
  if fract(luck * 13) < 0.3 {
    paint.at = shapes.around(paint.at, 9)
    paint.limb(Vec2.zero(), vec2(0.13, 0), 0.04, rgb(5, 1.6, 1.3))
    paint.ball(Vec2.zero(), 0.04, rgb(6, 3, 0.3))
  }

  paint
}
