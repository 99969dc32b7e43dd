// A shader builds up a pixel by laying shapes over one another, and lights the result once.
import shading { Rgb, Vec2, black, saturate, smoothstep }
import ./shapes

// `at` is the pixel's place, and `blur` its width. `slope` is the way that the surface leans, and
// is zero where it faces straight up. `color` is already scaled by `coverage`.
pub data Paint {
  at: Vec2,
  blur: F32,
  color: Rgb = black,
  slope: Vec2 = Vec2.zero(),
  coverage: F32 = 0,
}

// How much of the pixel is inside a shape whose edge is this far away.
pub fn Paint.inside(self, distance: F32) -> F32 { saturate(0.5 - distance / @blur) }

pub fn Paint.lay(edit self, distance: F32, color: Rgb, slope: Vec2 = Vec2.zero()) {
  share = @inside(distance)
  @color = @color.mix(color, share)
  @slope = @slope.mix(slope, share)
  @coverage += (1 - @coverage) * share
}

// Colors what's already there, and leaves its shape alone.
pub fn Paint.stain(edit self, color: Rgb, share: F32) {
  @color = @color.mix(color * @coverage, share)
}

// Darkens what's just beside a shape, so that the shape seems to stand above it.
pub fn Paint.shadow(edit self, distance: F32, width: F32) {
  @color *= 1 - 0.5 * smoothstep(width, 0, distance) * saturate(width / @blur)
}

// A rod with round ends.
pub fn Paint.limb(edit self, start: Vec2, end: Vec2, radius: F32, color: Rgb) {
  offset = shapes.from_line(@at, start, end)
  @shadow(offset.length() - radius, radius * 0.5)
  @lay(offset.length() - radius, color, shapes.no_longer_than(offset / radius, 1))
}

pub fn Paint.ball(edit self, center: Vec2, radius: F32, color: Rgb) {
  @limb(center, center, radius, color)
}
