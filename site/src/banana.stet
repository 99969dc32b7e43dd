// The pieces of banana leaf that portions are served on.
import shading { Quad, Rgba, Vec2, abs, fract, rgb, sin, smoothstep, vec2 }
import ./meal { Leaf }
import ./night { Lamp, Night }
import ./shapes

pub const half_size = vec2(0.165, 0.27)

// A leaf slides under its portion as that's lifted, and is folded away once it's empty.
fn unfolded(leaf: Leaf) -> F32 { leaf.lifted * smoothstep(1, 0.9, leaf.eaten) }

pub fn quad(leaf: Leaf) -> Quad { Quad.square(leaf.at, 0.36 * unfolded(leaf)) }

// It's 0 in the middle of an open leaf, and about 1 at its edge.
pub fn way_to_edge(leaf: Leaf, at: Vec2) -> F32 {
  (shapes.seen_facing(at - leaf.at, leaf.facing) / half_size).length()
}

// A leaf throws a little warmth on the faces around it.
pub fn lamp(leaf: Leaf) -> Lamp {
  Lamp { at: leaf.at, reach: 1.5, power: 0.6 * unfolded(leaf) }
}

// Like the food on it, a leaf has a light of its own.
pub fn color_at(leaf: Leaf, at: Vec2, night: Night) -> Rgba {
  var paint = night.blank(shapes.seen_facing(at - leaf.at, leaf.facing) / max(unfolded(leaf), 0.01))
  (across, along) = (abs(paint.at.x), paint.at.y)
  edge = (across - half_size.x * (1 - abs(along / half_size.y).powi(3))) * 0.8
  paint.coverage = 0.5 * smoothstep(0.05, 0, edge)

  veins = sin((along + across * 0.5) * 260) * smoothstep(0.02, 0.005, night.blur)
  green = rgb(0.012, 0.13, 0.022).mix(rgb(0.04, 0.2, 0.02), fract(leaf.origin.x * 91))
  paint.lay(edge, green * (1 + veins * 0.14 + paint.at.x * 2))
  paint.stain(rgb(0.25, 0.42, 0.07), paint.inside(max(across - 0.005, edge)))

  // The portion stands on a stain of its own oil.
  stain = smoothstep(0.15, 0.09, paint.at.length() + leaf.eaten * 0.15)
  paint.stain(rgb(0.2, 0.1, 0.02), stain)
  paint.color.with_alpha(paint.coverage)
}
