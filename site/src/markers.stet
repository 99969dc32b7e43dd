// The green lines that pick out the visitor, and a piece of a pan.
import shading { Quad, Rgba, Vec2, abs, rgb }
import ./festival { Festival }
import ./night { Night }

const jade = rgb(0.03, 1.3, 0.3)

// `width` is that of its line.
pub data Marker { at: Vec2, radius: F32, width: F32 }

// There's a ring around the visitor, and one where their portion will be cut. From far away, the
// first keeps its size in the picture.
pub fn all(festival: Festival, night: Night) -> List<Marker> {
  visitor = festival.crowd.visitor() else return []
  span = min(night.view.size.x, night.view.size.y)
  seat = Marker { at: visitor.at, radius: max(0.36, span * 0.022), width: max(0.025, span * 0.006) }
  ring = festival.visitors_ring() else return [seat]
  [seat, Marker { at: ring, radius: 0.15, width: max(0.016, span * 0.003) }]
}

pub fn Marker.quad(self) -> Quad { Quad.square(@at, @radius + @width * 2) }

pub fn Marker.color_at(self, at: Vec2, night: Night) -> Rgba {
  line((at - @at).length() - @radius, @width, night)
}

// The color at this distance from a line. Its dark edges show it on rice as well as on the crowd.
pub fn line(distance: F32, width: F32, night: Night) -> Rgba {
  var paint = night.blank(Vec2.zero())
  paint.lay(abs(distance) - width, jade * 0.01)
  paint.lay(abs(distance) - width / 2, jade)
  paint.color.with_alpha(paint.coverage)
}
