// Draws a close-up's two pictures. Both show the grains just where they lay in the pan.
import browser
import graphics { Frame, RenderPass }
import shading { Vec2, rgba, vec2 }
import ./banana
import ./camera { Camera }
import ./close_up { CloseUp }
import ./film
import ./htamane { Pan }
import ./markers
import ./meal { Leaf }
import ./night { Lamp, Night }
import ./yard { pan_radius }

const backdrop = rgba(0.006, 0.006, 0.012, 1)

// A sliver of coconut reaches this far from its middle.
const overhang: F32 = 0.045

// The leaf fills the picture, whatever the size of the portion on it.
pub fn draw_leaf(canvas: HTMLCanvasElement, seen: CloseUp) {
  camera = Camera { center: seen.middle, span: (seen.reach + overhang) * 2 }
  take_picture(canvas, camera, (edit pass, night) => {
    leaf = Leaf { origin: seen.middle, at: Vec2.zero(), facing: vec2(0, 1), lifted: 1 }
    size = vec2(banana.half_size.y, banana.half_size.x) * 2.04
    pass.fill_with_alpha(
      :premultiplied,
      pixel => banana.color_at(leaf, (pixel.uv - 0.5) * size, night),
    )
    htamane.draw_as_cut(edit pass, seen.morsels, 1, night)
  })
}

pub fn draw_pan(canvas: HTMLCanvasElement, seen: CloseUp) {
  (pan, piece) = (Pan { at: Vec2.zero(), paste: pan_radius }, seen.piece)
  take_picture(
    canvas,
    Camera { center: pan.at, span: (pan_radius + 0.14) * 2 },
    (edit pass, night) => {
      pass.fill_with_alpha(:premultiplied, pixel => pan.color_at(pixel.position_2d(), night))
      htamane.draw_as_cut(edit pass, seen.pan, 0, night)

      // The line runs just outside the piece, so that it hides none of it.
      width = max(night.blur * 1.5, 0.018)
      pass.fill_with_alpha(
        :premultiplied,
        pixel => markers.line(piece.distance_to(pixel.position_2d()) - width, width, night),
      )
    },
  )
}

fn take_picture(canvas: HTMLCanvasElement, camera: Camera, draw: fn(edit RenderPass, Night)) {
  graphics.resize_to_display(canvas)
  var frame = Frame.new(canvas)
  view = camera.view(F32(frame.width) / F32(frame.height))
  night = Night.new(edit frame, view, 0, [Lamp { at: camera.center, reach: 9, power: 1.5 }])
  picture = frame.render_to_texture(frame.width, frame.height, backdrop, (edit pass) => {
    pass.camera = view
    draw(edit pass, night)
  })

  film.develop(frame, picture)
}
