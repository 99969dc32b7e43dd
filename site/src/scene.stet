// Draws the festival, from the ground up.
import browser
import graphics { Frame }
import shading { Camera2d, transparent }
import ./film
import ./ground
import ./night { Lamp, Night }
import ./yard

pub fn draw(canvas: HTMLCanvasElement, view: Camera2d, time: F32) {
  var frame = Frame.new(canvas)
  night =
    Night.new(edit frame, view, time, yard.hearths.map(at => Lamp { at, reach: 9, power: 2.4 }))
  picture = frame.render_to_texture(frame.width, frame.height, transparent, (edit pass) => {
    pass.camera = view
    pass.fill(pixel => ground.color_at(pixel.position_2d(), night))
  })

  film.develop(frame, picture)
}
