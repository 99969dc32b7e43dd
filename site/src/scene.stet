// Draws the festival, from the ground up.
import browser
import gpu
import graphics { Frame, RenderPass }
import shading { Camera2d, Vec2, transparent }
import ./cooks
import ./festival { Festival }
import ./figure { Figure }
import ./hearth { Hearth }
import ./htamane { Pan }
import ./film
import ./flames { Fire, Glint }
import ./ground
import ./night { Lamp, Night }
import ./onlookers
import ./pagoda
import ./palms { Palm }
import ./yard

// The things that are the same on every night.
pub type Scene { palms: gpu.Buffer<Palm>, candles: List<Glint> }

pub fn Scene.new() -> Scene {
  Scene { palms: gpu.Buffer.of(palms.grove()), candles: flames.candles() }
}

pub fn Scene.draw(self, canvas: HTMLCanvasElement, festival: Festival, view: Camera2d) {
  time = F32(festival.time)
  var frame = Frame.new(canvas)
  fires = yard.hearths.map(at => Fire { at, heat: 1 })
  floodlight = Lamp { at: Vec2.zero(), reach: 11, power: 0.8 }
  lamps = fires.map(fire => fire.lamp(time))
    + @candles.map(candle => candle.lamp())
    + [floodlight]
    + onlookers.clap_lamps(festival)
  night = Night.new(edit frame, view, time, lamps)
  picture = frame.render_to_texture(frame.width, frame.height, transparent, (edit pass) => {
    pass.camera = view
    @draw_yard(edit pass, night)
    draw_fires(edit pass, fires, night)
    draw_pans(edit pass, festival.hearths, night)
    draw_figures(edit pass, onlookers.figures(festival, night), night)
    draw_cooks(edit pass, festival.hearths, night)
    draw_glints(edit pass, fires.flat_map(fire => fire.sparks(time)), night)
  })

  film.develop(frame, picture)
}

fn Scene.draw_yard(self, edit pass: RenderPass, night: Night) {
  pass.fill(pixel => ground.color_at(pixel.position_2d(), night))
  pass.draw_quads(
    gpu.Buffer.of([pagoda.quad]),
    :premultiplied,
    quad => quad,
    (pixel, _) => pagoda.color_at(pixel.position_2d(), night),
  )
  draw_glints(edit pass, @candles, night)
  pass.draw_quads(
    @palms,
    :premultiplied,
    palm => palm.quad(),
    (pixel, palm) => palm.color_at(pixel.position_2d(), night),
  )
}

fn draw_fires(edit pass: RenderPass, fires: [Fire], night: Night) {
  pass.draw_quads(
    gpu.Buffer.of(fires),
    :premultiplied,
    fire => fire.quad(),
    (pixel, fire) => fire.color_at(pixel.position_2d(), night),
  )
}

fn draw_glints(edit pass: RenderPass, glints: [Glint], night: Night) {
  pass.draw_quads(
    gpu.Buffer.of(glints),
    :add,
    glint => glint.quad(night),
    (pixel, glint) => glint.color_at(pixel.position_2d(), night),
  )
}

fn draw_pans(edit pass: RenderPass, hearths: [Hearth], night: Night) {
  pans = hearths.map(hearth => Pan { at: hearth.at, paste: yard.pan_radius })
  pass.draw_quads(
    gpu.Buffer.of(pans),
    :premultiplied,
    pan => pan.quad(),
    (pixel, pan) => pan.color_at(pixel.position_2d(), night),
  )
  for hearth in hearths {
    if night.can_see(hearth.at, yard.pan_radius) {
      htamane.draw_batch(edit pass, hearth.batch, hearth.at, night)
    }
  }
}

fn draw_cooks(edit pass: RenderPass, hearths: [Hearth], night: Night) {
  pass.draw_quads(
    gpu.Buffer.of(hearths.flat_map(cooks.utensils_of)),
    :premultiplied,
    utensil => utensil.quad(),
    (pixel, utensil) => utensil.color_at(pixel.position_2d(), night),
  )
  draw_figures(edit pass, hearths.flat_map(hearth => cooks.figures(hearth, night.time)), night)
}

fn draw_figures(edit pass: RenderPass, figures: [Figure], night: Night) {
  pass.draw_quads(
    gpu.Buffer.of(figures),
    :premultiplied,
    figure => figure.quad(),
    (pixel, figure) => figure.color_at(pixel.position_2d(), night),
  )
}
