// Draws the festival, from the ground up.
import browser
import gpu
import graphics { Frame, RenderPass }
import shading { Camera2d, transparent }
import ./banana
import ./cooks
import ./festival { Festival }
import ./figure { Figure }
import ./film
import ./flames { Fire, Glint }
import ./ground
import ./hearth { Hearth }
import ./htamane { Pan }
import ./markers { Marker }
import ./meal { Leaf, Morsel }
import ./night { Lamp, Night }
import ./onlookers
import ./pagoda
import ./palms { Palm }
import ./yard

// The things that are the same on every night.
pub type Scene { palms: gpu.Buffer<Palm>, candles: List<Glint> }

pub fn Scene.new() -> Scene {
  Scene { palms: gpu.Buffer.of(palms.grove()), candles: flames.candles() }
}

pub fn Scene.draw(self, canvas: HTMLCanvasElement, festival: Festival, view: Camera2d) {
  time = F32(festival.time)
  var frame = Frame.new(canvas)
  fires = festival.hearths.map(hearth => Fire { at: hearth.at, heat: 1 - hearth.rest * 0.65 })
  night = Night.new(edit frame, view, time, @lamps(festival, fires))
  picture = frame.render_to_texture(frame.width, frame.height, transparent, (edit pass) => {
    pass.camera = view
    @draw_yard(edit pass, night)
    draw_fires(edit pass, fires, night)
    draw_pans(edit pass, festival.hearths, night)
    draw_figures(edit pass, onlookers.figures(festival, night), night)
    draw_cooks(edit pass, festival.hearths, night)
    draw_markers(edit pass, markers.all(festival, night), night)
    draw_meals(edit pass, festival.hearths, night)
    draw_air(edit pass, fires, night)
  })

  film.develop(frame, picture)
}

fn Scene.lamps(self, festival: Festival, fires: [Fire]) -> List<Lamp> {
  var lamps = @candles.map(candle => candle.lamp())
  lamps.push(pagoda.floodlight)
  lamps += fires.map(fire => fire.lamp(F32(festival.time)))
  lamps += onlookers.clap_lamps(festival)
  for hearth in festival.hearths {
    if hearth.meal is some(meal) {
      lamps += meal.leaves.filter(leaf => leaf.lifted > 0).map(banana.lamp)
    }
  }

  lamps
}

fn Scene.draw_yard(self, edit pass: RenderPass, night: Night) {
  pass.fill(pixel => ground.color_at(pixel.position_2d(), night))
  pass.draw_quads(
    gpu.Buffer.of([pagoda.quad]),
    :premultiplied,
    quad => quad,
    (pixel, _) => pagoda.color_at(pixel.position_2d(), night),
  )
  draw_glints(edit pass, @candles, night)
  pass.draw_quads(
    @palms,
    :premultiplied,
    palm => palm.quad(),
    (pixel, palm) => palm.color_at(pixel.position_2d(), night),
  )
}

fn draw_fires(edit pass: RenderPass, fires: [Fire], night: Night) {
  pass.draw_quads(
    gpu.Buffer.of(fires),
    :premultiplied,
    fire => fire.quad(),
    (pixel, fire) => fire.color_at(pixel.position_2d(), night),
  )
}

fn draw_air(edit pass: RenderPass, fires: [Fire], night: Night) {
  pass.draw_quads(
    gpu.Buffer.of(fires),
    :alpha,
    fire => fire.steam_quad(),
    (pixel, fire) => fire.steam_at(pixel.position_2d(), night),
  )
  draw_glints(edit pass, fires.flat_map(fire => fire.sparks(night.time)), night)
}

fn draw_glints(edit pass: RenderPass, glints: [Glint], night: Night) {
  pass.draw_quads(
    gpu.Buffer.of(glints),
    :add,
    glint => glint.quad(night),
    (pixel, glint) => glint.color_at(pixel.position_2d(), night),
  )
}

fn draw_pans(edit pass: RenderPass, hearths: [Hearth], night: Night) {
  pans = hearths.map(hearth => Pan {
    at: hearth.at,
    paste: hearth.spread() * (yard.pan_radius + 0.15) - 0.15,
  })

  pass.draw_quads(
    gpu.Buffer.of(pans),
    :premultiplied,
    pan => pan.quad(),
    (pixel, pan) => pan.color_at(pixel.position_2d(), night),
  )
  for hearth in hearths {
    if not night.can_see(hearth.at, yard.pan_radius) { continue }
    if hearth.meal is some(meal) {
      htamane.draw_portions(edit pass, meal.morsels, gpu.Buffer.of(meal.leaves), false, night)
    } else {
      htamane.draw_batch(edit pass, hearth.batch, hearth.at, hearth.spread(), night)
    }
  }
}

fn draw_markers(edit pass: RenderPass, rings: [Marker], night: Night) {
  if rings.is_empty() { return }
  pass.draw_quads(
    gpu.Buffer.of(rings),
    :premultiplied,
    marker => marker.quad(),
    (pixel, marker) => marker.color_at(pixel.position_2d(), night),
  )
}

fn draw_meals(edit pass: RenderPass, hearths: [Hearth], night: Night) {
  for hearth in hearths {
    if hearth.last_offering is some(offering) {
      draw_leaves(edit pass, offering.morsels, [offering.leaf], night)
    }

    if hearth.meal is some(meal) { draw_leaves(edit pass, meal.morsels, meal.leaves, night) }
  }
}

fn draw_leaves(edit pass: RenderPass, morsels: gpu.Buffer<Morsel>, leaves: [Leaf], night: Night) {
  if not leaves.any(leaf => leaf.lifted > 0 and night.can_see(leaf.at, 0.5)) { return }
  on_gpu = gpu.Buffer.of(leaves)
  pass.draw_quads(
    on_gpu,
    :premultiplied,
    leaf => banana.quad(leaf),
    (pixel, leaf) => banana.color_at(leaf, pixel.position_2d(), night),
  )
  htamane.draw_portions(edit pass, morsels, on_gpu, true, night)
}

fn draw_cooks(edit pass: RenderPass, hearths: [Hearth], night: Night) {
  pass.draw_quads(
    gpu.Buffer.of(hearths.flat_map(cooks.utensils_of)),
    :premultiplied,
    utensil => utensil.quad(),
    (pixel, utensil) => utensil.color_at(pixel.position_2d(), night),
  )
  draw_figures(edit pass, hearths.flat_map(hearth => cooks.figures(hearth, night.time)), night)
}

fn draw_figures(edit pass: RenderPass, figures: [Figure], night: Night) {
  pass.draw_quads(
    gpu.Buffer.of(figures),
    :premultiplied,
    figure => figure.quad(),
    (pixel, figure) => figure.color_at(pixel.position_2d(), night),
  )
}
