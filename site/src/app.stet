// The page: it passes requests to the visit, moves it on, and draws it on each frame.
import browser
import gpu
import graphics
import page
import shading { vec2 }
import ./camera { Viewport }
import ./caption { Caption }
import ./close_up { Label }
import ./enter
import ./festival { Festival }
import ./hearing
import ./input { Courtyard }
import ./panel { Panel }
import ./scene { Scene }
import ./sound
import ./story { Story }
import ./toolbar { Toolbar }
import ./visit { Visit }

var has_gpu: Bool? = none
var is_touring = true
var story: Story? = none
var close_up: Label? = none

// A browser may take its GPU away, as after a long sleep, and then have none for a while.
task find_gpu {
  loop {
    @has_gpu = await gpu.start()
    if @has_gpu == true {
      await gpu.lost()
      (@has_gpu, @close_up) = (none, none)
    }

    await sleep(2s)
  }
}

// Fits the canvas to the window, and measures how much of it the caption and the buttons cover.
fn fit(canvas: HTMLCanvasElement) -> Viewport {
  graphics.resize_to_display(canvas)
  size = vec2(F32(max(canvas.client_width, 1)), F32(max(canvas.client_height, 1)))
  Viewport {
    size,
    top: page.rect("header").map(caption => F32(caption.y + caption.height)) else 0,
    bottom: page.rect("nav").map(buttons => size.y - F32(buttons.y)) else 0,
  }
}

fn advance(edit visit: Visit, seconds: F64) {
  for request in input.take_requests() { await visit.handle(request) }
  await visit.pass_time(seconds)
  await visit.cut_a_pan()
}

fn play(canvas: HTMLCanvasElement, seed: Int) {
  // What was asked of the last night, such as a seat, isn't asked of this one.
  _ = input.take_requests()
  scene = Scene()
  festival = Festival(seed)

  // The caption and the buttons go up first, so that the opening view can keep clear of them.
  (@story, @close_up) = (Story.of(festival, 0), none)
  var last_frame = await Window.next_frame()
  var visit = Visit(festival, fit(canvas))
  if Window.matches_media("(prefers-reduced-motion: reduce)") { await visit.handle(:show_yard) }

  loop {
    now = await Window.next_frame()

    // A hidden tab gets no frames, so the gap is limited.
    seconds = min((now - last_frame) / 1000.0, 0.25)
    last_frame = now
    await advance(edit visit, seconds)
    sound.play(hearing.in_last(seconds, visit.festival, visit.watched_team()))
    visit.viewport = fit(canvas)
    scene.draw(canvas, visit.festival, visit.view())
    if visit.close_up is some(seen) { panel.draw(seen) }
    @close_up = visit.close_up?.label
    @is_touring = visit.is_touring()
    @story = Story.of(visit.festival, visit.watched_team())
  }
}

// The seed is in the address, so that a night can be shared.
view Page(edit seed: Int = 1) at "/" {
  task run_festival {
    run while @has_gpu == true and input.screen is some(canvas)
    restart on @seed

    await play(canvas, @seed)
  }

  // This element hears a key wherever the focus is.
  <main
    class="dark"
    on.keydown.escape={input.ask(:close)}
    on.keydown.enter={enter.open_nearest_leaf(event)}
    on.mouseup={enter.unfocus_button()}
  >
    <Courtyard/>
    if @has_gpu == false {
      <p class="notice">"This page needs WebGPU."</p>
    } else if @story is some(story) {
      <Caption story={story}/>
      <div class="above-buttons" aria-live="polite">
        if @close_up is some(label) { <Panel label={label}/> }
      </div>
      <Toolbar
        story={story}
        is_touring={@is_touring}
        on.new_crowd={@seed = 2 + Random.below(1_000_000)}
      />
    }
  </main>
}
