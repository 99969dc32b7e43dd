// The page, which draws the yard on each frame.
import browser
import gpu
import graphics
import ./camera
import ./scene { Scene }

var screen: HTMLCanvasElement? = none
var has_gpu: Bool? = none

// A browser may take its GPU away, as after a long sleep, and then have none for a while.
task find_gpu {
  loop {
    @has_gpu = await gpu.start()
    if @has_gpu == true {
      await gpu.lost()
      @has_gpu = none
    }

    await sleep(2s)
  }
}

task play {
  run while @has_gpu == true and @screen is some(canvas)

  scene = Scene()
  loop {
    now = await Window.next_frame()
    graphics.resize_to_display(canvas)
    aspect = F32(canvas.width) / F32(max(canvas.height, 1))
    scene.draw(canvas, camera.whole_yard(aspect).view(aspect), F32(now / 1000.0))
  }
}

view Page() {
  <main>
    <canvas
      role="img"
      aria-label="A moonlit courtyard, seen from above."
      on.mount={@screen = element}
    ></canvas>
    if @has_gpu == false { <p>"This page needs WebGPU."</p> }
  </main>
}
