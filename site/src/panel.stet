// The close-up on the page: a leaf, its pan, and what's on it in words.
import browser
import icons { Icon }
import ./close_up { CloseUp, Label }
import ./input
import ./lens

var leaf_canvas: HTMLCanvasElement? = none
var pan_canvas: HTMLCanvasElement? = none

// In the frame that opens a close-up, its canvases aren't on the page yet.
pub fn draw(seen: CloseUp) {
  if @leaf_canvas is some(canvas) and canvas.is_connected { lens.draw_leaf(canvas, seen) }
  if @pan_canvas is some(canvas) and canvas.is_connected { lens.draw_pan(canvas, seen) }
}

pub view Panel(label: Label) {
  <section class="close-up" aria-label="Close-up">
    <h2>{label.owner.title}</h2>
    <button
      aria-label="Close"
      on.click={
        input.ask(:close)
        Window.focus("courtyard")
      }
    >
      <Icon name={icons.x}/>
    </button>
    <canvas
      class="leaf"
      role="img"
      aria-label="The leaf's grains, enlarged"
      on.mount={@leaf_canvas = element}
    ></canvas>
    <canvas
      class="pan"
      role="img"
      aria-label="The whole pan at the cut, with this piece outlined"
      on.mount={@pan_canvas = element}
    ></canvas>
    <p>{label.contents()}</p>
    <p>{label.seasoning()}</p>
  </section>
}
