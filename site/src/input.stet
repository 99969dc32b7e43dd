// The canvas, which turns the pointer and the keys into requests for the next frame to handle.
// Enter is in enter.stet.
import browser
import shading { Vec2, vec2 }
import extra/gestures { Motion }
import ./visit { Request, Tool }

pub var screen: HTMLCanvasElement? = none
pub var tool = Tool.paddle
var requests: List<Request> = []
var pointers = gestures.Pointers.new()

pub fn choose(chosen: Tool) { @tool = chosen }

pub fn ask(request: Request) { @requests.push(request) }

pub fn take_requests() -> List<Request> { replace(edit @requests, []) }

fn across(x: F64, y: F64, width: F64, height: F64) -> Vec2 {
  vec2(F32(x / max(width, 1.0)), F32(y / max(height, 1.0)))
}

fn move_view(motion: Motion, width: F64, height: F64) {
  from = across(motion.x - motion.dx, motion.y - motion.dy, width, height)
  ask(:drag_view(from, across(motion.x, motion.y, width, height), F32(motion.scale)))
}

fn place_of(event: PointerEvent) -> Vec2 { across(event.x, event.y, event.width, event.height) }

// A second finger means a pinch, so the first lets go of whatever it held.
fn press(event: PointerEvent) {
  if event.button != 0 { return }
  @pointers.press(event)
  ask(if @pointers.count() == 1 { :press(place_of(event), @tool) } else { :release })
}

fn move(event: PointerEvent) {
  if @pointers.count() == 1 { ask(:point(place_of(event))) }
  if @pointers.move(event) is some(motion) { move_view(motion, event.width, event.height) }
}

// An arrow moves the hand if there's one in a pan, and otherwise the view.
fn press_key(event: KeyEvent) {
  motion = gestures.key(event, 1000.0, 1000.0) else return
  event.prevent_default()
  if motion.scale == 1.0 {
    ask(:nudge_touch(vec2(F32(-motion.dx), F32(-motion.dy)).normalize_or_zero()))
  }

  move_view(motion, 1000.0, 1000.0)
}

pub view Courtyard() {
  <canvas
    id="courtyard"
    role="img"
    aria-label="A moonlit courtyard from above, where teams stir pans of sticky rice in the middle of a crowd."
    on.mount={@screen = element}
    tabindex="0"
    on.keydown={press_key(event)}
    on.keydown.space.prevent={if not event.repeat { ask(:toggle_touch(@tool)) }}
    on.keydown.escape={ask(:release)}
    on.blur={ask(:release)}
    on.pointerdown={press(event)}
    on.pointermove={move(event)}
    on.pointerup={
      if @pointers.lift(event) { ask(:tap(place_of(event))) }
      ask(:release)
    }
    on.pointercancel={
      @pointers.cancel(event)
      ask(:release)
    }
    on.wheel.prevent={move_view(
      gestures.wheel(event, always_zooms: true),
      event.width,
      event.height,
    )}
  ></canvas>
}
