// What Enter does. It opens the leaf that's nearest the middle of the picture, unless a button has
// the focus. Then the browser presses that button, and the caption doesn't promise a leaf. Only Tab
// leaves the focus on a button, since one that's clicked or tapped is made to let go.
import browser
import ./input

// For the page's outermost element, which counts as the target when nothing has the focus.
pub fn open_nearest_leaf(event: KeyEvent) {
  is_free = event.target_is_self or document.query_selector("#courtyard:focus") is not none
  if is_free and not event.repeat { input.ask(:open_nearest) }
}

// For `mouseup` anywhere on the page, so that it covers a press that slides off its button. It
// can't be `pointerup`, because a tap focuses its button only after that, with the mouse events
// that the browser then sends.
pub fn unfocus_button() {
  if document.query_selector("button:focus") is some(button) { button.blur() }
}

// The caption's promise. style.css hides it while anything but the picture has the focus, since a
// style rule follows the focus even when no event tells of it.
pub view EnterHint() {
  <span class="enter">" Enter opens the one nearest the middle."</span>
}
