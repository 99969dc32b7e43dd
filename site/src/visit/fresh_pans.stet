// The "Fresh pans" button.
part of visit

// Presses of "Fresh pans" that are less than this many milliseconds apart count as one.
const same_press = 1000.0

// The refill can come between the two halves of a double click, which mustn't cut the new batch.
fn Visit.ask_for_fresh_pans(edit self, time: F64) {
  is_repeat = @last_asked_for_pans is some(last) and time - last < same_press
  @last_asked_for_pans = time
  if not is_repeat { @festival.hurry() }
}
