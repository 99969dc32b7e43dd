// The "Fresh pans" button.
part of visit

// Presses of "Fresh pans" that are less than this many milliseconds apart count as one.
const same_press = 1000.0

// The refill can come between the two halves of a double click, which mustn't cut the new batch. So
// this has the time of the `last` press.
type Presses { last: F64? = none }

// Returns whether this press counts as a new one.
fn Presses.add(edit self, time: F64) -> Bool {
  is_repeat = @last is some(last) and time - last < same_press
  @last = time
  not is_repeat
}
