// When the tour runs, and when it waits for the visitor. Its shots are in tour.stet.
part of visit

// After a visitor has touched a pan, the tour waits this long for them to see what comes of it.
const lingering_seconds: F32 = 14

// The tour takes this long to go to a visitor who has sat down, and look at them.
const greeting_seconds: F32 = 6

// How many seconds are left of each wait. While it's `lingering` over a pan that's been touched,
// the camera keeps still. While it's `greeting` someone who has just sat down, it shows them.
type Waits { lingering: F32 = 0, greeting: F32 = 0 }

// The lingering starts over for as long as a hand is in a pan.
fn Waits.count_down(edit self, seconds: F32, has_hand_in_pan: Bool) {
  @lingering = if has_hand_in_pan { lingering_seconds } else { max(@lingering - seconds, 0) }
  @greeting = max(@greeting - seconds, 0)
}

pub fn Visit.is_touring(self) -> Bool { @flight.aim == :tour }

// It's none while the tour waits for a close-up to be closed.
fn Visit.tour_shot(self) -> Camera? {
  if @close_up is not none { return none }
  tour.shot(@festival, @viewport, @waits.greeting > 0)
}
