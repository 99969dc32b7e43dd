// Taking a seat among the guests.
part of visit

fn Visit.sit(edit self) {
  if not @festival.sit(@flight.camera.center) { return }
  @head_for(:tour)
  @waits.greeting = greeting_seconds
}
