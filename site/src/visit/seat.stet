// Taking a seat among the guests.
part of visit

fn Visit.sit(edit self) {
  if not @festival.sit(@camera.center) { return }
  @head_for(:tour)
  @greeting = greeting_seconds
}
