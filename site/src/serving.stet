// The order in which a pan's portions go out. Portion 0 is the offering, and each of the others is
// for one person. Other modules can only change a Serving through these methods.

pub const offering = 0

pub type Place = in_pan | on_its_way | delivered

// `waiting` is how many people's portions are still in the pan.
pub type Serving { pub readonly places: List<Place>, pub readonly waiting: Size }
  where waiting < places.size
  claim @places[offering] != :in_pan
  // Nobody is served until the offering has been laid down.
  claim @places[offering] == :delivered or every k in 1..@places.size { @places[k] == :in_pan }
  // No portion is passed over and left behind in the pan.
  claim every k in 1..@places.size { (@places[k] == :in_pan) == (k <= @waiting) }

pub fn Serving.new(people: u16) -> Serving {
  claim result.places.size == people + 1 and result.waiting == people
  claim result.places[offering] == :on_its_way

  var places = List.filled(Int(people) + 1, Place.in_pan)
  places[offering] = :on_its_way
  Serving { places, waiting: people }
}

// Sends out the last portion that's left, so the pan is emptied from its rim inward.
pub fn Serving.send_next(edit self) -> Size? {
  claim (result is none) == (old @places[offering] != :delivered or old @waiting == 0)
  claim if result is some(sent) { sent == old @waiting and @waiting == sent - 1 }
  claim @places.size == old @places.size
  claim every k in 0..@places.size {
    @places[k] == (if result == k { :on_its_way } else { (old @places)[k] })
  }

  if @places[offering] != :delivered or @waiting == 0 { return none }
  sent = @waiting
  @places[sent] = :on_its_way
  @waiting -= 1
  sent
}

pub fn Serving.deliver(edit self, portion: Size) {
  require portion < @places.size and @places[portion] == :on_its_way

  claim @places.size == old @places.size
  claim every k in 0..@places.size {
    @places[k] == (if k == portion { :delivered } else { (old @places)[k] })
  }

  @places[portion] = :delivered
}

// The meal is over when everyone has some, and never before.
pub fn Serving.is_done(self) -> Bool {
  claim result == every place in @places { place == :delivered }

  @places[offering] == :delivered and @waiting == 0 and not @places.has(:on_its_way)
}
