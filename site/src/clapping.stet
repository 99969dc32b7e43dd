// The crowd's clapping. The front row takes the beat from its team, and everyone else takes it from
// a neighbor, a moment late. So it spreads in rings, which stop where they meet.
import ./crowd { Crowd }
import ./yard

// How fast a beat is passed along, in meters a second.
const ring_speed = 2.1

const front_row = yard.clearing_radius + 0.8

// A guest follows another team's beat if its pan is no more than this much farther than their own.
const overlap: F32 = 2.5

// After a clap, a guest takes no notice of another beat for this long.
const rest_seconds = 0.8

// Beats that are farther apart than this aren't a rhythm.
const patience_seconds = 3.2

// A run of beats that someone has noticed.
pub data Streak { length: Int = 0, last: F64 = -100.0 }

pub fn Streak.length_at(self, time: F64) -> Int {
  if time - @last < patience_seconds { @length } else { 0 }
}

pub fn Streak.add(edit self, time: F64) {
  self = Streak { length: @length_at(time) + 1, last: time }
}

// A beat that began at this team's pan, and reaches a guest at this time.
pub data Beat { team: Size, time: F64 }

pub data Clapper { next: Beat? = none, heard: Streak = Streak {}, last_clap: F64 = -100.0 }

// There's a Clapper for each guest.
pub type Clapping { pub readonly clappers: List<Clapper> }

pub fn Clapping.new(crowd: Crowd) -> Clapping {
  Clapping { clappers: List.filled(crowd.guests.size, Clapper {}) }
}

// Call this when the visitor has sat down or stood up.
pub fn Clapping.recount(edit self, crowd: Crowd) {
  @clappers.truncate(crowd.gathered)
  if crowd.visitor() is not none { @clappers.push(Clapper {}) }
}

pub fn Clapping.start_ring(edit self, crowd: Crowd, team: Size, time: F64) {
  for id in crowd.circles[team] {
    distance = crowd.guests[id].distance_from(team)
    if distance > front_row { return }
    @clappers[id].hear(team, time, distance - yard.clearing_radius + 0.8)
  }
}

pub fn Clapping.step(edit self, crowd: Crowd, time: F64) {
  for id, guest in crowd.guests {
    beat = @clappers[id].next else continue
    if beat.time > time { continue }
    @clappers[id].next = none
    @clappers[id].heard.add(beat.time)

    // The bold join in at once, and the shy wait until they've heard a few beats.
    if F32(@clappers[id].heard.length) > guest.luck * 4 { @clap(crowd, id, beat) }
  }
}

// People face the pan, so a beat only passes outward. That way it can't echo around forever.
fn Clapping.clap(edit self, crowd: Crowd, id: Size, beat: Beat) {
  @clappers[id].last_clap = beat.time
  guest = crowd.guests[id]
  for other in crowd.neighbors[id] {
    neighbor = crowd.guests[other]
    farthest = neighbor.distance_from(neighbor.team) + overlap
    if guest.distance_from(beat.team) < neighbor.distance_from(beat.team) < farthest {
      @clappers[other].hear(beat.team, beat.time, (neighbor.at - guest.at).length())
    }
  }
}

fn Clapper.hear(edit self, team: Size, time: F64, distance: F32) {
  if time - @heard.last < rest_seconds { return }
  arrival = time + F64(distance) / ring_speed
  if @next is some(sooner) and sooner.time <= arrival { return }
  @next = Beat { team, time: arrival }
}
