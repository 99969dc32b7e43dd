// The neighbors, whom the seed gathers, and the visitor who may sit down among them.
import math { tau }
import random
import shading { Vec2, direction, noise, vec2 }
import ./outfit { Outfit }
import ./yard

const sitting_tries = 40_000

// People sit about this far apart, for each unit of their size.
const elbow_room: F32 = 0.47

// A guest's neighbors are those within this distance.
const earshot: F32 = 2

// A visitor sits at least this far from everyone. Places that are `search_step` apart are tried,
// and a meter has `rings_in_a_meter` rings of them.
const visitor_room: F32 = 0.4
const search_step: F32 = 0.01
const rings_in_a_meter = 100

// A guest watches the nearest team, and is fed by it. `luck` is a random number from 0 to 1.
pub data Guest { at: Vec2, size: F32, team: Size, outfit: Outfit, luck: F32 }

// A guest's id is their position in `guests`. Each team has a circle, which lists the ids of the
// guests that it feeds, from the nearest to the farthest. The seed brought the first `gathered`
// of the guests, and a visitor who's seated comes after them.
pub type Crowd {
  pub readonly guests: List<Guest>,
  pub readonly neighbors: List<List<Size>>,
  pub readonly circles: List<List<Size>>,
  pub readonly gathered: Size,
}
  claim @gathered <= @guests.size <= @gathered + 1
  // Nobody is left out, and nobody is in another team's circle too.
  claim every id, guest in @guests {
    guest.team < @circles.size
      and every team, circle in @circles { circle.has(id) == (team == guest.team) }
  }
  // Every circle has a pan. It lists nobody twice, and nobody who didn't come.
  claim @circles.size == yard.pans.size
  claim every circle in @circles {
    circle.all_distinct(id => id) and every id in circle { id < @guests.size }
  }

pub fn Crowd.new(edit rng: random.Rng) -> Crowd {
  sitters = find_sitters(edit rng)
  var guests = List<Guest>()
  for sitter in sitters.all {
    (luck, _) = rng.float32_pair()
    guests.push(Guest {
      at: sitter.at,
      size: sitter.size,
      team: nearest_team(sitter.at),
      outfit: outfit.for_guest(edit rng),
      luck,
    })
  }

  neighbors = sitters.all.map(sitter => sitters.near(sitter.at, earshot))
  Crowd { gathered: guests.size, circles: circles_of(guests), guests, neighbors }
}

pub fn Crowd.visitor(self) -> Guest? { @guests.get(@gathered) }

// Everyone whom the seed gathered is still there, and just as they were.
pub spec fn Crowd.has_guests_of(self, other: Crowd) -> Bool {
  identical(@guests[..@gathered], other.guests[..other.gathered])
}

// The visitor hears their neighbors' claps, but passes none on, so everyone else claps as they
// would have.
pub fn Crowd.seat_visitor(edit self, near: Vec2) {
  proved require @visitor() is none

  claim @has_guests_of(old self)
  claim @visitor() is some(visitor)
    and yard.has_room_to_sit(visitor.at)
    and visitor.team == nearest_team(visitor.at)
    and every guest in old @guests { (guest.at - visitor.at).length() >= 0.4 }

  at = @gap_near(near)
  for id, guest in @guests {
    if (guest.at - at).length() < earshot { @neighbors[id].push(@gathered) }
  }

  @neighbors.push([])
  @guests.push(Guest { at, size: 1.18, team: nearest_team(at), outfit: outfit.visitors, luck: 0 })
  @circles = circles_of(@guests)
}

pub fn Crowd.unseat_visitor(edit self) {
  claim @has_guests_of(old self) and @visitor() is none

  gathered = @gathered
  @guests.truncate(gathered)
  @neighbors.truncate(gathered)
  for edit ids in @neighbors { ids.retain(id => id != gathered) }
  @circles = circles_of(@guests)
}

// `room` is how far it is to the closest guest.
data Gap { at: Vec2, room: F32 }

spec fn is_clear(at: Vec2, guests: [Guest]) -> Bool {
  yard.has_room_to_sit(at) and every guest in guests { (guest.at - at).length() >= 0.4 }
}

// Of the gaps that are less than a meter farther from `middle` than the nearest, the roomiest.
fn Crowd.gap_near(self, middle: Vec2) -> Vec2 {
  claim is_clear(result, @guests)

  // With the closest guests first, it's quick to find one who's in the way.
  guests = @guests.sorted_by(guest => (guest.at - middle).length())
  var best = nearest_gap(middle, guests)
  nearest = (best.at - middle).length()
  for ring in 1..rings_in_a_meter - 1 {
    best = roomiest_on_ring(middle, nearest + F32(ring) * search_step, best.room, guests) else best
  }

  best.at
}

// Tries wider and wider rings of places. Every crowd leaves gaps all over the yard.
fn nearest_gap(middle: Vec2, guests: [Guest]) -> Gap {
  claim result.room >= 0.4 and is_clear(result.at, guests)

  var ring = 0
  loop {
    if roomiest_on_ring(middle, F32(ring) * search_step, visitor_room, guests) is some(gap) {
      return gap
    }

    ring += 1
  }
}

// It's none if no place on the ring has as much room as `least`.
fn roomiest_on_ring(middle: Vec2, radius: F32, least: F32, guests: [Guest]) -> Gap? {
  proved require least >= 0.4

  claim if result is some(gap) { gap.room >= 0.4 and is_clear(gap.at, guests) }

  var best: Gap? = none, along: F32 = 0
  while along <= radius * tau {
    at = middle + direction(along / max(radius, search_step)) * radius
    along += search_step
    if not yard.has_room_to_sit(at) { continue }

    wanted = best?.room else least
    room = room_at(at, wanted, guests)
    if room >= wanted {
      best = Gap { at, room }
    } else {
      // The same guest is in the way for at least this much farther.
      along += max(wanted - room - search_step, 0)
    }
  }

  best
}

// The distance to the closest guest, or to the first who's closer than `wanted`.
fn room_at(at: Vec2, wanted: F32, guests: [Guest]) -> F32 {
  claim if result >= wanted {
    every guest in guests { (guest.at - at).length() >= wanted }
  }

  var room = F32.infinity()
  for guest in guests {
    distance = (guest.at - at).length()
    room = if distance >= wanted { min(room, distance) } else { return distance }
  }

  room
}

pub fn nearest_team(at: Vec2) -> Size {
  claim result < yard.pans.size

  var nearest = 0
  for team, pan in yard.pans {
    if (at - pan).length() < (at - yard.pans[nearest]).length() { nearest = team }
  }

  nearest
}

fn circles_of(guests: [Guest]) -> List<List<Size>> {
  List.filled_by(yard.pans.size, team => circle_of(team, guests))
}

fn circle_of(team: Size, guests: [Guest]) -> List<Size> {
  claim every id, guest in guests { result.has(id) == (guest.team == team) }
  claim result.all_distinct(id => id) and every id in result { id < guests.size }

  var circle = List<Size>()
  for id, guest in guests {
    if guest.team == team { circle.push(id) }
  }

  circle.sort_by(id => guests[id].distance_from(team))
  circle
}

pub fn Guest.distance_from(self, team: Size) -> F32 { (@at - yard.pans[team]).length() }

pub fn Guest.facing(self) -> Vec2 { (yard.pans[@team] - @at).normalize_or_zero() }

// Where a guest holds a leaf.
pub fn Guest.hands(self) -> Vec2 { @at + @facing() * (@size * 0.27) }

// Someone who has found room to sit, and is about to be made a Guest.
data Sitter { at: Vec2, size: F32 }

// `squares` lists the sitters in each square meter, so that those near a place are quick to find.
type Sitters { all: List<Sitter> = [], squares: Map<Int, List<Size>> = Map() }

fn square_of(at: Vec2) -> Int {
  at.x.floor().to_int_clamped(-99, 99) * 1000 + at.y.floor().to_int_clamped(-99, 99)
}

fn Sitters.near(self, at: Vec2, distance: F32) -> List<Size> {
  (middle, reach) = (square_of(at), distance.ceil().to_int_clamped(0, 9))
  var found = List<Size>()
  for x in -reach..=reach {
    for y in -reach..=reach {
      square = @squares.get(middle + x * 1000 + y) else continue
      for id in square {
        if (@all[id].at - at).length() < distance { found.push(id) }
      }
    }
  }

  found
}

// Each person tries a place at random, and sits if there's room. Children come last, and fit in the
// gaps. Some parts of the yard are more popular than others, and which ones depends on the night.
fn find_sitters(edit rng: random.Rng) -> Sitters {
  tonight = F32(rng.below(1000))
  var sitters = Sitters {}
  for attempt in 0..sitting_tries {
    (x, y) = rng.float32_pair()
    at = vec2(x * 2 - 1, y * 2 - 1) * yard.reach
    size = F32(rng.float()) * 0.16 + (if attempt > sitting_tries * 93 / 100 { 0.78 } else { 1.1 })
    room = elbow_room * (0.9 + noise(at * 0.16 + tonight) * 0.22)
    is_crowded = sitters.near(at, 0.8).any(id => {
      (sitters.all[id].at - at).length() < room * (size + sitters.all[id].size) / 2
    })

    if is_crowded or not yard.has_room_to_sit(at) { continue }
    sitters.squares.get_or_insert(square_of(at), []).push(sitters.all.size)
    sitters.all.push(Sitter { at, size })
  }

  sitters
}
