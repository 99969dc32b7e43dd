// Everything that happens in the yard. Nothing here draws.
import random
import shading { Vec2 }
import ./clapping { Clapping }
import ./crowd { Crowd }
import ./diners { LeafId, first_guest }
import ./hearth { Hearth }
import ./portions
import ./recipe
import ./yard

// Once everyone has a leaf, they admire it for a moment, and then eat together.
const admiring_seconds: F32 = 8
const eating_seconds: F32 = 12

// A meal goes this many times as fast while the visitor is waiting for fresh pans.
const hurried_pace: F32 = 8

// `feasting` is the meal's seconds since the last person was served. The festival `is_hurried` from
// when fresh pans are asked for until they come.
pub type Festival {
  pub readonly crowd: Crowd,
  pub readonly clapping: Clapping,
  pub readonly hearths: List<Hearth>,
  pub readonly time: F64 = 0.0,
  pub readonly feasting: F32 = 0,
  pub readonly batches_eaten: Size = 0,
  pub readonly is_hurried: Bool = false,
}
  // Each pan is cut for its own circle.
  claim @hearths.size == @crowd.circles.size
  claim every team, hearth in @hearths {
    if hearth.meal is some(meal) { diners.include_circle(meal.diners, team, @crowd) }
  }

// Once a guest's team says that it has fed everyone, that guest is holding a leaf of their own.
pub proof fn everyone_gets_some(festival: Festival, id: Size) {
  require id < festival.crowd.guests.size

  spec guest = festival.crowd.guests[id]
  spec hearth = festival.hearths[guest.team]
  claim if hearth.has_fed_everyone() {
    hearth.meal is some(meal) and any rank, listed in festival.crowd.circles[guest.team] {
      listed == id and identical(meal.leaves[first_guest + rank].at, guest.hands())
    }
  }
}

// Every guest, seated visitor or not, has exactly one portion in the yard's seven meals. Those
// before `first_guest` are the altar's and the cooks', and there are no others.
pub proof fn nobody_gets_two(festival: Festival, id: Size, team: Size) {
  require id < festival.crowd.guests.size and team < festival.hearths.size

  spec circle = festival.crowd.circles[team]
  claim if festival.hearths[team].meal is some(meal) {
    meal.leaves.size == first_guest + circle.size
  }

  claim circle.has(id) == (team == festival.crowd.guests[id].team)
  claim every rank, listed in circle {
    every earlier in 0..rank { circle[earlier] != listed }
  }
}

pub fn Festival.new(seed: Int) -> Festival {
  var rng = random.new(seed)
  hearths = List.filled_by(yard.pans.size, team => Hearth(team, edit rng))
  crowd = Crowd(edit rng)
  Festival { clapping: Clapping(crowd), crowd, hearths }
}

pub fn Festival.is_cooking(self, team: Size) -> Bool { @hearths[team].meal is none }

pub spec fn Festival.has_sent_out(self, leaf: LeafId) -> Bool {
  leaf.team < @hearths.size
    and @hearths[leaf.team].meal is some(meal)
    and leaf.portion < meal.leaves.size
    and meal.serving.places[leaf.portion] != :in_pan
}

// The visitor's leaf, from when it reaches them until the refill.
pub fn Festival.leaf_in_hand(self) -> LeafId? {
  // It's the one that's in their hands, and their pan hasn't fed everyone until they have it.
  claim if result is some(own) {
    @crowd.visitor() is some(visitor)
      and @hearths[own.team].meal is some(meal)
      and identical(meal.leaves[own.portion].at, visitor.hands())
  }

  claim if @crowd.visitor() is some(visitor) and @hearths[visitor.team].has_fed_everyone() {
    result is not none
  }

  own = try diners.visitors_leaf(@crowd)
  if @hearths[own.team].meal is some(meal) and meal.has_arrived(own.portion) { own } else { none }
}

pub fn Festival.step(edit self, seconds: F32) {
  // Nothing reaches a team from the clapping, from the other pans or from the refilling of its own.
  claim @hearths.size == old @hearths.size
  claim every team, hearth in old @hearths {
    @hearths[team].paddles.team == hearth.team_after(seconds)
      and identical(@hearths[team].paddles.hand, hearth.paddles.hand)
  }

  // Everyone stays where they sit, through a refill too.
  claim identical(@crowd, old @crowd)

  // No pan is cut here.
  claim every team, hearth in old @hearths {
    if hearth.meal is none { @hearths[team].meal is none }
  }

  // Every pan is refilled at once, or none is. Fresh pans are owed until then, and no longer.
  claim @goes_on_from(old self) or @is_refill_of(old self)

  // However great the hurry, no rice that's still cooking is thrown out for the next batch.
  claim if any hearth in old @hearths { hearth.meal is none } {
    @batches_eaten == old @batches_eaten
  }

  @time += seconds
  meal_seconds = if @is_hurried { seconds * hurried_pace } else { seconds }
  for team, edit hearth in @hearths {
    sight = hearth.step(if hearth.meal is none { seconds } else { meal_seconds })
    if sight == :heave and hearth.is_in_rhythm() { @clapping.start_ring(@crowd, team, @time) }
  }

  @clapping.step(@crowd, @time)
  if @hearths.all(hearth => hearth.has_fed_everyone()) { @feast(meal_seconds) }
}

spec fn Festival.goes_on_from(self, before: Festival) -> Bool {
  @batches_eaten == before.batches_eaten
    and @is_hurried == before.is_hurried
    and every team, hearth in before.hearths {
      (@hearths[team].meal is none) == (hearth.meal is none)
    }
}

spec fn Festival.is_refill_of(self, before: Festival) -> Bool {
  @batches_eaten == before.batches_eaten + 1
    and not @is_hurried
    and every hearth in @hearths { hearth.is_fresh() }
}

fn Festival.feast(edit self, seconds: F32) {
  proved require every hearth in @hearths { hearth.has_fed_everyone() }

  claim @hearths.size == old @hearths.size
  claim every team, hearth in old @hearths { identical(@hearths[team].paddles, hearth.paddles) }
  claim @goes_on_from(old self) or @is_refill_of(old self)

  @feasting += seconds
  eaten = (@feasting - admiring_seconds) / eating_seconds
  for edit hearth in @hearths { hearth.eat(eaten) }
  if eaten < 1 { return }

  for edit hearth in @hearths { hearth.start_again() }
  (@feasting, @is_hurried) = (0, false)
  @batches_eaten += 1
}

// Brings on the next batch as soon as it can. Every grain has to end up in a portion, and everyone
// has to get some, so this batch is still cut, offered, shared out and eaten first.
pub fn Festival.hurry(edit self) {
  claim identical(self, Festival { ..old self, is_hurried: true })

  @is_hurried = true
}

// Cuts a pan that's ready, and returns whether there was one. Cutting takes a while, so only one is
// cut at each call.
pub fn Festival.cut_a_pan(edit self) -> ignorable Bool {
  claim @has_teams_of(old self) and identical(@crowd, old @crowd)
  claim @is_hurried == old @is_hurried and @batches_eaten == old @batches_eaten

  // Unless fresh pans are owed, each pan gets its 100 seconds. If they are, any is ready to cut.
  claim every team, hearth in old @hearths {
    if not @is_hurried and hearth.time < 100 { identical(@hearths[team], hearth) }
  }

  claim if @is_hurried {
    result == any hearth in old @hearths { hearth.meal is none }
  }

  team = @hearths.find_where(
    hearth => hearth.meal is none and (@is_hurried or hearth.time >= recipe.cooking_seconds)
  ) else return false
  await @hearths[team].cut(diners.fed_by(team, @crowd))
  true
}

spec fn Festival.has_teams_of(self, other: Festival) -> Bool {
  every team, hearth in @hearths { hearth.paddles.team == other.hearths[team].paddles.team }
}

// Each pan is cut for those who are seated, so from the first cut until the refill they stay so.
pub fn Festival.is_seating_open(self) -> Bool { @hearths.all(hearth => hearth.meal is none) }

// Seats the visitor in a gap near this place, and returns whether it did.
pub fn Festival.sit(edit self, near: Vec2) -> ignorable Bool {
  claim identical(@hearths, old @hearths) and @crowd.has_guests_of(old @crowd)
  claim result
    == (old @crowd.visitor() is none and every hearth in @hearths { hearth.meal is none })
  claim if result { @crowd.visitor() is not none } else { identical(self, old self) }

  if not @is_seating_open() or @crowd.visitor() is not none { return false }
  @crowd.seat_visitor(near)
  @clapping.recount(@crowd)
  true
}

pub fn Festival.stand(edit self) {
  claim identical(@hearths, old @hearths) and @crowd.has_guests_of(old @crowd)
  claim if any hearth in @hearths { hearth.meal is not none } {
    identical(self, old self)
  } else {
    @crowd.visitor() is none
  }

  if not @is_seating_open() { return }
  @crowd.unseat_visitor()
  @clapping.recount(@crowd)
}

// The middle of the ring that shows about where the visitor's portion will be cut, while their pan
// is cooking.
pub fn Festival.visitors_ring(self) -> Vec2? {
  own = try diners.visitors_leaf(@crowd)
  if not @is_cooking(own.team) { return none }
  count = first_guest + @crowd.circles[own.team].size
  yard.pans[own.team] + portions.likely_middle(own.portion, count) * yard.pan_radius
}

// What a visitor can do at a team's pan. Places are measured from its middle.
pub fn Festival.lend_a_hand(edit self, team: Size, toward: Vec2) {
  claim @has_teams_of(old self)

  @hearths[team].lend_a_hand(toward)
}

pub fn Festival.let_go(edit self, team: Size) {
  claim @has_teams_of(old self) and @hearths[team].paddles.hand is none

  @hearths[team].let_go()
}

pub fn Festival.scatter_sesame(edit self, team: Size, from: Vec2, to: Vec2) {
  claim @has_teams_of(old self)

  @hearths[team].scatter_sesame(from, to)
}
