// A pan that has been cut into portions, which travel out through the crowd on banana leaves.
import gpu
import shading { Vec2, mix, saturate, smoothstep }
import ./diners { Diner, pass_outward }
import ./grains { Grain }
import ./portions
import ./procession
import ./serving { Serving, offering }
import ./shapes

part proofs/meal

const serving_seconds: F32 = 26
const passing_speed: F32 = 1.9

// A portion is this much larger once it's been lifted toward the viewer.
const lifted_scale: F32 = 1.9

// A grain is never changed again once it's been cut. Only its leaf moves, so its swirl is kept.
pub data Morsel { grain: Grain, portion: u16 }

// `origin` is where the portion lay, from the pan's middle, and `at` is where it is in the yard.
// The leaf lies across `facing`. `lifted` and `eaten` run from 0 to 1.
pub data Leaf { origin: Vec2, at: Vec2, facing: Vec2, lifted: F32 = 0, eaten: F32 = 0 }

pub fn Leaf.scale(self) -> F32 { mix(1, lifted_scale, @lifted) }

pub fn Leaf.place_of(self, grain: Grain) -> Vec2 { @at + (grain.at - @origin) * @scale() }

// A portion on its way from `from` to the last of `hands`. It has come `progress` of the way.
data Passing { portion: Size, hands: List<Size>, from: Vec2, progress: F32 = 0 }

// The lists have an item for each portion. `reaching` is how far each diner's arms are out to pass
// a leaf along, from 0 to 1, and `time` is the seconds since the pan was cut.
pub type Meal {
  pub readonly morsels: gpu.Buffer<Morsel>,
  pub readonly leaves: List<Leaf>,
  pub readonly diners: List<Diner>,
  pub readonly reaching: List<F32>,
  pub readonly serving: Serving,
  pub readonly time: F32 = 0,
  passing: List<Passing> = [],
  offered: List<Morsel>,
  pan: Vec2,
}
  claim pass_outward(@diners)
  claim @leaves.size == @diners.size and @serving.places.size == @diners.size
  // The last hands on a leaf's route are its owner's, and it's delivered when no others are left.
  claim every passing in @passing {
    offering < passing.portion < @diners.size
      and (passing.hands.first() else passing.portion) == passing.portion
      and @serving.places[passing.portion]
        == (if passing.hands.is_empty() { :delivered } else { :on_its_way })
  }
  // No leaf is on two routes, and none is dropped on its way.
  claim @passing.all_distinct(passing => passing.portion)
  claim every portion in offering + 1..@diners.size {
    @serving.places[portion] != :on_its_way
      or any passing in @passing { passing.portion == portion }
  }
  // Whoever counts as served has their own leaf in their hands.
  claim every portion in offering + 1..@diners.size {
    @serving.places[portion] != :delivered or identical(@leaves[portion].at, @diners[portion].at)
  }
  // A portion lies where it was cut until it's sent out.
  claim every portion, leaf in @leaves {
    if @serving.places[portion] == :in_pan {
      leaf.lifted == 0 and identical(leaf.at, @pan + leaf.origin)
    }
  }

// The same people are to get the same grains, and each grain lies at the same place on its leaf.
pub spec fn Meal.is_cut_like(self, other: Meal) -> Bool {
  identical(@morsels, other.morsels)
    and identical(@offered, other.offered)
    and identical(@diners, other.diners)
    and every portion, leaf in @leaves {
      identical(leaf.origin, other.leaves[portion].origin)
        and identical(leaf.facing, other.leaves[portion].facing)
    }
}

pub data Offering { morsels: gpu.Buffer<Morsel>, leaf: Leaf }

pub fn Meal.new(pan: Vec2, cooked: [Grain], take diners: List<Diner>) -> Meal {
  proved require pass_outward(diners)

  // Every grain is kept as it was, and is on the leaf that the cut chose for it.
  spec served = result.morsels.items()
  claim served.size == cooked.size
  claim every id, morsel in served {
    identical(morsel.grain, cooked[id]) and morsel.portion < diners.size
  }

  claim every portion, piece in cut_up(cooked, diners.size) {
    every spot in piece { served[spot.id].portion == portion }
  }

  // The copy that will stay on the altar is the first portion, layer for layer.
  claim identical(result.offered, served.filter(morsel => morsel.portion == offering))

  // Every diner has a leaf, with a fair share of the rice on it.
  claim identical(result.diners, old diners) and result.leaves.size == diners.size
  claim every portion in 0..diners.size { is_fair(rice_on(portion, served), cooked, diners.size) }

  pieces = cut_up(cooked, diners.size)
  morsels = morsels_of(cooked, pieces)
  prove every portion, piece in pieces {
    rice_on(portion, morsels) == piece.count(spot => spot.is_rice)
  } by {
    leaf_has_its_pieces_rice(morsels, pieces, portion)
  }

  leaves = List.filled_by(pieces.size, portion => {
    // The leaf goes under the rice, which would hang off it if a streak of sesame had a say.
    rice = pieces[portion].filter(spot => spot.is_rice)
    origin = middle_of(rice.map(spot => cooked[spot.id].at))
    Leaf { origin, at: pan + origin, facing: (pan - diners[portion].at).normalize_or_zero() }
  })

  Meal {
    morsels: gpu.Buffer.of(morsels),
    leaves,
    reaching: List.filled(diners.size, F32(0)),
    serving: Serving(u16(diners.size - 1)),
    offered: morsels.filter(morsel => morsel.portion == offering),
    diners,
    pan,
  }
}

// What the cut needs to know of a grain. `id` is its position in the pan's list.
data Spot { id: Size, is_rice: Bool, radius: Int, angle: Int }

fn Spot.of(id: Size, grain: Grain) -> Spot {
  Spot {
    id,
    is_rice: grain.is_rice(),
    radius: in_fine_steps(grain.at.length()),
    angle: in_fine_steps(shapes.angle_of(grain.at)),
  }
}

fn cut_up(cooked: [Grain], count: Size) -> List<List<Spot>> {
  claim result.size == count
  claim every piece in result {
    every spot in piece {
      spot.id < cooked.size and spot.is_rice == cooked[spot.id].is_rice()
    }
  }

  claim has_each_once(result, cooked.size)
  claim every piece in result { is_fair(piece.count(spot => spot.is_rice), cooked, count) }

  spots = List.filled_by(cooked.size, id => Spot.of(id, cooked[id]))
  pieces = portions.cut(spots, count, spot => spot.is_rice, spot => spot.radius, spot => spot.angle)
  proof counts_agree(spots, spot => spot.is_rice, cooked, grain => grain.is_rice())
  proof none_is_lost_or_repeated(pieces, spots)
  pieces
}

spec fn rice_on(portion: Int, morsels: [Morsel]) -> Int {
  morsels.count(morsel => morsel.portion == portion and morsel.grain.kind == :rice)
}

// There's some rice, and it's the pan's share for each portion or one grain more.
spec fn is_fair(rice: Int, cooked: [Grain], count: Int) -> Bool {
  count >= 1 and rice >= 1 and 0 <= rice - cooked.count(grain => grain.kind == :rice) / count <= 1
}

// The grains stay in the order that they're drawn in, or rice would bury the sesame that's on top.
fn morsels_of(cooked: [Grain], pieces: [List<Spot>]) -> List<Morsel> {
  proved require has_each_once(pieces, cooked.size) and pieces.size > 0

  claim result.size == cooked.size
  claim every id, morsel in result {
    identical(morsel.grain, cooked[id]) and morsel.portion < pieces.size
  }

  claim every portion, piece in pieces {
    every spot in piece { result[spot.id].portion == portion }
  }

  proof pieces_are_apart(pieces, cooked.size)
  var morsels = cooked.map(grain => Morsel { grain, portion: offering })
  for portion, piece in pieces {
    for spot in piece { morsels[spot.id].portion = u16(portion) }
  }

  morsels
}

fn in_fine_steps(measure: F32) -> Int { (measure * 100_000).to_int_clamped(-400_000, 400_000) }

fn middle_of(places: [Vec2]) -> Vec2 {
  var total = Vec2.zero()
  for at in places { total += at }
  total / F32(places.size)
}

// The share of the portions that's still in the pan.
pub fn Meal.share_left(self) -> F32 { F32(@serving.waiting) / F32(@diners.size - 1) }

pub fn Meal.has_arrived(self, portion: Size) -> Bool { @serving.places[portion] == :delivered }

// The diner who has a leaf, or is reaching to take it. It's none in the pan and on the altar.
pub fn Meal.holder_of(self, portion: Size) -> Size? {
  if portion == offering {
    return if @has_arrived(offering) { none } else { diners.head_cook }
  }

  if @has_arrived(portion) { return portion }
  (try @passing.first_where(passing => passing.portion == portion)).hands.last()
}

// How long after the offering has been laid down a person's portion leaves the pan.
pub fn Meal.wait_for(self, portion: Size) -> F32 {
  (1 - F32(portion) / F32(@diners.size - 1)) * serving_seconds
}

pub fn Meal.step(edit self, seconds: F32) {
  claim @is_cut_like(old self)

  @time += seconds
  if not @has_arrived(offering) { @carry_offering() }

  // Those who sit farthest away are served first, and the cooks last.
  share_due = (@time - procession.arrival(@pan)) / serving_seconds
  while 1 - @share_left() < share_due and @serving.send_next() is some(portion) {
    @passing.push(Passing {
      portion,
      hands: diners.route(@diners, portion),
      from: @leaves[portion].at,
    })
  }

  for edit reach in @reaching { reach = max(reach - seconds * 2.5, 0) }
  for k in 0..@passing.size { @pass_along(k, seconds) }
  @passing.retain(passing => not passing.hands.is_empty())
}

fn Meal.carry_offering(edit self) {
  edit leaf = @leaves[offering]
  leaf.lifted = smoothstep(0, 1, @time)
  leaf.at =
    (@pan + leaf.origin).mix(procession.bearer(@pan, @time).hands(), smoothstep(0.5, 2, @time))
  if @time >= procession.arrival(@pan) { @serving.deliver(offering) }
}

fn Meal.pass_along(edit self, k: Size, seconds: F32) {
  claim @is_cut_like(old self)

  edit passing = @passing[k]
  edit leaf = @leaves[passing.portion]
  taker = passing.hands.last() else panic("a leaf is on its way to nobody")
  goal = @diners[taker].at
  passing.progress =
    saturate(passing.progress + seconds * passing_speed / max((goal - passing.from).length(), 0.5))
  leaf.at = passing.from.mix(goal, mix(passing.progress, smoothstep(0, 1, passing.progress), 0.6))
  leaf.lifted = saturate(leaf.lifted + seconds * 4)
  @reaching[taker] = saturate(@reaching[taker] + seconds * 8)
  if passing.progress < 1 { return }

  _ = passing.hands.pop()
  (leaf.at, passing.from, passing.progress) = (goal, goal, 0)
  if passing.hands.is_empty() { @serving.deliver(passing.portion) }
}

// Clears away everything but the offering.
pub fn Meal.leave_offering(self) -> Offering {
  claim identical(result.morsels.items(), @offered) and identical(result.leaf, @leaves[offering])

  Offering { morsels: gpu.Buffer.of(@offered), leaf: @leaves[offering] }
}

// Everyone eats this share of their portion. The offering is left as it is.
pub fn Meal.eat(edit self, share: F32) {
  claim @is_cut_like(old self) and identical(@leaves[offering], (old @leaves)[offering])

  for edit leaf in @leaves[offering + 1..] { leaf.eaten = saturate(share) }
}
