// A close look at one leaf: its grains as they were cut, where they lay, and what there is to say.
import gpu
import shading { Vec2, abs, direction, vec2 }
import ./crowd { Crowd }
import ./diners { LeafId, first_guest }
import ./grains { Ingredient }
import ./meal { Meal, Morsel }
import ./serving { offering }
import ./shapes

pub table Owner | title: Str {
  visitor       | "Your leaf"
  neighbor      | "A neighbor's leaf"
  cook          | "A cook's leaf"
  pagoda        | "The pagoda's leaf"
}

// The counts of grains are the leaf's. Of its pan's `leaves`, those that are `seasoned` have some
// of the visitor's sesame.
pub data Label {
  owner: Owner,
  rice: Size,
  peanuts: Size,
  coconut: Size,
  toasted_sesame: Size,
  black_sesame: Size,
  leaves: Size,
  seasoned: Size,
}

pub fn Label.contents(self) -> Text {
  [
    "{@rice} grains of rice",
    @peanuts.with_noun("peanut", "peanuts"),
    "{@coconut.with_noun("sliver", "slivers")} of coconut",
    "{@toasted_sesame.with_commas()} toasted sesame and {@black_sesame.with_commas()} black sesame.",
  ].join(", ")
}

pub fn Label.seasoning(self) -> Text {
  match @seasoned {
    0 => "No leaf from this pan has your sesame."
    1 => "1 of this pan's {@leaves} leaves has your sesame."
    else => "{@seasoned} of this pan's {@leaves} leaves have your sesame."
  }
}

// A part of a ring around the pan's middle. Each corner is a distance from there, and an angle.
pub data Piece { low: Vec2, high: Vec2 }

// `pan` has all the grains that were cut, and `morsels` those on the leaf. These are all within
// `reach` of `middle`, which is measured from the pan's.
pub type CloseUp {
  pub readonly leaf: LeafId,
  pub readonly pan: gpu.Buffer<Morsel>,
  pub readonly morsels: gpu.Buffer<Morsel>,
  pub readonly label: Label,
  pub readonly piece: Piece,
  pub readonly middle: Vec2,
  pub readonly reach: F32,
}

// It has every grain of its leaf and no other, unchanged and layer for layer, and counts those.
pub spec fn CloseUp.is_true_to(self, meal: Meal) -> Bool {
  on_leaf = meal.morsels.items().filter(morsel => morsel.portion == @leaf.portion)
  identical(@pan, meal.morsels)
    and identical(@morsels.items(), on_leaf)
    and @label.rice == on_leaf.count(morsel => morsel.grain.kind == :rice)
    and @label.peanuts == on_leaf.count(morsel => morsel.grain.kind == :peanut)
    and @label.coconut == on_leaf.count(morsel => morsel.grain.kind == :coconut)
    and @label.toasted_sesame == on_leaf.count(morsel => morsel.grain.kind == :toasted_sesame)
    and @label.black_sesame == on_leaf.count(morsel => morsel.grain.kind == :black_sesame)
}

// This waits for the grains to be fetched from the GPU.
pub fn CloseUp.of(leaf: LeafId, meal: Meal, crowd: Crowd) -> CloseUp {
  claim result.leaf == leaf and result.is_true_to(meal)
  claim result.label.leaves == meal.leaves.size
  claim result.label.seasoned
    == range_list(0, meal.leaves.size).count(portion => is_seasoned(portion, meal.morsels.items()))

  pan = await meal.morsels.read()
  morsels = pan.filter(morsel => morsel.portion == leaf.portion)
  places = morsels.map(morsel => morsel.grain.at)
  middle = meal.leaves[leaf.portion].origin
  CloseUp {
    leaf,
    pan: meal.morsels,
    morsels: gpu.Buffer.of(morsels),
    label: Label {
      owner: owner_of(leaf, crowd),
      rice: count_of(:rice, morsels),
      peanuts: count_of(:peanut, morsels),
      coconut: count_of(:coconut, morsels),
      toasted_sesame: count_of(:toasted_sesame, morsels),
      black_sesame: count_of(:black_sesame, morsels),
      leaves: meal.leaves.size,
      seasoned: count_seasoned(pan, meal.leaves.size),
    },
    piece: piece_around(places, leaf.portion == offering),
    middle,
    reach: places.map(at => (at - middle).length()).max() else panic("a leaf has no rice"),
  }
}

fn owner_of(leaf: LeafId, crowd: Crowd) -> Owner {
  if leaf.portion == offering { return :pagoda }
  if leaf.portion < first_guest { return :cook }
  if diners.visitors_leaf(crowd) == leaf { :visitor } else { :neighbor }
}

fn count_of(kind: Ingredient, morsels: [Morsel]) -> Size {
  morsels.count(morsel => morsel.grain.kind == kind)
}

spec fn is_seasoned(portion: Int, pan: [Morsel]) -> Bool {
  any morsel in pan {
    morsel.portion == portion and morsel.grain.kind == :black_sesame
  }
}

fn count_seasoned(pan: [Morsel], leaves: Size) -> Size {
  claim result == range_list(0, leaves).count(portion => is_seasoned(portion, pan))

  var has_some = List.filled(leaves, false)
  for done, morsel in pan {
    invariant every portion, is_so in has_some { is_so == is_seasoned(portion, pan[..done]) }

    if morsel.grain.kind == :black_sesame { has_some[morsel.portion] = true }
  }

  has_some.count(is_so => is_so)
}

fn polar(at: Vec2) -> Vec2 { vec2(at.length(), shapes.angle_of(at)) }

// The heart of the pan is a disc, so all of its edges but the outer one are put out of reach.
fn piece_around(places: [Vec2], is_heart: Bool) -> Piece {
  var low = polar(places[0]), high = polar(places[0])
  for at in places { (low, high) = (low.min(polar(at)), high.max(polar(at))) }
  if is_heart { Piece { low: vec2(-9, -99), high: vec2(high.x, 99) } } else { Piece { low, high } }
}

// It's negative inside the piece.
pub fn Piece.distance_to(self, at: Vec2) -> F32 {
  (middle, half) = ((@low + @high) / 2, (@high - @low) / 2)
  turn = shapes.angle_of(shapes.seen_facing(at, direction(middle.y)))
  max(abs(at.length() - middle.x) - half.x, (abs(turn) - half.y) * @high.x)
}
