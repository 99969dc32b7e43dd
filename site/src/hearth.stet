// One pan, and the team that works it.
import random
import shading { Vec2, saturate }
import ./clapping { Streak }
import ./diners { Diner, pass_outward }
import ./grains { Batch, GrainCount, Trail }
import ./meal { Meal, Offering }
import ./outfit { Outfit }
import ./paddles { Paddles }
import ./recipe { Ladle }
import ./rhythm { Sight, Team, paddle_count }
import ./serving
import ./shapes
import ./yard

const seeds_in_a_pinch: F32 = 8
const seeds_per_meter: F32 = 1600

// The last of the `outfits` is the head cook's, and `time` is the seconds since the rice went in.
// There's a `meal` once the pan has been cut. The last one's offering stays on the altar until
// it's replaced. `rest` goes from 0 to 1 as the cooks put down their paddles.
pub type Hearth {
  pub readonly at: Vec2,
  pub readonly outfits: List<Outfit>,
  pub readonly paddles: Paddles,
  pub readonly batch: Batch,
  pub readonly meal: Meal? = none,
  pub readonly last_offering: Offering? = none,
  pub readonly time: F32 = 0,
  pub readonly rest: F32 = 0,
  pub readonly sesame_left: GrainCount = recipe.visitor_sesame,
  heaves: Streak = Streak {},
  last_sight: Sight = :nothing,
  since_sight: F32 = 0,
  style: u16,
}
  // Once a pan has been cut, nothing is added to it, and no visitor is left holding a paddle.
  claim if @meal is some(meal) { meal.morsels.size == @batch.count and @paddles.hand is none }

pub fn Hearth.new(team: Size, edit rng: random.Rng) -> Hearth {
  claim result.meal is none

  (at, style) = (yard.pans[team], u16.wrap(rng.next()))
  stirrers = List.filled_by(paddle_count, _ => outfit.for_cook(team, edit rng))
  Hearth {
    at,
    outfits: stirrers + [outfit.for_head_cook(team, edit rng)],
    paddles: Paddles(at, edit rng),
    batch: recipe.fresh_batch(style),
    style,
  }
}

pub fn Hearth.toward_pagoda(self) -> Vec2 { yard.toward_pagoda(@at) }

pub fn Hearth.ladle(self) -> Ladle? { recipe.ladle(@time, @toward_pagoda(), @style) }

// Places are measured from the pan's middle, here and for the sesame.
pub fn Hearth.lend_a_hand(edit self, toward: Vec2) {
  if @meal is none { @paddles.steer(toward) }
}

pub fn Hearth.let_go(edit self) { @paddles.let_go() }

// Seeds only fall while the hand is over a pan that's cooking, so none is wasted.
pub fn Hearth.scatter_sesame(edit self, from: Vec2, to: Vec2) {
  if @meal is not none { return }
  (start, end) = shapes.part_within(yard.pan_radius, from, to) else return
  amount =
    (seeds_in_a_pinch + (end - start).length() * seeds_per_meter).to_int_clamped(0, @sesame_left)
  @batch.scatter(:black_sesame, amount, Trail { from: start, to: end, radius: 0.026 })
  @sesame_left -= amount
}

// How far the rice reaches toward the rim, from 0 to 1.
pub fn Hearth.spread(self) -> F32 {
  (if @meal is some(meal) { meal.share_left() } else { 1 - @rest }).sqrt()
}

// One heave or two may be luck.
pub fn Hearth.is_in_rhythm(self) -> Bool { @heaves.length_at(@time) >= 3 }

pub fn Hearth.seen_in_last(self, seconds: F32) -> Sight {
  if @since_sight < seconds { @last_sight } else { :nothing }
}

// The team stirs until its pan is cut, in rice that's as stiff as the recipe says.
pub spec fn Hearth.team_after(self, seconds: F32) -> Team {
  if @meal is not none { return @paddles.team }
  @paddles.team_after(recipe.stiffness(@time + seconds), seconds)
}

pub fn Hearth.step(edit self, seconds: F32) -> Sight {
  claim @paddles.team == (old self).team_after(seconds)
  claim identical(@paddles.hand, old @paddles.hand) and (@meal is none) == (old @meal is none)
  claim if old @meal is some(before) { @meal is some(meal) and meal.is_cut_like(before) }

  @since_sight += seconds
  @rest = saturate(@rest + (if @meal is none { -seconds } else { seconds }) / 1.5)
  if edit @meal is some(meal) {
    meal.step(seconds)
    if meal.has_arrived(serving.offering) { @last_offering = none }
    return :nothing
  }

  recipe.pour_between(edit @batch, @time, @time + seconds, @toward_pagoda(), @style)
  @time += seconds
  sight = @paddles.stir(recipe.stiffness(@time), seconds)
  @batch.stir(@paddles.current(), seconds)
  if sight != :nothing { (@last_sight, @since_sight) = (sight, seconds / 2) }
  if sight == :heave { @heaves.add(@time) }
  sight
}

// This waits for the grains to be fetched from the GPU.
pub fn Hearth.cut(edit self, take diners: List<Diner>) {
  proved require pass_outward(diners)

  // A second cut would take back the leaves that have gone out.
  proved require @meal is none

  claim @meal is some(meal) and identical(meal.diners, old diners)
  claim @paddles.team == old @paddles.team

  // The meal has the whole pan in it.
  claim @meal is some(meal) and meal.morsels.items().size == old @batch.count
  claim @meal is some(meal) and every id, morsel in meal.morsels.items() {
    identical(morsel.grain, (old @batch).grains.items()[id])
  }

  cooked = await @batch.grains.read()
  @meal = Meal(@at, cooked[..@batch.count], diners)
  @paddles.let_go()
}

pub fn Hearth.has_fed_everyone(self) -> Bool { @meal is some(meal) and meal.serving.is_done() }

pub fn Hearth.eat(edit self, share: F32) {
  claim @has_fed_everyone() == (old self).has_fed_everyone() and identical(@paddles, old @paddles)
  claim if old @meal is some(before) { @meal is some(meal) and meal.is_cut_like(before) }

  if edit @meal is some(meal) { meal.eat(share) }
}

// The rice has just gone in, and the visitor has all of their sesame for it.
pub spec fn Hearth.is_fresh(self) -> Bool {
  @meal is none and @time == 0 and @sesame_left == 30_000
}

pub fn Hearth.start_again(edit self) {
  proved require @has_fed_everyone()

  claim @is_fresh() and identical(@paddles, old @paddles)

  @last_offering = @meal.take().map(meal => meal.leave_offering())
  @style = @style +% 1
  @batch = recipe.fresh_batch(@style)
  (@time, @sesame_left, @heaves) = (0, recipe.visitor_sesame, Streak {})
}
