import shading { vec2 }
import ./clapping { Streak }
import ./cooking
import ./cooks
import ./festival { Festival }
import ./hearth { Hearth }
import ./story { Story }

fn paddles_of(seed: Int) -> Paddles {
  var rng = random.new(seed)
  Paddles(vec2(-1, 0), edit rng)
}

// Both steps are exact in an F32. The shorter is less than a tick.
test "a team takes 250 ticks a second, and ends up the same at any frame rate" (seed: u16) {
  var fast = paddles_of(seed), slow = paddles_of(seed), team = paddles_of(seed).team
  for _ in 0..4 * 512 { _ = fast.stir(0.5, 1 / F32(512)) }
  for _ in 0..4 * 4 { _ = slow.stir(0.5, 0.25) }
  _ = team.stir(500, [none; paddle_count], 1000)
  expect fast.team == team and slow.team == team
}

test "a visitor takes the nearest paddle, keeps it wherever they steer, and gives it back" {
  paddle_id: PaddleId = each(0..paddle_count)
  var paddles = paddles_of(1)
  paddles.steer(paddles.blades[paddle_id].at)
  paddles.steer(paddles.blades[(paddle_id + 2) % paddle_count].at)
  _ = paddles.stir(1, 0.05)
  for other, paddle in paddles.team.paddles {
    expect (paddle.hand is not none) == (other == paddle_id)
  }

  paddles.let_go()
  _ = paddles.stir(1, 0.05)
  expect paddles.team.paddles.all(paddle => paddle.hand is none)
}

// A team has half a minute to fall into step. Then for another, a visitor swings their blade along
// the rim, this far ahead of the next cook's stroke.
fn heaves_with_visitor(seed: Int, paddle_id: PaddleId, lead: F32) -> Int {
  var paddles = paddles_of(seed), heaves = 0
  for _ in 0..600 { _ = paddles.stir(1, 0.05) }
  paddles.steer(paddles.blades[paddle_id].at)
  for _ in 0..600 {
    angle = paddles.stroke_angle((paddle_id + 1) % paddle_count) + lead
    paddles.steer(paddles.stance(paddle_id).rotate(direction(cos(angle) * -0.8)) * 0.9)
    if paddles.stir(1, 0.05) == :heave { heaves += 1 }
  }

  heaves
}

// Left alone, the team would heave 15 or 16 times.
test "a pointer that moves with a team keeps its beat, and one that moves against it breaks it" (
  seed: u16,
  paddle_id: PaddleId,
) {
  expect heaves_with_visitor(seed, paddle_id, 0) >= 13
  expect heaves_with_visitor(seed, paddle_id, tau / 2) <= 5
}

type Move = steer(x: i8, y: i8) | let_go | stay

// The visitor goes through their moves again and again, for a minute. Three heaves are a rhythm.
test "nothing that a visitor does in loose rice brings a team nearer to a rhythm" (
  seed: u16,
  moves: List<Move>,
) {
  var visited = paddles_of(seed), alone = paddles_of(seed), heaves = Streak {}
  for step in 0..1200 {
    match moves.get(step / 3 % (moves.size + 1)) else :stay {
      :steer(x, y) => visited.steer(vec2(F32(x), F32(y)) / 100)
      :let_go => visited.let_go()
      :stay => {}
    }

    sight = visited.stir(0, 0.05)
    expect sight == alone.stir(0, 0.05)
    if sight == :heave { heaves.add(F64(step) * 0.05) }
    expect heaves.length < 3
  }
}

// How many hundredths of the way around its sweep a blade is, going only by where it's seen.
fn sweep_of(blade: Vec2, stance: Vec2) -> F32 {
  (outward, along) = (blade.length() - 0.68, shapes.angle_of(shapes.seen_facing(blade, stance)))
  shapes.angle_of(vec2(along / -0.55, outward / 0.42)) / tau * 100
}

// Both are hundredths of a stroke, and the gap is taken the shorter way around.
fn gap(one: F32, other: F32) -> F32 { (one - other - ((one - other) / 100).round() * 100).abs() }

// A blade trails its stroke by up to about four hundredths.
test "each blade that a cook works is where that cook's own stroke has reached" (
  seed: u16,
  stiffness: Stiffness,
  held: PaddleId?,
) {
  var paddles = paddles_of(seed)
  if held is some(paddle_id) { paddles.steer(paddles.blades[paddle_id].at) }
  for _ in 0..200 {
    _ = paddles.stir(F32(stiffness) / 1000, 0.05)
    for paddle_id, paddle in paddles.team.paddles {
      if paddle_id == held { continue }
      seen = sweep_of(paddles.blades[paddle_id].at, paddles.stance(paddle_id))
      expect gap(seen, F32(paddle.phase) / 10_000) < 5
    }
  }
}

fn sweeps_drawn(hearth: Hearth) -> List<F32> {
  drawn = cooks.utensils_of(hearth)
  List.filled_by(
    paddle_count,
    paddle_id => sweep_of(drawn[paddle_id].tip - hearth.at, hearth.paddles.stance(paddle_id)),
  )
}

test "the blades are drawn apart in loose rice, as the dial's dots are, and together in stiff" {
  set_time_limit(15m)
  var festival = Festival(7)
  for _ in 0..100 { festival.step(0.05) }
  var hearth = copy festival.hearths[0]
  (dots, loose) = (Story.of(festival, 0).strokes, sweeps_drawn(hearth))
  for paddle_id, reached in [F32(28), 57, 27, 11] {
    expect gap(dots[paddle_id] / tau * 100, reached) < 1 and gap(loose[paddle_id], reached) < 5
  }

  expect gap(loose[1], loose[3]) > 40
  cooking.cook_until(edit hearth, 60)
  stiff = sweeps_drawn(hearth)
  expect stiff.all(one => stiff.all(other => gap(one, other) < 8))
}
