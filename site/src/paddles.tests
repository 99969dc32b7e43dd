import shading { vec2 }
import ./clapping { Streak }

fn paddles_of(seed: Int) -> Paddles {
  var rng = random.new(seed)
  Paddles(vec2(-1, 0), edit rng)
}

// Both steps are exact in an F32. The shorter is less than a tick.
test "a team takes 250 ticks a second, and ends up the same at any frame rate" (seed: u16) {
  var fast = paddles_of(seed), slow = paddles_of(seed), team = paddles_of(seed).team
  for _ in 0..4 * 512 { _ = fast.stir(0.5, 1 / F32(512)) }
  for _ in 0..4 * 4 { _ = slow.stir(0.5, 0.25) }
  _ = team.stir(500, [none; paddle_count], 1000)
  expect fast.team == team and slow.team == team
}

test "a visitor takes the nearest paddle, keeps it wherever they steer, and gives it back" {
  seat: Seat = each(0..paddle_count)
  var paddles = paddles_of(1)
  paddles.steer(paddles.blades[seat].at)
  paddles.steer(paddles.blades[(seat + 2) % paddle_count].at)
  _ = paddles.stir(1, 0.05)
  for other, paddle in paddles.team.paddles { expect (paddle.hand is not none) == (other == seat) }

  paddles.let_go()
  _ = paddles.stir(1, 0.05)
  expect paddles.team.paddles.all(paddle => paddle.hand is none)
}

// A team has half a minute to fall into step. Then for another, a visitor swings their blade along
// the rim, this far ahead of the next cook's stroke.
fn heaves_with_visitor(seed: Int, seat: Seat, lead: F32) -> Int {
  var paddles = paddles_of(seed), heaves = 0
  for _ in 0..600 { _ = paddles.stir(1, 0.05) }
  paddles.steer(paddles.blades[seat].at)
  for _ in 0..600 {
    angle = paddles.stroke_angle((seat + 1) % paddle_count) + lead
    paddles.steer(paddles.stance(seat).rotate(direction(cos(angle) * -0.8)) * 0.9)
    if paddles.stir(1, 0.05) == :heave { heaves += 1 }
  }

  heaves
}

// Left alone, the team would heave 15 or 16 times.
test "a pointer that moves with a team keeps its beat, and one that moves against it breaks it" (
  seed: u16,
  seat: Seat,
) {
  expect heaves_with_visitor(seed, seat, 0) >= 13
  expect heaves_with_visitor(seed, seat, tau / 2) <= 5
}

type Move = steer(x: i8, y: i8) | let_go | stay

// The visitor goes through their moves again and again, for a minute. Three heaves are a rhythm.
test "nothing that a visitor does in loose rice brings a team nearer to a rhythm" (
  seed: u16,
  moves: List<Move>,
) {
  var visited = paddles_of(seed), alone = paddles_of(seed), heaves = Streak {}
  for step in 0..1200 {
    match moves.get(step / 3 % (moves.size + 1)) else :stay {
      :steer(x, y) => visited.steer(vec2(F32(x), F32(y)) / 100)
      :let_go => visited.let_go()
      :stay => {}
    }

    sight = visited.stir(0, 0.05)
    expect sight == alone.stir(0, 0.05)
    if sight == :heave { heaves.add(F64(step) * 0.05) }
    expect heaves.length < 3
  }
}
