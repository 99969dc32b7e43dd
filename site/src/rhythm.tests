fn team_in(stiffness: Stiffness, seed: Int) -> Team {
  var rng = random.new(seed)
  Team { ..Team.new(edit rng), rice: Rice { stiffness } }
}

fn count_heaves(edit team: Team, seconds: Int) -> Int {
  var heaves = 0
  for _ in 0..seconds * ticks_per_second {
    if team.tick() == :heave { heaves += 1 }
  }

  heaves
}

// A minute has about thirty strokes.
test "in loose rice, a team only heaves together by the odd chance" (seed: u16) {
  var team = team_in(0, seed)
  expect count_heaves(edit team, 60) <= 6
}

test "in loose rice, nearly every team has at most five lucky heaves a minute" {
  set_time_limit(2m)
  heaves = List.filled_by(2000, seed => {
    var team = team_in(0, seed)
    count_heaves(edit team, 60)
  })

  expect heaves.count(lucky => lucky > 5) <= 2
}

test "even the luckiest team in loose rice never heaves on three strokes running" {
  var team = team_in(0, 1183)
  heaves = List.filled_by(60, _ => count_heaves(edit team, 1))
  expect heaves.sum() == 6
  for second in 0..55 { expect heaves[second..second + 6].sum() <= 2 }
}

fn is_in_step_after(take team: Team, seconds: Int) -> Bool {
  _ = count_heaves(edit team, seconds)
  count_heaves(edit team, 20) >= 9
}

test "in stiff rice, any team heaves together on every stroke within half a minute" (seed: u16) {
  expect is_in_step_after(team_in(each(700, stiffest), seed), 30)
}

// Seed 548's is one of the slow ones.
test "in stiff rice, nearly every team is in step within fifteen seconds" {
  stiffness: Stiffness = each(700, stiffest)
  teams = List.filled_by(600, seed => team_in(stiffness, seed))
  expect teams.count(team => not is_in_step_after(team, 15)) <= 3
  expect is_in_step_after(teams[548], 30)
}

test "the rhythm is lost again if the rice goes loose" {
  var team = team_in(stiffest, 1)
  _ = count_heaves(edit team, 15)
  team.rice.stiffness = 0
  _ = count_heaves(edit team, 2)
  expect count_heaves(edit team, 12) == 0
}

test "a visitor's hand reaches the other paddles only if the rice is stiff" {
  stiffness: Stiffness = each(0, stiffest)
  var forward = team_in(stiffness, 1), backward = team_in(stiffness, 1)
  forward.paddles[0].hand = 5000
  backward.paddles[0].hand = -5000
  _ = count_heaves(edit forward, 3)
  _ = count_heaves(edit backward, 3)
  expect (forward.paddles[1] == backward.paddles[1]) == (stiffness == 0)
}

fn after_a_visitor(seed: Int, hand: Speed) -> Team {
  var team = team_in(stiffest, seed)
  team.paddles[2].hand = hand
  _ = count_heaves(edit team, 5)
  team.paddles[2].hand = none
  team
}

test "a team recovers from whatever a visitor does" (seed: u16, hand: Speed) {
  expect is_in_step_after(after_a_visitor(seed, hand), 25)
}

test "nearly every team recovers within fifteen seconds of a visitor's letting go" {
  set_time_limit(2m)
  hand: Speed = each(-top_speed, -3000, 0, 3000, top_speed)
  teams = List.filled_by(600, seed => after_a_visitor(seed, hand))
  expect teams.count(team => not is_in_step_after(team, 15)) <= 3
}

// The visitor turns when the second cook does. With a negative speed, they go the opposite way.
fn heaves_with_visitor(speed: Speed) -> Int {
  var team = team_in(stiffest, 1), heaves = 0
  _ = count_heaves(edit team, 15)
  for _ in 0..30 * ticks_per_second {
    team.paddles[0].hand = if team.paddles[1].is_pushing() { speed } else { -speed }
    if team.tick() == :heave { heaves += 1 }
  }

  heaves
}

// Left alone, the team would heave 15 or 16 times.
test "stirring with a team quickens its beat, and stirring against it breaks the beat" {
  expect heaves_with_visitor(4500) >= 18
  expect heaves_with_visitor(-4500) <= 5
}

// The second and third paddles are in mid-stroke. They grip by 1000 and 400, and so lose 2000 and
// -2152 to the rice. The fourth has two people on it, and loses 2800 for each. Its cook's
// stroke has barely begun, so it goes on at their own pace.
test "a tick moves the paddles and the rice as worked out by hand" {
  var team = Team {
    paddles: [
      Paddle { phase: 0, pace: 3000 },
      Paddle { phase: 250_000, pace: 3000 },
      Paddle { phase: 750_000, pace: 2997 },
      Paddle { phase: 5, pace: 3000, hand: 4000 },
    ],
    rice: Rice { stiffness: 1000, speed: 500 },
  }

  _ = team.tick()
  expect team.paddles.map(paddle => paddle.phase) == [3000, 251_000, 750_845, 3005]
  expect team.rice.speed == 500 + 30 - 2
}
