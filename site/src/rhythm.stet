// How a team falls into step. No cook watches or listens to another. Each pushes and pulls at a
// pace of their own, and feels only the rice, which all four paddles swing to and fro as one mass.
// A blade that turns early meets rice that's still coming the other way, and is held back. One that
// turns late is swept along, and catches up.
//
// Everything here is a whole number, so that the rules can be proved.
import random

pub const paddle_count = 4
pub const ticks_per_second = 250

// A stroke is divided into this many parts. Its first half is a push, and its second a pull.
pub const stroke = 1_000_000
const half_stroke = stroke / 2

pub const top_speed = 8000
pub const stiffest = 1000

// A cook's strength, on the same scale as the rice's grip on a blade.
const strength = 250

// The larger these are, the slower the rice is to start turning, and to stop again.
const rice_mass = 180
const coasting_ticks = 200

// Which of a team's paddles, and so which of its stirrers.
pub type PaddleId = Int where 0 <= it < paddle_count
pub type Phase = Int where 0 <= it < stroke
pub type Stiffness = Int where 0 <= it <= stiffest

// A speed around the pan, in parts of a stroke for each tick. A push is positive.
pub type Speed = Int where -top_speed <= it <= top_speed

pub data Rice { stiffness: Stiffness = 0, speed: Speed = 0 }

// `pace` is how fast the cook would go if nothing dragged. While a visitor holds the paddle, `hand`
// is how fast they're stirring.
pub data Paddle { phase: Phase, pace: Speed, hand: Speed? = none }

fn Paddle.is_pushing(self) -> Bool { @phase < half_stroke }

// A visitor adds their weight to the cook's.
fn Paddle.people(self) -> Int {
  if @hand is none { 1 } else { 2 }
}

// The speed that the blade would have in an empty pan.
fn Paddle.effort(self) -> Speed {
  @hand else (if @is_pushing() { @pace } else { -@pace })
}

// A cook digs deep on the push, skims on the pull, and lifts the blade to turn it at each end.
fn Paddle.grip(self, stiffness: Stiffness) -> Stiffness {
  if @hand is not none { return stiffness }
  along = @phase % half_stroke
  depth_percent = min(min(along, half_stroke - along) / 1000, 100)
  stiffness * depth_percent / (if @is_pushing() { 100 } else { 250 })
}

// How much speed the rice takes from this blade.
fn Paddle.drag(self, rice: Rice) -> Int {
  claim if rice.stiffness == 0 { result == 0 }

  // Drag only brings a blade nearer to the rice's own speed, and never flings it past.
  claim min(@effort(), rice.speed) <= @effort() - result <= max(@effort(), rice.speed)

  grip = @grip(rice.stiffness)
  (@effort() - rice.speed) * grip / (grip + strength)
}

// The paddle a tick later. It's told of the rice, and of no other paddle.
fn Paddle.moved(self, rice: Rice) -> Paddle {
  // Nobody changes pace to suit the others, and in loose rice each goes their own way.
  claim result.pace == @pace and result.hand == @hand
  claim if rice.stiffness == 0 { result.phase == (@phase + @pace).floor_mod(stroke) }

  // A cook goes on feeling the rice and keeping their stroke, wherever a visitor takes the blade.
  cook = Paddle { ..self, hand: none }
  speed = cook.effort() - cook.drag(rice)
  progress = if @is_pushing() { speed } else { -speed }
  Paddle { ..self, phase: (@phase + progress).floor_mod(stroke) }
}

// Other modules can only change a Team by `stir`.
pub type Team { pub readonly paddles: [Paddle; paddle_count], pub readonly rice: Rice = Rice {} }

// What an onlooker could notice in one tick. A heave is the last blade digging in while the others
// have hardly begun their push.
pub type Sight = nothing | dig | heave

fn Team.tick(edit self) -> Sight {
  claim every paddle_id in 0..paddle_count {
    @paddles[paddle_id] == (old @paddles)[paddle_id].moved(old @rice)
  }

  claim @rice.stiffness == old @rice.stiffness

  // It takes all four cooks to heave, so a visitor can't stand in for one who's out of step.
  claim if result == :heave {
    every paddle in @paddles { paddle.phase < stroke / 7 }
  }

  // The rice gains what the blades lose to it, and loses a share to the pan.
  spec was = old @rice
  spec gained = (old @paddles).sum(paddle => paddle.drag(was) * paddle.people()) / rice_mass
  spec lost = was.speed / coasting_ticks
  claim @rice.speed == max(-top_speed, min(was.speed + gained - lost, top_speed))

  // So it has no beat of its own: it only gathers speed from a blade that's outrunning it.
  claim if @rice.speed > max(was.speed, 0) {
    was.stiffness > 0 and any paddle in old @paddles { paddle.effort() > was.speed }
  }

  claim if @rice.speed < min(was.speed, 0) {
    was.stiffness > 0 and any paddle in old @paddles { paddle.effort() < was.speed }
  }

  rice = @rice
  var shove = 0, has_dug = false
  for edit paddle in @paddles {
    moved = paddle.moved(rice)
    shove += paddle.drag(rice) * paddle.people()
    has_dug = has_dug or paddle.phase - moved.phase > half_stroke
    paddle = moved
  }

  // What the paddles lose goes to turn the rice, and the pan's iron slows it.
  speed = rice.speed + shove / rice_mass - rice.speed / coasting_ticks
  @rice.speed = speed.clamp(-top_speed, top_speed)

  if not has_dug { return :nothing }
  is_together = @paddles.all(paddle => paddle.phase < stroke / 7)
  if is_together { :heave } else { :dig }
}

// How fast a visitor is stirring with each paddle, or none for those that the cooks have.
pub type Hands = [Speed?; paddle_count]

// Works the rice for a while, and returns the most that an onlooker saw meanwhile.
pub fn Team.stir(edit self, stiffness: Stiffness, hands: Hands, ticks: Size) -> Sight {
  claim self == after_ticks(about_to_stir(old self, stiffness, hands), ticks)
  claim every paddle_id in 0..paddle_count {
    @paddles[paddle_id].pace == (old @paddles)[paddle_id].pace
      and @paddles[paddle_id].hand == hands[paddle_id]
  }

  @rice.stiffness = stiffness
  for paddle_id in 0..paddle_count { @paddles[paddle_id].hand = hands[paddle_id] }

  var seen = Sight.nothing
  for done in 0..ticks {
    invariant self == after_ticks(about_to_stir(old self, stiffness, hands), done)

    sight = @tick()
    if Int(sight) > Int(seen) { seen = sight }
  }

  seen
}

// Every phase and pace is as it was, and so is the rice's speed.
pub spec fn about_to_stir(team: Team, stiffness: Stiffness, hands: Hands) -> Team {
  Team {
    paddles: [
      Paddle { ..team.paddles[0], hand: hands[0] },
      Paddle { ..team.paddles[1], hand: hands[1] },
      Paddle { ..team.paddles[2], hand: hands[2] },
      Paddle { ..team.paddles[3], hand: hands[3] },
    ],
    rice: Rice { ..team.rice, stiffness },
  }
}

pub spec fn after_ticks(team: Team, ticks: Int) -> Team {
  if ticks <= 0 { team } else { after_a_tick(after_ticks(team, ticks - 1)) }
}

// However long they stir loose rice, each cook is just where their own pace would take them. That
// holds for one whose paddle a visitor has, too.
pub proof fn loose_rice_brings_nobody_into_step(team: Team, paddle_id: PaddleId, ticks: Size) {
  require team.rice.stiffness == 0

  spec paddle = team.paddles[paddle_id]
  claim after_ticks(team, ticks).rice.stiffness == 0
  claim after_ticks(team, ticks).paddles[paddle_id]
    == Paddle { ..paddle, phase: (paddle.phase + ticks * paddle.pace).floor_mod(stroke) }

  if ticks > 0 {
    loose_rice_brings_nobody_into_step(team, paddle_id, ticks - 1)
  }
}

// Put a paddle in two teams whose rice is alike, and it moves alike, whatever its teammates do.
pub proof fn only_the_rice_is_felt(one: Team, other: Team, paddle_id: PaddleId) {
  require one.rice == other.rice and one.paddles[paddle_id] == other.paddles[paddle_id]
  claim after_a_tick(one).paddles[paddle_id] == after_a_tick(other).paddles[paddle_id]
}

spec fn after_a_tick(team: Team) -> Team {
  var later = team
  _ = later.tick()
  later
}

// Four cooks whose paces are too far apart for them to stay in step by luck.
pub fn Team.new(edit rng: random.Rng) -> Team {
  var paddles = [Paddle { phase: 0, pace: 0 }; paddle_count]
  for paddle_id in 0..paddle_count {
    paddles[paddle_id] = Paddle {
      phase: rng.below(stroke),
      pace: 2700 + paddle_id * 200 + rng.below(60),
    }
  }

  rng.shuffle(edit paddles)
  Team { paddles }
}
