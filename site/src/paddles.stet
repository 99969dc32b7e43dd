// Where a team's blades are in the pan. The rhythm module decides how far each stroke has come.
import math { tau }
import random
import shading { Vec2, cos, direction, mix, sin, smoothstep }
import ./current { Blade, Current }
import ./rhythm {
  Hands, PaddleId, Sight, Stiffness, Team, paddle_count, stiffest, ticks_per_second, top_speed,
}
import ./shapes
import ./yard { pan_radius }

// A Speed of this much turns the rice by a radian a second.
const speed_per_radian: F32 = 3600

// A visitor's hand, which is on this paddle and is steering its blade toward `goal`.
pub data Hand { paddle_id: PaddleId, goal: Vec2 }

pub type Paddles {
  pub readonly team: Team,
  pub readonly blades: [Blade; paddle_count] = [Blade { at: Vec2.zero() }; paddle_count],
  pub readonly hand: Hand? = none,
  pan: Vec2,
  unspent_ticks: F32 = 0,
}

pub fn Paddles.new(pan: Vec2, edit rng: random.Rng) -> Paddles {
  var paddles = Paddles { team: Team.new(edit rng), pan }
  for paddle_id in 0..paddle_count {
    paddles.blades[paddle_id].at = paddles.place_in_stroke(paddle_id)
  }

  paddles
}

pub fn Paddles.stance(self, paddle_id: PaddleId) -> Vec2 { yard.stance(@pan, paddle_id) }

// How far a stroke has come, as an angle.
pub fn Paddles.stroke_angle(self, paddle_id: PaddleId) -> F32 {
  F32(@team.paddles[paddle_id].phase) / F32(rhythm.stroke) * tau
}

// A blade is pushed along near the rim, and pulled back through the middle.
fn Paddles.place_in_stroke(self, paddle_id: PaddleId) -> Vec2 {
  angle = @stroke_angle(paddle_id)
  @stance(paddle_id).rotate(direction(cos(angle) * -0.55)) * (0.68 + sin(angle) * 0.42)
}

// A cook's blade heads for the same place however far the other cooks' strokes have come.
pub proof fn a_blade_follows_its_own_stroke(one: Paddles, other: Paddles, paddle_id: PaddleId) {
  require identical(one.pan, other.pan)
  require one.team.paddles[paddle_id].phase == other.team.paddles[paddle_id].phase
  claim identical(one.place_in_stroke(paddle_id), other.place_in_stroke(paddle_id))
}

pub fn Paddles.stiffness(self) -> F32 { F32(@team.rice.stiffness) / F32(stiffest) }

// The mass swings to and fro. It also creeps around, since a push is deeper than a pull.
pub fn Paddles.current(self) -> Current {
  var spin = F32(@team.rice.speed) / speed_per_radian
  for blade in @blades { spin += blade.at.cross(blade.velocity) * blade.depth * 0.07 }
  Current { blades: @blades, spin, stiffness: @stiffness() }
}

// Steers the held blade toward a place. If none is held yet, this takes hold of the nearest.
pub fn Paddles.steer(edit self, toward: Vec2) {
  claim @team == old @team

  var nearest: PaddleId = 0
  for paddle_id in 1..paddle_count {
    if (@blades[paddle_id].at - toward).length() < (@blades[nearest].at - toward).length() {
      nearest = paddle_id
    }
  }

  @hand = Hand {
    paddle_id: @hand?.paddle_id else nearest,
    goal: shapes.no_longer_than(toward, pan_radius - 0.16),
  }
}

pub fn Paddles.let_go(edit self) {
  claim @team == old @team and @hand is none

  @hand = none
}

fn Paddles.hands(self) -> Hands {
  var hands: Hands = [none; paddle_count]
  if @hand is some(hand) {
    turning = @blades[hand.paddle_id].at.cross(@blades[hand.paddle_id].velocity)
    hands[hand.paddle_id] = (turning * speed_per_radian).to_int_clamped(-top_speed, top_speed)
  }

  hands
}

fn Paddles.ticks_due(self, seconds: F32) -> F32 { @unspent_ticks + seconds * F32(ticks_per_second) }

fn whole_ticks(ticks: F32) -> Size { ticks.floor().to_int_clamped(0, u32.max_value()) }

fn whole_stiffness(share: F32) -> Stiffness { (share * F32(stiffest)).to_int_clamped(0, stiffest) }

// The team after the ticks that fit in this time, and with nothing else done to it.
pub spec fn Paddles.team_after(self, stiffness: F32, seconds: F32) -> Team {
  rhythm.after_ticks(
    rhythm.about_to_stir(@team, whole_stiffness(stiffness), @hands()),
    whole_ticks(@ticks_due(seconds)),
  )
}

// Works rice whose stiffness is from 0 to 1, and returns the most that an onlooker saw meanwhile.
pub fn Paddles.stir(edit self, stiffness: F32, seconds: F32) -> Sight {
  claim @team == (old self).team_after(stiffness, seconds)

  // No unseen hand guides a paddle. A cook only gives way to a visitor who's holding theirs.
  claim identical(@hand, old @hand)
  claim every paddle_id, paddle in @team.paddles {
    (paddle.hand is not none) == (@hand?.paddle_id == paddle_id)
  }

  due = @ticks_due(seconds)
  ticks = whole_ticks(due)
  @unspent_ticks = due - F32(ticks)
  seen = @team.stir(whole_stiffness(stiffness), @hands(), ticks)
  for paddle_id in 0..paddle_count { @move_blade(paddle_id, seconds) }

  seen
}

fn Paddles.move_blade(edit self, paddle_id: PaddleId, seconds: F32) {
  if @hand is some(hand) and hand.paddle_id == paddle_id {
    // A visitor feels the rice too. It makes the blade lag, and carries it around as the team
    // heaves.
    goal = hand.goal.rotate(direction(F32(@team.rice.speed) / speed_per_radian * 0.3))
    @blades[paddle_id] = chase(@blades[paddle_id], goal, mix(14, 4, @stiffness()), 1.8, seconds)
  } else {
    depth = mix(0.4, 1, smoothstep(-0.4, 0.4, sin(@stroke_angle(paddle_id))))
    @blades[paddle_id] = chase(@blades[paddle_id], @place_in_stroke(paddle_id), 16, depth, seconds)
  }
}

fn chase(blade: Blade, goal: Vec2, rate: F32, depth: F32, seconds: F32) -> Blade {
  velocity = shapes.no_longer_than((goal - blade.at) * (shapes.easing(rate, seconds) / seconds), 3)
  Blade { at: blade.at + velocity * seconds, velocity, depth }
}
