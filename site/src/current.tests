import random
import shading { sqrt, vec2 }
import ./paddles { Paddles }

// The page splits a slower frame into steps of a twentieth of a second.
type FrameRate = Int where 20 <= it <= 144
type Percent = Int where 0 <= it <= 100

// The pointer goes around an oval, or to and fro if that's flat. Its middle and radii are in
// centimeters, and `turning` is in fifths of a radian a second.
data Stirring { x: i8, y: i8, across: i8, down: i8, turning: i8 }

fn Stirring.place_at(self, time: F32) -> Vec2 {
  around = direction(time * F32(@turning) / 5)
  (vec2(F32(@x), F32(@y)) + around * vec2(F32(@across), F32(@down))) / 100
}

// A small patch of rice. Its `area` starts at 1.
data Patch { at: Vec2, area: F32 = 1 }

fn Patch.drift(edit self, current: Current, seconds: F32) {
  (right, down) = (vec2(1, 0) / 256, vec2(0, 1) / 256)
  width = current.carry(@at + right, seconds) - current.carry(@at - right, seconds)
  height = current.carry(@at + down, seconds) - current.carry(@at - down, seconds)
  @area *= width.cross(height) / right.cross(down) / 4
  @at = current.carry(@at, seconds)
}

test "however a visitor stirs, and at any frame rate, no patch of rice is thinned or heaped" (
  stirring: Stirring,
  frame_rate: FrameRate,
  stiffness: Percent,
) {
  set_time_limit(5m)
  var rng = random.new(1)
  var paddles = Paddles(vec2(-1, 0), edit rng)
  var patches =
    List.filled_by(20, k => Patch { at: direction(F32(k) * 2.4) * (sqrt(F32(k) / 20) * 1.1) })
  seconds = 1 / F32(frame_rate)
  for frame in 0..frame_rate * 8 {
    paddles.steer(stirring.place_at(F32(frame) * seconds))
    _ = paddles.stir(F32(stiffness) / 100, seconds)
    current = paddles.current()
    for edit patch in patches { patch.drift(current, seconds) }
  }

  for patch in patches { expect 0.9 < patch.area < 1.1 }
}
