// How the rice flows in a pan. Places are measured from the pan's middle.
import shading { Vec2, direction, exp, mix }
import ./rhythm { paddle_count }
import ./shapes
import ./yard { pan_radius }

// `depth` is 0 when the blade is clear of the rice, 1 in a cook's push, and more if someone helps.
pub data Blade { at: Vec2, velocity: Vec2 = Vec2.zero(), depth: F32 = 0 }

// `spin` is how fast the whole mass is turning, in radians a second. `stiffness` is from 0 to 1.
pub data Current { blades: [Blade; paddle_count], spin: F32, stiffness: F32 }

// Most of the rice slides past a blade. If it all went along, marbling would be gone in a stroke.
const carried_share: F32 = 0.42

// Where a grain is carried in a short time.
pub fn Current.carry(self, at: Vec2, seconds: F32) -> Vec2 {
  moved = at + @mean_flow(at, seconds) * seconds

  // The middle turns faster than the edge, which winds each fold into a spiral.
  turn = @spin * seconds * (1.15 - moved.length_squared() / (pan_radius * pan_radius))
  shapes.no_longer_than(moved.rotate(direction(turn)), pan_radius)
}

// The flow halfway along a grain's path is near enough to its mean, unless a visitor is helping.
// Their eddies are so tight that it would fling grains out of them and leave a hole in the rice, so
// those take all four samples of the Runge-Kutta method.
fn Current.mean_flow(self, at: Vec2, seconds: F32) -> Vec2 {
  at_start = @eddies(at)
  halfway = @eddies(at + at_start * (seconds / 2))
  if @blades.all(blade => blade.depth <= 1) { return halfway }
  halfway_again = @eddies(at + halfway * (seconds / 2))
  at_end = @eddies(at + halfway_again * seconds)
  (at_start + (halfway + halfway_again) * 2 + at_end) / 6
}

// Rice clings to the iron, so this falls from 1 in the middle to 0 at the rim.
fn freedom(at: Vec2) -> F32 {
  1 - (at.length_squared() / (pan_radius * pan_radius)).powi(4)
}

// Each blade has an eddy on either side. The rice flows along the contours of `level`, and a flow
// of that kind neither bunches up nor leaves holes. The rim is one contour, so nothing spills.
fn Current.eddies(self, at: Vec2) -> Vec2 {
  // Stiffer rice is dragged from farther away.
  falloff = mix(0.25, 0.34, @stiffness).powi(-2)
  var level: F32 = 0
  var uphill = Vec2.zero()
  for blade in @blades {
    offset = at - blade.at
    push = blade.velocity * (blade.depth * carried_share * exp(-offset.length_squared() * falloff))
    level += push.cross(offset)
    uphill += push.perpendicular() - offset * (2 * falloff * push.cross(offset))
  }

  freedom_uphill = at * (-8 * at.length_squared().powi(3) / pan_radius.powi(8))
  (uphill * freedom(at) + freedom_uphill * level).perpendicular() * -1
}

// How quickly the blades are tilting the surface here, as they plow their furrows.
pub fn Current.plowing(self, at: Vec2) -> Vec2 {
  var tilt = Vec2.zero()
  for blade in @blades {
    toward = blade.at - at
    tilt += toward
      * (blade.velocity.length() * blade.depth * exp(toward.length_squared() * -45) * 60)
  }

  tilt
}
