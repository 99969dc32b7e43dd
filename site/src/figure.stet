// A person, seen from above. Cooks and guests are all drawn by this one shader.
import shading { Quad, Rgba, Vec2, abs, direction, rgb, sin, smoothstep, vec2 }
import ./night { Night }
import ./outfit { Outfit }
import ./paint { Paint }
import ./shapes { around, seen_facing }

// Places are measured from the hips, with x ahead and y to the right. `twist` turns the shoulders
// and `gaze` the head. `laugh` goes from 0 for a smile to 1 for an open mouth.
pub data Pose {
  chest: Vec2 = Vec2.zero(),
  left_hand: Vec2 = vec2(0.22, -0.1),
  right_hand: Vec2 = vec2(0.22, 0.1),
  left_knee: Vec2 = vec2(0.13, -0.14),
  right_knee: Vec2 = vec2(0.13, 0.14),
  twist: F32 = 0,
  gaze: F32 = 0,
  laugh: F32 = 0,
}

pub Pose is vector

pub fn Pose.mix(self, other: Pose, share: F32) -> Pose { self + (other - self) * share }

// The pose is enlarged by `size`.
pub data Figure { at: Vec2, facing: Vec2, size: F32, outfit: Outfit, pose: Pose = Pose {} }

pub const head_radius: F32 = 0.115
const ink = rgb(0.02, 0.008, 0.006)

// A place in the yard, as a Pose measures it.
pub fn Figure.own(self, at: Vec2) -> Vec2 { seen_facing(at - @at, @facing) / @size }

pub fn Figure.quad(self) -> Quad {
  reach = max(max(@pose.left_hand.length(), @pose.right_hand.length()), @pose.chest.length() + 0.3)
  Quad.square(@at, (max(reach, @pose.right_knee.length() + 0.1) + 0.1) * @size)
}

pub fn Figure.color_at(self, at: Vec2, night: Night) -> Rgba {
  var paint = Paint { at: @own(at), blur: night.blur / @size }

  // It begins as a soft shadow on the ground.
  paint.coverage =
    0.55 * smoothstep(0.38, 0.12, shapes.from_line(paint.at, Vec2.zero(), @pose.chest).length())
  @paint_legs(edit paint)
  @paint_body(edit paint)

  gaze = direction(@pose.gaze)
  paint.at = seen_facing(paint.at - @pose.chest * 1.15, gaze)
  paint.slope = seen_facing(paint.slope, gaze)
  @paint_head(edit paint)
  paint.slope = paint.slope.rotate(gaze).rotate(@facing)
  night.light(paint, at)
}

fn Figure.paint_legs(self, edit paint: Paint) {
  // Women's longyis are woven in waves, and men's in checks.
  waves = sin(paint.at.x * 110 + sin(paint.at.y * 70) * 2)
  checks = max(sin(paint.at.x * 100), sin(paint.at.y * 100))
  thread = smoothstep(0.5, 1, if @outfit.headwear == :jasmine_bun { waves } else { checks })
  cloth = @outfit.longyi + (@outfit.longyi + 0.05) * (thread * smoothstep(0.04, 0.015, paint.blur))
  for knee in [@pose.left_knee, @pose.right_knee] {
    paint.limb(knee, knee + knee.normalize_or_zero() * 0.12, 0.036, @outfit.skin * 0.8)
    paint.limb(vec2(-0.03, knee.y * 0.4), knee, 0.1, cloth)
  }
}

fn Figure.paint_body(self, edit paint: Paint) {
  across = direction(@pose.twist).perpendicular()
  paint.limb(Vec2.zero(), @pose.chest, 0.125, @outfit.shirt * 0.8)
  @paint_arm(edit paint, across * -1, @pose.left_hand)
  @paint_arm(edit paint, across, @pose.right_hand)
  paint.limb(@pose.chest - across * 0.125, @pose.chest + across * 0.125, 0.092, @outfit.shirt)
}

// The nearer a hand is to its shoulder, the farther the elbow sticks out.
fn Figure.paint_arm(self, edit paint: Paint, outward: Vec2, hand: Vec2) {
  shoulder = @pose.chest + outward * 0.165
  elbow = shoulder.mix(hand, 0.45) + outward * max(0.14 - (hand - shoulder).length() * 0.24, 0)
  paint.limb(elbow, hand, 0.034, @outfit.skin)
  paint.ball(hand, 0.043, @outfit.skin * 1.15)
  paint.limb(shoulder, elbow, 0.05, @outfit.shirt)
}

// The paint is measured from the middle of the head by now.
fn Figure.paint_head(self, edit paint: Paint) {
  match @outfit.headwear {
    :bare => {}
    :gaung_baung => paint.limb(vec2(-0.05, 0.08), vec2(-0.1, 0.15), 0.032, @outfit.crown)
    :jasmine_bun => {
      bun = vec2(-0.125, 0)
      paint.ball(bun, 0.06, @outfit.crown)
      paint.lay((around(paint.at - bun, 11) - vec2(0.064, 0)).length() - 0.017, rgb(1, 1, 0.9))
    }
  }

  strands =
    sin(shapes.angle_of(paint.at + vec2(0.11, 0)) * 34) * smoothstep(0.015, 0.003, paint.blur)
  paint.ball(Vec2.zero(), head_radius, @outfit.crown * (1 + strands * 0.25))
  @paint_face(edit paint)
}

// Everyone's face is tipped up a little, so that the viewer can see them smile.
fn Figure.paint_face(self, edit paint: Paint) {
  hairline = (paint.at - vec2(0.075, 0)).length() - 0.102
  chin = (paint.at - vec2(0.018, 0)).length() - head_radius
  paint.lay(max(hairline, chin), @outfit.skin, (paint.at - vec2(0.04, 0)) * 6)

  // The face is symmetrical, so each feature is given for one side.
  at = vec2(paint.at.x, abs(paint.at.y))
  if @outfit.has_thanaka {
    paint.stain(
      rgb(0.9, 0.76, 0.42),
      smoothstep(0.026, 0.015, (at - vec2(0.066, 0.064)).length()) * 0.85,
    )
  }

  eye = max(abs((at - vec2(0.036, 0.04)).length() - 0.016) - 0.004, at.x - 0.034)
  lower_lip = (at - vec2(0.072, 0)).length() - 0.036 - @pose.laugh * 0.006
  upper_lip = 0.05 - (at - vec2(0.048 - @pose.laugh * 0.016, 0)).length()
  mouth = max(lower_lip, upper_lip)
  paint.stain(ink, paint.inside(min(eye, mouth)) * smoothstep(0.04, 0.01, paint.blur))
  paint.stain(rgb(1, 1, 1), paint.inside(max(mouth + 0.002, -upper_lip - 0.012)) * @pose.laugh)
}
