// The plan of the courtyard. Places are in meters from the pagoda's spire, with y running south.
import math { tau }
import shading { Vec2, direction, vec2 }
import ./rhythm { PaddleId, paddle_count }
import ./shapes

// From the spire to the east wall, and to the south one.
pub const reach = vec2(28, 17.5)

pub const terrace_radius: F32 = 4.7
pub const pond_center = vec2(7.5, -11)
pub const pond_radius: F32 = 3.3

// How far the rice reaches from the middle of its pan, and how much room the cooks are left.
pub const pan_radius: F32 = 1.3
pub const clearing_radius: F32 = 3.2

// How far a cook stands from the middle of the pan.
pub const cook_distance: F32 = 2.45

pub const aisle_half_width: F32 = 0.36

// The middle of each team's pan. A `pan` is such a place, and a Hearth is all that goes on there.
pub const pans: [Vec2; 7] = [
  vec2(-7.5, 10.5),
  vec2(-20, 7),
  vec2(-20, -7),
  vec2(-7.5, -10.5),
  vec2(20, -7),
  vec2(20, 7),
  vec2(7.5, 10.5),
]

// How far north or south of the spire any rice lies.
pub const pans_reach: F32 = (pans.map(pan => pan.y.abs()).max() else 0) + pan_radius

pub fn distance_beyond_wall(at: Vec2) -> F32 { shapes.distance_to_box(at, reach, 6) }

// An aisle leads from each pan to the pagoda, for the offering to be carried along.
pub fn distance_to_aisle(at: Vec2) -> F32 {
  var nearest: F32 = 100
  for pan in pans {
    nearest = min(nearest, shapes.from_line(at, Vec2.zero(), pan).length())
  }

  nearest - aisle_half_width
}

// The direction from a pan's middle to the pagoda, which is the head cook's side.
pub fn toward_pagoda(pan: Vec2) -> Vec2 { pan.normalize_or_zero() * -1 }

// The direction from a pan's middle to where one of its stirrers stands. They leave a gap on the
// pagoda's side for the head cook.
pub fn stance(pan: Vec2, paddle_id: PaddleId) -> Vec2 {
  toward_pagoda(pan).rotate(direction((F32(paddle_id) + 0.5) * tau / F32(paddle_count)))
}

// Where a pan's offering is laid, on the edge of the terrace.
pub fn altar(pan: Vec2) -> Vec2 { pan.normalize_or_zero() * (terrace_radius - 0.55) }

pub fn has_room_to_sit(at: Vec2) -> Bool {
  distance_beyond_wall(at) < -0.5
    and at.length() > terrace_radius + 0.7
    and (at - pond_center).length() > pond_radius + 0.6
    and distance_to_aisle(at) > 0.25
    and pans.all(pan => (at - pan).length() > clearing_radius)
}
