// Distances to simple shapes, and other small sums that many modules use.
import math { tau }
import shading { Vec2, direction, exp, noise, random, round, saturate, sqrt, vec2 }

// The shortest step to a place from the line between `start` and `end`.
pub fn from_line(at: Vec2, start: Vec2, end: Vec2) -> Vec2 {
  span = end - start
  at - start - span * saturate((at - start).dot(span) / max(span.length_squared(), 0.000001))
}

// The ends of the part of a line that's within this distance of the origin, if any of it is.
pub fn part_within(radius: F32, start: Vec2, end: Vec2) -> (Vec2, Vec2)? {
  if from_line(Vec2.zero(), start, end).length() > radius { return none }
  along = (end - start).normalize_or_zero()
  half_chord = sqrt(max(radius * radius - along.cross(start).powi(2), 0))
  (
    start + along * max(-half_chord - along.dot(start), 0),
    end - along * max(along.dot(end) - half_chord, 0),
  )
}

// The box is centered on the origin, and has round corners. The distance is negative inside it.
pub fn distance_to_box(at: Vec2, half_size: Vec2, corner: F32) -> F32 {
  beyond = at.abs() - half_size + corner
  beyond.max(Vec2.zero()).length() + min(max(beyond.x, beyond.y), 0) - corner
}

// The nudge gives the origin an angle too, where a GPU would have no answer.
pub fn angle_of(at: Vec2) -> F32 { at.y.atan2(at.x + 1e-12) }

// The place as it's seen by someone who faces this way: x is ahead of them, and y to their right.
pub fn seen_facing(at: Vec2, facing: Vec2) -> Vec2 { vec2(at.dot(facing), facing.cross(at)) }

// Turns the nearest of `count` spokes onto the x axis, so that one shape is drawn on all of them.
pub fn around(at: Vec2, count: F32) -> Vec2 {
  seen_facing(at, direction(round(angle_of(at) / tau * count) * tau / count))
}

pub fn no_longer_than(step: Vec2, most: F32) -> Vec2 { step * (most / max(step.length(), most)) }

// How much of a gap closes in this time, for something that follows its goal at this rate.
pub fn easing(rate: F32, seconds: F32) -> F32 { 1 - exp(-rate * seconds) }

// A number from 0 to 1 that's the same all over each unit square.
pub fn random_in_cell(at: Vec2) -> F32 {
  random(
    at.x.floor().to_int_clamped(-9999, 9999) * 20_011 + at.y.floor().to_int_clamped(-9999, 9999)
  )
}

// Noise at two scales. Rotating by a long vector also scales, and the turn hides the noise's grid.
pub fn mottle(at: Vec2) -> F32 { noise(at) * 0.65 + noise(at.rotate(vec2(2.6, 1.9))) * 0.35 }
