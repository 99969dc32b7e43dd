// The head cook's walk with the offering. She lifts it from the pan, turns, carries it up the
// aisle, bows and comes back. Times are seconds since the pan was cut.
import math { pi }
import shading { Vec2, direction, smoothstep }
import ./yard { cook_distance }

// How far ahead of her she holds the leaf.
const held_out: F32 = 0.5

const walking_speed: F32 = 1.7
const setting_out: F32 = 3
const bow_seconds: F32 = 3

// `bow` runs from 0 when she's upright to 1.
pub data Bearer { at: Vec2, facing: Vec2, bow: F32 }

pub fn Bearer.hands(self) -> Vec2 { @at + @facing * held_out }

fn walk_length(pan: Vec2) -> F32 { (yard.altar(pan) - pan).length() - cook_distance - held_out }

// When the offering is laid down.
pub fn arrival(pan: Vec2) -> F32 { setting_out + walk_length(pan) / walking_speed }

pub fn bearer(pan: Vec2, time: F32) -> Bearer {
  side = yard.toward_pagoda(pan)
  arrived = arrival(pan)
  leaving = arrived + bow_seconds
  home = leaving + arrived - setting_out
  progress = smoothstep(setting_out, arrived, time) - smoothstep(leaving, home, time)
  half_turns = smoothstep(setting_out - 1.2, setting_out, time)
    + smoothstep(leaving - 0.8, leaving + 0.2, time)
  Bearer {
    at: pan + side * (cook_distance + progress * walk_length(pan)),
    facing: side.rotate(direction((1 + half_turns) * pi)),
    bow: smoothstep(arrived, arrived + 0.7, time) * smoothstep(leaving - 0.7, leaving - 1.4, time),
  }
}
