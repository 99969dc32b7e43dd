import random as generators
import shading { vec2 }
import ./cooking { in_pan }
import ./paddles { Paddles }

fn stir_for(edit batch: Batch, stiffness: F32, seconds: Int) {
  var rng = generators.new(1)
  var paddles = Paddles(vec2(-1, 0), edit rng)
  for _ in 0..seconds * 20 {
    _ = paddles.stir(stiffness, 0.05)
    batch.stir(paddles.current(), 0.05)
  }
}

test "stirring moves the rice, and neither spills it, heaps it nor leaves holes" {
  set_time_limit(3m)
  var batch = Batch()
  before = in_pan(batch)
  stir_for(edit batch, each(0, 1), 8)
  after = in_pan(batch)
  expect after.all(grain => grain.at.length() <= pan_radius + 0.0001)
  distances = List.filled_by(rice_count, k => (after[k].at - before[k].at).length())
  expect distances.count(distance => distance > 0.05) > rice_count * 9 / 10

  // Each of these circles is a hundredth of the pan.
  for k in 0..30 {
    center = direction(F32(k)) * (F32(k) * 0.039)
    expect 300 < after.count(grain => (grain.at - center).length() < 0.13) < 420
  }
}

// How many squares of five centimeters have any sesame in them. The pan has about 2,100.
fn squares_with_sesame(batch: Batch) -> Int {
  seeds = in_pan(batch).filter(grain => grain.kind == :black_sesame)
  Set.of(seeds.map(seed => shapes.random_in_cell(seed.at * 20).bits())).size
}

test "a line of sesame is drawn out into marbling, with clear rice between its folds" {
  set_time_limit(3m)
  var batch = Batch()
  batch.scatter(:black_sesame, 3000, Trail { from: vec2(-1, 0), to: vec2(1, 0.3), radius: 0.02 })
  expect batch.count == 39_000 and squares_with_sesame(batch) < 100
  stir_for(edit batch, 1, 15)
  expect 250 < squares_with_sesame(batch) < 1000
}

test "what's scattered past the rim lands in the pan" {
  var batch = Batch()
  batch.scatter(:peanut, 100, Trail { from: vec2(1, 0), to: vec2(5, 0), radius: 0.5 })
  expect in_pan(batch).count(grain => grain.kind == :peanut and grain.at.length() < pan_radius)
    == 100
}
