// Cutting a pan into portions. The cuts are placed by counting grains of rice, and not by measuring
// the pan, so the portions are fair however the rice has been pushed about. Everything else goes
// with the rice that it lies on. If it counted too, a heap of sesame would be somebody's whole
// meal.
import math { pi, tau }
import shading { Vec2, direction, sqrt }

// The first portion is the heart of the pan, and the rest lie around it in rings, in order outward.
// `radius` and `angle` say where a grain lies, in any units.
pub fn cut<Grain: Copy>(
  grains: [Grain],
  count: Size,
  is_rice: pure fn(Grain) -> Bool,
  radius: pure fn(Grain) -> Int,
  angle: pure fn(Grain) -> Int,
) -> List<List<Grain>> {
  require 1 <= count <= grains.count(is_rice)

  claim result.size == count

  // Every grain is in exactly one portion, and is just as it was in the pan.
  claim is_permutation(result.flat_map(portion => portion), grains)

  // Nobody gets a leaf without rice, or more than one grain of it above anyone else.
  claim every portion in result { portion.count(is_rice) >= 1 }
  claim every portion in result {
    0 <= portion.count(is_rice) - grains.count(is_rice) / count <= 1
  }

  var outward = grains.list()
  outward.sort_by_int(radius)

  // Each portion starts as a thin hoop. A ring is a run of hoops, which are cut again crosswise.
  hoops = divide(outward, fair_shares(grains.count(is_rice), count), is_rice)
  var portions = List<List<Grain>>()
  for end in ring_ends(count) {
    invariant portions.size <= count
    invariant is_permutation(
      portions.flat_map(portion => portion),
      hoops[..portions.size].flat_map(hoop => hoop),
    )
    invariant every k, portion in portions { portion.count(is_rice) == hoops[k].count(is_rice) }

    portions += cut_crosswise(hoops[portions.size..max(end, portions.size)], is_rice, angle)
  }

  portions
}

// Where the middle of a portion would be if the rice lay evenly, in a pan whose radius is 1. It
// takes the angles to run from -pi to pi.
pub fn likely_middle(portion: Size, count: Size) -> Vec2 {
  require 1 <= portion < count

  ends = ring_ends(count)
  ring = ends.partition_point(end => end <= portion)
  (first, end) = (F32(ends[ring - 1]), F32(ends[ring]))
  angle = (F32(portion) + 0.5 - first) / (end - first) * tau - pi
  direction(angle) * sqrt((first + end) / 2 / F32(count))
}

// The first few portions take one each of what's left over.
fn fair_shares(rice: Size, count: Size) -> List<Size> {
  require count >= 1

  claim result.size == count and result.sum() == rice
  claim every share in result { 0 <= share - rice / count <= 1 }

  var shares = List<Size>()
  for k in 0..count {
    invariant shares.sum() == k * (rice / count) + min(k, rice % count)

    shares.push(rice / count + Int(k < rice % count))
  }

  shares
}

// How many portions lie inside the heart's edge, and then inside each ring's. The rings are equally
// wide, and there are just enough of them to make the portions about square.
fn ring_ends(count: Size) -> List<Size> {
  claim result.last() == count

  var rings = 1
  while 3 * (rings + 1) * (rings + 1) < count { rings += 1 }
  [1]
    + List.filled_by(rings - 1, ring => count * (2 * ring + 3).pow(2) / (2 * rings + 1).pow(2))
    + [count]
}

fn cut_crosswise<Grain: Copy>(
  hoops: [List<Grain>],
  is_rice: pure fn(Grain) -> Bool,
  angle: pure fn(Grain) -> Int,
) -> List<List<Grain>> {
  claim result.size == hoops.size
  claim is_permutation(result.flat_map(portion => portion), hoops.flat_map(hoop => hoop))
  claim every k, portion in result { portion.count(is_rice) == hoops[k].count(is_rice) }

  var ring = List<Grain>(), shares = List<Size>()
  for hoop in hoops {
    ring.extend(hoop)
    shares.push(hoop.count(is_rice))
  }

  ring.sort_by_int(angle)
  divide(ring, shares, is_rice)
}

// Splits a row of grains into runs that have these amounts of rice.
fn divide<Grain: Copy>(
  grains: [Grain],
  shares: [Size],
  is_rice: pure fn(Grain) -> Bool,
) -> List<List<Grain>> {
  proved require shares.sum() == grains.count(is_rice) and (shares.size > 0 or grains.is_empty())

  claim result.size == shares.size
  claim identical(result.flat_map(run => run), grains)
  claim every k, run in result { run.count(is_rice) == shares[k] }

  var runs = List<List<Grain>>(), from = 0
  for done, share in shares {
    invariant 0 <= from <= grains.size and runs.size == done
    invariant identical(runs.flat_map(run => run), grains[..from])
    invariant grains[from..].count(is_rice) == shares[done..].sum()

    to = from + longest_run(grains[from..], share, is_rice)
    runs.push(grains[from..to])
    from = to
  }

  runs
}

// How many grains can be taken from the start of a row, without taking more than this much rice.
fn longest_run<Grain>(grains: [Grain], rice: Size, is_rice: pure fn(Grain) -> Bool) -> Size {
  claim result <= grains.size
    and grains[..result].count(is_rice) == min(rice, grains.count(is_rice))
  claim if rice >= grains.count(is_rice) { result == grains.size }

  var taken = 0
  for k, grain in grains {
    if not is_rice(grain) { continue }
    if taken == rice { return k }
    taken += 1
  }

  grains.size
}
