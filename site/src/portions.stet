// Cutting a pan into portions. The cuts are placed by counting grains, and not by measuring the
// pan, so the portions are fair however the rice has been pushed about.

// The first portion is the heart of the pan, and the rest lie around it in rings, in order outward.
// `radius` and `angle` say where a grain lies, in any units.
pub fn cut<Grain: Copy>(
  grains: [Grain],
  count: Size,
  radius: pure fn(Grain) -> Int,
  angle: pure fn(Grain) -> Int,
) -> List<List<Grain>> {
  require 1 <= count <= grains.size

  claim result.size == count

  // Every grain is in exactly one portion, and is just as it was in the pan.
  claim is_permutation(result.flat_map(portion => portion), grains)

  // Nobody gets an empty leaf, or more than one grain above anyone else.
  claim every portion in result { portion.size >= 1 }
  claim every portion in result { 0 <= portion.size - grains.size / count <= 1 }

  var arranged = grains.list()
  arranged.sort_by_int(radius)
  var from = start_of(1, count, grains.size)
  for end in ring_ends(count) {
    to = max(start_of(end, count, grains.size), from)
    arranged[from..to].sort_by_int(angle)
    from = to
  }

  divide(arranged, count)
}

// How many portions lie inside each ring's outer edge. The rings are equally wide, and there are
// just enough of them to make the portions about square.
fn ring_ends(count: Size) -> List<Size> {
  var rings = 1
  while 3 * (rings + 1) * (rings + 1) < count { rings += 1 }
  List.filled_by(rings, ring => count * (2 * ring + 3).pow(2) / (2 * rings + 1).pow(2))
}

fn divide<Grain: Copy>(grains: [Grain], count: Size) -> List<List<Grain>> {
  require count >= 1
  claim result.size == count
  claim identical(result.flat_map(portion => portion), grains)
  claim every portion in result { 0 <= portion.size - grains.size / count <= 1 }

  var portions = List<List<Grain>>()
  for k in 0..count {
    (from, to) = (start_of(k, count, grains.size), start_of(k + 1, count, grains.size))
    portions.push(grains[from..to])
  }

  portions
}

// How many grains come before a portion. The first few portions take one each of what's left over.
fn start_of(portion: Size, count: Size, grain_count: Size) -> Size {
  require portion <= count and count >= 1

  portion * (grain_count / count) + min(portion, grain_count % count)
}
