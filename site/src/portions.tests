data Spot { x: Int, y: Int }

fn disc(radius: Int) -> List<Spot> {
  var spots = List<Spot>()
  for x in -radius..=radius {
    for y in -radius..=radius {
      if x * x + y * y <= radius * radius { spots.push(Spot { x, y }) }
    }
  }

  spots
}

fn cut_disc(radius: Int, count: Size) -> List<List<Spot>> {
  cut(
    disc(radius),
    count,
    _ => true,
    spot => spot.x * spot.x + spot.y * spot.y,
    spot => (F64(spot.y).atan2(F64(spot.x)) * 1000.0).to_int_clamped(),
  )
}

test "each portion is one compact piece of the pan" {
  count = each(300, 332, 397, 398, 460)
  side = 100.0 * (3.14 / F64(count)).sqrt()
  for portion in cut_disc(100, count) {
    corner = portion[0]
    expect portion.all(spot => F64(spot.x - corner.x).hypot(F64(spot.y - corner.y)) < 1.7 * side)
  }
}

test "the first portion is the heart of the pan" {
  expect cut_disc(100, 400)[0].all(spot => spot.x * spot.x + spot.y * spot.y <= 25)
}

test "five grains make five portions, or one" {
  expect cut_disc(1, 5).map(portion => portion.size) == [1, 1, 1, 1, 1]
  expect cut_disc(1, 1).map(portion => portion.size) == [5]
}

// Capitals are rice. The letters lie in this order both outward and around.
fn cut_letters(letters: Str, count: Size) -> List<Text> {
  cut(letters.bytes, count, letter => letter < 'a', letter => letter % 32, letter => letter % 32)
    .map(portion => portion.utf8_lossy())
}

test "what isn't rice goes with the rice beside it, even before the first grain or after the last" {
  expect cut_letters("hGfEdcBa", 3) == ["aBcd", "Ef", "Gh"]
  expect cut_letters("hGfEdcBa", 2) == ["aBcdEf", "Gh"]
  expect cut_letters("hGfEdcBa", 1) == ["aBcdEfGh"]
}

test "grains that all lie on one spot are still shared out" {
  expect cut_letters("AAAAAaaa", 3) == ["AA", "AA", "Aaaa"]
}
