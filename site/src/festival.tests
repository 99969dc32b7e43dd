import shading { vec2 }
import ./cooking
import ./hearing
import ./story { Story }

test "nobody claps while the rice is loose, and everyone does once it's stiff" {
  set_time_limit(15m)
  var festival = Festival(1)
  for _ in 0..60 { festival.step(0.25) }
  expect festival.hearths.all(hearth => not hearth.is_in_rhythm())
  expect festival.clapping.clappers.all(guest => guest.last_clap < 0.0)

  for _ in 0..220 { festival.step(0.25) }
  expect festival.hearths.all(hearth => hearth.is_in_rhythm())
  expect festival.clapping.clappers.count(guest => guest.last_clap < 66.0) < 20

  // Ten seconds have five or six heaves, and the claps come in bursts between them.
  heard = List.filled_by(40, _ => {
    festival.step(0.25)
    hearing.in_last(0.25, festival, 0)
  })

  expect 5 <= heard.count(moment => moment.paddles == :heave) <= 6
  expect heard.any(moment => moment.claps > 0.9) and heard.any(moment => moment.claps < 0.3)
}

// On this night, three of the fourth team's cooks happen to pass one another in the first seconds.
test "a visitor who holds a paddle in loose rice doesn't start the crowd clapping" {
  set_time_limit(15m)
  var festival = Festival(7)
  festival.lend_a_hand(3, festival.hearths[3].paddles.blades[0].at)
  for _ in 0..40 {
    festival.step(0.25)
    expect not festival.hearths[3].is_in_rhythm()
  }

  expect festival.clapping.clappers.all(guest => guest.last_clap < 0.0)
}

fn run_until(edit festival: Festival, is_time: fn(Festival) -> Bool) {
  deadline = festival.time + 150.0
  while not is_time(festival) {
    expect festival.time < deadline
    festival.step(0.25)
    festival.cut_a_pan()
  }
}

fn expect_everyone_served(festival: Festival, black_seeds: [Int]) {
  var served = 0
  for team, hearth in festival.hearths {
    meal = hearth.meal else panic("a pan wasn't cut")
    grains = cooking.grains_of(meal)
    expect grains == cooking.in_pan(hearth)
    expect grains.count(grain => grain.kind == :black_sesame) == black_seeds[team]

    // That's the rice, every ladle, and from five to eight petals.
    expect grains.size - black_seeds[team] is 51_330 | 51_662 | 51_994 | 52_326
    cooking.expect_fair_shares(meal)
    served += meal.leaves.size
    expect (meal.leaves[0].at - yard.altar(hearth.at)).length() < 0.001
    expect hearth.last_offering is none and meal.leaves.all(leaf => leaf.eaten == 0)
    for rank, id in festival.crowd.circles[team] {
      expect (meal.leaves[6 + rank].at - festival.crowd.guests[id].at).length() < 0.4
    }
  }

  expect served == festival.crowd.guests.size + 7 * 5 + 7
}

test "in each of two batches, the teams find their rhythm anew, and everyone gets some" {
  set_time_limit(30m)
  var festival = Festival(2)
  for batch, visited in [3, 5] {
    festival.scatter_sesame(visited, vec2(-0.5, 0), vec2(0.5, 0))
    for _ in 0..60 {
      festival.step(0.25)
      expect festival.hearths.all(hearth => not hearth.is_in_rhythm())
    }

    expect festival.clapping.clappers.all(guest => guest.last_clap < festival.time - 15.0)
    run_until(edit festival, now => now.hearths[0].time >= 70)
    expect festival.hearths.all(hearth => hearth.is_in_rhythm())
    run_until(edit festival, now => now.feasting > 0)

    // It's too late to add to a pan that's been cut.
    festival.scatter_sesame(visited, vec2(-0.5, 0), vec2(0.5, 0))
    expect_everyone_served(festival, List.filled_by(7, team => if team == visited {
      1608
    } else {
      0
    }))

    run_until(edit festival, now => now.feasting == 0)
    expect festival.batches_eaten == batch + 1
    expect festival.hearths.all(hearth => hearth.meal is none and hearth.last_offering is not none)
    expect festival.hearths.all(
      hearth => hearth.sesame_left == 30_000 and not hearth.is_in_rhythm()
    )
  }
}

test "a seated visitor claps along, and changes no guest, no clap and no stroke" {
  set_time_limit(15m)
  var alone = Festival(7)
  for _ in 0..20 { alone.step(1) }
  var joined = copy alone
  expect joined.sit(vec2(-7.5, 15))
  for _ in 0..80 {
    alone.step(0.5)
    joined.step(0.5)
  }

  gathered = alone.crowd.guests.size
  expect joined.crowd.guests[..gathered] == alone.crowd.guests
  expect joined.clapping.clappers[..gathered] == alone.clapping.clappers
  expect joined.clapping.clappers[gathered].last_clap > 57.0
  expect joined.hearths.map(hearth => hearth.paddles) == alone.hearths.map(hearth => hearth.paddles)
  expect cooking.in_pan(joined.hearths[0]) == cooking.in_pan(alone.hearths[0])
}

test "from the first cut, even while the visitor's own pan cooks, nobody sits or stands" {
  set_time_limit(5m)
  is_seated = each(false, true)
  var festival = Festival(7)
  festival.step(100)
  if is_seated { expect festival.sit(vec2(7.5, 15)) }
  festival.cut_a_pan()
  expect festival.is_cooking(6) and not festival.is_seating_open()

  crowd = copy festival.crowd
  expect not festival.sit(vec2(7.5, 15))
  festival.stand()
  expect festival.crowd == crowd
}

test "only the visitor's pan has a ring, which goes when they stand or that pan is cut" {
  set_time_limit(5m)
  var festival = Festival(7)
  expect festival.likely_cut() is none
  festival.sit(vec2(-7.5, 15))
  expect festival.likely_cut() is some(ring) and (ring - vec2(-7.5, 10.5)).length() < 1.3
  festival.stand()
  expect festival.likely_cut() is none

  festival.sit(vec2(-20, 12))
  festival.step(100)
  festival.cut_a_pan()
  expect festival.likely_cut() is some(ring) and (ring - vec2(-20, 7)).length() < 1.3

  // The caption says what it is, whichever pan is being watched.
  expect Story.of(festival, 0).has_ring and Story.of(festival, 1).has_ring
  festival.cut_a_pan()
  expect festival.likely_cut() is none and not Story.of(festival, 2).has_ring
}
