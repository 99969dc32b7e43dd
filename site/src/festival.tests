import shading { vec2 }
import ./cooking
import ./hearing
import ./story { Story }

test "nobody claps while the rice is loose, and everyone does once it's stiff" {
  set_time_limit(15m)
  var festival = Festival(1)
  for _ in 0..60 { festival.step(0.25) }
  expect festival.hearths.all(hearth => not hearth.is_in_rhythm())
  expect festival.clapping.clappers.all(guest => guest.last_clap < 0.0)

  for _ in 0..220 { festival.step(0.25) }
  expect festival.hearths.all(hearth => hearth.is_in_rhythm())
  expect festival.clapping.clappers.count(guest => guest.last_clap < 66.0) < 20

  // Ten seconds have five or six heaves, and the claps come in bursts between them.
  heard = List.filled_by(40, _ => {
    festival.step(0.25)
    hearing.in_last(0.25, festival, 0)
  })

  expect 5 <= heard.count(moment => moment.paddles == :heave) <= 6
  expect heard.any(moment => moment.claps > 0.9) and heard.any(moment => moment.claps < 0.3)
}

// On this night, three of the fourth team's cooks happen to pass one another in the first seconds.
test "a visitor who holds a paddle in loose rice doesn't start the crowd clapping" {
  set_time_limit(15m)
  var festival = Festival(7)
  festival.lend_a_hand(3, festival.hearths[3].paddles.blades[0].at)
  for _ in 0..40 {
    festival.step(0.25)
    expect not festival.hearths[3].is_in_rhythm()
  }

  expect festival.clapping.clappers.all(guest => guest.last_clap < 0.0)
}

fn run_until(edit festival: Festival, is_time: fn(Festival) -> Bool) {
  deadline = festival.time + 150.0
  while not is_time(festival) {
    expect festival.time < deadline
    festival.step(0.25)
    festival.cut_a_pan()
  }
}

fn expect_everyone_served(festival: Festival, black_seeds: [Int]) {
  var served = 0
  for team, hearth in festival.hearths {
    meal = hearth.meal else panic("a pan wasn't cut")
    grains = cooking.grains_of(meal)
    expect grains == cooking.in_pan(hearth.batch)
    expect grains.count(grain => grain.kind == :black_sesame) == black_seeds[team]

    // That's the rice, every ladle, and from five to eight petals.
    expect grains.size - black_seeds[team] is 51_330 | 51_662 | 51_994 | 52_326
    cooking.expect_fair_shares(meal)
    served += meal.leaves.size
    expect (meal.leaves[0].at - yard.altar(hearth.at)).length() < 0.001
    expect hearth.last_offering is none and meal.leaves.all(leaf => leaf.eaten == 0)
    for rank, id in festival.crowd.circles[team] {
      expect (meal.leaves[6 + rank].at - festival.crowd.guests[id].at).length() < 0.4
    }
  }

  expect served == festival.crowd.guests.size + 7 * 5 + 7
}

test "in each of two batches, the teams find their rhythm anew, and everyone gets some" {
  set_time_limit(30m)
  var festival = Festival(2)
  for batch, visited in [3, 5] {
    festival.scatter_sesame(visited, vec2(-0.5, 0), vec2(0.5, 0))
    for _ in 0..60 {
      festival.step(0.25)
      expect festival.hearths.all(hearth => not hearth.is_in_rhythm())
    }

    expect festival.clapping.clappers.all(guest => guest.last_clap < festival.time - 15.0)
    run_until(edit festival, now => now.hearths[0].time >= 70)
    expect festival.hearths.all(hearth => hearth.is_in_rhythm())
    run_until(edit festival, now => now.feasting > 0)

    // It's too late to add to a pan that's been cut.
    festival.scatter_sesame(visited, vec2(-0.5, 0), vec2(0.5, 0))
    expect_everyone_served(festival, List.filled_by(7, team => if team == visited {
      1608
    } else {
      0
    }))

    run_until(edit festival, now => now.feasting == 0)
    expect festival.batches_eaten == batch + 1
    expect festival.hearths.all(hearth => hearth.meal is none and hearth.last_offering is not none)
    expect festival.hearths.all(
      hearth => hearth.sesame_left == 30_000 and not hearth.is_in_rhythm()
    )
  }
}

test "a seated visitor claps along, and changes no guest, no clap and no stroke" {
  set_time_limit(15m)
  var alone = Festival(7)
  for _ in 0..20 { alone.step(1) }
  var joined = copy alone
  expect joined.sit(vec2(-7.5, 15))
  for _ in 0..80 {
    alone.step(0.5)
    joined.step(0.5)
  }

  gathered = alone.crowd.guests.size
  expect joined.crowd.guests[..gathered] == alone.crowd.guests
  expect joined.clapping.clappers[..gathered] == alone.clapping.clappers
  expect joined.clapping.clappers[gathered].last_clap > 57.0
  expect joined.hearths.map(hearth => hearth.paddles) == alone.hearths.map(hearth => hearth.paddles)
  expect cooking.in_pan(joined.hearths[0].batch) == cooking.in_pan(alone.hearths[0].batch)
}

test "from the first cut, even while the visitor's own pan cooks, nobody sits or stands" {
  set_time_limit(5m)
  is_seated = each(false, true)
  var festival = Festival(7)
  festival.step(100)
  if is_seated { expect festival.sit(vec2(7.5, 15)) }
  festival.cut_a_pan()
  expect festival.is_cooking(6) and not festival.is_seating_open()

  crowd = copy festival.crowd
  expect not festival.sit(vec2(7.5, 15))
  festival.stand()
  expect festival.crowd == crowd
}

test "only the visitor's pan has a ring, which goes when they stand or that pan is cut" {
  set_time_limit(5m)
  var festival = Festival(7)
  expect festival.visitors_ring() is none
  festival.sit(vec2(-7.5, 15))
  expect festival.visitors_ring() is some(ring) and (ring - vec2(-7.5, 10.5)).length() < 1.3
  festival.stand()
  expect festival.visitors_ring() is none

  festival.sit(vec2(-20, 12))
  festival.step(100)
  festival.cut_a_pan()
  expect festival.visitors_ring() is some(ring) and (ring - vec2(-20, 7)).length() < 1.3

  // The caption says what it is, whichever pan is being watched.
  expect Story.of(festival, 0).has_ring and Story.of(festival, 1).has_ring
  festival.cut_a_pan()
  expect festival.visitors_ring() is none and not Story.of(festival, 2).has_ring
}

// Asks for fresh pans, and runs until just before they come, with the page's longest step.
fn hurry_to_last_bite(edit festival: Festival, black_seeds: [Int]) {
  (cooked, batch) =
    (festival.hearths.map(hearth => cooking.in_pan(hearth.batch)), festival.batches_eaten)
  festival.hurry()
  while festival.cut_a_pan() {}
  deadline = festival.time + 10.0
  while festival.feasting < 19.5 {
    expect festival.time < deadline and festival.batches_eaten == batch
    festival.step(0.05)
    for hearth in festival.hearths {
      meal = hearth.meal else panic("a pan wasn't cut")
      expect meal.has_arrived(0) or meal.leaves[1..].all(leaf => leaf.lifted == 0)
      expect festival.feasting > 0 or meal.leaves.all(leaf => leaf.eaten == 0)
    }
  }

  for team, hearth in festival.hearths {
    meal = hearth.meal else panic("a pan wasn't cut")
    cooking.expect_swirls_delivered(meal, cooked[team])
    cooking.expect_fair_shares(meal)
    expect cooked[team].count(grain => grain.kind == :black_sesame) == black_seeds[team]
    expect (meal.leaves[0].at - yard.altar(hearth.at)).length() < 0.001
    expect meal.leaves[1..].all(leaf => leaf.eaten > 0.9)
    for rank, id in festival.crowd.circles[team] {
      expect meal.leaves[6 + rank].at == festival.crowd.guests[id].hands()
    }
  }
}

fn expect_fresh_pans(festival: Festival) {
  expect festival.is_seating_open() and not festival.is_hurried
  for hearth in festival.hearths {
    expect hearth.time < 0.2 and hearth.sesame_left == 30_000 and hearth.last_offering is not none
    expect cooking.in_pan(hearth.batch).all(grain => grain.kind != :black_sesame)
  }
}

// The first is a pan that has only just been filled, and the second is in the middle of a ladle.
test "fresh pans that are asked for during the cooking waste no grain, and leave nobody unfed" {
  set_time_limit(15m)
  steps = each(0, 60)
  var festival = Festival(7)
  festival.sit(vec2(-7.5, 15))
  crowd = copy festival.crowd
  for _ in 0..steps { festival.step(0.05) }
  festival.scatter_sesame(0, vec2(-0.5, 0), vec2(0.5, 0))
  hurry_to_last_bite(edit festival, [1608, 0, 0, 0, 0, 0, 0])
  expect festival.leaf_in_hand() is not none

  for _ in 0..2 { festival.step(0.05) }
  expect_fresh_pans(festival)
  expect festival.batches_eaten == 1 and festival.crowd == crowd
}

test "fresh pans come within ten seconds at any point in the meal, but never before it's served" {
  set_time_limit(15m)
  var festival = Festival(7)
  festival.step(100)
  festival.cut_a_pan()

  // At first only one pan has been cut. Later the offerings are out, and then the leaves.
  for time in [100.0, 104.0, 120.0, 136.0, 145.0] {
    run_until(edit festival, now => now.time >= time)
    var hurried = copy festival
    hurried.hurry()
    while hurried.feasting == 0 {
      expect hurried.time < time + 7.0 and hurried.batches_eaten == 0
      hurried.step(0.05)
      hurried.cut_a_pan()
    }

    story = Story.of(hurried, 0)
    expect story.people_served == 2751
    served = hurried.time
    while hurried.batches_eaten == 0 { hurried.step(0.05) }
    expect hurried.time < served + 3.0
    expect_fresh_pans(hurried)
  }
}

test "after fresh pans in mid-heave, the clapping stops, and the new batch is like any other" {
  set_time_limit(30m)
  var festival = Festival(7)
  festival.step(40)
  run_until(edit festival, now => now.time >= 65.0)
  expect festival.hearths.all(hearth => hearth.is_in_rhythm())
  festival.hurry()
  run_until(edit festival, now => now.batches_eaten == 1)
  refilled = festival.time
  for _ in 0..60 {
    festival.step(0.25)
    expect festival.hearths.all(hearth => not hearth.is_in_rhythm())
  }

  expect festival.clapping.clappers.all(guest => guest.last_clap < refilled)
  festival.step(84)
  run_until(edit festival, now => not now.is_seating_open())
  expect festival.time == refilled + 100.0

  // Its meal takes the usual minute.
  run_until(edit festival, now => now.batches_eaten == 2)
  expect 158.0 < festival.time - refilled < 164.0
}
