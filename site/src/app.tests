import shading { Vec2, direction, vec2 }
import test_tabs { BoundingBox, TestColor, becomes_true, css, open_tab, wait }
import ./camera { Camera }
import ./crowd { Guest }
import ./festival { Festival }
import ./framing
import ./visit { Tool, Visit }
import ./watching { Watcher, open_festival, open_window, viewport_of, whole_yard }
import ./yard
import ./diners

with test_tabs

const first_pan = vec2(-7.5, 10.5)

// Rice is cream, or amber where it has been oiled.
fn is_rice(color: TestColor) -> Bool { color.r > 150 and color.g > 100 and color.r > color.b + 20 }

test "the yard has a moon in its pond, a gold pagoda, candles and palms" {
  set_time_limit(15m)
  watcher = open_festival()
  moon = watcher.color(vec2(7.7, -11.3))
  expect moon.r > 200 and moon.b > 200
  water = watcher.color(vec2(6.4, -10.2))
  expect water.r < water.b < 180

  gold = watcher.color(vec2(1, -1))
  expect gold.r > 180 and gold.r > gold.g > gold.b + 30
  candle = watcher.color(vec2(28.3, 0))
  expect candle.r > 200 and watcher.color(vec2(28.3, 0.4)).r < candle.r - 30
  leaves = watcher.colors(vec2(-29.2, 17.5), 1.8, 20)
  expect leaves.count(leaf => leaf.g > leaf.r + 10 and leaf.g > 30) >= 5
}

test "every pan has rice in it, and a fire under it" {
  set_time_limit(15m)
  watcher = open_festival()
  for pan in yard.pans {
    // About a third of a fresh pan is under its dressing.
    expect watcher.colors(pan, 1.2, 20).count(is_rice) >= 10
    around = List.filled_by(12, k => watcher.color(pan + direction(F32(k)) * 1.52))
    expect around.count(flame => flame.r > 200 and flame.r > flame.b + 60) >= 5
  }
}

fn brightness(colors: [TestColor]) -> Int { colors.sum(color => color.r) / colors.size }

fn is_wall(color: TestColor) -> Bool { color.r > 70 and color.b > 60 }

// The colors show that the camera is where the watcher believes. From this far, a pan's rice and
// oil blur into one bright spot. A palm may hide some of a wall.
fn expect_whole_yard(watcher: Watcher) {
  for pan in yard.pans { expect brightness(watcher.colors(pan, 0.9, 6)) > 150 }
  expect_four_walls(watcher)
  expect_buttons_to_fit(watcher, "header")
}

// Nothing lies over a button, so each can be pressed.
fn expect_buttons_to_fit(watcher: Watcher, cover: Str) {
  buttons = watcher.tab.bounding_boxes(css("nav button"))
  over = watcher.tab.bounding_box(css(cover))
  expect buttons.size == 9
  for k, button in buttons {
    expect is_inside(button, watcher.window()) and not button.overlaps(over)
    expect button.width >= 24.0 and not buttons[..k].any(other => other.overlaps(button))
  }
}

fn expect_four_walls(watcher: Watcher) {
  (view, controls) = (watcher.view(), watcher.controls())
  framing.expect_whole_yard(view, watcher.size, controls)
  for middle in [vec2(28.3, 0), vec2(-28.3, 0), vec2(0, 17.8), vec2(0, -17.8)] {
    along = if middle.x == 0 { vec2(5, 0) } else { vec2(0, 2.5) }
    wall = List.filled_by(9, k => middle + along * F32(k - 4))
    expect wall.count(at => is_wall(watcher.color(at))) >= 5
    expect wall.any(at => not framing.is_covered(view, at, 0.3, watcher.size, controls))
  }
}

test "the page opens on the whole yard, and shows it however the window is turned or sized" {
  set_time_limit(1h)
  var watcher = open_window(800, 390, "/?seed=7")
  watcher.wait_and_draw(200ms)
  expect_whole_yard(watcher)

  watcher.tab.click("Whole yard")
  for (width, height) in [
    (390, 800), (360, 640), (768, 1024), (1280, 800), (960, 600), (800, 390),
  ] {
    watcher.resize(width, height)
    watcher.settle_on_yard()
    expect_whole_yard(watcher)
  }

  // The hint about the keys makes the caption as deep as it gets.
  watcher.tab.press_in(css("canvas"), "escape")
  expect watcher.tab.is_visible(css(".keys"))
  for (width, height) in [(760, 480), (640, 480), (640, 360), (360, 360)] {
    watcher.resize(width, height)
    watcher.settle_on_yard()
    expect_whole_yard(watcher)
  }
}

// The line about the ring makes the caption deeper still. The last two are the lowest windows in
// which the yard runs behind the buttons, without their words and with them.
test "a seated visitor has every button and the whole yard, in any window" {
  set_time_limit(1h)
  var watcher = open_window(360, 360, "/?seed=7")
  watcher.tab.click("Take a seat")
  watcher.tab.click("Whole yard")
  watcher.tab.press_in(css("canvas"), "escape")
  for (width, height) in [
    (360, 360), (360, 640), (800, 390), (1280, 800), (960, 600), (760, 480), (1160, 480),
  ] {
    watcher.resize(width, height)
    watcher.settle_on_yard()
    expect explains_ring(watcher) and watcher.tab.is_visible(css(".keys"))
    expect_whole_yard(watcher)
  }
}

test "for a visitor who prefers reduced motion, the view stays on the whole yard until they ask" {
  set_time_limit(15m)
  watcher = open_window(800, 500, "/?seed=7", reduces_motion: true)
  watcher.wait_and_draw(22s)
  expect watcher.tab.attribute("Tour", "aria-pressed") == "false"
  expect watcher.caption() == "The rice stiffens. Every push drags on the other paddles."
  expect_whole_yard(watcher)

  watcher.tab.click("Tour")
  wait(200ms)
  expect watcher.tab.attribute("Tour", "aria-pressed") == "true"
}

test "from close by, a pan shows rice, ginger oil, coconut, sesame and peanuts, and they move" {
  set_time_limit(15m)
  var watcher = open_festival()
  watcher.look_at(first_pan, 2.6)
  before = watcher.colors(first_pan, 1.2, 200)
  expect before.count(rice => is_rice(rice) and rice.b > 100) >= 50
  expect before.count(oil => oil.r > 150 and oil.b < 40) >= 20
  expect before.count(coconut => coconut.b > 205) >= 3
  expect before.count(sesame => 55 < sesame.r < 100 and sesame.g < 42 and sesame.b < 15) >= 2
  expect before.count(peanut => peanut.r > 100 and peanut.r > peanut.g * 2 + 5) >= 2

  watcher.wait_and_draw(2s)
  after = watcher.colors(first_pan, 1.2, 200)
  expect List.filled_by(200, k => (after[k].b - before[k].b).abs()).count(change => change > 50)
    >= 50
}

// The first team wears teal.
fn is_cook(color: TestColor) -> Bool { color.g > 70 and color.b > 60 and color.r < 35 }

fn is_wood(color: TestColor) -> Bool {
  90 < color.r < 200 and 52 < color.r - color.g < 90 and color.b < 70
}

test "five cooks stand around a pan, and their paddles reach over its rim" {
  set_time_limit(15m)
  var watcher = open_festival()
  watcher.look_at(first_pan, 6)
  toward_pagoda = first_pan.normalize_or_zero() * -1
  expect watcher.colors(first_pan + toward_pagoda * 2.4, 0.35, 20).count(is_cook) >= 3
  expect watcher.colors(first_pan - toward_pagoda * 2.4, 0.35, 20).count(is_cook) == 0
  for paddle_id in 0..4 {
    stance = toward_pagoda.rotate(direction(0.785 + F32(paddle_id) * 1.571))
    expect watcher.colors(first_pan + stance * 2.35, 0.35, 20).count(is_cook) >= 3
    rim = List.filled_by(
      30,
      k => watcher.color(first_pan + stance.rotate(direction(F32(k - 15) * 0.02)) * 1.37),
    )
    expect 1 <= rim.count(is_wood) <= 10
  }
}

fn is_blue(color: TestColor) -> Bool { color.b > color.r + 15 }

// For each guest in blue whom this seed seats by the first pan, whether there's a blue shirt there.
fn blue_shirts_seen(watcher: Watcher, seed: Int) -> List<Bool> {
  nearby = Festival(seed).crowd.guests.filter(guest => (guest.at - first_pan).length() < 4.6)
  in_blue = nearby.filter(guest => guest.outfit.shirt.b > guest.outfit.shirt.r * 4)
  expect in_blue.size >= 5
  in_blue.map(guest => {
    // A head that's turned to chat can hide both shoulders, so this looks at the sleeves too.
    across = (guest.at - first_pan).normalize_or_zero().perpendicular() * guest.size
    [F32(0.17), -0.17, 0.22, -0.22].any(out => is_blue(watcher.color(guest.at + across * out)))
  })
}

// Another seed's guests are looked for too, to show that this can tell one crowd from another.
fn expect_crowd_of(seed: Int, edit watcher: Watcher) {
  watcher.look_at(first_pan, 10)
  expect not blue_shirts_seen(watcher, seed).has(false)
  strangers = blue_shirts_seen(watcher, seed + 1)
  expect strangers.count(is_seen => is_seen) * 2 < strangers.size
}

test "the guests that the address's seed gathers are drawn where they sit, in their own clothes" {
  set_time_limit(15m)
  (address, seed) = each(("/", 1), ("/?seed=7", 7))
  var watcher = open_festival(address: address)
  expect_crowd_of(seed, edit watcher)
}

test "the address of another night names the crowd that's shown, so it can be shared" {
  set_time_limit(15m)
  var watcher = open_festival()
  watcher.tab.click("Another night")
  watcher.tab.click("Whole yard")
  seed = watcher.tab.address().strip_prefix("/?seed=")?.to_int() else panic("there's no seed")
  expect_crowd_of(seed, edit watcher)
}

test "a seed that isn't a number gathers the same crowd as no seed" {
  set_time_limit(15m)
  watcher = open_window(800, 500, "/?seed=abc")
  wait(1s)
  watcher.tab.click("Fresh pans")
  wait(1s)
  expect watcher.tab.is_visible("0 of 2,810 served")
}

fn is_black(color: TestColor) -> Bool { color.r < 70 and color.r < color.b + 20 }

test "a line of black sesame falls where it's drawn, and the paddles carry it off" {
  set_time_limit(15m)
  var watcher = open_festival()
  watcher.tab.click("Sesame")
  watcher.look_at(first_pan, 3)
  line = List.filled_by(12, k => first_pan + vec2(F32(k) * 0.1 - 0.6, 0.1))
  expect line.count(at => is_black(watcher.color(at))) == 0

  watcher.drag(line[0], line[11])
  watcher.tab.pointer_up()
  watcher.wait_and_draw(200ms)
  expect watcher.colors(first_pan + vec2(0, 0.1), 0.12, 20).count(is_black) >= 3
  expect watcher.tab.texts(css("small"))[0].starts_with("Draw a line across a pan. 28,2")
  watcher.wait_and_draw(5s)
  expect line.count(at => is_black(watcher.color(at))) <= 4
}

test "a right click on a pan drops no sesame, and a left click drops 8 seeds" {
  set_time_limit(15m)
  tab = open_window(800, 500, "/?seed=7").tab
  tab.click("Sesame")
  wait(12s)
  tab.right_click(css("#courtyard"))
  wait(200ms)
  expect tab.is_visible("Draw a line across a pan. 30,000 seeds left.")

  tab.click(css("#courtyard"))
  wait(200ms)
  expect tab.is_visible("Draw a line across a pan. 29,992 seeds left.")
}

test "with two pans in the picture, the caption counts the seeds of the one that's drawn in" {
  set_time_limit(15m)
  var watcher = open_festival(address: "/?seed=7")
  watcher.tab.click("Sesame")
  watcher.look_at(first_pan + vec2(6.5, 0), 14)
  for lines in 1..=10 {
    watcher.drag(vec2(6.5, 10.5), vec2(8.5, 10.5))
    watcher.tab.pointer_up()
    wait(100ms)
    if lines == 1 {
      expect watcher.tab.has_text(css("header"), "across a pan. 26,7")
    }
  }

  expect watcher.tab.is_visible("Draw a line across a pan. 0 seeds left.")
  watcher.drag(first_pan + vec2(3, 0), first_pan + vec2(9.5, 0))
  wait(100ms)
  expect watcher.tab.is_visible("Draw a line across a pan. 30,000 seeds left.")
}

test "a held blade follows the pointer, and is marked until it's let go" {
  set_time_limit(15m)
  var watcher = open_festival()
  watcher.look_at(first_pan, 3)
  watcher.drag(first_pan + vec2(-0.7, 0), first_pan + vec2(-0.3, 0.3))
  watcher.wait_and_draw(1s)
  ring = watcher.color(first_pan + vec2(-0.5, 0.3))
  expect ring.b > 200 and ring.r < 130

  watcher.tab.pointer_up()
  watcher.wait_and_draw(200ms)
  plain = watcher.color(first_pan + vec2(-0.5, 0.3))
  expect plain.r >= plain.b
}

test "with only a keyboard, a visitor flies to a pan and draws a line of sesame" {
  set_time_limit(15m)
  watcher = open_festival(300)
  watcher.tab.press_in("Sesame", "enter")
  expect not watcher.tab.is_visible(css(".keys"))
  for _ in 0..2 { watcher.tab.press("shift+tab") }
  expect watcher.tab.is_focused(css("canvas")) and watcher.tab.is_visible(css(".keys"))

  // The first press flies to a pan. Then there are four steps of 208 seeds, after a pinch of 8.
  watcher.tab.press("space")
  wait(5s)
  for key in ["space", "right", "right", "up", "up", "escape", "left"] { watcher.tab.press(key) }
  wait(200ms)
  expect watcher.tab.is_visible("Draw a line across a pan. 29,160 seeds left.")

  // A hand is lifted when the focus leaves, so only its first pinch falls.
  for key in ["space", "tab", "shift+tab", "right"] { watcher.tab.press(key) }
  wait(200ms)
  expect watcher.tab.is_visible("Draw a line across a pan. 29,152 seeds left.")
}

// The gold pagoda stands on a pale terrace. A wrong idea of where the camera is would miss one.
fn sees_pagoda(watcher: Watcher) -> Bool {
  [vec2(1, 0), vec2(-1, 0), vec2(0, 1), vec2(0, -1)].all(side => {
    (gold, terrace) = (watcher.color(side * 2), watcher.color(side * 4.1))
    gold.r > gold.b + 60 and terrace.b > 90 and terrace.r < terrace.b + 60
  })
}

// An arrow moves by a tenth of the picture, and + and - zoom by two.
test "with no hand in a pan, the keys zoom the view and move it each way" {
  set_time_limit(1h)
  var watcher = open_festival(address: "/?seed=7")
  watcher.tab.focus(css("canvas"))
  for (key, center, span) in [
    ("+", vec2(0, 0), F32(19.5)),
    ("right", vec2(3.12, 0), F32(19.5)),
    ("down", vec2(3.12, 1.95), F32(19.5)),
    ("left", vec2(0, 1.95), F32(19.5)),
    ("up", vec2(0, 0), F32(19.5)),
    ("+", vec2(0, 0), F32(9.75)),
    ("-", vec2(0, 0), F32(19.5)),
  ] {
    watcher.shot = Camera { center, span }
    expect not sees_pagoda(watcher)
    watcher.tab.press(key)
    watcher.wait_and_draw(200ms)
    expect sees_pagoda(watcher)
  }

  for key in ["+", "right", "right", "0"] { watcher.tab.press(key) }
  watcher.wait_and_draw(200ms)
  watcher.shot = whole_yard(watcher.tab, watcher.size)
  expect_whole_yard(watcher)
}

// A pan's rice comes right out to its dark rim, except where a paddle crosses that.
fn sees_pan(watcher: Watcher, pan: Vec2) -> Bool {
  ring = List.filled_by(12, k => direction(F32(k)))
  ring.count(side => watcher.color(pan + side * 1.15).r > 130) >= 9
    and ring.count(side => watcher.color(pan + side * 1.37).r < 130) >= 8
}

// The ring around a held blade is a pale blue.
fn sees_held_blade(watcher: Watcher, near: Vec2) -> Bool {
  watcher.colors(near, 0.3, 150).any(ring => ring.b > 200 and ring.r < 150)
}

test "a second finger lets go of the first one's paddle, and spreading the two zooms in" {
  set_time_limit(15m)
  var watcher = open_festival(address: "/?seed=7")
  watcher.look_at(first_pan, 4.5)
  watcher.tab.finger_down(css("canvas"), 340.0, 250.0, finger: 1)
  watcher.wait_and_draw(1s)
  held = first_pan - vec2(0.54, 0)
  expect sees_held_blade(watcher, held)

  watcher.tab.finger_down(css("canvas"), 460.0, 250.0, finger: 2)
  watcher.wait_and_draw(200ms)
  expect not sees_held_blade(watcher, held)

  watcher.shot.span = 3
  expect not sees_pan(watcher, first_pan)
  watcher.tab.finger_move(css("canvas"), 310.0, 250.0, finger: 1)
  watcher.tab.finger_move(css("canvas"), 490.0, 250.0, finger: 2)
  watcher.wait_and_draw(200ms)
  expect sees_pan(watcher, first_pan)
}

test "on an upright phone, a tap flies to a west pan, and pinching right out shows the whole yard" {
  set_time_limit(15m)
  var watcher = open_window(390, 800, "/?seed=7")
  watcher.tab.tap("Whole yard")
  watcher.tab.finger_down(css("canvas"), 65.0, 445.0)
  watcher.tab.finger_up()
  watcher.wait_and_draw(8s)
  watcher.shot = Camera { center: vec2(-20, 7), span: 5.4 }
  expect sees_pan(watcher, vec2(-20, 7))

  for _ in 0..3 { watcher.pinch(150.0, 50.0) }
  watcher.wait_and_draw(200ms)
  watcher.shot = whole_yard(watcher.tab, watcher.size)
  expect_whole_yard(watcher)
}

type Device = pointer | keyboard | nothing

// How the first pan looks after a stroke of half a meter, from its middle to the east.
fn after_a_stroke(tool: Tool, device: Device) -> List<TestColor> {
  var watcher = open_festival(300)
  watcher.tab.click(css("nav > :first-child > :nth-child({Int(tool) + 1})"))
  watcher.look_at(first_pan, 3)
  watcher.tab.focus(css("canvas"))
  match device {
    :pointer => watcher.drag(first_pan, first_pan + vec2(0.5, 0))
    :keyboard => for key in ["space", "right", "right", "right", "right"] { watcher.tab.press(key) }
    :nothing => {}
  }

  watcher.wait_and_draw(300ms)
  colors = watcher.colors(first_pan + vec2(0.25, 0), 0.35, 100)
  watcher.tab.close()
  colors
}

fn differences(one: [TestColor], other: [TestColor]) -> Int {
  List.filled_by(one.size, k => (one[k].r - other[k].r).abs()).count(change => change > 40)
}

test "whatever a tool does to a pan by the pointer, it does by the keys" {
  set_time_limit(1h)
  tool = each(Tool.all)
  by_pointer = after_a_stroke(tool, :pointer)
  expect differences(by_pointer, after_a_stroke(tool, :nothing)) >= 5
  expect differences(by_pointer, after_a_stroke(tool, :keyboard)) <= 1
}

fn is_leaf(color: TestColor) -> Bool {
  color.g > 75 and color.g > color.r + 25 and color.g > color.b + 40
}

// It takes minutes to cook a pan on a GPU that runs in software, so one test follows it all.
test "a pan is cooked to the crowd's clapping, offered, shared out and eaten" {
  set_time_limit(2h)
  var watcher = open_festival()
  expect watcher.caption() == "The rice is loose, and each paddle goes its own way."
  scattered = watcher.tab.bounding_boxes(css("header .paddle"))
  expect not scattered.all(dot => dot.overlaps(scattered[0]))

  watcher.wait_and_draw(21s)
  expect watcher.caption() == "The rice stiffens. Every push drags on the other paddles."
  watcher.tab.click("Sound")
  watcher.wait_and_draw(34s)
  expect watcher.caption() == "They heave as one, and the crowd takes up the beat."
  dots = watcher.tab.bounding_boxes(css("header .paddle"))
  expect dots.size == 4 and dots.all(dot => dot.overlaps(dots[0]))

  // As the rings go by, a patch of the crowd lights up and goes dark again.
  patch = List.filled_by(6, _ => {
    watcher.wait_and_draw(300ms)
    brightness(watcher.colors(vec2(-7.5, 4.5), 0.4, 8))
  })

  expect (patch.max() else 0) > (patch.min() else 0) + 50

  altar = first_pan.normalize_or_zero() * 4.15
  watcher.look_at(vec2(-5, 7), 10)
  expect not is_rice(watcher.color(altar))
  watcher.tab.press_in(css("canvas"), "escape")
  expect watcher.tab.is_visible(css(".keys"))
  watcher.wait_and_draw(44s)
  expect watcher.caption() == "The first portion is carried to the pagoda."
  expect watcher.tab.is_visible("0 of 2,810 served") and not watcher.tab.is_visible(css(".keys"))

  watcher.wait_and_draw(6s)
  expect watcher.tab.is_disabled("Take a seat")
  expect watcher.tab.is_visible("You can sit once the pans are refilled.")
  expect watcher.caption() == "The rest goes from hand to hand, the farthest first."
  expect watcher.colors(altar, 0.1, 8).any(is_rice) and watcher.colors(altar, 0.25, 20).any(is_leaf)
  expect watcher.colors(first_pan, 0.8, 10).count(is_rice) >= 5

  watcher.wait_and_draw(36s)
  expect watcher.caption() == "Everyone has some. Soon the pans will be filled again."
  expect watcher.tab.is_visible("2,810 of 2,810 served")
  expect watcher.colors(first_pan, 1.2, 10).count(is_rice) == 0
  guests = Festival(1).crowd.guests.filter(guest => (guest.at - vec2(-5, 7)).length() < 4)[..6]
  for guest in guests {
    in_hands = watcher.colors(guest.at + guest.facing() * 0.3, 0.22, 14)
    expect in_hands.any(is_rice) and in_hands.any(is_leaf)
  }

  watcher.wait_and_draw(22s)
  expect not guests.any(
    guest => watcher.colors(guest.at + guest.facing() * 0.3, 0.22, 5).any(is_leaf)
  )
  expect watcher.colors(first_pan, 1.2, 20).count(is_rice) >= 8
  expect watcher.colors(altar, 0.1, 8).any(is_rice)
  expect watcher.tab.is_enabled("Take a seat")
  expect not watcher.tab.is_visible("You can sit once the pans are refilled.")
}

test "another night has another crowd, and an address of its own" {
  set_time_limit(15m)
  watcher = open_festival(300)
  before = watcher.colors(vec2(12, 0), 2, 20)
  expect watcher.tab.attribute("Tour", "aria-pressed") == "false"
  watcher.tab.click("Another night")
  watcher.wait_and_draw(300ms)
  expect watcher.tab.address().starts_with("/?seed=")
  expect watcher.tab.attribute("Tour", "aria-pressed") == "true"
  after = watcher.colors(vec2(12, 0), 2, 20)
  expect List.filled_by(20, k => (after[k].b - before[k].b).abs()).count(change => change > 15) >= 5
}

test "the festival begins again if the GPU is lost and comes back" {
  set_time_limit(15m)
  watcher = open_festival(300)
  watcher.tab.lose_gpu(missing_for: 1s)
  watcher.wait_and_draw(3s)
  expect watcher.colors(first_pan, 1.2, 10).count(is_rice) >= 5
}

test "a lost GPU takes the seat and the stiffened rice with it, and leaves the address" {
  set_time_limit(15m)
  watcher = open_window(800, 500, "/?seed=7")
  wait(2s)
  watcher.tab.click("Take a seat")
  wait(23s)
  expect watcher.tab.is_visible("Stand up") and explains_ring(watcher)
  expect watcher.caption() == "The rice stiffens. Every push drags on the other paddles."

  watcher.tab.lose_gpu(missing_for: 1s)
  wait(4s)
  expect watcher.tab.is_visible("Take a seat") and not explains_ring(watcher)
  expect watcher.caption() == "The rice is loose, and each paddle goes its own way."
  expect watcher.tab.address() == "/?seed=7"
}

test "the festival waits while its tab is hidden" {
  set_time_limit(15m)
  watcher = open_window(800, 500, "/?seed=7")
  wait(5s)
  watcher.tab.hide()
  wait(2m)
  watcher.tab.show()
  wait(1s)
  expect watcher.caption() == "The rice is loose, and each paddle goes its own way."
  wait(16s)
  expect watcher.caption() == "The rice stiffens. Every push drags on the other paddles."
}

test "the sound is off until it's asked for, and the festival goes on while it plays" {
  set_time_limit(15m)
  watcher = open_festival(300)
  expect watcher.tab.attribute("Sound", "aria-pressed") == "false"
  watcher.tab.click("Sound")
  watcher.wait_and_draw(2s)
  expect watcher.tab.attribute("Sound", "aria-pressed") == "true"
  expect watcher.tab.count(css("header .paddle")) == 4
}

test "a browser without WebGPU is told so" {
  expect open_tab("/").is_visible("This page needs WebGPU.")
}

fn is_marker(color: TestColor) -> Bool { color.g > 190 and color.r < 120 and color.b < 200 }

fn sees_marker(watcher: Watcher, at: Vec2, radius: F32) -> Bool {
  List.filled_by(12, k => watcher.color(at + direction(F32(k)) * radius)).count(is_marker) >= 9
}

// The visitor, and the middle of the ring in their pan.
fn seat_near(middle: Vec2) -> (Guest, Vec2) {
  var festival = Festival(7)
  festival.sit(middle)
  (
    festival.crowd.visitor() else panic("nobody sat"),
    festival.visitors_ring() else panic("no ring"),
  )
}

fn explains_ring(watcher: Watcher) -> Bool {
  watcher.tab.is_visible("The ring in your pan marks your portion.")
}

// The visitor's shirt is white, which the fire makes cream.
fn sees_visitor(watcher: Watcher, visitor: Guest) -> Bool {
  across = visitor.facing().perpendicular() * 0.2
  [across, across * -1].all(side => watcher.color(visitor.at + side).b > 110)
}

test "a visitor who takes a seat is drawn there and marked, until they stand or the night changes" {
  set_time_limit(1h)
  var watcher = open_festival(address: "/?seed=7")
  (visitor, ring) = seat_near(vec2(-7.5, 15))
  watcher.look_at(vec2(-7.5, 15), 4)
  expect not sees_visitor(watcher, visitor) and not sees_marker(watcher, visitor.at, 0.36)
  expect not explains_ring(watcher)

  // Stopping the tour in the same frame leaves the camera where it is.
  watcher.tab.click("Take a seat")
  watcher.tab.click("Tour")
  watcher.wait_and_draw(200ms)
  expect sees_visitor(watcher, visitor) and sees_marker(watcher, visitor.at, 0.36)
  watcher.look_at(first_pan, 3)
  expect sees_marker(watcher, ring, 0.15) and explains_ring(watcher)

  watcher.tab.click("Whole yard")
  watcher.settle_on_yard()
  expect sees_marker(watcher, visitor.at, watcher.shot.span * 0.022)
  buttons = watcher.tab.bounding_boxes(css("nav button"))
  watcher.tab.click("Stand up")
  watcher.wait_and_draw(200ms)
  expect watcher.tab.bounding_boxes(css("nav button")) == buttons
  expect not sees_marker(watcher, visitor.at, watcher.shot.span * 0.022)
  expect not explains_ring(watcher)

  watcher.tab.click("Take a seat")
  watcher.wait_and_draw(200ms)
  expect watcher.tab.is_visible("Stand up")
    and watcher.tab.attribute("Tour", "aria-pressed") == "true"
  watcher.tab.click("Another night")
  watcher.wait_and_draw(300ms)
  expect watcher.tab.is_visible("Take a seat")

  watcher.tab.click("Take a seat")
  watcher.tab.click("Another night")
  watcher.wait_and_draw(300ms)
  expect watcher.tab.is_visible("Take a seat")
}

// The places are in pixels from the middle of one of a close-up's pictures.
fn colors_in(watcher: Watcher, picture: Str, places: [Vec2]) -> List<TestColor> {
  box = watcher.tab.bounding_box(css(picture))
  places.map(at => {
    watcher.tab.color_at(css(picture), box.width / 2.0 + F64(at.x), box.height / 2.0 + F64(at.y))
  })
}

fn portion_colors(watcher: Watcher) -> List<TestColor> {
  colors_in(watcher, ".leaf", List.filled_by(30, k => direction(F32(k) * 2.4) * F32(k + 5)))
}

fn is_inside(inner: BoundingBox, outer: BoundingBox) -> Bool {
  outer.x <= inner.x
    and inner.x + inner.width <= outer.x + outer.width
    and outer.y <= inner.y
    and inner.y + inner.height <= outer.y + outer.height
}

fn expect_close_up_to_fit(watcher: Watcher) {
  panel = watcher.tab.bounding_box(css(".close-up"))
  parts = watcher.tab.bounding_boxes(css(".close-up > *"))
  expect is_inside(panel, watcher.window())
  expect parts.size == 6 and parts.all(part => is_inside(part, panel))
  expect_buttons_to_fit(watcher, ".close-up")

  // The leaf comes near each side of its picture, and is 140 pixels across even the narrow way.
  leaf = watcher.tab.bounding_box(css(".leaf"))
  (x, y) = (F32(leaf.width) * 0.44, F32(leaf.height) * 0.47)
  expect min(x, y) >= 70
  expect colors_in(watcher, ".leaf", [vec2(0, -y), vec2(0, y), vec2(-x, 8), vec2(x, 8)])
    .all(is_leaf)
}

fn expect_whole_yard_to_close_it(edit watcher: Watcher) {
  watcher.tab.click("Whole yard")
  watcher.settle_on_yard()
  expect watcher.close_up_title() is none
  expect_four_walls(watcher)
}

// A line that runs from this place in the pan crosses the outline, whichever way it goes.
fn expect_outline_around(watcher: Watcher, place: Vec2) {
  box = watcher.tab.bounding_box(css(".pan"))
  scale = F32(min(box.width, box.height)) / 2.88
  for way in [vec2(1, 0), vec2(-1, 0), vec2(0, 1), vec2(0, -1)] {
    line = List.filled_by(12, k => place * scale + way * F32(k))
    expect colors_in(watcher, ".pan", line).any(color => color.g > color.r + 50)
  }
}

// The scribbling goes on through the cut.
fn sit_and_season(edit watcher: Watcher, ring: Vec2) {
  watcher.look_at(vec2(-7.5, 15), 4)
  watcher.tab.click("Sesame")
  watcher.tab.click("Take a seat")
  wait(97s)
  expect explains_ring(watcher)

  // The tour is close over the pan by now.
  watcher.shot = Camera { center: first_pan, span: 3.3 }
  watcher.drag(ring, ring)
  for k in 0..40 {
    watcher.point_at(ring + direction(F32(k) * 2.4) * 0.13)
    wait(100ms)
  }

  watcher.tab.pointer_up()
  expect watcher.tab.is_disabled("Stand up") and watcher.close_up_title() is none
  expect watcher.tab.texts(css("small")) == [
    "0 of 2,752 served",
    "Tap a leaf or its holder for a close look. Enter opens the one nearest the middle.",
    "You can stand up once the pans are refilled.",
  ]
}

// The widest is first, since the offering's arrival adds a line to a narrow window's caption.
fn open_nearest_leaf_in_three_windows(edit watcher: Watcher) {
  for (width, height) in [(1280, 800), (360, 360), (360, 640)] {
    watcher.resize(width, height)
    watcher.tab.press_in(css("#courtyard"), "enter")
    watcher.wait_and_draw(400ms)
    expect_close_up_to_fit(watcher)
    expect_whole_yard_to_close_it(edit watcher)
  }
}

// What a close-up says and shows of a portion.
data Portion { words: List<Text>, colors: List<TestColor> }

fn portion_shown(watcher: Watcher) -> Portion {
  Portion { words: watcher.tab.texts(css(".close-up p")), colors: portion_colors(watcher) }
}

fn receive_own_leaf(edit watcher: Watcher, ring: Vec2) -> Portion {
  expect becomes_true(15s, () => watcher.close_up_title() == "Your leaf")
  for (width, height) in [(360, 360), (960, 600), (800, 390)] {
    watcher.resize(width, height)
    watcher.wait_and_draw(300ms)
    expect_close_up_to_fit(watcher)
  }

  expect_outline_around(watcher, ring - first_pan)
  own = portion_shown(watcher)
  expect own.words[0].starts_with("109 grains of rice, ")
    or own.words[0].starts_with("110 grains of rice, ")
  expect not own.words[0].ends_with(" 0 black sesame.") and own.colors.any(is_black)
  expect own.words[1].ends_with(" of this pan's 329 leaves have your sesame.")
  expect_whole_yard_to_close_it(edit watcher)
  own
}

// It presses the button, and does nothing else.
fn press_enter_on_a_button(watcher: Watcher) {
  watcher.tab.focus("Paddle")
  watcher.press("enter")
  expect watcher.tab.attribute("Paddle", "aria-pressed") == "true"
    and watcher.close_up_title() is none
}

fn tap_the_offering(edit watcher: Watcher) {
  watcher.look_at(yard.altar(first_pan), 4)
  watcher.tap(yard.altar(first_pan))
  watcher.wait_and_draw(200ms)
  expect watcher.close_up_title() == "The pagoda's leaf" and portion_colors(watcher).any(is_rice)
  expect watcher.tab.texts(css(".close-up p"))[0].starts_with("110 grains of rice, ")
  expect_outline_around(watcher, vec2(0, 0))
}

fn close_and_open_it_by_keys(watcher: Watcher) {
  // A click on the words leaves nothing with the focus.
  watcher.tab.click(css(".close-up h2"))
  watcher.press("escape")
  expect watcher.close_up_title() is none and not watcher.tab.is_focused(css("#courtyard"))
  watcher.press("enter")
  expect watcher.close_up_title() == "The pagoda's leaf"
  watcher.tab.focus("Sound")
  watcher.press("escape")
  expect watcher.close_up_title() is none
}

// Neither is a tap, so neither opens their leaf.
fn drag_and_pinch_over_the_visitor(edit watcher: Watcher, visitor: Guest) {
  watcher.look_at(visitor.hands(), 4)
  watcher.drag(visitor.at, visitor.at + vec2(1, 0))
  watcher.point_at(visitor.at)
  watcher.tab.pointer_up()
  watcher.pinch(20.0, 20.0)
  wait(300ms)
  expect watcher.close_up_title() is none
}

// It's half eaten by now, but its close-up is as it was.
fn reopen_own_leaf(watcher: Watcher, visitor: Guest, own: Portion) {
  watcher.tap(visitor.at)
  watcher.wait_and_draw(200ms)
  expect portion_shown(watcher) == own
  watcher.tab.click("Close")
  wait(300ms)
  expect watcher.close_up_title() is none and watcher.tab.is_focused(css("#courtyard"))
  watcher.press("enter")
  expect watcher.close_up_title() == "Your leaf"
}

fn expect_refill_to_close_it(watcher: Watcher) {
  expect becomes_true(10s, () => watcher.tab.is_enabled("Stand up"))
  expect watcher.close_up_title() is none
  watcher.press("enter")
  expect watcher.close_up_title() is none
}

// As above, cooking takes minutes, so one test follows it all. Each stage goes on from the last.
test "a visitor sits, seasons their portion, is served, and looks closely in any window" {
  set_time_limit(2h)
  var watcher = open_festival(address: "/?seed=7")
  (visitor, ring) = seat_near(vec2(-7.5, 15))
  sit_and_season(edit watcher, ring)
  open_nearest_leaf_in_three_windows(edit watcher)
  own = receive_own_leaf(edit watcher, ring)
  press_enter_on_a_button(watcher)
  tap_the_offering(edit watcher)
  close_and_open_it_by_keys(watcher)

  expect becomes_true(15s, () => watcher.tab.is_visible("2,752 of 2,752 served"))
  wait(12s)
  drag_and_pinch_over_the_visitor(edit watcher, visitor)
  reopen_own_leaf(watcher, visitor, own)
  expect_refill_to_close_it(watcher)
}

// The twin is a visit that keeps time with the page, to tell the watcher where the tour has got to.
fn watch_with(edit twin: Visit, edit watcher: Watcher, seconds: Int, is_drawn: Bool = false) {
  for _ in 0..seconds * 4 {
    twin.viewport = viewport_of(watcher.tab, watcher.size)
    if is_drawn { watcher.draw_for(250ms) } else { wait(250ms) }
    twin.pass_time(0.25)
    twin.cut_a_pan()
  }

  view = twin.view()
  watcher.shot = Camera { center: view.top_left + view.size / 2, span: view.size.y }
}

test "on a sideways phone, the tour shows a far corner's ring, offering and leaf" {
  set_time_limit(1h)
  var watcher = open_window(640, 360, "/?seed=7")
  (tab, corner) = (watcher.tab, vec2(-24, -15))
  tab.click("Whole yard")
  watcher.look_at(corner, 10)
  tab.click("Take a seat")

  var festival = Festival(7)
  festival.sit(corner)
  ring = festival.visitors_ring() else panic("there's no ring")
  own = diners.visitors_leaf(festival.crowd) else panic("nobody sat")
  var twin = Visit(festival, viewport_of(tab, watcher.size))
  tab.set_frame_rate(4)
  wait(87s)
  twin.pass_time(87.0)
  watch_with(edit twin, edit watcher, 4)
  watch_with(edit twin, edit watcher, 1, is_drawn: true)
  expect sees_marker(watcher, ring, 0.15) and watcher.has_clear_view_of(ring, 0.17)

  watch_with(edit twin, edit watcher, 19)
  expect watcher.caption() == "The first portion is carried to the pagoda."
  for _ in 0..3 {
    watch_with(edit twin, edit watcher, 1, is_drawn: true)
    expect watcher.caption() == "The rest goes from hand to hand, the farthest first."
    meal = twin.festival.hearths[own.team].meal else panic("the pan wasn't cut")
    for leaf in [meal.leaves[0], meal.leaves[own.portion]] {
      expect watcher.has_clear_view_of(leaf.at, 0.3)
      expect watcher.colors(leaf.at, 0.25, 20).any(is_rice)
    }
  }
}

test "Fresh pans serves a seasoned pan and refills it, and keeps the seat, the view and the rest" {
  set_time_limit(1h)
  var watcher = open_festival(address: "/?seed=7")
  tab = watcher.tab
  (visitor, ring) = seat_near(vec2(-7.5, 15))
  watcher.look_at(vec2(-7.5, 15), 4)
  for button in ["Take a seat", "Tour", "Sesame", "Sound"] { tab.click(button) }
  watcher.look_at(first_pan + vec2(0, 1.5), 7)
  watcher.drag(first_pan - vec2(0.5, 0), first_pan + vec2(0.5, 0))
  for _ in 0..3 {
    for x in [F32(-0.5), 0.5] { watcher.point_at(first_pan + vec2(x, 0)) }
  }

  tab.pointer_up()
  watcher.wait_and_draw(200ms)
  expect watcher.colors(first_pan, 0.15, 40).count(is_black) >= 3

  tab.click("Fresh pans")
  wait(1s)
  expect watcher.caption() == "Fresh pans are coming, once everyone has had some."
  expect tab.is_disabled("Stand up") and not explains_ring(watcher)
  expect becomes_true(7s, () => tab.is_visible("2,752 of 2,752 served"))
  expect watcher.close_up_title() == "Your leaf"

  // These presses count as one, though the refill comes among them.
  for _ in 0..7 {
    tab.click("Fresh pans")
    wait(500ms)
  }

  watcher.wait_and_draw(1s)
  expect watcher.caption() == "The rice is loose, and each paddle goes its own way."
  expect tab.is_visible("Draw a line across a pan. 30,000 seeds left.") and explains_ring(watcher)
  expect tab.is_enabled("Stand up") and watcher.close_up_title() is none
  expect tab.address() == "/?seed=7"
  expect ["Sesame", "Sound", "Tour"].map(button => tab.attribute(button, "aria-pressed") == "true")
    == [true, true, false]
  expect sees_pan(watcher, first_pan) and not watcher.colors(first_pan, 0.15, 40).any(is_black)
  expect sees_visitor(watcher, visitor) and sees_marker(watcher, visitor.at, 0.36)
  expect sees_marker(watcher, ring, 0.15)

  // It works by the keys too, in the smallest window.
  watcher.resize(360, 360)
  tab.press_in("Fresh pans", "enter")
  wait(1s)
  expect tab.is_disabled("Stand up")
  expect becomes_true(9s, () => tab.is_enabled("Stand up"))
}
