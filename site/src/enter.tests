import test_tabs { becomes_true, css, wait }
import ./watching { Reach, Watcher, open_window }

with test_tabs

fn says_enter_opens_a_leaf(watcher: Watcher) -> Bool {
  watcher.tab.has_text(css("header"), "Enter opens the one nearest the middle.")
}

test "Enter opens a leaf after a click on a button, and presses a button that Tab has reached" {
  set_time_limit(1h)
  watcher = open_window(800, 500, "/?seed=7")
  tab = watcher.tab
  tab.set_frame_rate(4)
  wait(5s)
  tab.click("Fresh pans")
  wait(130s)
  expect says_enter_opens_a_leaf(watcher)
  watcher.press("enter")
  expect watcher.close_up_title() is not none
  expect watcher.caption() == "The rest goes from hand to hand, the farthest first."

  watcher.press("escape")
  tab.click("Sound")
  expect watcher.close_up_title() is none
  watcher.press("enter")
  expect watcher.close_up_title() is not none and tab.attribute("Sound", "aria-pressed") == "true"

  watcher.tab_to("Close")
  expect not says_enter_opens_a_leaf(watcher)
  watcher.press("enter")
  expect watcher.close_up_title() is none and says_enter_opens_a_leaf(watcher)

  watcher.tab_to("Fresh pans")
  expect not says_enter_opens_a_leaf(watcher)
  expect tab.has_text(css("header"), "Tap a leaf or its holder for a close look.")
  watcher.press("enter")
  expect watcher.caption() == "Fresh pans are coming, once everyone has had some."
  expect watcher.close_up_title() is none
}

fn settings(watcher: Watcher) -> (Text, List<Text>) {
  (watcher.tab.address(), watcher.tab.texts(css("button[aria-pressed=true]")))
}

// A hurried meal is the quickest to get to. The seat's button goes first, since a cut disables it.
test "however a button was reached, Enter opens a leaf just when the caption says that it does" {
  set_time_limit(1h)
  way = each(Reach.all)
  watcher = open_window(480, 360, "/?seed=7")
  tab = watcher.tab
  for button in tab.texts(css("nav button")).sorted_by(name => name != "Take a seat") {
    watcher.reach(button, way)
    wait(200ms)

    // This cuts the pans, and leaves the focus where it is.
    tab.fire_event("Fresh pans", "click")
    expect becomes_true(1s, () => tab.is_disabled(css(".seat")))
    (is_promised, before) = (says_enter_opens_a_leaf(watcher), settings(watcher))
    if way != :tab { expect is_promised }

    tab.press("enter")
    wait(100ms)
    expect (watcher.close_up_title() is not none) == is_promised
    if is_promised { expect settings(watcher) == before }

    // If Tab reached the sound's button, Enter has turned it on, and Space turns it off again.
    if way == :tab and button == "Sound" { expect settings(watcher) != before }
    for key in ["space", "escape"] { tab.press(key) }
    wait(100ms)
    if is_promised or button == "Sound" { expect settings(watcher) == before }
  }
}
