// Helpers for tests that open the page on a GPU, and look at what it draws.
//
// Drawing in software is slow, so it's off except in `draw_for`. The page runs all the same. A test
// that reads its words can pass time with a plain `wait`, and one that reads colors calls
// `wait_and_draw` first. A screenshot is black unless you turn the drawing on for it.
import shading { Camera2d, Vec2, direction, sqrt, vec2 }
import test_tabs { BoundingBox, BrowserTab, TestColor, css, open_blank_tab, wait }
import ./camera { Camera, Viewport }
import ./framing

// `shot` is where the test believes that the camera is.
pub data Watcher { tab: BrowserTab, size: Vec2, shot: Camera }

// Any window can be zoomed out this far.
const distant_span: F32 = 39

// The page as it opens.
pub fn open_window(width: Int, height: Int, address: Str, reduces_motion: Bool = false) -> Watcher {
  tab = open_blank_tab()
  tab.add_gpu()
  tab.resize(width, height)
  tab.set_frame_rate(10)
  tab.set_reduced_motion(reduces_motion)
  tab.visit(address)
  tab.set_gpu_drawing(false)
  tab.hover("Whole yard")
  size = vec2(F32(width), F32(height))
  Watcher { tab, size, shot: whole_yard(tab, size) }
}

pub fn viewport_of(tab: BrowserTab, size: Vec2) -> Viewport {
  (caption, buttons) = (tab.bounding_box(css("header")), tab.bounding_box(css("nav")))
  Viewport { size, top: F32(caption.y + caption.height), bottom: size.y - F32(buttons.y) }
}

pub fn whole_yard(tab: BrowserTab, size: Vec2) -> Camera {
  camera.whole_yard(viewport_of(tab, size))
}

// The tour is stopped, so that the camera stays where the test puts it.
pub fn open_festival(height: Int = 500, address: Str = "/") -> Watcher {
  watcher = open_window(height * 8 / 5, height, address)
  watcher.tab.click("Whole yard")
  watcher.wait_and_draw(200ms)
  watcher
}

pub fn Watcher.draw_for(self, time: Duration) {
  @tab.set_gpu_drawing(true)
  wait(time)
  @tab.set_gpu_drawing(false)
}

// Only the last two frames of the wait are drawn.
pub fn Watcher.wait_and_draw(self, time: Duration) {
  wait(time - 200ms)
  @draw_for(200ms)
}

// Waits for a camera that's heading for the whole yard to get there.
pub fn Watcher.settle_on_yard(edit self) {
  @wait_and_draw(7s)
  @shot = whole_yard(@tab, @size)
}

pub fn Watcher.resize(edit self, width: Int, height: Int) {
  @tab.resize(width, height)
  @size = vec2(F32(width), F32(height))
}

// Zooms out, drags the ground and zooms in again, as a person would.
pub fn Watcher.look_at(edit self, center: Vec2, span: F32) {
  @zoom_to(distant_span)
  @point_at(@shot.center)
  @tab.pointer_down()
  @point_at(@shot.center + vec2(3, 0))
  @point_at(@shot.center * 2 - center)
  @tab.pointer_up()
  @shot.center = center
  @zoom_to(span)
  @wait_and_draw(200ms)
}

// One turn of the wheel counts for 30 pixels at most, and each pixel zooms by one percent.
fn Watcher.zoom_to(edit self, span: F32) {
  pixels = F64(span / @shot.span).ln() * 100.0
  turns = (pixels.abs() / 30.0).ceil()
  for _ in 0..turns.to_int_clamped(0, 99) { @tab.scroll_by(css("#courtyard"), 0.0, pixels / turns) }
  @shot.span = span
}

fn Watcher.pixel_of(self, at: Vec2) -> Vec2 {
  @size / 2 + (at - @shot.center) * (min(@size.x, @size.y) / @shot.span)
}

pub fn Watcher.point_at(self, at: Vec2) {
  @tab.point_at(css("#courtyard"), F64(@pixel_of(at).x), F64(@pixel_of(at).y))
}

// The pointer is left down.
pub fn Watcher.drag(self, from: Vec2, to: Vec2) {
  @point_at(from)
  @tab.pointer_down()
  @point_at(to)
}

// Two fingers start `from` pixels to each side of the window's middle, and slide out or in to `to`.
pub fn Watcher.pinch(self, from: F64, to: F64) {
  (x, y) = (F64(@size.x / 2), F64(@size.y / 2))
  @tab.finger_down(css("#courtyard"), x - from, y, finger: 1)
  @tab.finger_down(css("#courtyard"), x + from, y, finger: 2)
  @tab.finger_move(css("#courtyard"), x - to, y, finger: 1)
  @tab.finger_move(css("#courtyard"), x + to, y, finger: 2)
  for finger in [1, 2] { @tab.finger_up(finger: finger) }
}

pub fn Watcher.tap(self, place: Vec2) {
  @point_at(place)
  @tab.pointer_down()
  @tab.pointer_up()
  wait(300ms)
}

pub fn Watcher.press(self, key: Str) {
  @tab.press(key)
  wait(300ms)
}

pub fn Watcher.tab_to(self, button: Str) {
  for _ in 0..20 {
    if not @tab.is_focused(button) { @tab.press("tab") }
  }

  expect @tab.is_focused(button)
}

// The ways that a button can come by the focus.
pub type Reach = click | tap | press_and_slide_off | tab_and_click | tab

pub fn Watcher.reach(self, button: Str, way: Reach) {
  if way is :tab | :tab_and_click { @tab_to(button) }
  match way {
    :click | :tab_and_click => @tab.click(button)
    :tap => @tab.tap(button)
    :press_and_slide_off => {
      @tab.hover(button)
      @tab.pointer_down()
      @tab.hover(css("#courtyard"))
      @tab.pointer_up()
    }
    :tab => {}
  }
}

// The color that was last drawn for a place in the yard.
pub fn Watcher.color(self, at: Vec2) -> TestColor {
  @tab.color_at(css("#courtyard"), F64(@pixel_of(at).x), F64(@pixel_of(at).y))
}

// The colors at places that are spread evenly over a circle.
pub fn Watcher.colors(self, center: Vec2, radius: F32, count: Size = 60) -> List<TestColor> {
  List.filled_by(
    count,
    k => @color(center + direction(F32(k) * 2.4) * (radius * sqrt(F32(k) / F32(count)))),
  )
}

pub fn Watcher.caption(self) -> Text { @tab.texts(css("header p"))[0] }

pub fn Watcher.window(self) -> BoundingBox {
  BoundingBox { x: 0.0, y: 0.0, width: F64(@size.x), height: F64(@size.y) }
}

pub fn Watcher.view(self) -> Camera2d { @shot.view(@size.x / @size.y) }

// What the caption and the buttons cover.
pub fn Watcher.controls(self) -> List<BoundingBox> { @tab.bounding_boxes(css("header, nav > div")) }

pub fn Watcher.has_clear_view_of(self, at: Vec2, radius: F32) -> Bool {
  framing.is_seen(@view(), at, radius, @size, @controls())
}

pub fn Watcher.close_up_title(self) -> Text? { @tab.texts(css(".close-up h2")).first() }
