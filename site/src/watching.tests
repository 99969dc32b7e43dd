// Helpers for tests that open the page on a GPU, and look at what it draws.
import shading { Camera2d, Vec2, direction, sqrt, vec2 }
import test_tabs { BoundingBox, BrowserTab, TestColor, css, open_blank_tab, wait }
import ./camera { Camera, Viewport }
import ./framing

// `shot` is where the test believes that the camera is.
pub data Watcher { tab: BrowserTab, size: Vec2, shot: Camera }

// Any window can be zoomed out this far.
const distant_span: F32 = 39

// The page as it opens, with the tour on.
pub fn open_window(width: Int, height: Int, address: Str) -> Watcher {
  tab = open_blank_tab()
  tab.add_gpu()
  tab.resize(width, height)
  tab.set_frame_rate(10)
  tab.visit(address)
  tab.set_gpu_drawing(false)
  tab.hover("Whole yard")
  size = vec2(F32(width), F32(height))
  Watcher { tab, size, shot: whole_yard(tab, size) }
}

pub fn viewport_of(tab: BrowserTab, size: Vec2) -> Viewport {
  (caption, buttons) = (tab.bounding_box(css("header")), tab.bounding_box(css("nav")))
  Viewport { size, top: F32(caption.y + caption.height), bottom: size.y - F32(buttons.y) }
}

pub fn whole_yard(tab: BrowserTab, size: Vec2) -> Camera {
  camera.whole_yard(viewport_of(tab, size))
}

// The tour is stopped, so that the camera stays where the test puts it.
pub fn open_festival(height: Int = 500, address: Str = "/") -> Watcher {
  watcher = open_window(height * 8 / 5, height, address)
  watcher.tab.click("Whole yard")
  watcher.wait(200ms)
  watcher
}

// Waits for a camera that's heading for the whole yard to get there.
pub fn Watcher.settle_on_yard(edit self) {
  @wait(7s)
  @shot = whole_yard(@tab, @size)
}

pub fn Watcher.resize(edit self, width: Int, height: Int) {
  @tab.set_gpu_drawing(false)
  @tab.resize(width, height)
  @size = vec2(F32(width), F32(height))
}

// Drawing in software is slow, so only the last two frames of the wait are drawn.
pub fn Watcher.wait(self, time: Duration) {
  @tab.set_gpu_drawing(false)
  wait(time - 200ms)
  @tab.set_gpu_drawing(true)
  wait(200ms)
}

// Zooms out, drags the ground and zooms in again, as a person would.
pub fn Watcher.look_at(edit self, center: Vec2, span: F32) {
  @tab.set_gpu_drawing(false)
  @zoom_to(distant_span)
  @point_at(@shot.center)
  @tab.pointer_down()
  @point_at(@shot.center + vec2(3, 0))
  @point_at(@shot.center * 2 - center)
  @tab.pointer_up()
  @shot.center = center
  @zoom_to(span)
  @wait(200ms)
}

// One turn of the wheel counts for 30 pixels at most, and each pixel zooms by one percent.
fn Watcher.zoom_to(edit self, span: F32) {
  pixels = F64(span / @shot.span).ln() * 100.0
  turns = (pixels.abs() / 30.0).ceil()
  for _ in 0..turns.to_int_clamped(0, 99) { @tab.scroll_by(css("#courtyard"), 0.0, pixels / turns) }
  @shot.span = span
}

fn Watcher.pixel_of(self, at: Vec2) -> Vec2 {
  @size / 2 + (at - @shot.center) * (min(@size.x, @size.y) / @shot.span)
}

pub fn Watcher.point_at(self, at: Vec2) {
  @tab.point_at(css("#courtyard"), F64(@pixel_of(at).x), F64(@pixel_of(at).y))
}

// The pointer is left down.
pub fn Watcher.drag(self, from: Vec2, to: Vec2) {
  @point_at(from)
  @tab.pointer_down()
  @point_at(to)
}

// Two fingers start `from` pixels to each side of the window's middle, and slide out or in to `to`.
pub fn Watcher.pinch(self, from: F64, to: F64) {
  (x, y) = (F64(@size.x / 2), F64(@size.y / 2))
  @tab.finger_down(css("#courtyard"), x - from, y, finger: 1)
  @tab.finger_down(css("#courtyard"), x + from, y, finger: 2)
  @tab.finger_move(css("#courtyard"), x - to, y, finger: 1)
  @tab.finger_move(css("#courtyard"), x + to, y, finger: 2)
  for finger in [1, 2] { @tab.finger_up(finger: finger) }
}

// The color that was last drawn for a place in the yard.
pub fn Watcher.color(self, at: Vec2) -> TestColor {
  @tab.color_at(css("#courtyard"), F64(@pixel_of(at).x), F64(@pixel_of(at).y))
}

// The colors at places that are spread evenly over a circle.
pub fn Watcher.colors(self, center: Vec2, radius: F32, count: Size = 60) -> List<TestColor> {
  List.filled_by(
    count,
    k => @color(center + direction(F32(k) * 2.4) * (radius * sqrt(F32(k) / F32(count)))),
  )
}

pub fn Watcher.caption(self) -> Text { @tab.texts(css("header p"))[0] }

pub fn Watcher.view(self) -> Camera2d { @shot.view(@size.x / @size.y) }

// What the caption and the buttons cover.
pub fn Watcher.controls(self) -> List<BoundingBox> { @tab.bounding_boxes(css("header, nav > div")) }

pub fn Watcher.has_clear_view_of(self, at: Vec2, radius: F32) -> Bool {
  framing.is_seen(@view(), at, radius, @size, @controls())
}
