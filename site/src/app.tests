import shading { Vec2, vec2 }
import test_tabs { BrowserTab, TestColor, css, open_blank_tab, open_tab, wait }
import ./camera { Camera }

with test_tabs

const window_size = vec2(640, 400)
const whole_yard = Camera { center: vec2(0, 0), span: 39 }

fn open_festival() -> BrowserTab {
  tab = open_blank_tab()
  tab.add_gpu()
  tab.resize(640, 400)
  tab.set_frame_rate(10)
  tab.visit("/")
  wait(200ms)
  tab
}

// The color that's drawn for a place in the yard.
fn seen(tab: BrowserTab, shot: Camera, at: Vec2) -> TestColor {
  pixel = window_size / 2 + (at - shot.center) * (window_size.y / shot.span)
  tab.color_at(css("canvas"), F64(pixel.x), F64(pixel.y))
}

test "the yard has a moon in its pond, a gold pagoda, fires, candles and palms" {
  set_time_limit(3m)
  tab = open_festival()
  moon = seen(tab, whole_yard, vec2(7.7, -11.3))
  expect moon.r > 200 and moon.b > 200
  water = seen(tab, whole_yard, vec2(6.4, -10.2))
  expect water.r < water.b < 180

  gold = seen(tab, whole_yard, vec2(1, -1))
  expect gold.r > 180 and gold.r > gold.g > gold.b + 30
  flame = seen(tab, whole_yard, vec2(-20, -8.5))
  expect flame.r > 200 and flame.r > flame.b + 60
  candle = seen(tab, whole_yard, vec2(28.3, 0))
  expect candle.r > 200 and seen(tab, whole_yard, vec2(28.3, 0.4)).r < candle.r - 30
  leaves = List.filled_by(20, k => seen(tab, whole_yard, vec2(-30.5, F32(k) - 10)))
  expect leaves.count(leaf => leaf.g > leaf.r + 10 and leaf.g > 30) >= 5
}

test "a browser without WebGPU is told so" {
  expect open_tab("/").is_visible("This page needs WebGPU.")
}
