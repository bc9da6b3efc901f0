// Helpers for the tests that look at the map. Places are in kilometers.
import shading { Vec2 }
import test_tabs { BoundingBox, BrowserTab, TestColor, css, open_blank_tab, wait }
import ./scene/lens { region_middle, region_size }

const frame = 250ms

pub fn open_map() -> BrowserTab {
  tab = open_blank_tab()
  tab.add_gpu()
  tab.resize(1070, 490)
  tab.set_frame_rate(4)
  tab.visit("/")
  watch(tab, 1s)
  tab
}

// The map is fitted to this window but isn't drawn, and the clock stands at 07:50.
pub fn open_paused(width: Int, height: Int, has_touch: Bool = false) -> BrowserTab {
  tab = open_blank_tab()
  tab.add_gpu()
  if has_touch { tab.add_touch_screen() }
  tab.set_gpu_drawing(false)
  tab.set_frame_rate(4)
  tab.visit("/")
  tab.click("Pause")
  resize(tab, width, height)
  tab
}

pub fn resize(tab: BrowserTab, width: Int, height: Int) {
  tab.resize(width, height)
  wait(2 * frame)
}

// Where a place is, in pixels, on a map that hasn't been moved or zoomed.
pub fn fitted(map: BoundingBox, at: Vec2) -> (F64, F64) {
  kilometer = min(map.width / F64(region_size.x), map.height / F64(region_size.y))
  offset = at - region_middle
  (map.width / 2.0 + F64(offset.x) * kilometer, map.height / 2.0 + F64(offset.y) * kilometer)
}

pub fn holds(box: BoundingBox, x: F64, y: F64, slack: F64 = 0.0) -> Bool {
  -slack <= x - box.x <= box.width + slack and -slack <= y - box.y <= box.height + slack
}

// A test's GPU is slow, so only the last frame is drawn.
pub fn watch(tab: BrowserTab, time: Duration) {
  tab.set_gpu_drawing(false)
  wait(time - frame)
  tab.set_gpu_drawing(true)
  wait(frame)
}

// In this window, a kilometer is five pixels, and the middle of the map is at (73.5, 47).
pub fn on_screen(tab: BrowserTab, x: F64, y: F64) -> (F64, F64) {
  map = tab.bounding_box(css("canvas"))
  (map.width / 2.0 + (x - 73.5) * 5.0, map.height / 2.0 + (y - 47.0) * 5.0)
}

pub fn color_at(tab: BrowserTab, x: F64, y: F64) -> TestColor {
  (left, top) = on_screen(tab, x, y)
  tab.color_at(css("canvas"), left, top)
}

// The brightest of the pixels that are this many or fewer from a place, across or down.
pub fn brightest_near(tab: BrowserTab, x: F64, y: F64, reach: Int = 2) -> TestColor {
  (left, top) = on_screen(tab, x, y)
  var colors = List<TestColor>()
  for step in -reach..=reach {
    colors.push(tab.color_at(css("canvas"), left + F64(step), top))
    colors.push(tab.color_at(css("canvas"), left, top + F64(step)))
  }

  colors.max_by(color => color.r + color.g + color.b) else panic("no pixels")
}

pub fn point_at(tab: BrowserTab, x: F64, y: F64) {
  (left, top) = on_screen(tab, x, y)
  tab.point_at(css("canvas"), left, top)
}

// Turns a line's small dial with the keys, by the short way.
pub fn turn_to(tab: BrowserTab, line: Str, minute: Int) {
  dial = "{line} line"
  now = tab.attribute(dial, "aria-valuenow")?.to_int() else panic("the dial has no minute")
  turn = (minute - now + 30).floor_mod(60) - 30
  tab.click(dial)
  for _ in 0..turn.abs() / 5 {
    tab.press(if turn > 0 { "PageUp" } else { "PageDown" })
  }

  for _ in 0..turn.abs() % 5 {
    tab.press(if turn > 0 { "right" } else { "left" })
  }
}
