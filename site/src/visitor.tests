// What a visitor does and sees, for all the page's tests.
//
// A test gets 30 seconds unless it asks for more, which Stet only lets it do in a line of its own.
// Those that run the map move 100,000 passengers on a GPU that's drawn in software, and a few
// others take hundreds of steps. The slowest needs over two minutes on four busy cores, so they all
// begin with `set_time_limit(12m)`, which leaves room for a machine that's five times slower.
import json
import shading { Vec2, vec2 }
import test_tabs { BoundingBox, BrowserTab, TestColor, becomes_true, css, open_blank_tab, wait }
import ./rules/network { Network }
import ./rules/region { Town }

// ## Opening the page

// A test's GPU is slow, so it gets few frames, and a window in which a kilometer is five pixels.
const frame = 250ms
const small_window = (1070, 490)

// With no GPU, steps are quickest, but the clock stands at 07:50 and no trains run. A `paused` map
// has run until that time without being drawn, and a `drawn` one has been watched for a second.
pub type MapState = no_gpu | paused(at: Text) | drawn

// The page is fresh, with nothing to undo. `lines` are the ones that it finds saved.
pub fn open_page(
  map: MapState = :no_gpu,
  lines: Network? = none,
  window: (Int, Int)? = none,
  has_touch: Bool = false,
) -> BrowserTab {
  tab = open_blank_tab()
  if lines is some(saved) { tab.store(:local, "lines", json.encode(saved)) }
  if has_touch { tab.add_touch_screen() }
  if map != :no_gpu {
    tab.add_gpu()
    tab.set_gpu_drawing(map == :drawn)
    tab.set_frame_rate(1s / frame)
    tab.resize(small_window.0, small_window.1)
  }

  if window is some((width, height)) { tab.resize(width, height) }
  tab.visit("/")
  match map {
    :no_gpu => {}
    :paused(at) => pause_at(tab, at)
    :drawn => watch(tab, 1s)
  }

  tab
}

// ## The clock

pub fn time_shown(tab: BrowserTab) -> Text { tab.texts(css(".clock time"))[0] }

fn pause_at(tab: BrowserTab, time: Str) {
  expect becomes_true(1m, () => time_shown(tab) == time)
  tab.click("Pause")
  let_map_catch_up()
}

pub fn let_map_catch_up() { wait(2 * frame) }

// Lets some time pass, and only draws its last frame.
pub fn watch(tab: BrowserTab, time: Duration) {
  tab.set_gpu_drawing(false)
  wait(time - frame)
  tab.set_gpu_drawing(true)
  wait(frame)
}

// ## The panel

pub fn dials(tab: BrowserTab) -> Text { tab.texts(css(".dials small")).join(" ") }

// Turns a line's small dial with the keys, by the short way.
pub fn turn_to(tab: BrowserTab, line: Str, minute: Int) {
  dial = "{line} line"
  now = tab.attribute(dial, "aria-valuenow")?.to_int() else panic("the dial has no minute")
  turn = (minute - now + 30).floor_mod(60) - 30
  tab.click(dial)
  for _ in 0..turn.abs() / 5 {
    tab.press(if turn > 0 { "PageUp" } else { "PageDown" })
  }

  for _ in 0..turn.abs() % 5 {
    tab.press(if turn > 0 { "right" } else { "left" })
  }
}

// The average journey and the trains that all the lines need, once the survey has caught up.
pub fn score(tab: BrowserTab) -> Text {
  wait(1s)
  "{tab.texts(css(".score dd"))[0]}, {tab.texts(css(".fleet b"))[0]}"
}

// The cells in each row of the table that has this class.
pub fn table_rows(tab: BrowserTab, class: Str, columns: Size) -> List<List<Text>> {
  tab.texts(css(".{class} tbody td, .{class} tbody th")).chunks(columns).map(cells => cells)
}

// ## Towns, and drawing a line

pub fn name_of(town: Town) -> Text { css("[aria-label={town.title}]") }

// The minutes under a town's name, if it shows any.
pub fn minutes_to(tab: BrowserTab, town: Town) -> List<Text> {
  tab.texts(css("[aria-label={town.title}] b"))
}

pub fn stops_drawn(tab: BrowserTab) -> Text { tab.texts(css(".drawing-bar p"))[0] }

pub fn draw_line(tab: BrowserTab, stops: [Town]) {
  tab.click("Draw a line")
  for town in stops { tab.click(name_of(town)) }
  tab.click("Open the line")
}

// ## Places on the map, which are in kilometers

pub fn canvas_box(tab: BrowserTab) -> BoundingBox { tab.bounding_box(css("canvas")) }

// Where a place is in the window, if the region is fitted to this box. The region is 146 by 98
// kilometers, and its middle is at (73.5, 47).
pub fn pixel_at(fitted_to: BoundingBox, at: Vec2) -> (F64, F64) {
  kilometer = min(fitted_to.width / 146.0, fitted_to.height / 98.0)
  (
    fitted_to.x + fitted_to.width / 2.0 + (F64(at.x) - 73.5) * kilometer,
    fitted_to.y + fitted_to.height / 2.0 + (F64(at.y) - 47.0) * kilometer,
  )
}

// Unless the map has been moved, the region is fitted to the canvas.
pub fn point_at(tab: BrowserTab, at: Vec2, fitted_to: BoundingBox? = none) {
  (x, y) = pixel_at(fitted_to else canvas_box(tab), at)
  tab.point_at(css(".map"), x, y)
}

pub fn holds(box: BoundingBox, x: F64, y: F64, slack: F64 = 0.0) -> Bool {
  -slack <= x - box.x <= box.width + slack and -slack <= y - box.y <= box.height + slack
}

pub fn color_at(tab: BrowserTab, x: F32, y: F32) -> TestColor {
  (left, top) = pixel_at(canvas_box(tab), vec2(x, y))
  tab.color_at(css("canvas"), left, top)
}

// The brightest of the pixels that are this many or fewer from a place, across or down.
pub fn brightest_near(tab: BrowserTab, x: F32, y: F32, reach: Int = 2) -> TestColor {
  (left, top) = pixel_at(canvas_box(tab), vec2(x, y))
  var colors = List<TestColor>()
  for step in -reach..=reach {
    colors.push(tab.color_at(css("canvas"), left + F64(step), top))
    colors.push(tab.color_at(css("canvas"), left, top + F64(step)))
  }

  colors.max_by(color => color.r + color.g + color.b) else panic("no pixels")
}
