import random
import test_tabs { BrowserTab, css, open_tab }
import ../scene/lens { center_of, region_middle, region_size }

with test_tabs

// With no GPU, the map stays 960 by 600, which is what this window leaves for it.
fn open_plain_map() -> BrowserTab {
  tab = open_tab("/")
  tab.resize(1300, 600)
  tab
}

fn is_in_view(tab: BrowserTab, town: Town) -> Bool {
  name = tab.bounding_box(css("[aria-label={town.title}]"))
  0.0 < name.x < 960.0 - name.width and 0.0 < name.y < 600.0 - name.height
}

test "the arrow keys bring the far corners into view, close up" {
  set_time_limit(12m)
  tab = open_plain_map()
  for _ in 0..2 { tab.click("Zoom in") }
  expect not is_in_view(tab, :saltings)
  for key in List.filled(16, "left") + List.filled(8, "up") { tab.press_in(css("canvas"), key) }
  expect is_in_view(tab, :saltings) and not is_in_view(tab, :zennet)
  for key in List.filled(32, "right") + List.filled(22, "down") { tab.press(key) }
  expect is_in_view(tab, :zennet) and not is_in_view(tab, :saltings)
}

// Drags in a straight line, in this many moves of the pointer, and gives the stops that are drawn.
fn stroke(tab: BrowserTab, from: Town, to: Town, moves: Int) -> Text {
  tab.click("Draw a line")
  for done in 0..=moves {
    at = center_of(from).mix(center_of(to), F32(done) / F32(moves))
    pixel = (at - region_middle) * (600 / region_size.y)
    tab.point_at(css("canvas"), 480.0 + F64(pixel.x), 300.0 + F64(pixel.y))
    if done == 0 { tab.pointer_down() }
  }

  tab.pointer_up()
  stops = tab.texts(css(".drawing-bar p"))[0]
  tab.click("Cancel")
  stops
}

test "a quick stroke calls at the towns that it goes through" {
  set_time_limit(12m)
  expect stroke(open_plain_map(), :eskby, :brightling, 1)
    == "Eskby – Juniper – Averne – Hollin – Brightling"
}

test "a stroke draws the same line, however many moves it comes in" {
  set_time_limit(12m)
  tab = open_plain_map()
  var rng = random.new(1)
  for _ in 0..8 {
    [from, to] = rng.sample(Town.all, 2) else panic("there aren't two towns")
    expect stroke(tab, from, to, rng.between(1, 3)) == stroke(tab, from, to, 30)
  }
}
