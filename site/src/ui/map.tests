import random
import test_tabs { BrowserTab, css }
import ../scene/lens { center_of }
import ../viewing { open_map, point_at }

with test_tabs

// These tests don't look at the picture.
fn open_undrawn() -> BrowserTab {
  tab = open_map()
  tab.set_gpu_drawing(false)
  tab
}

fn is_in_view(tab: BrowserTab, town: Town) -> Bool {
  (name, map) =
    (tab.bounding_box(css("[aria-label={town.title}]")), tab.bounding_box(css("canvas")))
  0.0 < name.x < map.width - name.width and 0.0 < name.y < map.height - name.height
}

test "the arrow keys bring the far corners into view, close up" {
  set_time_limit(12m)
  tab = open_undrawn()
  for _ in 0..2 { tab.click("Zoom in") }
  expect not is_in_view(tab, :saltings)
  for key in List.filled(16, "left") + List.filled(8, "up") { tab.press_in(css("canvas"), key) }
  expect is_in_view(tab, :saltings) and not is_in_view(tab, :zennet)
  for key in List.filled(32, "right") + List.filled(22, "down") { tab.press(key) }
  expect is_in_view(tab, :zennet) and not is_in_view(tab, :saltings)
}

// Drags in a straight line, in this many moves of the pointer, and gives the stops that are drawn.
fn stroke(tab: BrowserTab, from: Town, to: Town, moves: Int) -> Text {
  tab.click("Draw a line")
  for done in 0..=moves {
    at = center_of(from).mix(center_of(to), F32(done) / F32(moves))
    point_at(tab, F64(at.x), F64(at.y))
    if done == 0 { tab.pointer_down() }
  }

  tab.pointer_up()
  stops = tab.texts(css(".drawing-bar p"))[0]
  tab.click("Cancel")
  stops
}

test "a quick stroke calls at the towns that it goes through" {
  set_time_limit(12m)
  expect stroke(open_undrawn(), :eskby, :brightling, 1)
    == "Eskby – Juniper – Averne – Hollin – Brightling"
}

test "a stroke draws the same line, however many moves it comes in" {
  set_time_limit(12m)
  tab = open_undrawn()
  var rng = random.new(1)
  for _ in 0..8 {
    [from, to] = rng.sample(Town.all, 2) else panic("there aren't two towns")
    expect stroke(tab, from, to, rng.between(1, 3)) == stroke(tab, from, to, 30)
  }
}
