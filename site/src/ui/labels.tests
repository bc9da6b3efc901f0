import shading { vec2 }
import test_tabs { BrowserTab, css }
import ../rules/opening
import ../visitor { canvas_box, holds, name_of, open_page, pixel_at, stops_drawn }

with test_tabs

// This is a point of the screen, so it goes to whatever is on top there.
fn tap_at(tab: BrowserTab, x: F64, y: F64) {
  tab.finger_down(css(".map"), x, y)
  tab.finger_up()
}

fn tap_name(tab: BrowserTab, town: Town) {
  box = tab.bounding_box(name_of(town))
  tap_at(tab, box.x + box.width / 2.0, box.y + box.height / 2.0)
}

test "on a phone, a tap on Averne's name isn't lost to Hollin's minutes" {
  set_time_limit(12m)
  tab = open_page(map: :paused("07:50"), window: (390, 800), has_touch: true)
  tab.tap("Draw a line")
  for town in [Town.marrow, :averne] { tap_name(tab, town) }
  expect stops_drawn(tab) == "Marrow – Averne"
}

// Points across a town's name and around its station, less those that are on another town's name.
fn spots(tab: BrowserTab, town: Town) -> List<(F64, F64)> {
  (map, names) = (canvas_box(tab), tab.bounding_boxes(css(".town")))
  (own, radius) = (names[Int(town)], station_radius(opening.lines(), town))
  on_name = [0.2, 0.5, 0.8].map(part => (own.x + own.width * part, own.y + own.height * part))
  on_station = [-1, 0, 1].map(side => pixel_at(map, center_of(town) + vec2(0, F32(side) * radius)))
  (on_name + on_station).filter(
    ((x, y)) => not names.any(box => box != own and holds(box, x, y, slack: 1.0))
  )
}

test "whatever minutes are showing, a tap on a name or a station picks its town" {
  set_time_limit(12m)
  tab = open_page(map: :paused("07:50"), window: (390, 800), has_touch: true)

  // Zennet is far from everywhere, so its minutes are the widest.
  tap_name(tab, :zennet)
  tab.tap("Draw a line")
  for town in Town.all {
    // Each tap adds the town, or takes it back.
    var is_drawn = false
    for (x, y) in spots(tab, town) {
      tap_at(tab, x, y)
      is_drawn = not is_drawn
      expect stops_drawn(tab).starts_with(if is_drawn { town.title } else { "Click up to" })
    }

    if is_drawn { tab.press_in(name_of(town), "enter") }
  }

  expect tab.count(css(".town b")) == Town.all.size - 1
}
