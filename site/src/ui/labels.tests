import test_tabs { BrowserTab, css }
import ../viewing { open_paused }

with test_tabs

fn name(town: Town) -> Text { css("[aria-label={town.title}]") }

// This is a point of the screen, so it goes to whatever is on top there.
fn tap_at(tab: BrowserTab, x: F64, y: F64) {
  tab.finger_down(css(".map"), x, y)
  tab.finger_up()
}

fn tap_name(tab: BrowserTab, town: Town) {
  box = tab.bounding_box(name(town))
  tap_at(tab, box.x + box.width / 2.0, box.y + box.height / 2.0)
}

fn stops_drawn(tab: BrowserTab) -> Text { tab.texts(css(".drawing-bar p"))[0] }

test "on a phone, a tap on Averne's name isn't lost to Hollin's minutes" {
  set_time_limit(12m)
  tab = open_paused(390, 800, has_touch: true)
  tab.tap("Draw a line")
  for town in [Town.marrow, :averne] { tap_name(tab, town) }
  expect stops_drawn(tab) == "Marrow – Averne"
}
