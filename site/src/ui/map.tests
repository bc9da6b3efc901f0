import test_tabs { BrowserTab, css, open_tab }

with test_tabs

// With no GPU, the map stays 960 by 600, which is what this window leaves for it.
fn open_plain_map() -> BrowserTab {
  tab = open_tab("/")
  tab.resize(1300, 600)
  tab
}

fn is_in_view(tab: BrowserTab, town: Town) -> Bool {
  name = tab.bounding_box(css("[aria-label={town.title}]"))
  0.0 < name.x < 960.0 - name.width and 0.0 < name.y < 600.0 - name.height
}

test "the arrow keys bring the far corners into view, close up" {
  set_time_limit(12m)
  tab = open_plain_map()
  for _ in 0..2 { tab.click("Zoom in") }
  expect not is_in_view(tab, :saltings)
  for key in List.filled(16, "left") + List.filled(8, "up") { tab.press_in(css("canvas"), key) }
  expect is_in_view(tab, :saltings) and not is_in_view(tab, :zennet)
  for key in List.filled(32, "right") + List.filled(22, "down") { tab.press(key) }
  expect is_in_view(tab, :zennet) and not is_in_view(tab, :saltings)
}
