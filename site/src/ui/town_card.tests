import test_tabs { BoundingBox, BrowserTab, css, open_blank_tab, open_tab, wait }

with test_tabs

test "a junction's card lists its worst changes, and a village has none" {
  set_time_limit(12m)
  tab = open_tab("/")
  wait(1s)

  // Pink leaves Averne at :58, just as Red and Blue come in.
  tab.hover("Averne")
  expect tab.texts(css(".town-card .slow")) == ["60 min", "60 min", "60 min"]
  expect tab.texts(css(".town-card li")).all(row => row.contains("Pink"))
  expect tab.texts(css(".legend span")) == ["30", "60", "90", "120", "150"]
  tab.hover("Quill")
  expect tab.is_visible("Nobody changes trains here.")
}

test "with one town pinned, pointing at another gives the trains to take" {
  tab = open_tab("/")
  tab.click("Averne")
  tab.hover("Larkfield")
  expect tab.texts(css(".town-card li span")) == ["Gold to Corvale", "Green to Larkfield"]
  expect tab.texts(css(".town-card li strong")) == ["08:01–08:24", "09:09–09:22"]
}

// ## Where the card goes

// The clock stands at 07:50.
fn open_paused() -> BrowserTab {
  tab = open_blank_tab()
  tab.add_gpu()
  tab.set_gpu_drawing(false)
  tab.set_frame_rate(4)
  tab.visit("/")
  tab.click("Pause")
  wait(1s)
  tab
}

fn resize(tab: BrowserTab, width: Int, height: Int) {
  tab.resize(width, height)
  wait(500ms)
}

fn overlap(a: BoundingBox, b: BoundingBox) -> Bool {
  a.x < b.x + b.width and b.x < a.x + a.width and a.y < b.y + b.height and b.y < a.y + a.height
}

test "the card leaves Galemouth and Quill to be read, and needs no scrolling itself" {
  set_time_limit(12m)
  tab = open_paused()
  for (width, height) in [(1280, 720), (1366, 768), (1366, 650), (1280, 600)] {
    resize(tab, width, height)
    tab.hover("Averne")
    expect tab.texts(css("[aria-label=Galemouth] b")) == ["39 min"]
    card = tab.bounding_box(css(".town-card"))
    expect card.y >= 0.0 and card.y + card.height <= F64(height)
    for town in ["Galemouth", "Quill"] {
      boxes = tab.bounding_boxes(css("[aria-label={town}], [aria-label={town}] b"))
      expect boxes.size == 2 and not boxes.any(box => overlap(box, card))
    }
  }
}
