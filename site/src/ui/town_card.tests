import random
import shading { vec2 }
import test_tabs { BoundingBox, BrowserTab, css, wait }
import ../rules/opening
import ../scene/circuit { station_radius }
import ../scene/lens { center_of }
import ../visitor { canvas_box, let_map_catch_up, minutes_to, name_of, open_page, pixel_at }

with test_tabs

test "a junction's card lists its worst changes, and a village has none" {
  tab = open_page()
  wait(1s)

  // Pink leaves Averne at :58, just as Red and Blue come in.
  tab.hover("Averne")
  expect tab.texts(css(".town-card .slow")) == ["60 min", "60 min", "60 min"]
  expect tab.texts(css(".town-card li")).all(row => row.contains("Pink"))
  expect tab.texts(css(".legend span")) == ["30", "60", "90", "120", "150"]
  tab.hover("Quill")
  expect tab.is_visible("Nobody changes trains here.")
}

test "with one town pinned, pointing at another gives the trains to take" {
  tab = open_page()
  tab.click("Averne")
  tab.hover("Larkfield")
  expect tab.texts(css(".town-card li span")) == ["Gold to Corvale", "Green to Larkfield"]
  expect tab.texts(css(".town-card li strong")) == ["08:01–08:24", "09:09–09:22"]
}

// ## Where the card goes

fn overlap(a: BoundingBox, b: BoundingBox) -> Bool {
  a.x < b.x + b.width and b.x < a.x + a.width and a.y < b.y + b.height and b.y < a.y + a.height
}

fn resize(tab: BrowserTab, width: Int, height: Int) {
  tab.resize(width, height)
  let_map_catch_up()
}

test "the card leaves Galemouth and Quill to be read, and needs no scrolling itself" {
  set_time_limit(12m)
  tab = open_page(map: :paused("07:50"))
  for (width, height) in [(1280, 720), (1366, 768), (1366, 650), (1280, 600)] {
    resize(tab, width, height)
    tab.hover("Averne")
    expect minutes_to(tab, :galemouth) == ["39 min"]
    card = tab.bounding_box(css(".town-card"))
    expect card.y >= 0.0 and card.y + card.height <= F64(height)
    for town in ["Galemouth", "Quill"] {
      boxes = tab.bounding_boxes(css("[aria-label={town}], [aria-label={town}] b"))
      expect boxes.size == 2 and not boxes.any(box => overlap(box, card))
    }
  }
}

// The layout that the card is seen to have, from where it is and how tall its heading is.
fn layout_seen(tab: BrowserTab, window_height: Int) -> Layout {
  card = tab.bounding_box(css(".town-card"))
  is_tight = tab.bounding_box(css(".town-card h2")).height == 18.0
  if overlap(card, canvas_box(tab)) {
    return if is_tight { :small_corner } else { :corner }
  }

  is_in_sight = card.y + card.height <= F64(window_height)
  expect is_in_sight == is_tight
  if is_in_sight { :panel_foot } else { :panel_end }
}

test "the card takes each layout from the very size that's given for it" {
  tab = open_page()
  tab.focus(name_of(:averne))
  for (width, height, layout) in [
    (1440, 800, Layout.corner), (1439, 800, :small_corner), (1440, 799, :small_corner),
    (1360, 640, :small_corner), (1359, 640, :panel_foot), (1360, 639, :panel_foot),
    (1280, 700, :small_corner), (1279, 700, :panel_foot), (1280, 699, :panel_foot),
    (1151, 561, :panel_foot), (1150, 561, :panel_end), (1151, 560, :panel_end),
  ] {
    resize(tab, width, height)
    expect (width, height, layout_seen(tab, height)) == (width, height, layout)
  }
}

// The squares around the opening stations' outermost rings.
fn stations(map: BoundingBox) -> List<BoundingBox> {
  Town.all.map(town => {
    (center, radius) = (center_of(town), station_radius(opening.lines(), town))
    ((x, y), (right, bottom)) =
      (pixel_at(map, center - vec2(radius, radius)), pixel_at(map, center + vec2(radius, radius)))
    BoundingBox { x, y, width: right - x, height: bottom - y }
  })
}

fn covers_a_town(tab: BrowserTab) -> Bool {
  (card, map) = (tab.bounding_box(css(".town-card")), canvas_box(tab))
  towns = tab.bounding_boxes(css(".town, .town b")) + stations(map)
  overlap(card, map) and towns.any(box => overlap(box, card))
}

// The smallest window for each layout, and the one at which the panel gets wider.
const thresholds = [(1151, 561), (1200, 561), (1280, 700), (1360, 640), (1440, 800)]

// Each side of each of those, some whose map just fills them, and others at random.
fn windows() -> List<(Int, Int)> {
  var sizes: List<(Int, Int)> = [(390, 800), (844, 390), (2560, 1440)]
  for (width, height) in thresholds {
    sizes += [(width, height), (width - 1, height), (width, height - 1), (width, 1200)]
    sizes.push((392 + height * 146 / 98, height))
  }

  var rng = random.new(3)
  sizes + List.filled_by(12, _ => (rng.between(1100, 2000), rng.between(540, 1000)))
}

test "in any window, the card covers no station, name or minutes" {
  set_time_limit(12m)
  tab = open_page(map: :paused("07:50"))
  for (width, height) in windows() {
    resize(tab, width, height)
    for town in Town.all.filter(town => town.rank != :village) {
      tab.focus(name_of(town))
      expect (width, height, town, covers_a_town(tab)) == (width, height, town, false)
    }

    // The card also gives the trains to take.
    tab.press_in(name_of(:zennet), "enter")
    tab.focus(name_of(:larkfield))
    expect tab.count(css(".town-card li")) >= 3
    expect (width, height, covers_a_town(tab)) == (width, height, false)
    tab.press("escape")
  }
}
