import random
import shading { Vec2, direction }
import test_tabs { BoundingBox, BrowserTab, css }
import ../rules/network { Network }
import ../rules/opening
import ../rules/samples
import ../scene/circuit { ring_radius, station_radius }
import ../scene/lens { center_of }
import ../visitor { canvas_box, holds, name_of, open_page, pixel_at, point_at, stops_drawn }

with test_tabs

fn is_in_view(tab: BrowserTab, town: Town) -> Bool {
  (box, map) = (tab.bounding_box(name_of(town)), canvas_box(tab))
  0.0 < box.x < map.width - box.width and 0.0 < box.y < map.height - box.height
}

test "the arrow keys bring the far corners into view, close up" {
  set_time_limit(12m)
  tab = open_page(map: :paused("07:51"))
  for _ in 0..2 { tab.click("Zoom in") }
  expect not is_in_view(tab, :saltings)
  for key in List.filled(16, "left") + List.filled(8, "up") { tab.press_in(css("canvas"), key) }
  expect is_in_view(tab, :saltings) and not is_in_view(tab, :zennet)
  for key in List.filled(32, "right") + List.filled(22, "down") { tab.press(key) }
  expect is_in_view(tab, :zennet) and not is_in_view(tab, :saltings)
}

// With no GPU, the region is fitted to 960 by 600 pixels. These tests drag it down by 100, from
// under the notice that says so.
const dragged = BoundingBox { x: 0.0, y: 100.0, width: 960.0, height: 600.0 }

fn open_and_drag_down(lines: Network? = none) -> BrowserTab {
  tab = open_page(lines: lines, window: (1300, 900))
  tab.point_at(css("canvas"), 20.0, 400.0)
  tab.pointer_down()
  tab.point_at(css("canvas"), 20.0, 400.0 + dragged.y)
  tab.pointer_up()
  tab
}

// Drags in a straight line, in this many moves of the pointer, and gives the stops that are drawn.
fn stroke(tab: BrowserTab, from: Town, to: Town, moves: Int) -> Text {
  tab.click("Draw a line")
  for done in 0..=moves {
    point_at(tab, center_of(from).mix(center_of(to), F32(done) / F32(moves)), fitted_to: dragged)
    if done == 0 { tab.pointer_down() }
  }

  tab.pointer_up()
  stops = stops_drawn(tab)
  tab.click("Cancel")
  stops
}

test "a quick stroke calls at the towns that it goes through" {
  expect stroke(open_and_drag_down(), :eskby, :brightling, 1)
    == "Eskby – Juniper – Averne – Hollin – Brightling"
}

test "a stroke draws the same line, however many moves it comes in" {
  set_time_limit(12m)
  tab = open_and_drag_down()
  var rng = random.new(1)
  for _ in 0..8 {
    [from, to] = rng.sample(Town.all, 2) else panic("there aren't two towns")
    expect stroke(tab, from, to, rng.between(1, 3)) == stroke(tab, from, to, 30)
  }
}

test "a stroke that starts on a town's name starts at that town" {
  tab = open_and_drag_down()
  tab.click("Draw a line")
  tab.hover(name_of(:eskby))
  tab.pointer_down()
  for town in [Town.juniper, :averne] { point_at(tab, center_of(town), fitted_to: dragged) }
  tab.pointer_up()
  expect stops_drawn(tab) == "Eskby – Juniper – Averne"
}

type Hand = mouse | finger

// Presses a town's name near its top left corner, and drags through some points.
fn drag_from_name(tab: BrowserTab, hand: Hand, town: Town, points: [(F64, F64)]) {
  if hand == :finger {
    tab.finger_down(name_of(town), 8.0, 8.0)
    for (x, y) in points { tab.finger_move(css("canvas"), x, y) }
    tab.finger_up()
  } else {
    tab.point_at(name_of(town), 8.0, 8.0)
    tab.pointer_down()
    for (x, y) in points { tab.point_at(css("canvas"), x, y) }
    tab.pointer_up()
  }
}

test "by mouse or finger, a stroke from a name draws what one from its station does" {
  set_time_limit(12m)
  tab = open_and_drag_down()
  var rng = random.new(2)
  for hand in [Hand.mouse, :finger, :mouse, :finger, :mouse, :finger] {
    [from, to] = rng.sample(Town.all, 2) else panic("there aren't two towns")
    from_station = stroke(tab, from, to, 1)
    tab.click("Draw a line")
    drag_from_name(tab, hand, from, [from, to].map(town => pixel_at(dragged, center_of(town))))
    expect stops_drawn(tab) == from_station
    tab.click("Cancel")
  }
}

// A browser sends a click at the end of a drag too, and a click would take the last stop back.
test "a stroke that stays by a name keeps its town, and a click or a key then takes it back" {
  set_time_limit(12m)
  tab = open_and_drag_down()
  tab.click("Draw a line")
  for hand in Hand.all {
    box = tab.bounding_box(name_of(:galemouth))
    drag_from_name(tab, hand, :galemouth, [(box.x + box.width - 8.0, box.y + 8.0)])
    expect stops_drawn(tab) == "Galemouth"
    if hand == :finger { tab.tap(name_of(:galemouth)) } else { tab.click(name_of(:galemouth)) }
    expect tab.count(css(".sketch circle")) == 0
    drag_from_name(tab, hand, :galemouth, [(box.x + box.width - 8.0, box.y + 8.0)])
    tab.press_in(name_of(:galemouth), "enter")
    expect tab.count(css(".sketch circle")) == 0
  }
}

// ## Which town a spot picks

test "a drag points at the town that it comes to, even if its first move lands on a name" {
  tab = open_and_drag_down()
  name = tab.bounding_box(name_of(:hollin))
  tab.point_at(css(".map"), 20.0, 400.0)
  tab.pointer_down()
  tab.point_at(css(".map"), name.x + name.width / 2.0, name.y + name.height / 2.0)
  expect tab.texts(css(".town-card h2")) == ["Hollin"]
}

// The point on one of Averne's rings that faces Juniper.
fn toward_juniper(ring: Int) -> Vec2 {
  heading = (center_of(:juniper) - center_of(:averne)).normalize_or_zero()
  center_of(:averne) + heading * ring_radius(ring)
}

test "a stroke that starts on a station's outer ring starts at that town" {
  tab = open_and_drag_down()
  tab.click("Draw a line")
  point_at(tab, toward_juniper(3), fitted_to: dragged)
  tab.pointer_down()
  for town in [Town.juniper, :eskby] { point_at(tab, center_of(town), fitted_to: dragged) }
  tab.pointer_up()
  expect stops_drawn(tab) == "Averne – Juniper – Eskby"
}

test "pointing at any of a station's ten rings picks its town" {
  var lines = Network()
  for town in [Town.juniper, :hollin, :ivel, :kestle, :quill] { lines.add([:averne, town], 0) }
  for _ in 0..5 { lines.add([:averne, :corvale], 0) }
  tab = open_and_drag_down(lines: lines)
  expect tab.count(css(".dials .dial")) == 10
  for ring in 0..10 {
    point_at(tab, toward_juniper(ring), fitted_to: dragged)
    expect (ring, tab.texts(css(".town-card h2"))) == (ring, ["Averne"])
  }
}

// The town whose name is at a spot, if any, or else the nearest one whose rings are around it.
fn rightful_town(lines: Network, names: [BoundingBox], at: Vec2) -> Town? {
  (x, y) = pixel_at(dragged, at)
  named = Town.all.last_where(town => holds(names[Int(town)], x, y))
  if named is not none { return named }
  Town.all
    .filter(town => (center_of(town) - at).length() <= station_radius(lines, town))
    .min_by(town => (center_of(town) - at).length())
}

test "on any network, pointing, a click and the start of a stroke all pick the rightful town" {
  set_time_limit(12m)
  var lines =
    each(opening.lines(), samples.random_network(:full, 1), samples.random_network(:dense, 2))

  // This leaves room to draw another.
  lines.remove(:silver)
  tab = open_and_drag_down(lines: lines)
  var rng = random.new(4)
  names = tab.bounding_boxes(css(".town"))
  for near in Town.all[..12] {
    for reach in [station_radius(lines, near), 6.5, F32(rng.float()) * 11] {
      at = center_of(near) + direction(F32(rng.float()) * 6.28) * (reach - 0.01)
      point_at(tab, at, fitted_to: dragged)
      pointed = tab.texts(css(".town-card h2"))
      if rightful_town(lines, names, at) is some(town) { expect pointed == [town.title] }

      tab.click("Draw a line")
      point_at(tab, at, fitted_to: dragged)
      tab.pointer_down()
      tab.pointer_up()
      [title] = pointed else {
        expect tab.count(css(".sketch circle")) == 0
        tab.click("Cancel")
        continue
      }

      expect stops_drawn(tab) == title

      // That's taken back, and a stroke starts from the same spot.
      tab.pointer_down()
      tab.pointer_up()
      expect tab.count(css(".sketch circle")) == 0
      tab.pointer_down()
      point_at(tab, at + (at - center_of(near)).normalize_or_zero() * 3, fitted_to: dragged)
      tab.pointer_up()
      expect stops_drawn(tab).starts_with(title)
      tab.click("Cancel")
    }
  }
}
