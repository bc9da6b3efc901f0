// Looks in the picture for each kind of thing that a viewer watches.
import shading { vec2 }
import test_tabs { BrowserTab, TestColor, css }
import ./visitor {
  brightest_near, canvas_box, color_at, minutes_to, open_page, pixel_at, point_at, watch,
}

with test_tabs

fn is_water(color: TestColor) -> Bool { color.b > 30 and color.b > 3 * color.r }

test "the map has a sea, a lake, land and the towns' names" {
  set_time_limit(12m)
  tab = open_page(map: :drawn)
  expect is_water(color_at(tab, 10.0, 85.0)) and is_water(color_at(tab, 88.0, 68.0))
  expect not is_water(color_at(tab, 50.0, 55.0)) and color_at(tab, 50.0, 55.0).g > 20
  expect tab.count(css(".town")) == 25 and tab.is_visible("Galemouth")
}

test "zooming in moves the lake away from the middle" {
  set_time_limit(12m)
  tab = open_page(map: :drawn)
  tab.click("Zoom in")
  watch(tab, 500ms)
  expect is_water(color_at(tab, 102.5, 89.0)) and not is_water(color_at(tab, 88.0, 68.0))
}

test "a browser with no GPU is told so" {
  tab = open_page()
  expect tab.is_visible("This map needs a browser that has WebGPU.")
}

test "each line's track has its color, and each station has a clock" {
  set_time_limit(12m)
  tab = open_page(map: :drawn)
  (red, green) = (brightest_near(tab, 23.0, 40.5), brightest_near(tab, 36.5, 53.0))
  expect red.r > 100 and red.r > 2 * red.g
  expect green.g > 90 and green.g > green.r + 40
  face = brightest_near(tab, 70.0, 48.0, reach: 4)
  expect min(face.r, min(face.g, face.b)) > 200
}

test "a train stands at its platform until it's due to leave" {
  set_time_limit(12m)

  // Red is at the far side of the ring at Saltings from 7:59 to 8:01.
  tab = open_page(map: :drawn)
  watch(tab, 5750ms)
  expect brightest_near(tab, 9.1, 21.1).r > 220
  watch(tab, 5s)
  expect brightest_near(tab, 9.1, 21.1).r < 190
}

// Pink's petal at Averne points at Otterly. This is in it, and just clear of the track.
fn pink_petal(tab: BrowserTab) -> TestColor { brightest_near(tab, 80.1, 52.7) }

test "a crowd pools at Averne in its line's color, and leaves in its train" {
  set_time_limit(12m)
  tab = open_page(map: :drawn)
  expect is_pink(pink_petal(tab))

  // By 7:56 they've all gone to the platform.
  watch(tab, 3500ms)
  expect pink_petal(tab).b < 150

  // At 8:15 their train is on its way to Otterly, and those who just missed it have taken their
  // place.
  watch(tab, 12500ms)
  expect is_pink(pink_petal(tab)) and not is_pink(brightest_near(tab, 80.0, 49.5))
  aboard = brightest_near(tab, 92.7, 61.6, reach: 4)
  expect is_pink(aboard) and aboard.g > 140
}

fn is_pink(color: TestColor) -> Bool { color.r > 220 and color.b > 180 and color.g < color.b - 20 }

test "the people in a town light its streets" {
  set_time_limit(12m)
  street = brightest_near(open_page(map: :drawn), 43.5, 77.0)
  expect street.r > 80 and street.r > street.b
}

test "contours spread from the town under the pointer, and go when it leaves" {
  set_time_limit(12m)
  tab = open_page(map: :drawn)
  tab.click("Pause")
  (near, far) = (color_at(tab, 135.0, 89.0), color_at(tab, 20.0, 15.0))

  // From Yarrow at 7:51, Zennet is 62 minutes away. So the 90-minute contour is 7 km beyond it.
  point_at(tab, vec2(122, 66))
  watch(tab, 2s)
  expect minutes_to(tab, :zennet) == ["62 min"]
  line = brightest_near(tab, 135.0, 88.0, reach: 1)
  expect line.g > 120 and line.b > 120 and line.r < 90

  // The band outside that contour is blue, and land that's out of reach is dimmed.
  (band, beyond) = (color_at(tab, 135.0, 89.0), color_at(tab, 20.0, 15.0))
  expect band.b - band.r > near.b - near.r and beyond.g < far.g and beyond.b < far.b

  tab.hover("Scramble")
  watch(tab, 1s)
  expect color_at(tab, 135.0, 89.0) == near
}

test "a line that's dragged through towns gets its track" {
  set_time_limit(12m)
  tab = open_page(map: :drawn)
  expect brightest_near(tab, 20.5, 16.0).r < 60
  tab.click("Draw a line")
  point_at(tab, vec2(10, 23))
  tab.pointer_down()
  point_at(tab, vec2(31, 11))
  tab.pointer_up()
  tab.click("Open the line")
  watch(tab, 500ms)
  orange = brightest_near(tab, 20.5, 16.0)
  expect orange.r > 200 and 110 < orange.g < 160
}

test "the map goes on with no lines at all, and after the GPU is lost" {
  set_time_limit(12m)
  tab = open_page(map: :drawn)
  for _ in 0..7 { tab.click("Close line") }
  watch(tab, 5s)
  expect brightest_near(tab, 23.0, 40.5).r < 80 and not is_pink(pink_petal(tab))

  tab.lose_gpu(missing_for: 1s)
  tab.click("Undo")
  watch(tab, 4s)
  expect brightest_near(tab, 23.0, 40.5).r > 200
}

test "turning a dial holds the train, and the crowd that would have pooled catches it" {
  set_time_limit(12m)
  tab = open_page(map: :drawn)
  tab.press_in("Pink line", "PageUp")

  // At 8:15, Pink is where it would have been at 8:10.
  watch(tab, 16s)
  aboard = brightest_near(tab, 81.8, 55.0, reach: 4)
  expect is_pink(aboard) and aboard.g > 140
  expect pink_petal(tab).b < 150
}

test "close up, Averne's clock tells the time, and a crowd lines the track for its train" {
  set_time_limit(12m)
  tab = open_page(map: :drawn)
  for _ in 0..2 { tab.click("Zoom in") }
  tab.click("Pause")
  watch(tab, 500ms)

  // The clock is now drawn at (59.5, 51), and at 7:51 its long hand points up and to the left.
  expect color_at(tab, 57.15, 49.15).g < 80 and color_at(tab, 61.85, 49.15).g > 200
  expect not is_pink(brightest_near(tab, 39.65, 38.6, reach: 1))
  tab.click("Play")
  watch(tab, 3500ms)
  expect is_pink(brightest_near(tab, 39.65, 38.6, reach: 1))
}

test "a drag moves the picture, and a town's name stays under its station" {
  set_time_limit(12m)
  tab = open_page(map: :drawn)
  point_at(tab, vec2(20, 80))
  tab.pointer_down()
  point_at(tab, vec2(30, 75))
  tab.pointer_up()
  watch(tab, 500ms)
  expect is_water(color_at(tab, 98.0, 63.0))

  (name, (left, top)) = (tab.bounding_box("Hollin"), pixel_at(canvas_box(tab), vec2(62, 37)))
  expect (name.x + name.width / 2.0 - left).abs() < 1.0 and 12.0 < name.y - top < 20.0
}

test "an empty train shows as it waits at the end of its line" {
  set_time_limit(12m)
  car = brightest_near(open_page(map: :drawn), 29.0, 8.3)
  expect car.r > 220 and car.g > 170 and car.b < 100
}

test "Corvale's name goes above its station, clear of its petals" {
  set_time_limit(12m)
  tab = open_page(map: :drawn)
  (name, (left, top)) = (tab.bounding_box("Corvale"), pixel_at(canvas_box(tab), vec2(54, 17)))
  expect (name.x + name.width / 2.0 - left).abs() < 1.0 and 22.0 < top - name.y - name.height < 30.0
}
