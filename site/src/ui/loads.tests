// Reads the table under the dial, after each kind of change to the timetable.
import test_tabs { BrowserTab, css, wait }
import ../rules/region { Town }
import ../visitor { draw_line, let_map_catch_up, open_page, table_rows, time_shown }

with test_tabs

fn turn(tab: BrowserTab, dial: Str, key: Str) {
  tab.press_in(dial, key)
  let_map_catch_up()
}

fn cells(tab: BrowserTab) -> List<List<Text>> {
  table_rows(tab, "loads", 4).map(row => row.map(cell => cell.replace(",", "")))
}

fn rows(tab: BrowserTab) -> List<Text> { cells(tab).map(row => "{row[0]}: {row[1..].join(", ")}") }

fn counts_nobody(tab: BrowserTab) -> Bool {
  not rows(tab).is_empty() and rows(tab).all(row => row.ends_with(": 0, 0, 0"))
}

const northern_line = [Town.saltings, :thornby, :upfell, :wyndle]

const pink_at_first: List<Text> = [
  "07:58 to Zennet: 0, 0, 0",
  "06:58 to Zennet: 2598, 1516, 1082",
  "07:07 to Averne: 2032, 657, 1375",
]

test "the table counts the people on each of the selected line's trains" {
  set_time_limit(12m)
  shown = cells(open_page(map: :paused("07:51")))
  expect shown.map(row => row[0]) == ["07:58 to Zennet", "06:58 to Zennet", "07:07 to Averne"]
  expect shown[0][1..] == ["0", "0", "0"]
  for row in shown[1..] {
    [on, off, aboard] = row.filter_map(cell => cell.to_int()) else panic("a count is missing")
    expect on > off > 0 and aboard == on - off
  }
}

test "trains keep their counts through Best shift and Undo" {
  set_time_limit(12m)
  tab = open_page(map: :paused("07:51"))
  expect rows(tab) == pink_at_first
  tab.click("Best shift")
  wait(1s)
  expect rows(tab) == ["07:01 to Zennet: 2598, 1516, 1082", "07:04 to Averne: 2032, 657, 1375"]

  tab.click("Undo")
  let_map_catch_up()
  expect rows(tab) == pink_at_first
}

test "turning a dial back and forth adds nothing to the counts" {
  set_time_limit(12m)
  tab = open_page(map: :paused("07:51"))
  for _ in 0..5 {
    turn(tab, "Pink line", "PageUp")
    turn(tab, "Pink line", "PageDown")
  }

  expect rows(tab) == pink_at_first
}

test "a train on the way back keeps its counts when it's brought into the hour before" {
  set_time_limit(12m)
  tab = open_page(map: :paused("07:51"))
  for _ in 0..2 { turn(tab, "Pink line", "PageUp") }
  expect rows(tab) == [
    "07:08 to Zennet: 2598, 1516, 1082",
    "07:57 to Averne: 0, 0, 0",
    "06:57 to Averne: 2032, 657, 1375",
  ]
}

test "a train that's put off until after now starts its counts afresh" {
  set_time_limit(12m)
  tab = open_page(map: :paused("07:51"))
  turn(tab, "Violet line", "PageUp")
  expect rows(tab).has("07:56 to Eskby: 0, 0, 0")
  expect rows(tab).has("07:08 to Corvale: 2822, 1183, 1639")

  tab.click("Play")
  wait(5250ms)
  expect time_shown(tab) == "07:59"
  expect rows(tab).has("07:56 to Eskby: 956, 0, 956")
}

test "a new line has none of the counts of the closed line whose color it takes" {
  set_time_limit(12m)
  tab = open_page(map: :paused("07:51"))
  tab.click("Close line")
  draw_line(tab, northern_line)
  let_map_catch_up()
  expect tab.is_visible("Pink :00") and counts_nobody(tab)
}

test "a closed line that's brought back by Undo starts its counts afresh" {
  set_time_limit(12m)
  tab = open_page(map: :paused("07:51"))
  tab.click("Close line")
  let_map_catch_up()
  tab.click("Undo")
  let_map_catch_up()
  expect tab.is_visible("Leaves Averne") and counts_nobody(tab)
}

test "until the map catches up, no train is shown with another's counts" {
  set_time_limit(12m)
  tab = open_page(map: :paused("07:51"))
  tab.lose_gpu(missing_for: 1m)
  turn(tab, "Pink line", "PageUp")
  expect tab.is_visible("Pink :03") and rows(tab) == pink_at_first

  tab.click("Close line")
  draw_line(tab, northern_line)
  expect tab.is_visible("Pink :00") and rows(tab).is_empty()
}

test "trains keep their counts when a drag of more than half an hour is undone" {
  set_time_limit(12m)
  tab = open_page(map: :paused("07:51"))
  tab.point_at("Departure minute", 80.0, 0.0)
  tab.pointer_down()
  let_map_catch_up()
  tab.point_at("Departure minute", 0.0, 80.0)
  tab.pointer_up()
  let_map_catch_up()
  expect rows(tab).has("07:30 to Zennet: 2598, 1516, 1082")

  tab.click("Undo")
  let_map_catch_up()
  expect rows(tab) == pink_at_first
}

fn lose_gpu_for_a_moment(tab: BrowserTab) {
  tab.lose_gpu(missing_for: 1s)
  wait(3s)
}

test "a new line has still carried nobody after the GPU is lost" {
  set_time_limit(12m)
  tab = open_page(map: :paused("07:51"))
  draw_line(tab, northern_line)
  let_map_catch_up()
  expect tab.is_visible("Orange :00") and counts_nobody(tab)
  lose_gpu_for_a_moment(tab)
  expect counts_nobody(tab)
}

fn every_table(tab: BrowserTab) -> List<List<Text>> {
  tab.texts(css(".dials small")).map(dial => {
    tab.click("{dial.cut(' ').0} line")
    rows(tab)
  })
}

test "whatever has gone before, a lost GPU changes no train's counts, even in a hidden tab" {
  set_time_limit(12m)
  tab = open_page(map: :paused("07:51"))
  for change in ["Scramble", "Close line", "Undo"] {
    tab.click(change)
    tab.click("Fast")
    wait(2s)
    tab.click("Pause")
    before = every_table(tab)
    if change == "Undo" { tab.hide() }
    lose_gpu_for_a_moment(tab)
    tab.show()
    let_map_catch_up()
    expect every_table(tab) == before

    // The map is running again.
    tab.click("Fast")
    wait(2s)
    tab.click("Pause")
    expect every_table(tab) != before
  }
}

test "riders of a train that has slid back are counted off at that stop, and not while paused" {
  set_time_limit(12m)
  tab = open_page(map: :paused("07:51"))
  tab.click("Gold line")
  expect rows(tab).has("07:16 to Fennick: 2719, 327, 2392")
  for _ in 0..4 { turn(tab, "Gold line", "PageUp") }
  expect rows(tab).has("07:36 to Fennick: 2719, 327, 2392")

  // At Corvale, 175 get off for Brightling and 203 for Galemouth.
  tab.click("Play")
  wait(1250ms)
  expect time_shown(tab) == "07:53"
  expect rows(tab).has("07:36 to Fennick: 2719, 705, 2014")
}

fn choose_frequency(tab: BrowserTab, frequency: Str) {
  tab.click(frequency)
  let_map_catch_up()
}

test "a line's added trains appear empty, and its old ones keep their counts" {
  set_time_limit(12m)
  tab = open_page(map: :paused("07:51"))
  choose_frequency(tab, "Half-hourly")
  expect tab.is_visible("Pink :58 :28")
  expect rows(tab) == [
    "07:58 to Zennet: 0, 0, 0",
    "07:28 to Zennet: 0, 0, 0",
    "06:58 to Zennet: 2598, 1516, 1082",
    "07:37 to Averne: 0, 0, 0",
    "07:07 to Averne: 2032, 657, 1375",
  ]

  choose_frequency(tab, "Hourly")
  expect rows(tab) == pink_at_first
}

test "on switching to hourly, the added trains' rows go, and the others stay as they are" {
  set_time_limit(12m)
  tab = open_page(map: :paused("07:51"))
  choose_frequency(tab, "Half-hourly")
  tab.click("Fast")
  wait(9s)
  tab.click("Pause")
  expect time_shown(tab) == "08:45"
  running = rows(tab).filter(row => not row.ends_with(", 0"))
  expect running.map(row => row.cut_text(": ").0)
    == ["08:28 to Zennet", "07:58 to Zennet", "08:37 to Averne", "08:07 to Averne"]

  choose_frequency(tab, "Hourly")
  expect rows(tab) == ["08:58 to Zennet: 0, 0, 0", running[1], running[3]]
}
