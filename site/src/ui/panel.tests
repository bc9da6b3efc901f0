import test_tabs { BrowserTab, css }
import ../rules/opening
import ../visitor { dials, let_map_catch_up, open_page }

with test_tabs

const opening_dials = "Red :01 Blue :31 Gold :16 Green :09 Violet :51 Teal :39 Pink :58"

test "a dial follows the pointer, and one Undo takes back the whole turn" {
  tab = open_page()
  tab.point_at("Departure minute", 80.0, 0.0)
  tab.pointer_down()
  expect tab.is_visible("Pink :15")
  tab.point_at("Departure minute", 0.0, 80.0)
  tab.pointer_up()

  // The line takes 55 minutes, so it reaches Zennet at :25, and leaves there 25 before the hour.
  expect tab.texts(css(".departures dd")) == [":30", ":35"]
  tab.click("Undo")
  expect dials(tab) == opening_dials and tab.is_disabled("Undo")
}

test "a click selects a line, and the keys turn its dial past the top of the hour" {
  tab = open_page()
  tab.click("Red line")
  expect tab.is_visible("Leaves Saltings") and dials(tab) == opening_dials
  tab.press("left")
  tab.press("left")
  expect tab.is_visible("Red :59")
}

test "a half-hourly line gives both minutes, and its hand still goes all the way round" {
  tab = open_page()
  tab.click("Hourly")
  expect tab.is_disabled("Undo")
  tab.click("Half-hourly")
  expect tab.attribute("Half-hourly", "aria-pressed") == "true"
  expect tab.texts(css(".departures dd")) == [":58 :28", ":07 :37"]
  for _ in 0..6 { tab.press_in("Pink line", "PageUp") }
  expect tab.is_visible("Pink :28 :58")
}

test "Scramble turns the dials, and can be undone" {
  tab = open_page()
  tab.click("Scramble")
  expect dials(tab) != opening_dials
  tab.click("Undo")
  expect dials(tab) == opening_dials
}

fn tab_to(tab: BrowserTab, target: Str) {
  for _ in 0..60 {
    if tab.is_focused(target) { return }
    tab.press("tab")
  }

  panic("Tab never reaches {target}")
}

test "the keyboard can close a line that isn't the last" {
  tab = open_page()
  tab_to(tab, "Gold line")
  tab.press("enter")
  tab_to(tab, "Close line")
  tab.press("enter")
  expect dials(tab) == "Red :01 Blue :31 Green :09 Violet :51 Teal :39 Pink :58"
}

test "whichever line is chosen, by whichever key, Tab alone never chooses another" {
  set_time_limit(12m)
  tab = open_page()
  for i, line in opening.lines().lines {
    title = "{line.livery.title} line"
    tab.press_in(title, ["enter", "space", "right"][i % 3])
    always(
      () => tab.texts(css(".line-card h2")) == [title],
      () => {
        tab_to(tab, "Departure minute")
        if i == 3 { tab_to(tab, title) }  // This goes all the way round the page.
      },
    )
  }
}

fn expect_table_in_view(tab: BrowserTab, sheet: Str) -> Int {
  tab.click(sheet)
  rows = tab.bounding_boxes(css(".line-card tbody tr"))
  expect tab.bounding_box(css("h1")).y > 0.0 and rows.all(row => row.y + row.height <= 720.0)
  for box in [css(".panel"), css(".data-table")] { expect not tab.overflows_horizontally(box) }
  rows.size
}

test "at 1280 by 720, each opening line's counts and timetable show without scrolling" {
  set_time_limit(12m)
  tab = open_page(map: :paused("07:51"), window: (1280, 720))

  // Half-hourly lines have the most rows, and bring a warning too. Red, the longest, comes last.
  for line in opening.lines().lines.reversed() {
    tab.click("{line.livery.title} line")
    tab.click("Half-hourly")
    let_map_catch_up()
    expect expect_table_in_view(tab, "Timetable") == line.stops.size
    expect expect_table_in_view(tab, "Counts") >= 5
  }

  expect tab.count(css(".too-many")) == 1 and expect_table_in_view(tab, "Counts") == 9

  // A narrower panel scrolls down, but not across.
  tab.resize(1070, 490)
  tab.click("Timetable")
  expect not tab.overflows_horizontally(css(".data-table"))
}
