import test_tabs { BrowserTab }
import ../visitor { open_page, table_rows }

with test_tabs

fn rows(tab: BrowserTab) -> List<Text> {
  table_rows(tab, "times", 5).map(cells => cells.join(" | "))
}

test "the timetable gives each stop's minutes in both directions, and follows the dial" {
  tab = open_page()
  tab.click("Timetable")
  expect tab.is_visible("↓ to Zennet, ↑ to Averne")
  expect rows(tab) == [
    "Averne | – | :58 | :02 | –",
    "Otterly | :23 | :24 | :36 | :37",
    "Yarrow | :38 | :39 | :21 | :22",
    "Zennet | :53 | – | – | :07",
  ]

  tab.press_in("Departure minute", "PageUp")
  tab.click("Half-hourly")
  expect rows(tab) == [
    "Averne | – | :03 :33 | :57 :27 | –",
    "Otterly | :28 :58 | :29 :59 | :31 :01 | :32 :02",
    "Yarrow | :43 :13 | :44 :14 | :16 :46 | :17 :47",
    "Zennet | :58 :28 | – | – | :02 :32",
  ]
}

test "the timetable stays open as lines are chosen, closed and brought back" {
  tab = open_page()
  tab.click("Timetable")
  tab.click("Gold line")
  expect rows(tab)[0] == "Thornby | – | :16 | :44 | –"
  tab.click("Close line")
  expect rows(tab)[0].starts_with("Averne")
  tab.click("Undo")
  expect rows(tab)[0].starts_with("Thornby")
  tab.click("Counts")
  expect rows(tab).is_empty() and tab.is_visible("Aboard")
}
